.add { width: 100%; min-height: 3rem; border: 1px dashed var(--input); background: none; box-shadow: none }

@media print { .add { display: none } }
