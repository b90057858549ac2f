aside h2 { font-size: 1rem }
aside .card { --gap: .6rem; font-size: .9375rem }
.formula { padding: .5rem; border-radius: var(--radius); background: var(--muted); text-align: center; font-weight: 600 }

@media print { aside, button, .opening { display: none } }
