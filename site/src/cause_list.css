.summary { display: grid; grid-template-columns: 1fr auto; align-items: center; gap: .4rem }
.summary p { margin: 0 }
.summary progress { grid-column: 1 / -1; width: 100% }

@media (max-width: 48rem) { .dot { display: none } .time-left { display: block } }
@media print { .summary { display: none } }
