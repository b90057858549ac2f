.card { --gap: .6rem }
.card h2 { font-size: 1rem }
.closing { flex: 1 1 12rem; margin: 0 }

@media (min-width: 60.01rem), print { .signposts { display: none } }
@media print { button { display: none } }
