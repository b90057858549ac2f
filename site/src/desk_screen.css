.pile h2 { font-size: 1.125rem }
.pile > p { margin: .25rem 0 .5rem }
.pile li { flex-wrap: wrap }
.pile li > div { flex: 1 1 16rem }
.pile small { display: block }
