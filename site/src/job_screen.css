.heading { display: grid; gap: .4rem }
.heading > * { margin: 0 }

.card { --gap: .6rem }
.card h2 { font-size: 1rem }
