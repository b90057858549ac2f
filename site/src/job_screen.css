.card { --gap: .6rem }
.card h2 { font-size: 1rem }
