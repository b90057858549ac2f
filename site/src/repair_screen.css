.repair { max-width: 48rem }
.repair > * { margin: 0 }
.repair > h2 { margin-top: .5rem; font-size: 1.125rem }

.particulars { display: flex; flex-wrap: wrap; gap: 1rem 3rem }
.particulars dt { color: var(--muted-foreground); font-size: .875rem; font-weight: 400 }
.particulars dd { margin: 0; font-weight: 600 }

.entries { display: grid; gap: .75rem; padding: 0; list-style: none }
.entries > li { display: flex; flex-wrap: wrap; align-items: start; gap: .75rem; margin: 0; padding: 1rem }
.said { flex: 1 1 12rem; display: grid; gap: .25rem }
.said > * { margin: 0 }
