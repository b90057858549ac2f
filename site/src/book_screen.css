.finder { width: 100%; min-height: 3.25rem; font-size: 1.125rem }

.filters { display: flex; gap: .5rem; overflow-x: auto; padding: 2px; margin-inline: -2px }
.filters button { flex: none; border-radius: 2rem }
.filters button[aria-pressed=true] { background: var(--foreground); color: var(--background) }

.symptoms {
  display: grid; grid-template-columns: repeat(auto-fill, minmax(min(20rem, 100%), 1fr)); gap: 1rem;
  padding: 0; list-style: none;
}
.symptoms > li { position: relative; display: flex; flex-direction: column; gap: .75rem; margin: 0 }
.symptoms h2 { font-size: 1.125rem; line-height: 1.3 }
.symptoms h2 a { color: inherit; text-decoration: none }
.symptoms h2 a::after { content: ""; position: absolute; inset: 0 }
.symptoms > li:hover { border-color: var(--primary) }

.first-check { margin-top: auto; padding-left: .75rem; border-left: 3px solid var(--primary) }
.first-check small { display: block; color: var(--muted-foreground) }

.carry-on, .open-job {
  display: grid; grid-template-columns: auto 1fr auto; align-items: center; gap: 1rem; padding: .75rem 1rem;
  color: inherit; text-decoration: none;
}
.carry-on { border-color: var(--primary); background: color-mix(in oklab, var(--primary) 12%, var(--card)) }
.carry-on small, .open-job small { display: block }

.open-jobs h2 { margin: 0 0 .5rem; font-size: 1.125rem }
.open-jobs ul {
  display: grid; grid-template-columns: repeat(auto-fill, minmax(min(20rem, 100%), 1fr)); gap: .5rem 1rem;
  margin: 0; padding: 0; list-style: none;
}
.open-jobs li { display: grid; margin: 0 }
.open-job:hover { border-color: var(--primary) }
