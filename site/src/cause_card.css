.cause { display: grid; grid-template-columns: auto minmax(0, 1fr) auto; gap: 0 1rem; margin: 0; padding: 1rem }
.body { display: grid; gap: .4rem }
.body h2 { font-size: 1.125rem; line-height: 1.3 }
.actions { grid-column: 2 / -1; display: flex; flex-wrap: wrap; gap: .5rem; margin-top: .75rem }
.more { margin: -.4rem -.4rem 0 0 }

.place {
  display: grid; place-items: center; width: 2.5rem; height: 2.5rem; border-radius: var(--radius);
  background: var(--muted); font-size: 1.25rem; font-weight: 750;
}

.minutes { color: var(--foreground); font-weight: 600 }
.bar { width: 4rem; height: .4rem; border-radius: 1rem; background: var(--border); overflow: hidden }
.bar > span { display: block; height: 100%; background: var(--primary); transition: width .4s }

@media print { .cause { break-inside: avoid } .more { display: none } }
