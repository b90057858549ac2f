.cause { position: relative; display: grid; grid-template-columns: auto minmax(0, 1fr) auto; gap: 0 1rem; margin: 0; padding: 1rem }
.body { display: grid; gap: .4rem }
.body h2 { font-size: 1.125rem; line-height: 1.3 }
.actions { grid-column: 2 / -1; display: flex; flex-wrap: wrap; gap: .5rem; margin-top: .75rem }
.more { margin: -.4rem -.4rem 0 0 }

.place {
  display: grid; place-items: center; width: 2.5rem; height: 2.5rem; border-radius: var(--radius);
  background: var(--muted); font-size: 1.25rem; font-weight: 750;
}

.next { border-color: var(--primary); box-shadow: 0 0 0 2px var(--primary) }
.next .place { background: var(--primary); color: var(--primary-foreground) }
.cue { position: absolute; top: -.7rem; left: 1rem; padding: .1rem .5rem; border-radius: .3rem;
  background: var(--primary); color: var(--primary-foreground);
  font-size: .7rem; font-weight: 700; letter-spacing: .06em; text-transform: uppercase }

/* A tick leaves the card its size, so that nothing moves under a finger that's going down the list. */
.ruled-out { background: none; border-style: dashed; box-shadow: none; color: var(--muted-foreground) }
.ruled-out h2 { text-decoration: line-through }
.ruled-out .body { filter: grayscale(1) }

.tick {
  display: flex; align-items: center; gap: .6rem; padding: 0 1rem; min-height: 2.75rem; cursor: pointer;
  border: 1px solid var(--input); border-radius: var(--radius); font-weight: 500;
}
.tick input { width: 1.25rem; height: 1.25rem; margin: 0 }
.actions button { min-height: 2.75rem }

.minutes { color: var(--foreground); font-weight: 600 }
.bar { width: 4rem; height: .4rem; border-radius: 1rem; background: var(--border); overflow: hidden }
.bar > span { display: block; height: 100%; background: var(--primary); transition: width .4s }

@media print { .cause { break-inside: avoid } .more { display: none } }
