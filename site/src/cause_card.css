.cause {
  position: relative; display: grid; grid-template-columns: auto minmax(0, 1fr) auto auto;
  grid-template-areas: "place body actions more"; align-items: start; gap: .75rem; margin: 0; padding: 1rem;
}
.place {
  grid-area: place; display: grid; place-items: center; width: 2.5rem; height: 2.5rem;
  border-radius: var(--radius); background: var(--muted); font-size: 1.25rem; font-weight: 750;
}
.body { grid-area: body; display: grid; gap: .4rem }
.body > * { margin: 0 }
.body h2 { font-size: 1.125rem; line-height: 1.3 }
.actions { grid-area: actions; display: grid; gap: .5rem }
.actions > * { min-height: 2.75rem }
.more { grid-area: more; margin-inline: -.4rem }

.duplicate { padding: 0; border: 0; color: var(--muted-foreground); font-size: .875rem }
.duplicate summary { width: fit-content; padding: 0; gap: .5rem; font-weight: 400 }
.duplicate p { margin: .4rem 0 }

.minutes { color: var(--foreground); font-weight: 600 }
.bar { width: 4rem; height: .4rem; border-radius: 1rem; background: var(--border); overflow: hidden }
.bar > span { display: block; height: 100%; background: var(--primary); transition: width .4s }

.tick {
  display: flex; align-items: center; justify-content: center; gap: .6rem; padding: 0 1rem; cursor: pointer;
  border: 1px solid var(--input); border-radius: var(--radius); font-weight: 500;
}
.tick input { width: 1.25rem; height: 1.25rem; margin: 0 }

/* A card keeps its size at every stage, so that nothing moves under a finger that's going down the list. */
.next { border-color: var(--primary); box-shadow: 0 0 0 2px var(--primary) }
.next .place, .cue { background: var(--primary); color: var(--primary-foreground) }
.cue {
  position: absolute; top: -.7rem; left: 4.25rem; padding: .1rem .5rem; border-radius: .3rem;
  font-size: .7rem; font-weight: 700; letter-spacing: .06em; text-transform: uppercase;
}
.ruled-out { background: none; border: 1px dashed var(--input); box-shadow: none; color: var(--muted-foreground) }
.ruled-out h2 { text-decoration: line-through }
.ruled-out .body { filter: grayscale(1) }

@media (max-width: 40rem) {
  .cause {
    grid-template-columns: auto minmax(0, 1fr) auto;
    grid-template-areas: "place body more" "actions actions actions";
  }
  .actions { grid-template-columns: 1fr 1fr }
}

@media print {
  .cause { break-inside: avoid }
  .more, .actions button { display: none }
}
