@import "stet/look";

/* Hi-vis amber on steel, with room for gloved fingers. A screen's own rules are beside its file. */
@palette { color: #f59e0b; gray: cool }

:root { --font-size: 16px; --spacing: 4.5px; --radius: .5rem }
body { min-height: 100dvh; background: light-dark(#f1f4f8, #0f1114) }
h1, h2, h3, p, dd, li, strong, small { overflow-wrap: anywhere }
h1 { font-weight: 750 }

.shell > header { background: #1b2129; color: var(--foreground); border-bottom: 3px solid #f59e0b }
.logo {
  display: inline-grid; place-items: center; flex: none; width: 2rem; height: 2rem;
  border-radius: .4rem; background: #f59e0b; color: #1b2129; font-size: 1rem;
}
.waiting-count {
  margin-left: .4rem; padding: 0 .4rem; border-radius: 1rem;
  background: #f59e0b; color: #1b2129; font-size: .85em; font-weight: 700;
}
.me { display: flex; align-items: center; gap: .5rem; color: inherit; text-decoration: none }

.facts {
  display: flex; flex-wrap: wrap; align-items: center; gap: .25rem .75rem;
  color: var(--muted-foreground); font-size: .875rem;
}
.facts > span { display: inline-flex; align-items: center; gap: .3rem }
.causes { display: grid; gap: 1rem; padding: 0; list-style: none }
.heading { display: grid; gap: .4rem }
.heading > * { margin: 0 }
.under { display: block; color: var(--muted-foreground) }
.alert { max-width: none }
.list > li { align-items: center; gap: .75rem }
.list small { white-space: normal }
.written { white-space: pre-line }
.back { display: flex; width: fit-content; align-items: center; gap: .25rem; color: var(--muted-foreground); text-decoration: none }
/* For a button whose label has something that people typed, which may be wider than a phone. */
.wraps { max-width: 100%; height: auto; padding-block: .35rem; white-space: normal; overflow-wrap: anywhere; text-align: start }
.form-dialog { width: 36rem }
.form-dialog textarea { min-height: 5rem }
.pair { --column-width: 11rem; --gap: 1rem }
.form-dialog fieldset { margin-bottom: 1rem }
.form-dialog form > p { margin: 0 }
/* A main column, with a narrow one beside it where there's room. */
.beside { display: grid; grid-template-columns: minmax(0, 1fr) 19rem; gap: 1.5rem; align-items: start }
.beside > * { margin: 0 }
@media (max-width: 60rem), print { .beside { grid-template-columns: minmax(0, 1fr) } }
.short-form { max-width: 28rem }

.gate { max-width: 28rem; padding-top: 12vh }
.gate hgroup { text-align: center }
.gate .brand {
  display: flex; justify-content: center; align-items: center; gap: .6rem; margin-bottom: .5rem;
  color: var(--foreground); font-size: 1.6rem; font-weight: 750;
}
.gate h1, .sign-in h1 { font-size: 1.25rem }
.problem { display: grid; justify-items: center; gap: 1.5rem; padding: 15vh 1rem; text-align: center }

.sign-in { width: 100%; max-width: 24rem; margin-inline: auto }
.signed-out { visibility: hidden }
.sign-in-again { width: 26rem; border: 0; background: none; box-shadow: none }
.sign-in-again[open] { display: grid; gap: 1rem }
.sign-in-again > .row { order: -1 }
.sign-in-again::backdrop { background: var(--background) }
