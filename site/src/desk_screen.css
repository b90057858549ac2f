.pile h2 { font-size: 1.125rem }
.pile > p { margin: .25rem 0 .5rem }
.pile li { flex-wrap: wrap }
.pile li > div { flex: 1 1 16rem }
.pile li > .row { flex-wrap: wrap; max-width: 100% }
.pile small { display: block }

.pile .lookalike { display: grid; justify-items: start; grid-template-columns: 1fr; gap: .5rem }
.twins { display: grid; grid-template-columns: repeat(auto-fit, minmax(14rem, 1fr)); gap: .75rem; width: 100% }
.twin {
  display: grid; grid-template-rows: auto 1fr auto; justify-items: start; gap: .4rem; padding: .75rem;
  border: 1px solid var(--border); border-radius: var(--radius);
}
