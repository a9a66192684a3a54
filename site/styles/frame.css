/* The bar along the top, and the three columns round the table. */
body { background: var(--paper) }
.app { display: flex; flex-direction: column; height: 100dvh }
.app > main { flex: 1; min-height: 0; overflow: auto }

.top {
  display: flex;
  align-items: center;
  gap: 0 1.5rem;
  flex: none;
  min-height: 3.5rem;
  padding: 0 1rem;
  border-bottom: 1px solid var(--border);
}
.top h1 { display: flex; align-items: center; gap: .5rem; margin: 0; font-size: 1.25rem; white-space: nowrap }
.top h1 svg { color: var(--primary-text) }
.top [role=tablist] { align-self: stretch; margin: 0; border: 0; box-shadow: none }
.top [role=tab] { height: auto; font-size: 1rem }
.screen { height: 100%; margin: 0; padding: 0 }
.toolbar { display: flex; gap: .1rem; margin-inline-start: auto }
.workshop-menu { display: grid; gap: .4rem }
.workshop-menu p { margin: 0 0 .25rem }
.unreadable, .unsaved { margin: .5rem 1rem }
.help { width: min(36rem, 100%) }
.help h2 { outline: none }

.bench { display: grid; grid-template: minmax(0, 1fr) / 10rem minmax(0, 1fr) 24rem; height: 100% }
.stage { display: flex; flex-direction: column; min-width: 0 }
.side { display: grid; grid-template-columns: minmax(0, 1fr); align-content: start; gap: 1rem; padding: 1rem; overflow: auto }
.side h2 { margin: 0; font-size: 1.2rem }

.rack { display: flex; flex-direction: column; gap: .4rem; padding: .6rem; overflow: auto }
.racked {
  display: grid;
  flex: none;
  justify-items: center;
  gap: 0;
  padding: .5rem .25rem;
  border: 1px solid transparent;
  border-radius: var(--radius);
  text-align: center;
}
.racked:hover { background: var(--card) }
.racked[aria-pressed=true] { border-color: var(--primary); background: var(--card); box-shadow: 0 1px 4px #0002 }
.racked svg { width: 100%; height: 5rem; margin-bottom: .25rem }
.racked small { color: var(--muted-foreground) }
.small-piece { fill: #fff6e3cc }
.small-piece.is-cut { fill: var(--paper) }
.small-skin { stroke: light-dark(#0004, #fff5); vector-effect: non-scaling-stroke }

@media screen and (max-width: 62rem) {
  .app { height: auto; min-height: 100dvh }
  .app > main, .side { overflow: visible }
  .bench { grid-template: auto / minmax(0, 1fr); height: auto }
  .rack { flex-direction: row }
  .racked { width: 6.9rem; font-size: .85rem }
  .racked svg { height: 2.75rem }
  .stage .table { flex: none; height: min(60dvh, 92vw) }
}

@media screen and (max-width: 44rem) {
  .top { flex-wrap: wrap; gap: 0; padding-top: .4rem }
  .top [role=tablist] { order: 1; flex-basis: 100%; height: 2.6rem }
  .top [role=tab] { flex: 1 }
}
