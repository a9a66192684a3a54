/* A bag's tag, and its passport. */
.tags { display: grid; grid-template-columns: repeat(auto-fill, minmax(15.5rem, 1fr)); gap: .75rem }
.tag {
  display: flex;
  align-items: center;
  justify-content: start;
  gap: .75rem;
  padding: .8rem 1rem;
  border-radius: .6rem;
  outline: 1px dashed light-dark(#b08d5e, #7d6848);
  outline-offset: -6px;
  background: light-dark(#efdfc2, #33291f);
  box-shadow: 0 1px 3px #0003;
  text-align: start;
}
.tags:empty { display: none }
.tag:not(.is-finished) { background: var(--card) }
.tag.is-given_up b { text-decoration: line-through }
.tag:hover { box-shadow: 0 3px 10px #0004 }
.tag:focus-visible { outline: 2px solid var(--primary); outline-offset: 2px }
.tag .bag-picture { flex: none; width: 4rem; height: 4rem }
.tag > span { display: grid; overflow-wrap: anywhere }
.tag b { font-family: var(--font-heading); font-size: 1.15rem; letter-spacing: .04em }

.passport { width: min(44rem, 100%); max-width: calc(100vw - 1rem) }
.passport > header { display: flex; align-items: center; justify-content: start; gap: 1rem }
.passport > header .bag-picture { flex: none; width: 5rem; height: 5rem }
.passport h2 { font-family: var(--font-heading); font-size: 1.5rem }
.passport > header .badge { flex: none; margin-inline-start: auto }
.waiting-for { margin: 0; padding: .5rem .75rem; border-radius: var(--radius); background: var(--muted); list-style: none }
.waiting-for li { margin: 0 }
.origins:empty { display: none }
.origins figure { display: flex; flex-wrap: wrap; align-items: center; gap: .5rem 1.5rem; margin: 0; padding: .75rem 0; border-top: 1px dashed var(--border); break-inside: avoid }
.origins svg { flex: 3 1 16rem; min-width: 0; max-height: 17rem }
.origins figcaption { flex: 2 1 11rem; color: inherit; font-size: inherit }
.origins h3, .origins p, .origins li { margin: 0 }
.origins ol { margin: .5rem 0 0 }
.origins li button { float: inline-end; margin-top: .2rem }
.origins li small { display: block; color: var(--muted-foreground) }
.origins.spoiled > h3 { margin-bottom: .4rem; color: var(--bad) }
.spoiled .from-here { fill: #ffb4ab }
.from-here { fill: #fff6e3; stroke: #38200c; vector-effect: non-scaling-stroke }
.origins text { fill: #38200c; stroke: #fff6e3; stroke-width: .3em; stroke-linejoin: round; paint-order: stroke; font-weight: 700; text-anchor: middle; dominant-baseline: central }
