/* The order's progress, and its bags. */
.summary { display: grid; gap: .5rem }
.summary hgroup { display: flex; flex-wrap: wrap; align-items: baseline; gap: 0 .6rem }
.summary p { margin: 0; overflow-wrap: anywhere }
.tally { color: var(--muted-foreground); font-size: .9rem }
.meter { display: flex; height: .5rem; overflow: hidden; border-radius: 1rem; background: var(--border) }
.meter i { transition: flex-grow .4s }
.meter .is-cut { background: var(--good) }
.meter .is-complete { background: color-mix(in oklab, var(--good) 50%, var(--paper)) }

/* It stays in sight at the bottom, where its coming and going can't move the patterns. */
.stray-tray { position: sticky; bottom: 0; display: grid; gap: .4rem }
.stray-tray:empty { display: none }
.strays { display: flex; flex-wrap: wrap; gap: 0 .6rem; max-height: 7rem; overflow: auto; box-shadow: 0 2px 12px #0004; padding: .5rem .75rem; border-radius: var(--radius); background: var(--muted); font-size: .9rem }
.strays.refused { background: color-mix(in oklab, var(--bad) 12%, var(--paper)) }
.strays.refused > * { color: var(--bad) }

@media screen and (max-width: 62rem) {
  .stray-tray { position: static }
}

.style-card { display: grid; grid-template-columns: minmax(0, 1fr); gap: .6rem; padding: .75rem }
.style-card header { display: flex; align-items: baseline; justify-content: space-between; gap: .5rem; margin: 0 }
.style-card h3 { margin: 0; font-size: 1.15rem; overflow-wrap: anywhere }
.style-card header small { white-space: nowrap }
.bags { display: grid; gap: .15rem; margin: 0; padding: 0; list-style: none; font-size: .9rem }
.bags li { margin: 0 }
.bags .waiting { color: var(--muted-foreground); font-size: .85rem }
.bag { display: grid; grid-template-columns: auto minmax(0, 1fr) auto; align-items: center; gap: .6rem; padding: .3rem; border-radius: var(--radius) }
.bag:hover { background: var(--paper) }
.bag small { display: block; color: var(--muted-foreground) }
.bag .complete { color: var(--good) }
.bag .off-shade { color: var(--bad) }
.bag .actions { display: grid; gap: .2rem }
.slots { display: flex; flex-wrap: wrap; gap: .15rem }
.slots span { display: flex }
.slots .pattern-icon { width: 1.5rem; height: 1.15rem }
.slots .is-cut { border-bottom: 2px solid var(--good) }
.slots .open polygon { stroke-dasharray: 2 2; opacity: .7 }

.bag-picture { width: 3.25rem; height: 3.25rem; fill: none; stroke-linecap: round; stroke-linejoin: round }
.bag-picture .body { fill: currentColor; stroke: light-dark(#0007, #fff6) }
.bag-picture .strap { stroke: color-mix(in oklab, currentColor 70%, #6b5a4c); stroke-width: 2.5 }
.bag-picture .stitches { stroke: #fff6e3b3; stroke-width: .7; stroke-dasharray: 1.6 1.6 }
.bag-picture .brass { fill: #e8c468 }
.bag-picture .zip { stroke: #e8c468; stroke-width: 1.5 }
.bag-picture.partial .body { fill-opacity: .3; stroke-dasharray: 3 2.5 }
.bag-picture.partial .strap { opacity: .4 }
