/* Tracing a hide, and marking it. */
.table.drawing > svg { cursor: crosshair }
.trace *, .chosen-mark, .trace-of-piece { vector-effect: non-scaling-stroke; stroke-linejoin: round }
.trace { fill: none; stroke: #7dffbe; stroke-width: 2 }
.trace.filled polyline { fill: #7dffbe22 }
.trace line { stroke-dasharray: 4 4 }
.chosen-mark { fill: #7dffbe1f; stroke: #7dffbe; stroke-width: 2.5 }
.trace-of-piece { fill: #fff6e31a; stroke: #fff6e380 }
.trace-of-piece.refused { fill: #e5241433; stroke: #ff8577 }
.trace-of-piece.is-cut { fill: var(--mat); stroke: #0008 }

.side .stack { --gap: .7rem }
.side p { margin: 0 }
.tools { display: grid; grid-template-columns: repeat(3, 1fr); gap: .35rem }
.tools button { padding-inline: .25rem }
.tools [aria-pressed=true] { background: var(--primary); color: var(--primary-foreground) }
.marks { display: flex; flex-wrap: wrap; gap: .25rem }
.marks button { padding: .1rem .55rem; border: 1px solid var(--border); border-radius: 1rem; background: var(--card); font-size: .82rem }
.marks [aria-pressed=true] { border-color: var(--primary); color: var(--primary-text); box-shadow: 0 0 0 1px var(--primary) }
.chosen { padding: .6rem .75rem }

.shades { display: flex; flex-flow: row wrap; gap: .4rem; margin: 0; padding: 0; border: 0 }
.shades input { appearance: none; width: 1.75rem; height: 1.75rem; margin: 0; border: 1px solid light-dark(#0003, #fff4); border-radius: 50%; background-image: none; cursor: pointer }
.shades input:checked { box-shadow: 0 0 0 2px var(--paper), 0 0 0 4px var(--foreground) }
.shades input::before { content: none }
.direction span { display: flex; align-items: center; gap: .4rem }

.table-edge { fill: none; stroke: #fff6e366; stroke-dasharray: 6 6; vector-effect: non-scaling-stroke }
.backdrop { pointer-events: none; opacity: .85 }
.backdrop img { display: block; width: 100%; max-width: none; height: auto }
.over-photo .skin, .over-photo .skin-shadow { fill: none }
.over-photo .zones, .loose-marks .zones { opacity: .5 }
.over-photo .flaw, .backdrop ~ .loose-marks .flaw { fill-opacity: .3 }
.marks-question { width: min(32rem, 100%) }
.typical { display: grid; grid-template-columns: repeat(3, minmax(0, 1fr)); gap: .4rem }
.typical .racked { width: auto; border-color: var(--border) }
.racked.new { align-content: center; gap: .25rem; padding-block: .9rem; border: 1px dashed var(--muted-foreground); color: var(--primary-text) }
.racked.new svg { width: 1.25rem; height: 1.25rem; margin: 0 }
.no-hides { display: grid; flex: 1; place-content: center; justify-items: center; gap: .75rem; padding: 3rem 1.5rem; background: var(--mat); color: var(--chalk); text-align: center }
.no-hides > h2, .no-hides > p { margin: 0; color: inherit }
