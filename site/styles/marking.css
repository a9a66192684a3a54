/* Tracing a hide, and marking it. */
.table.drawing > svg { cursor: crosshair }
.trace *, .chosen-mark, .trace-of-piece { vector-effect: non-scaling-stroke; stroke-linejoin: round }
.trace { fill: none; stroke: #7dffbe; stroke-width: 2 }
.trace polyline { fill: #7dffbe22 }
.trace line { stroke-dasharray: 4 4 }
.chosen-mark { fill: #7dffbe1f; stroke: #7dffbe; stroke-width: 2.5 }
.trace-of-piece { fill: #fff6e31a; stroke: #fff6e380 }
.trace-of-piece.refused { fill: #e5241433; stroke: #ff8577 }
.trace-of-piece.is-cut { fill: var(--mat); stroke: #0008 }

.side .stack { --gap: .7rem }
.side p { margin: 0 }
.tools { display: grid; grid-template-columns: repeat(3, 1fr); gap: .35rem }
.tools button { padding-inline: .25rem }
.tools [aria-pressed=true] { background: var(--primary); color: var(--primary-foreground) }
.marks { display: flex; flex-wrap: wrap; gap: .25rem }
.marks button { padding: .1rem .55rem; border: 1px solid var(--border); border-radius: 1rem; background: var(--card); font-size: .82rem }
.marks [aria-pressed=true] { border-color: var(--primary); color: var(--primary-text); box-shadow: 0 0 0 1px var(--primary) }
.chosen { padding: .6rem .75rem }

.shades { display: flex; flex-flow: row wrap; gap: .4rem; margin: 0; padding: 0; border: 0 }
.shades input { appearance: none; width: 1.75rem; height: 1.75rem; margin: 0; border: 1px solid light-dark(#0003, #fff4); border-radius: 50%; background-image: none; cursor: pointer }
.shades input:checked { box-shadow: 0 0 0 2px var(--paper), 0 0 0 4px var(--foreground) }
.shades input::before { content: none }
.direction span { display: flex; align-items: center; gap: .4rem }
