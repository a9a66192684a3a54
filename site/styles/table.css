/* The mat, and the hide that lies on it. Lengths are millimetres, unless a stroke doesn't scale. */
.table { position: relative; flex: 1; min-height: 0; background: var(--mat) }
.table > svg { position: absolute; inset: 0; width: 100%; height: 100%; outline: none; touch-action: none; user-select: none }
.table > svg:focus-visible { outline: 2px solid #7dffbe; outline-offset: -2px }
.pen path { stroke: white; stroke-width: 2; vector-effect: non-scaling-stroke; filter: drop-shadow(0 0 .1px black) }
.table .zoom { position: absolute; right: .75rem; bottom: .75rem; display: grid; gap: .25rem }
.table .zoom button { border-color: #fff3; background: #0006; color: var(--chalk) }
.grid { fill: none; stroke: #fff; stroke-opacity: .13; stroke-width: 3 }

.skin-shadow { fill: #0005 }
.skin-edge { fill: none; stroke: #ffffff59; stroke-width: 1.25; vector-effect: non-scaling-stroke }

.zones .rim { fill: none; stroke: var(--chalk); stroke-width: 2.5; stroke-dasharray: 7 5; opacity: .7; vector-effect: non-scaling-stroke }
.zones.grade-b .zone { fill: color-mix(in oklab, currentColor 76%, #d8c8ae) }
.zones.grade-c .zone { fill: color-mix(in oklab, currentColor 46%, #b3aca0) }
.grade-letter { fill: var(--chalk); font-family: var(--font-heading); font-weight: 700; opacity: .7; text-anchor: middle; dominant-baseline: central }

.wave { fill: none; stroke: #c9ecff; stroke-width: 2.5; opacity: .8 }
.stretchy { stroke: #c9ecff; stroke-dasharray: 4 4; vector-effect: non-scaling-stroke }
.flaw { fill: #2a120b; stroke: #ffd84d; stroke-width: 1.5; vector-effect: non-scaling-stroke }
.flaw.hole { fill: var(--mat); stroke: white }

.caption { display: flex; flex-wrap: wrap; align-items: center; gap: .25rem 1.25rem; min-height: 3rem; padding: .4rem 1rem; background: #182a24; color: #c5d3cb; font-size: .9rem }
.caption h2 { margin: 0; color: var(--chalk); font-size: 1.15rem }
.caption .compass { display: flex; align-items: center; gap: .35rem }
.caption .row { margin-inline-start: auto }
.caption button { background: #ffffff1a; color: var(--chalk) }
