/* Pieces on the hide, the strip that judges them, and the tray that they come from. */
.piece { cursor: grab; outline: none; transition: opacity .25s }
@starting-style { .piece { opacity: 0 } }
.piece polygon, .gap polygon, .selection * { vector-effect: non-scaling-stroke; stroke-linejoin: round }
.piece .cut { fill: #fff6e366; stroke: var(--chalk); stroke-width: 1.25 }
.piece .face { fill: #fff6e3a6; stroke: #5a3a1e; stroke-width: .75; stroke-dasharray: 3 3 }
.piece.dimmed { opacity: .25 }
.piece.inside .face { fill: #fff6e34d }
.piece.refused .cut { fill: #ff4d3d59; stroke: #ff8577 }
.piece.refused .face { fill: #e5241459; stroke: #fff }
.piece text, .gap text { fill: #38200c; font-weight: 600; text-anchor: middle; dominant-baseline: central }
.piece .note { font-weight: 400 }
.piece.refused text { fill: white }
.gap { cursor: pointer; outline: none }
@media screen { .gap.chosen polygon { stroke: #7dffbe; stroke-width: 2.5 } }
.gap polygon { fill: var(--mat); stroke: #0008 }
.gap text { fill: #ffffff8c; font-weight: 400 }

.selection { fill: none; stroke: #7dffbe; stroke-width: 2.5; pointer-events: none }
.selection.refused { stroke: #ffb4ab }
.selection .knob { fill: var(--mat); cursor: crosshair; pointer-events: all }
.selection .fault { stroke: white; stroke-width: 2; fill: #e5241499 }

/* Its height is fixed, or choosing a piece would move the table under the pointer. */
.strip { display: grid; flex: none; align-content: center; gap: .5rem; height: 6.5rem; padding: .5rem 1rem; overflow: auto; background: var(--card) }
.strip p { margin: 0 }
@media screen { .inspector + .strip { display: none } }
.inspector header { display: flex; flex-wrap: wrap; align-items: center; gap: .25rem .6rem }
.inspector header .row { --gap: .3rem; margin-inline-start: auto }
.inspector h2 { margin: 0; font-size: 1.15rem }
.checks, .legend { display: flex; flex-wrap: wrap; gap: .1rem 1rem; margin: 0; padding: 0; list-style: none; font-size: .87rem; color: var(--muted-foreground) }
.checks li { display: flex; align-items: center; gap: .2rem; margin: 0 }
.checks svg { color: var(--good) }
.checks .failed, .checks .failed svg { color: var(--bad); font-weight: 600 }

.legend li { margin: 0 }
.legend i { display: inline-block; width: .9rem; height: .9rem; margin-inline-end: .35rem; border-radius: 50%; vertical-align: -.15rem }
.legend .key-blemish { border: 2px solid #f0c020; background: #2a120b }
.legend .key-hole { border: 2px solid white; background: var(--mat); box-shadow: 0 0 0 1px #0004 }
.legend .key-stretchy { border-radius: 3px; background: repeating-linear-gradient(45deg, #c9ecff 0 2px, #9a7c62 2px 5px) }
.legend .key-grid { border: 1px solid #6d857c; border-radius: 0; background: var(--mat) }

.tray { display: grid; grid-template-columns: repeat(auto-fill, minmax(3.7rem, 1fr)); gap: .3rem }
.tray-part {
  position: relative;
  display: grid;
  grid-template-columns: minmax(0, 1fr);
  align-content: start;
  justify-items: center;
  gap: .15rem;
  padding: .95rem .15rem .3rem;
  border: 1px solid var(--border);
  border-radius: var(--radius);
  background: var(--paper);
  font-size: .75rem;
  line-height: 1.15;
  text-align: center;
  overflow-wrap: anywhere;
  cursor: grab;
  user-select: none;
}
.tray-part:hover { border-color: var(--primary) }
.tray-part .grade { position: absolute; top: .15rem; left: .3rem; color: var(--muted-foreground); font-size: .68rem }
.tray-part .needed { position: absolute; top: -.3rem; right: -.15rem; min-width: 1.1rem; padding: .12rem .25rem; border-radius: 1rem; background: var(--primary); color: var(--primary-foreground); font-size: .7rem }
.tray-part .pattern-icon { width: 2.5rem; height: 1.6rem; color: light-dark(#e6d2ae, #7d6848) }
.pattern-icon polygon { fill: currentColor; stroke: light-dark(#6b4a2b, #d9c4a0); vector-effect: non-scaling-stroke }

@media screen and (max-width: 62rem) {
  .strip { height: auto; min-height: 6.5rem }
}
