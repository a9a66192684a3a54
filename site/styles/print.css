/* On paper the layout is a cutting sheet: the hide and its pieces, without the mat. */
@media screen { .numbers :is(text, circle), .piece-list { display: none } }
@media print {
  body { --mat: white; --chalk: #222; --paper: white }
  .top, .unsaved, .rack, .side, .table .zoom, .caption .row, .strip p, .passport footer, .passport li button { display: none }
  /* A zoom, a chosen piece or a bag that's pointed at mustn't leave anything off the sheet. */
  .table > svg > g { transform: none }
  .table > svg:focus-visible { outline: none }
  .selection { visibility: hidden }
  .strip.inspector { display: none }
  .piece, .piece.dimmed { opacity: 1; transition: none }
  .app, .screen, .bench, .stage { display: block; height: auto }
  .app > main { overflow: visible }
  .caption, .strip { background: none; color: black }
  .strip { height: auto }
  /* The size of the numbers counts on this height. */
  .table > svg { position: static; height: auto; max-height: 80vh }
  /* Browsers leave out backgrounds unless they're asked, and these are the legend's colors. */
  .legend i { print-color-adjust: exact }
  .grid { stroke: black }
  .skin-shadow { display: none }
  .skin-edge { stroke: black }
  .gap text { fill: black }
  .piece.crowded text { display: none }
  .numbers { fill: black; stroke: white; stroke-width: .2em; stroke-linejoin: round; paint-order: stroke; text-anchor: middle }
  .numbers text { dominant-baseline: central }
  .piece-list { width: calc(100% - 2rem); margin: 0 1rem; color: black; font-size: 3.2mm }
  .piece-list :is(th, td) { height: auto; padding: 0 2mm; color: inherit; font-size: inherit; line-height: 1.3; white-space: normal; overflow-wrap: anywhere }
  .piece-list td:first-child { width: 12mm }
  .piece-list tr { break-inside: avoid }
  /* The records behind a passport would add sheets of their own. */
  .sheet:has(~ .passport) { display: none }
}
