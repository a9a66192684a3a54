/* On paper the layout is a cutting sheet: the hide and its pieces, without the mat. */
@media print {
  body { --mat: white; --chalk: #222; --paper: white }
  .top, .unsaved, .rack, .side, .table .zoom, .caption .row, .strip p, .passport footer { display: none }
  /* A zoom, a chosen piece or a bag that's pointed at mustn't leave anything off the sheet. */
  .table > svg > g { transform: none }
  .table > svg:focus-visible { outline: none }
  .selection { visibility: hidden }
  .strip.inspector { display: none }
  .piece, .piece.dimmed { opacity: 1; transition: none }
  .app, .screen, .bench, .stage { display: block; height: auto }
  .app > main { overflow: visible }
  .caption, .strip { background: none; color: black }
  .strip { height: auto }
  .table > svg { position: static; height: auto; max-height: 80vh }
  /* Browsers leave out backgrounds unless they're asked, and these are the legend's colors. */
  .legend i { print-color-adjust: exact }
  .grid { stroke: black }
  .skin-shadow { display: none }
  .skin-edge { stroke: black }
  .gap text { fill: black }
  /* The records behind a passport would add sheets of their own. */
  .sheet:has(~ .passport) { display: none }
}
