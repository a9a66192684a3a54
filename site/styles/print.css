/* On paper the layout is a cutting sheet: the hide and its pieces, without the mat. */
@media print {
  body { --mat: white; --chalk: #222; --paper: white }
  .top, .rack, .side, .table .zoom, .caption .row, .strip p, .passport footer { display: none }
  .app, .screen, .bench, .stage { display: block; height: auto }
  .app > main { overflow: visible }
  .caption, .strip { background: none; color: black }
  .table > svg { position: static; height: auto; max-height: 80vh }
  .grid { stroke: black }
  .skin-shadow { display: none }
  .skin-edge { stroke: black }
  .gap text { fill: black }
}
