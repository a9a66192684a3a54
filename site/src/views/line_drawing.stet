// Draws a line that the cutter is still drawing, for an outline or a mark.
import ../rules/figures { Vec }

// The ring is where the line closes, and the dashes show what a click would add.
pub view LineDrawing(points: List<Vec>, pointer: Vec?, reach: F64, is_filled: Bool = true) {
  if points.first() is some(first) and points.last() is some(last) {
    <g class="trace" class.filled={is_filled}>
      <polyline points={points.map(at => "{at.x.to_fixed(1)},{at.y.to_fixed(1)}").join(" ")}/>
      if pointer is some(to) { <line x1={last.x} y1={last.y} x2={to.x} y2={to.y}/> }
      <circle cx={first.x} cy={first.y} r={reach * 0.8}/>
    </g>
  }
}
