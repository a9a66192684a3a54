// Draws pieces: on the hide, and as the little patterns in lists.
import ../rules/figures { Vec }
import ../rules/pattern { Part, Piece }
import ../rules/workshop { serial }
import ../state/layout { Shown }
import ../state/progress
import ./svg { points, view_box }

pub view PieceDrawing(shown: Shown) {
  live piece = shown.piece

  if shown.cut_for is some(position) {
    <g class="gap">
      <polygon points={points(shown.footprint.cut)}/>
      <PieceLabel piece={@piece} text={serial(position)}/>
    </g>
  } else {
    <g
      class="piece"
      class.refused={not shown.findings.is_empty()}
      class.inside={not @piece.part.is_visible}
      class.dimmed={not progress.spotlit.is_empty() and not progress.spotlit.has(shown.id)}
      role="button"
      tabindex="0"
      aria-label="{@piece.part.name}, piece {shown.id}, {if shown.findings.is_empty() { "accepted" } else { "refused" }}"
      on.focus={layout.focus(shown.id)}
    >
      <polygon class="cut" points={points(shown.footprint.cut)}/>
      <polygon class="face" points={points(shown.footprint.face)}/>
      <PieceLabel piece={@piece} text={@piece.part.name}/>
    </g>
  }
}

// The words run along the piece, and are never upside down.
view PieceLabel(piece: Piece, text: Str) {
  live angle = if 90 < piece.pose.angle <= 270 { piece.pose.angle - 180 } else { piece.pose.angle }
  live size =
    min(34, min(piece.part.width * 3 / 4, piece.part.length * 3 / 2 / max(text.char_count(), 1)))

  <text
    font-size={@size}
    transform="translate({piece.pose.at.x} {piece.pose.at.y}) rotate({@angle})"
  >
    {text}
  </text>
}

// Rings the chosen piece and each spot that's wrong with it, and adds the knob that turns it.
pub view Selection(shown: Shown, reach: F64) {
  live knob = layout.knob_of(shown.piece, reach)
  live end = @knob - Vec.toward(F64(shown.piece.pose.angle)) * (2.5 * reach)

  <g class="selection" class.refused={not shown.findings.is_empty()}>
    <polygon points={points(shown.footprint.cut)}/>
    <line x1={@end.x} y1={@end.y} x2={@knob.x} y2={@knob.y}/>
    <circle class="knob" cx={@knob.x} cy={@knob.y} r={reach * 0.7}/>
    for i, finding in shown.findings key i {
      <circle class="fault" cx={finding.spot.x} cy={finding.spot.y} r={reach}/>
    }
  </g>
}

// It takes its color from the text around it.
pub view PatternIcon(part: Part) {
  live flat = part.flat()

  <svg
    class="pattern-icon"
    viewBox={view_box(@flat.cut.bounds, room: part.length / 25 + 2)}
    aria-hidden="true"
  >
    <polygon points={points(@flat.cut)}/>
  </svg>
}
