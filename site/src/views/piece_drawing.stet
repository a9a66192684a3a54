// Draws pieces: on the hide, and as the little patterns in lists.
import ../rules/figures { Vec }
import ../rules/pattern { Part, Piece, Pose }
import ../rules/record { bag_tag }
import ../state/layout { Shown }
import ../state/printed_list
import ../state/spotlight
import ../state/store
import ./svg { points, view_box }

pub view PieceDrawing(shown: Shown, number_size: Int) {
  live piece = shown.piece
  live note = if shown.findings.is_empty() {
    printed_list.purposes.get(shown.id) else ""
  } else {
    "Refused"
  }

  if shown.cut_for is some(serial) {
    is_spoiled = store.shop.cut_of(shown.id)?.spoiled_on is not none
    <g
      class="gap"
      class.chosen={layout.chosen_gap?.id == shown.id}
      role="button"
      tabindex="0"
      aria-label="{@piece.part.name}, piece {shown.id}, {if is_spoiled { "spoiled" } else { "cut" }} for {bag_tag(serial)}"
      on.focus={layout.focus(shown.id)}
    >
      <polygon points={points(shown.footprint.cut)}/>
      <PieceLabel
        piece={@piece}
        text={bag_tag(serial)}
        note={if is_spoiled { "Spoiled" } else { "" }}
      />
    </g>
  } else {
    <g
      class="piece"
      class.refused={not shown.findings.is_empty()}
      class.inside={not @piece.part.is_visible}
      class.dimmed={not spotlight.pieces.is_empty() and not spotlight.pieces.has(shown.id)}
      class.crowded={beside_words(@piece.part, @note, number_size) is none}
      role="button"
      tabindex="0"
      aria-label="{@piece.part.name}, piece {shown.id}, {if shown.findings.is_empty() { "accepted" } else { "refused" }}"
      on.focus={layout.focus(shown.id)}
    >
      <polygon class="cut" points={points(shown.footprint.cut)}/>
      <polygon class="face" points={points(shown.footprint.face)}/>
      <PieceLabel piece={@piece} text={@piece.part.name} note={@note}/>
    </g>
  }
}

// Writing runs along the piece, and is never upside down.
pub fn along(pose: Pose) -> Int {
  if 90 < pose.angle <= 270 { pose.angle - 180 } else { pose.angle }
}

// A piece that's narrower than this has its words on one line.
const two_lines = 70

view PieceLabel(piece: Piece, text: Str, note: Str = "") {
  at = piece.pose.at

  <g transform="translate({at.x} {at.y}) rotate({along(piece.pose)})">
    if note.is_empty() {
      <text font-size={font_size(piece.part, text, 34)}>{text}</text>
    } else if piece.part.width < two_lines {
      <text font-size={font_size(piece.part, "{text} · {note}", 34)}>"{text} · {note}"</text>
    } else {
      <text y="-14" font-size={font_size(piece.part, text, 34)}>{text}</text>
      <text y="20" class="note" font-size={font_size(piece.part, note, 24)}>{note}</text>
    }
  </g>
}

// The largest size, up to `most`, at which the words fit on the part.
fn font_size(part: Part, words: Str, most: Int) -> Int {
  min(most, min(part.width * 3 / 4, part.length * 5 / 3 / max(words.char_count(), 1)))
}

// Where a number in type of this size goes, from the piece's middle: above its words, or before
// them. It's none if there's no room, and then the number takes their place on paper.
pub fn beside_words(part: Part, note: Str, size: Int) -> Vec? {
  // Two lines of words reach this far above the middle.
  (top, line) = (34, size * 5 / 4)
  if part.width / 2 + part.margin >= top + line { return Vec { x: 0.0, y: -F64(top + line / 2) } }

  words = if part.width < two_lines {
    length_of(part, "{part.name} · {note}", 34)
  } else {
    max(length_of(part, part.name, 34), length_of(part, note, 24))
  }

  if (part.length - words) / 2 < size * 3 / 2 { return none }
  Vec { x: -F64(part.length + words) / 4.0, y: 0.0 }
}

fn length_of(part: Part, words: Str, most: Int) -> Int {
  font_size(part, words, most) * words.char_count() * 3 / 5
}

// Rings the chosen piece and each spot that's wrong with it, and adds the knob that turns it.
pub view Selection(shown: Shown, reach: F64) {
  live knob = layout.knob_of(shown.piece, reach)
  live end = @knob - Vec.toward(F64(shown.piece.pose.angle)) * (2.5 * reach)

  <g class="selection" class.refused={not shown.findings.is_empty()}>
    <polygon points={points(shown.footprint.cut)}/>
    <line x1={@end.x} y1={@end.y} x2={@knob.x} y2={@knob.y}/>
    <circle class="knob" cx={@knob.x} cy={@knob.y} r={reach * 0.7}/>
    for i, finding in shown.findings key i {
      <circle class="fault" cx={finding.spot.x} cy={finding.spot.y} r={reach}/>
    }
  </g>
}

// It takes its color from the text around it.
pub view PatternIcon(part: Part) {
  live flat = part.flat()

  <svg
    class="pattern-icon"
    viewBox={view_box(@flat.cut.bounds, room: part.length / 25 + 2)}
    aria-hidden="true"
  >
    <polygon points={points(@flat.cut)}/>
  </svg>
}
