// On paper, each uncut piece has a number, and a list says which part and bag that is.
import ../rules/figures { Vec }
import ../rules/labels { Listed }
import ../rules/leather { Hide, hide_tag }
import ../rules/outline { Bounds }
import ../state/camera
import ../state/printed_list
import ./piece_drawing { along, beside_words }

// The numbers' type, in the table's millimetres. It's 2 mm once the drawing is fitted into 180 by
// 144 mm, which is the least that print.css gives it on A4 or Letter with margins of 15 mm.
pub fn number_size(hide: Hide) -> Int {
  home = camera.home_for(hide.outline.bounds)
  max((2 * home.width()).ceil_div(180), (2 * home.height()).ceil_div(144))
}

// They're drawn after all the pieces, so that none covers a number that overhangs.
pub view PieceNumbers(hide: Hide, size: Int) {
  <g class="numbers" font-size={size}>
    for row in printed_list.rows {
      <Number row={row} size={size} home={camera.home_for(hide.outline.bounds)}/>
    }
  </g>
}

view Number(row: Listed, size: Int, home: Bounds) {
  (digits, angle) = ("{row.number}", along(row.piece.pose))
  offset = beside_words(row.piece.part, row.purpose, size) else Vec { x: 0.0, y: 0.0 }
  at = (Vec.at(row.piece.pose.at) + offset.turned(Vec.toward(F64(angle)))).rounded()

  // A piece that's far off the hide has its number at the nearest edge of the drawing.
  x = Int(at.x).clamp(home.left + size, home.right - size)
  y = Int(at.y).clamp(home.top + size, home.bottom - size)

  <g transform="translate({x} {y}) rotate({angle})">
    <text>{digits}</text>
    // A stop tells a 6 on its side from a 9.
    if digits.chars.all(digit => digit is '0' | '6' | '8' | '9') {
      <circle
        cx={F64(size * (digits.size * 3 + 1)) / 10.0}
        cy={F64(size) * 0.28}
        r={F64(size) * 0.08}
      />
    }
  </g>
}

// A browser repeats a table's head on each sheet that it runs on to.
pub view PieceList(number: Int, hide: Hide) {
  if printed_list.rows.is_empty() { return }

  source = if hide.source.is_blank() { "" } else { " · {hide.source}" }

  <table class="piece-list">
    <thead>
      <tr><th colspan="3">"{hide_tag(number)} {hide.shade.title}{source}"</th></tr>
      <tr><th>"No."</th><th>"Part"</th><th>"Bag"</th></tr>
    </thead>
    <tbody>
      for row in printed_list.rows {
        <tr><td><b>"{row.number}"</b></td><td>{row.piece.part.name}</td><td>{row.purpose}</td></tr>
      }
    </tbody>
  </table>
}
