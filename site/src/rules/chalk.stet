// Turns a stroke along a blemish or a hole into the outline of its mark.
import ./figures { Vec }
import ./outline { Outline }
import ./region { Region }

// A flaw is marked this far beyond where the pointer went.
const chalk_radius = 6.0

// Follows the stroke, and takes in what it goes round if it's a loop. So a click marks a tick bite,
// a line marks a scratch and a loop marks a brand.
pub fn patch_round(stroke: [Vec]) -> Outline {
  var patch = Region(), line = filled_in(stroke)
  if is_loop(stroke) {
    line.append(filled_in([stroke[stroke.size - 1], stroke[0]]))

    // This goes by the bare line, since the chalk's width could seal a narrow hollow.
    for at in line { patch.add(whole(at.y), whole(at.x), whole(at.x) + 1) }
    patch.fill_islands()
  }

  for at in line { dab(edit patch, at) }
  patch.outline()
}

// A stroke was drawn round something if its ends are no further apart than a quarter of its length.
pub fn is_loop(stroke: [Vec]) -> Bool {
  places = stroke.map(at => Vec.at(at.rounded()))
  ([first, ..], [.., last]) = (places, places) else return false

  // It's measured in strides, so that a shaky hand or a slope's pixels don't add to its length.
  var length = 0.0, from = first
  for at in places {
    if (at - from).length() < chalk_radius { continue }
    length += (at - from).length()
    from = at
  }

  4.0 * (last - first).length() <= length + (last - from).length()
}

// Adds places along the way, so that each is within a millimetre of the one before.
fn filled_in(places: [Vec]) -> List<Vec> {
  var line = List<Vec>()
  for i, from in places {
    to = places.get(i + 1) else from
    steps = whole((to - from).length()) + 1
    for step in 0..steps { line.push(from + (to - from) * (F64(step) / F64(steps))) }
  }

  line
}

// Takes in each square whose middle is within the chalk's radius.
fn dab(edit patch: Region, at: Vec) {
  for y in whole(at.y - chalk_radius)..=whole(at.y + chalk_radius) {
    down = F64(y) + 0.5 - at.y
    if down.abs() >= chalk_radius { continue }
    across = (chalk_radius * chalk_radius - down * down).sqrt()
    patch.add(y, whole(at.x - across + 0.5), whole(at.x + across + 0.5))
  }
}

fn whole(mm: F64) -> Int { mm.floor().to_int() else panic("a place is a finite number") }
