// Turns what the cutter draws into outlines.
import random
import ./figures { Vec, outline_of, table_top }
import ./outline { Bounds, Outline }

// A blemish is marked this far beyond where the pointer went.
const chalk_radius = 6.0

// Covers all of a stroke and whatever it goes round. So a click marks a tick bite, a line marks a
// scratch and a loop marks a brand.
pub fn patch_round(stroke: [Vec]) -> Outline {
  dabs = stroke.flat_map(
    at => List.filled_by(8, step => at + Vec.toward(45.0 * F64(step)) * chalk_radius)
  )
  sorted = dabs.sorted_by(at => (at.x.ordered_bits(), at.y.ordered_bits()))
  outline_of(half_hull(sorted) + half_hull(sorted.reversed()))
}

// Half of Andrew's monotone chain. It leaves out its last corner, where the other half starts.
fn half_hull(sorted: [Vec]) -> List<Vec> {
  var chain = List<Vec>()
  for at in sorted {
    while chain is [.., before, last] and (last - before).cross(at - last) <= 0.0 { chain.pop() }
    chain.push(at)
  }

  chain.pop()
  chain
}

// Cuts each corner off a closed figure, as Chaikin's method does.
pub fn smoothed(corners: [Vec]) -> List<Vec> {
  var smooth = List<Vec>()
  for i, from in corners {
    to = corners[(i + 1) % corners.size]
    smooth.push(from * 0.75 + to * 0.25)
    smooth.push(from * 0.25 + to * 0.75)
  }

  smooth
}

// The outlines that can stand in for a tracing. `length` is along the backbone, in millimetres.
pub table Animal | title: Str | length: F64 | breadth: F64 {
  cow            | "Cow"      | 1800.0      | 0.85
  buffalo        | "Buffalo"  | 2300.0      | 0.9
  goat           | "Goat"     | 1000.0      | 0.82
}

// One side of a hide from the neck to the tail, in hundredths of its length from the backbone.
const flank: List<(F64, F64)> = [
  (2.0, 2.0), (0.0, 11.0), (6.0, 16.0), (13.0, 17.0), (17.0, 24.0), (13.0, 34.0), (11.0, 43.0),
  (19.0, 47.0), (26.0, 39.0), (32.0, 34.0), (42.0, 36.0), (52.0, 38.0), (62.0, 36.0), (70.0, 34.0),
  (76.0, 41.0), (84.0, 48.0), (93.0, 44.0), (91.0, 34.0), (94.0, 26.0), (100.0, 18.0), (97.0, 7.0),
  (101.0, 2.0),
]

// A place on the animal's hide as it lies in the middle of the table, in the same hundredths.
pub fn Animal.place(self, along: F64, across: F64) -> Vec {
  Vec.at(table_top.middle()) + Vec { x: along - 50.0, y: across * @breadth } * (@length / 100.0)
}

// Each seed gives a different skin.
pub fn Animal.outline(self, seed: u64) -> Outline {
  var rng = random.new(seed)
  sides = flank.map(((along, across)) => (along, -across)) + flank.reversed()
  corners = sides.map(
    ((along, across)) => @place(along + 3.0 * rng.float() - 1.5, across + 3.0 * rng.float() - 1.5)
  )
  outline_of(smoothed(smoothed(corners)))
}

test "a blemish covers every point of its stroke" (steps: List<(u8, u8)>) {
  stroke = steps.map(((x, y)) => Vec { x: F64(x), y: F64(y) })
  patch = patch_round(stroke)
  expect stroke.all(at => patch.has(at.rounded()))
}

test "a click marks a spot about 12 mm wide" {
  spot = patch_round([Vec { x: 100.0, y: 50.0 }])
  expect spot.bounds == Bounds { left: 94, top: 44, right: 106, bottom: 56 }
}

test "a typical hide fits on the table" (animal: Animal, seed: u64) {
  expect animal.outline(seed).corners.all(corner => table_top.has(corner))
}
