// The typical hides that can stand in for a tracing, and the smoothing that rounds them.
import random
import ./figures { Vec, outline_of, table_top }
import ./outline { Outline }

// Cuts each corner off a closed figure, as Chaikin's method does.
pub fn smoothed(corners: [Vec]) -> List<Vec> {
  var smooth = List<Vec>()
  for i, from in corners {
    to = corners[(i + 1) % corners.size]
    smooth.push(from * 0.75 + to * 0.25)
    smooth.push(from * 0.25 + to * 0.75)
  }

  smooth
}

// The outlines that can stand in for a tracing. `length` is along the backbone, in millimetres.
pub table Animal | title: Str | length: F64 | breadth: F64 {
  cow            | "Cow"      | 1800.0      | 0.85
  buffalo        | "Buffalo"  | 2300.0      | 0.9
  goat           | "Goat"     | 1000.0      | 0.82
}

// One side of a hide from the neck to the tail, in hundredths of its length from the backbone.
const flank: List<(F64, F64)> = [
  (2.0, 2.0), (0.0, 11.0), (6.0, 16.0), (13.0, 17.0), (17.0, 24.0), (13.0, 34.0), (11.0, 43.0),
  (19.0, 47.0), (26.0, 39.0), (32.0, 34.0), (42.0, 36.0), (52.0, 38.0), (62.0, 36.0), (70.0, 34.0),
  (76.0, 41.0), (84.0, 48.0), (93.0, 44.0), (91.0, 34.0), (94.0, 26.0), (100.0, 18.0), (97.0, 7.0),
  (101.0, 2.0),
]

// A place on the animal's hide as it lies in the middle of the table, in the same hundredths.
pub fn Animal.place(self, along: F64, across: F64) -> Vec {
  Vec.at(table_top.middle()) + Vec { x: along - 50.0, y: across * @breadth } * (@length / 100.0)
}

// Each seed gives a different skin.
pub fn Animal.outline(self, seed: u64) -> Outline {
  var rng = random.new(seed)
  sides = flank.map(((along, across)) => (along, -across)) + flank.reversed()
  corners = sides.map(
    ((along, across)) => @place(along + 3.0 * rng.float() - 1.5, across + 3.0 * rng.float() - 1.5)
  )
  outline_of(smoothed(smoothed(corners)))
}

test "a typical hide fits on the table" (animal: Animal, seed: u64) {
  expect animal.outline(seed).corners.all(corner => table_top.has(corner))
}
