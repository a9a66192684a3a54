// How wide a piece's margin is, on every shape. The lengths here are measured afresh from the
// corners, with none of the code that places them.
import ./figures { Angle }
import ./fixtures { panel, pose }
import ./outline { Bounds, Outline }
import ./pattern { Footprint, Length, Margin, Part, Shape }

type Place = (F64, F64)

fn places(outline: Outline) -> List<Place> { outline.corners.map(it => (F64(it.x), F64(it.y))) }

fn sides(corners: [Place]) -> List<(Place, Place)> {
  List.filled_by(corners.size, i => (corners[i], corners[(i + 1) % corners.size]))
}

fn gap_to_side(place: Place, from: Place, to: Place) -> F64 {
  (x, y, across, down) = (place.0 - from.0, place.1 - from.1, to.0 - from.0, to.1 - from.1)
  along = x * across + y * down
  if along <= 0.0 { return x.hypot(y) }
  if along >= across * across + down * down { return (x - across).hypot(y - down) }
  (x * down - y * across).abs() / across.hypot(down)
}

fn gap(place: Place, line: [Place]) -> F64 {
  var least = 1e9
  for (from, to) in sides(line) { least = min(least, gap_to_side(place, from, to)) }
  least
}

// Rounding to whole millimetres can move each of the two lines by half a square's diagonal.
const rounding = 1.42

fn expect_its_margin(part: Part, angle: Angle) {
  Footprint { cut, face } = part.footprint(pose(700, 300, angle: angle))
  (outer, inner, margin) = (places(cut), places(face), F64(part.margin))
  expect inner.all(corner => gap(corner, outer) >= margin - rounding)
  expect outer.all(corner => margin - rounding <= gap(corner, inner) <= 2.0 * margin + rounding)
  for (from, to) in sides(inner) {
    middle = ((from.0 + to.0) / 2.0, (from.1 + to.1) / 2.0)
    expect (gap(middle, outer) - margin).abs() <= rounding
  }
}

test "a margin has its width along every side, and at most twice that at a corner" (
  shape: Shape,
  length: Length,
  width: Length,
  margin: Margin,
  angle: Angle,
) {
  expect_its_margin(Part { ..panel, shape, length, width, margin }, angle)
}

test "the smallest, largest and thinnest patterns have their margins too" {
  for shape in Shape.all {
    for (length, width) in [(10, 10), (2000, 2000), (2000, 10), (10, 2000), (1000, 30)] {
      for margin in [0, 3, 40] {
        for angle in [0, 1, 45, 90, 217] {
          expect_its_margin(Part { ..panel, shape, length, width, margin }, angle)
        }
      }
    }
  }
}

fn cut_corners(part: Part) -> List<(Int, Int)> {
  part.flat().cut.corners.map(it => (Int(it.x), Int(it.y)))
}

test "slanted sides move out square to themselves, and meet in a point" {
  // The point is a right angle, so it moves 10√2 mm. A shoulder moves 10 tan 22.5° along.
  expect cut_corners(Part { ..panel, shape: :pointed })
    == [(-114, 0), (-54, -60), (54, -60), (114, 0), (54, 60), (-54, 60)]

  // Each side is 5 across for 12 down, at 67°, so its corners move 18 and 8 mm along.
  expect cut_corners(Part { ..panel, shape: :tapered, length: 1000, width: 216, margin: 12 })
    == [(-518, -120), (518, -120), (418, 120), (-418, 120)]
}

test "a sharp point is cut off at the margin's width, and doesn't grow a spike" {
  // This one's margin once reached 789 mm from each end.
  thin = Part { ..panel, shape: :oval, length: 2000, width: 10, margin: 40 }
  expect thin.flat().cut.bounds == Bounds { left: -1040, top: -45, right: 1040, bottom: 45 }
  expect cut_corners(Part { ..panel, shape: :tapered, length: 87, width: 10, margin: 3 }).size == 6

  // Each side is 3 across for 4 down, at 53°, so its cut starts 10 tan 31.7° past the corner.
  expect cut_corners(Part { ..panel, shape: :tapered, length: 1000, width: 120 })
    == [(-512, -59), (-506, -70), (506, -70), (512, -59), (415, 70), (-415, 70)]
}
