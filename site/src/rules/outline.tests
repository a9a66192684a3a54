import ./fixtures { box }

type Small = Int where 0 <= it <= 14

fn polygon(corners: [(Mm, Mm)]) -> Outline { Outline(corners.map(((x, y)) => Point { x, y })) }

// Adds up the angles that the edges make at the square's middle, which shares nothing with the
// code. The middle is nudged to the right, since one that's exactly on an edge counts as past it.
fn winds_round(corners: [(Small, Small)], x: Int, y: Int) -> Bool {
  offsets = corners.map(((cx, cy)) => (F64(cx - x) - 0.5001, F64(cy - y) - 0.5))
  var angle = 0.0
  for i, (ax, ay) in offsets {
    (bx, by) = offsets[(i + 1) % offsets.size]
    angle += (ax * by - ay * bx).atan2(ax * bx + ay * by)
  }

  angle.abs() > 3.0
}

test "outlines agree with a count of every square" (
  a: List<(Small, Small)>,
  b: List<(Small, Small)>,
) {
  first = Outline(a.map(((x, y)) => Point { x, y }))
  second = Outline(b.map(((x, y)) => Point { x, y }))
  var area = 0, shared = 0
  for y in -1..16 {
    for x in -1..16 {
      is_inside = winds_round(a, x, y)
      expect first.has(Point { x, y }) == is_inside
      expect first.spans(y).any(((from, to)) => from <= x < to) == is_inside
      if is_inside { area += 1 }
      if is_inside and winds_round(b, x, y) { shared += 1 }
    }
  }

  expect first.area() == area
  expect (first.spot_on(second) is none) == (shared == 0)
  expect (first.spot_off(second) is none) == (shared == area)
}

test "outlines that only touch don't overlap, and one millimetre is enough to" {
  expect box(0, 0, 100, 50).spot_on(box(100, 0, 200, 50)) is none
  expect box(0, 0, 100, 50).spot_on(box(99, 49, 200, 90)) == Point { x: 99, y: 49 }
}

test "a notch is found though every corner is inside" {
  notched = polygon([(0, 0), (45, 0), (50, 60), (55, 0), (100, 0), (100, 100), (0, 100)])
  expect box(10, 10, 90, 40).spot_off(notched) is not none
  expect box(10, 60, 90, 90).spot_off(notched) is none
}

test "a loop that goes round twice still has an inside" {
  twice = polygon([(0, 0), (9, 0), (9, 9), (0, 9), (0, 0), (9, 0), (9, 9), (0, 9)])
  expect twice.area() == 81
}

type Tiny = Int where 0 <= it <= 4

// With so few places, an outline often comes back to a corner.
test "an outline's rings cover what it does, and none visits a corner twice" (
  corners: List<(Tiny, Tiny)>,
) {
  outline = polygon(corners.map(((x, y)) => (3 * x, 3 * y)))
  rejoined = Outline.of_rings(outline.rings())
  expect outline.spot_off(rejoined) is none and rejoined.spot_off(outline) is none
  expect outline.rings().all(ring => Set.of(ring).size == ring.size)
}

test "a seam to an island covers nothing, and isn't among the rings" {
  islands = [box(10, 10, 20, 20), box(47, 33, 57, 43)].map(island => island.corners.reversed())
  shape = Outline.of_rings([box(0, 0, 100, 50).corners] + islands)
  expect shape.area() == 5000 - 2 * 100
  expect shape.rings() == [box(0, 0, 100, 50).corners] + islands
}
