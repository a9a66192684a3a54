// Compares a flaw's mark with the rule in README.md, square by square.
import random
import ./outline { Bounds, Point }

// "About 6 mm" is at least the first of these, and at most the second.
const surely_marked = 4.0
const surely_sound = 8.0

// A way in that leaves this much room on each side is wide enough to count.
const clearance = 1.5

fn middle(square: Point) -> Vec { Vec { x: F64(square.x) + 0.5, y: F64(square.y) + 0.5 } }

fn distance(at: Vec, lines: [(Vec, Vec)]) -> F64 {
  var nearest = 1e9
  for (a, b) in lines {
    is_beside = (at - a).dot(b - a) > 0.0 and (at - b).dot(a - b) > 0.0
    away = if is_beside {
      (b - a).cross(at - a).abs() / (b - a).length()
    } else {
      min((at - a).length(), (at - b).length())
    }

    nearest = min(nearest, away)
  }

  nearest
}

fn crosses(from: Vec, to: Vec, lines: [(Vec, Vec)]) -> Bool {
  lines.any(((a, b)) => {
    (b - a).cross(from - a) * (b - a).cross(to - a) <= 0.0
      and (to - from).cross(a - from) * (to - from).cross(b - from) <= 0.0
  })
}

// The squares that can be walked to from the first one, which is outside the stroke.
fn walk(squares: Map<Point, F64>, may_step: fn(Point, Point) -> Bool) -> Set<Point> {
  var reached = Set.of(squares.keys()[..1]), done = 0
  while done < reached.size {
    from = copy reached.key_at(done)
    for (across, down) in [(1, 0), (-1, 0), (0, 1), (0, -1)] {
      to = Point { x: from.x + across, y: from.y + down }
      if squares.has(to) and not reached.has(to) and may_step(from, to) { reached.add(to) }
    }

    done += 1
  }

  reached
}

fn lines_of(stroke: [Vec]) -> List<(Vec, Vec)> {
  List.filled_by(stroke.size, i => (stroke[max(i - 1, 0)], stroke[i]))
}

// How far apart the ends are, less `share` of the length.
fn excess(stroke: [Vec], share: F64) -> F64 {
  length = lines_of(stroke).sum(((a, b)) => (b - a).length())
  (stroke[0] - stroke[stroke.size - 1]).length() - share * length
}

// Returns a square that's marked and shouldn't be, or the other way round.
fn wrong_square(stroke: [Vec]) -> (Text, Point)? {
  patch = patch_round(stroke)
  is_loop = excess(stroke, 0.25) <= 0.0
  var lines = lines_of(stroke)
  if is_loop { lines.push((stroke[stroke.size - 1], stroke[0])) }

  box = Outline(stroke.map(at => at.rounded()) + patch.corners).bounds
  var distances = Map<Point, F64>()
  for y in box.top - 10..box.bottom + 10 {
    for x in box.left - 10..box.right + 10 {
      distances[Point { x, y }] = distance(middle(Point { x, y }), lines)
    }
  }

  outside = walk(distances, (from, to) => {
    not is_loop or distances[to] > 1.0 or not crosses(middle(from), middle(to), lines)
  })

  well_outside = walk(distances, (_, to) => not is_loop or distances[to] > clearance)
  for square, away in distances {
    if patch.has(square) {
      if away > surely_sound and well_outside.has(square) { return ("sound, but marked", square) }
    } else if away < surely_marked or not outside.has(square) {
      return ("flawed, but not marked", square)
    }
  }

  none
}

// There are few places, so that strokes often touch themselves and go back the way that they came.
type Step = Int where 0 <= it <= 9
type Turns = List<(Step, Step)> where 1 <= it.size <= 9

test "a stroke with corners marks its line and what it went round, and no more" (
  turns: Turns,
  is_closed: Bool,
) {
  var stroke = turns.map(((x, y)) => Vec { x: F64(11 * x), y: F64(9 * y) })
  if is_closed { stroke.push(stroke[0]) }
  expect wrong_square(stroke) is none
}

test "a curved stroke marks its line and what it went round, and no more" (seed: u64) {
  set_time_limit(120s)
  var rng = random.new(seed), at = Vec { x: 0.0, y: 0.0 }, heading = 360.0 * rng.float()
  var stroke = List<Vec>(), bend = 0.0
  for step in 0..1 + rng.below(80) {
    if step % 20 == 0 { bend = 40.0 * rng.float() - 20.0 }
    stroke.push(at)
    heading += bend
    at += Vec.toward(heading) * (1.0 + 4.0 * rng.float())
  }

  // On the very limit, it's a matter of how finely a curve is measured.
  if excess(stroke, 0.23) > 0.0 and excess(stroke, 0.27) < 0.0 { return }
  expect wrong_square(stroke) is none
}

test "a blemish covers every point of its stroke" (steps: List<(u8, u8)>) {
  stroke = steps.map(((x, y)) => Vec { x: F64(x), y: F64(y) })
  patch = patch_round(stroke)
  expect stroke.all(at => patch.has(at.rounded()))
}

test "a click marks a spot about 12 mm wide" {
  spot = patch_round([Vec { x: 100.0, y: 50.0 }])
  expect spot.bounds == Bounds { left: 94, top: 44, right: 106, bottom: 56 }
}

fn through(places: [(Int, Int)]) -> List<Vec> {
  places.map(((x, y)) => Vec { x: F64(x), y: F64(y) })
}

fn marks(places: [(Int, Int)], x: Int, y: Int) -> Bool {
  patch_round(through(places)).has(Point { x, y })
}

test "a bent scratch of 1.2 m takes about 150 sq cm, and is one ring of a few corners" {
  patch = patch_round(through([(1000, 600), (1000, 1200), (1600, 1200)]))
  expect 13_500 <= patch.area() <= 15_000
  expect patch.rings().size == 1 and patch.corners.size <= 20
}

test "ends that are just a quarter of the length apart make a loop, with its closing line" {
  (on_the_limit, short) =
    ([(0, 0), (600, 0), (600, 400), (0, 400)], [(0, 0), (600, 0), (600, 400), (1, 400)])
  expect marks(on_the_limit, 300, 200) and marks(on_the_limit, -4, 200)
  expect not marks(on_the_limit, -9, 200)
  expect not marks(short, 300, 200) and not marks(short, 0, 200)
}

test "a line that crosses itself is only a line" {
  curl = [(0, 300), (600, 300), (600, 100), (400, 100), (400, 900)]
  expect marks(curl, 400, 300) and not marks(curl, 500, 200)
}

test "a loop takes in all that it goes round, however often and whichever way" {
  square: List<(Int, Int)> = [(0, 0), (200, 0), (200, 200), (0, 200), (0, 0)]
  expect marks(square + square, 100, 100) and marks(square + square.reversed(), 100, 100)

  eight = [(0, 0), (400, 200), (400, 0), (0, 200), (0, 0)]
  expect marks(eight, 50, 100) and marks(eight, 350, 100) and not marks(eight, 200, 20)
}

test "a hollow stays sound though the chalk closes its mouth" {
  horseshoe = [
    (0, 0), (196, 0), (196, 50), (50, 50), (50, 350), (350, 350), (350, 50), (204, 50), (204, 0),
    (400, 0), (400, 400), (0, 400), (0, 0),
  ]
  expect marks(horseshoe, 200, 25) and marks(horseshoe, 25, 200) and not marks(horseshoe, 200, 200)
}

test "the steps of a slope's pixels don't make a line a loop" {
  // These are three sides of a slanting box, whose ends are 2/7 of their length apart.
  var stroke = through([(0, 0)])
  for (count, across, down) in [(250, 2.0, 2.0), (200, -2.0, 2.0), (250, -2.0, -2.0)] {
    for _ in 0..count {
      at = stroke[stroke.size - 1]
      stroke.extend([at + Vec { x: across, y: 0.0 }, at + Vec { x: across, y: down }])
    }
  }

  expect not is_loop(stroke)
}
