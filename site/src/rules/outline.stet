// Closed outlines, and exact answers about how two of them lie.
//
// The table is divided into millimetre squares, and an outline covers a square if it goes round
// that square's middle. Everything here is whole numbers, so no answer depends on rounding.

// Thirty metres each way is far beyond the table, and keeps every product small.
pub type Mm = Int where -30_000 <= it <= 30_000

// A corner of an outline, or the millimetre square that's to the right of it and below it.
pub data Point { x: Mm, y: Mm }

// The right and bottom sides are just outside the box.
pub data Bounds { left: Mm, top: Mm, right: Mm, bottom: Mm }

pub fn Bounds.has(self, point: Point) -> Bool {
  @left <= point.x < @right and @top <= point.y < @bottom
}

pub fn Bounds.meets(self, other: Bounds) -> Bool {
  @left < other.right and other.left < @right and @top < other.bottom and other.top < @bottom
}

pub fn Bounds.width(self) -> Int { Int(@right) - @left }
pub fn Bounds.height(self) -> Int { Int(@bottom) - @top }

pub fn Bounds.middle(self) -> Point {
  Point { x: (Int(@left) + @right) / 2, y: (Int(@top) + @bottom) / 2 }
}

// `turn` is 1 if the outline runs down this edge, and -1 if it runs up.
data Edge { upper: Point, lower: Point, turn: Turn }
type Turn = Int where -1 <= it <= 1

fn Edge.between(from: Point, to: Point) -> Edge {
  if from.y <= to.y {
    Edge { upper: from, lower: to, turn: 1 }
  } else {
    Edge { upper: to, lower: from, turn: -1 }
  }
}

// The lengths are doubled, so that the middle of the square is at whole numbers.
spec fn Edge.passes_left_of(self, point: Point) -> Bool {
  @upper.y <= point.y < @lower.y
    and (2 * (point.y - @upper.y) + 1) * (@lower.x - @upper.x)
      <= (2 * (point.x - @upper.x) + 1) * (@lower.y - @upper.y)
}

// Returns the first square of row `y` that has this edge to its left.
fn Edge.crossing(self, y: Mm) -> Int {
  proved require @upper.y <= y < @lower.y
  claim every x: Mm { @passes_left_of(Point { x, y }) == (result <= x) }

  (across, down) = (Int(@lower.x) - @upper.x, Int(@lower.y) - @upper.y)
  @upper.x + ((2 * (Int(y) - @upper.y) + 1) * across - down).ceil_div(2 * down)
}

pub type Outline {
  pub readonly corners: List<Point>,
  pub readonly bounds: Bounds,
  edges: List<Edge>,
}

// The last corner is joined to the first.
pub fn Outline.new(take corners: List<Point>) -> Outline {
  claim result.corners == corners

  (xs, ys) = (corners.map(corner => corner.x), corners.map(corner => corner.y))
  bounds = Bounds {
    left: xs.min() else 0,
    top: ys.min() else 0,
    right: xs.max() else 0,
    bottom: ys.max() else 0,
  }

  edges =
    List.filled_by(corners.size, i => Edge.between(corners[i], corners[(i + 1) % corners.size]))
  Outline { corners, bounds, edges }
}

// One outline for a shape that has islands in it, whose rings go the other way round.
// It visits each ring in turn, and comes back by the same seams, which therefore cover nothing.
pub fn Outline.of_rings(rings: [List<Point>]) -> Outline {
  if rings is [only] { return Outline(only) }
  starts = rings.map(ring => ring[0])
  Outline(rings.flat_map(ring => ring + [ring[0]]) + starts.reversed())
}

// Cuts a ring off wherever the outline comes back to a corner. Together they cover just what the
// outline does, and they have no seams to show when they're drawn.
pub fn Outline.rings(self) -> List<List<Point>> {
  var rings = List<List<Point>>(), path = Set<Point>()
  for corner in @corners + @corners[..min(1, @corners.size)] {
    if path.position(corner) is some(start) {
      ring = List.filled_by(path.size - start, i => copy path.key_at(start + i))
      for passed in ring.reversed() { path.swap_remove(passed) }
      if ring.size >= 3 { rings.push(ring) }
    }

    path.add(corner)
  }

  rings
}

spec fn winding(edges: [Edge], point: Point) -> Int {
  edges.sum(edge => if edge.passes_left_of(point) { edge.turn } else { 0 })
}

// This is the non-zero rule, by which SVG fills a shape too. So what's checked is what's drawn, and
// a scar that was circled twice is still inside its mark.
pub spec fn Outline.covers(self, point: Point) -> Bool {
  @bounds.has(point) and winding(@edges, point) != 0
}

// A stretch of one row that's all inside an outline or all outside it. It stops just before `end`.
pub data Run { is_inside: Bool, end: Int }

pub fn Outline.run_from(self, start: Point) -> Run {
  claim result.end > start.x
  claim every x: Mm {
    if start.x <= x < result.end { @covers(Point { x, y: start.y }) == result.is_inside }
  }

  if not @bounds.has(start) {
    end = if start.x < @bounds.left { Int(@bounds.left) } else { 30_001 }
    return Run { is_inside: false, end }
  }

  var turns = 0, end = Int(@bounds.right)
  for at, edge in @edges {
    invariant start.x < end <= @bounds.right
    invariant every x: Mm {
      if start.x <= x < end { winding(@edges[..at], Point { x, y: start.y }) == turns }
    }

    if not (edge.upper.y <= start.y < edge.lower.y) { continue }
    crossing = edge.crossing(start.y)
    if crossing <= start.x { turns += edge.turn } else { end = min(end, crossing) }
  }

  Run { is_inside: turns != 0, end }
}

pub fn Outline.has(self, point: Point) -> Bool {
  claim result == @covers(point)

  @run_from(point).is_inside
}

pub spec fn Outline.is_clear_of(self, other: Outline) -> Bool {
  every point: Point { not (@covers(point) and other.covers(point)) }
}

pub spec fn Outline.is_within(self, other: Outline) -> Bool {
  every point: Point { not @covers(point) or other.covers(point) }
}

// Finds a square that both outlines cover.
pub fn Outline.spot_on(self, other: Outline) -> Point? {
  claim (result is none) == @is_clear_of(other)
  claim if result is some(spot) { @covers(spot) and other.covers(spot) }

  if not @bounds.meets(other.bounds) { return none }
  @find_spot(other, true)
}

// Finds a square of this outline that the other doesn't cover.
pub fn Outline.spot_off(self, other: Outline) -> Point? {
  claim (result is none) == @is_within(other)
  claim if result is some(spot) { @covers(spot) and not other.covers(spot) }

  @find_spot(other, false)
}

spec fn Outline.is_spot(self, other: Outline, is_on_other: Bool, point: Point) -> Bool {
  @covers(point) and other.covers(point) == is_on_other
}

fn Outline.find_spot(self, other: Outline, is_on_other: Bool) -> Point? {
  claim match result {
    some(spot) => @is_spot(other, is_on_other, spot)
    none => every point: Point { not @is_spot(other, is_on_other, point) }
  }

  for y in @bounds.top..@bounds.bottom {
    if @find_in_row(other, is_on_other, y) is some(spot) { return spot }
  }

  none
}

// Nothing changes between one edge and the next, so the search jumps from edge to edge.
fn Outline.find_in_row(self, other: Outline, is_on_other: Bool, y: Mm) -> Point? {
  claim match result {
    some(spot) => @is_spot(other, is_on_other, spot)
    none => every x: Mm { not @is_spot(other, is_on_other, Point { x, y }) }
  }

  var x = Int(@bounds.left)
  while x < @bounds.right {
    // No square that's been jumped over is a spot.
    invariant every passed: Mm {
      passed >= x or not @is_spot(other, is_on_other, Point { x: passed, y })
    }

    decreases @bounds.right - x

    here = Point { x, y }
    own = @run_from(here)
    if own.is_inside {
      theirs = other.run_from(here)
      if theirs.is_inside == is_on_other { return here }
      x = min(own.end, theirs.end)
    } else {
      x = own.end
    }
  }

  none
}

// The stretches of row `y` that are covered, from left to right, each as its start and its end.
// A scribbled mark crosses a row hundreds of times, so this goes through the edges just once.
pub fn Outline.spans(self, y: Mm) -> List<(Int, Int)> {
  var crossings = List<(Int, Turn)>()
  for edge in @edges {
    if edge.upper.y <= y < edge.lower.y { crossings.push((edge.crossing(y), edge.turn)) }
  }

  crossings.sort()
  var spans = List<(Int, Int)>(), turns = 0, start = 0
  for (x, turn) in crossings {
    if turns != 0 and start < x { spans.push((start, x)) }
    (turns, start) = (turns + turn, x)
  }

  spans
}

// In square millimetres.
pub fn Outline.area(self) -> Int {
  var area = 0
  for y in @bounds.top..@bounds.bottom { area += @spans(y).sum(((from, to)) => to - from) }
  area
}

// An outline is saved as its corners, and the rest is worked out again.
pub Outline is StandIn {
  fn stand_in(self) -> List<(Mm, Mm)> { @corners.map(corner => (corner.x, corner.y)) }

  fn from_stand_in(take corners: List<(Mm, Mm)>) -> Outline? {
    Outline(corners.map(((x, y)) => Point { x, y }))
  }
}
