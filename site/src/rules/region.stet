// A set of millimetre squares that's built up a span at a time, and then given an outline.
import ./figures { Vec }
import ./outline { Outline }

// It runs from its first number to just before its second.
type Span = (Int, Int)

const whole_row: Span = (Int.min_value(), Int.max_value())

// A row's spans go from left to right, and don't touch.
pub type Region { rows: Map<Int, List<Span>> = Map() }

pub fn Region.new() -> Region { Region {} }

fn Region.row(self, y: Int) -> List<Span> { @rows.get(y) else [] }

// Takes in the squares of row `y`, from `from` to just before `to`.
pub fn Region.add(edit self, y: Int, from: Int, to: Int) {
  if from >= to { return }
  edit row = @rows.get_or_insert(y, [])
  (first, after) = (row.partition_point(it => it.1 < from), row.partition_point(it => it.0 <= to))
  joined = if first < after {
    (min(from, row[first].0), max(to, row[after - 1].1))
  } else {
    (from, to)
  }

  row.remove_range(first, after)
  row.insert(first, joined)
}

// Takes in every square that can't be reached from outside, by steps across and down.
pub fn Region.fill_islands(edit self) {
  (some(top), some(bottom)) = (@rows.keys().min(), @rows.keys().max()) else return
  var unreached = Map<Int, List<Span>>()
  for y in top..=bottom { unreached[y] = without([whole_row], @row(y)) }

  var frontier: List<(Int, Span)> = [(top - 1, whole_row), (bottom + 1, whole_row)]
  while frontier.pop() is some((y, reached)) {
    for next in [y - 1, y + 1] {
      if edit unreached.get(next) is some(gaps) {
        for gap in gaps.filter(gap => meet(gap, reached)) { frontier.push((next, gap)) }
        gaps.retain(gap => not meet(gap, reached))
      }
    }
  }

  for y, gaps in unreached {
    for (from, to) in gaps { @add(y, from, to) }
  }
}

fn meet(a: Span, b: Span) -> Bool { a.0 < b.1 and b.0 < a.1 }

fn without(spans: [Span], others: [Span]) -> List<Span> {
  var left = List<Span>()
  for span in spans {
    var start = span.0
    for other in others {
      if not meet(span, other) { continue }
      if start < other.0 { left.push((start, other.0)) }
      start = other.1
    }

    if start < span.1 { left.push((start, span.1)) }
  }

  left
}

// It keeps within about a millimetre of the squares. Following them exactly would give a jagged
// edge, with hundreds of times as many corners to save and to inspect.
pub fn Region.outline(self) -> Outline {
  rings = @shores().map(shore => straightened(without_notches(shore)))
  Outline.of_rings(rings.filter(ring => ring.size >= 3).map(ring => ring.map(at => at.rounded())))
}

// Walks round the region and each island, a millimetre at a time, with the region on the right.
// The walks start in order from the top, so that the seams between them seldom share a row.
fn Region.shores(self) -> List<List<Vec>> {
  var exits = Map<(Int, Int), List<(Int, Int)>>()
  for y in @rows.keys().sorted() {
    for (from, to) in without(@rows[y], @row(y - 1)) {
      for x in from..to { exits.get_or_insert((x, y), []).push((x + 1, y)) }
    }

    for (from, to) in @rows[y] {
      exits.get_or_insert((from, y + 1), []).push((from, y))
      exits.get_or_insert((to, y), []).push((to, y + 1))
    }

    for (from, to) in without(@rows[y], @row(y + 1)) {
      for x in from..to { exits.get_or_insert((x + 1, y + 1), []).push((x, y + 1)) }
    }
  }

  // Each corner has as many ways out as in, so a walk can only end where it began.
  var shores = List<List<Vec>>()
  for start in exits.keys() {
    var shore = List<Vec>(), at = start
    while exits[at].pop() is some(next) {
      shore.push(Vec { x: F64(at.0), y: F64(at.1) })
      at = next
    }

    if not shore.is_empty() { shores.push(shore) }
  }

  shores
}

// Without its inner corners, a slanting edge's staircase is less than a millimetre from straight.
fn without_notches(shore: [Vec]) -> List<Vec> {
  var kept = List<Vec>()
  for i, at in shore {
    (before, after) = (shore[(i + shore.size - 1) % shore.size], shore[(i + 1) % shore.size])
    if (at - before).cross(after - at) >= 0.0 { kept.push(at) }
  }

  kept
}

// Douglas and Peucker's method: a side is split at the place that's furthest from it, until every
// place is less than a millimetre away.
fn straightened(ring: [Vec]) -> List<Vec> {
  var corners = List<Vec>(), start = 0, ends: List<Int> = [ring.size]
  while start < ring.size and ends.last() is some(end) {
    var furthest = start, distance = 0.0
    for i in start + 1..end {
      away = ring[i].distance_to(ring[start], ring[end % ring.size])
      if away > distance { (furthest, distance) = (i, away) }
    }

    if distance >= 1.0 {
      ends.push(furthest)
    } else {
      corners.push(ring[start])
      start = end
      ends.pop()
    }
  }

  corners
}
