// The room that's left on a hide, kept as bands across the table so that it's quick to search.
// It errs toward less room, and only proposes places. Inspection has the last word.
import ../rules/figures { table_top }
import ../rules/outline { Outline, Point }

// In millimetres.
pub const band_height = 5
pub const band_count = table_top.bottom / band_height

// It runs from its first number to just before its second.
pub type Span = (Int, Int)

// Each band has the spans that are free from its top to its bottom, from left to right.
pub type Room { bands: List<List<Span>> }

const everywhere: Span = (Int(table_top.left), Int(table_top.right))

pub fn Room.inside(outline: Outline) -> Room {
  bands = List.filled_by(band_count, band => {
    var free: List<Span> = [everywhere]
    for y in band * band_height..(band + 1) * band_height { free = common(free, outline.spans(y)) }
    free
  })

  Room { bands }
}

// Gives up what the outline covers, and `gap` millimetres round it.
pub fn Room.keep_out(edit self, outline: Outline, gap: Int = 0) {
  for y in max(outline.bounds.top, 0)..min(outline.bounds.bottom, table_top.bottom) {
    free = between(outline.spans(y), gap)
    for band in max(y - gap, 0) / band_height..=min((y + gap) / band_height, band_count - 1) {
      @bands[band] = common(@bands[band], free)
    }
  }
}

pub fn Room.has(self, point: Point) -> Bool {
  spans = @bands.get(Int(point.y).floor_div(band_height)) else return false
  spans.any(((from, to)) => from <= point.x < to)
}

// How far a piece reaches left and right of its middle, in each band from `first` down. The bands
// are counted from the one that starts at its middle.
pub type Profile { first: Int, reaches: List<Span> }

// The outline has to be convex, and to lie round the origin.
pub fn Profile.of(outline: Outline) -> Profile {
  first = Int(outline.bounds.top).floor_div(band_height)
  count = Int(outline.bounds.bottom).ceil_div(band_height) - first
  reaches = List.filled_by(count, i => {
    top = (first + i) * band_height
    var spans = List<Span>()
    for y in top..top + band_height { spans.append(outline.spans(y)) }
    (spans.map(span => span.0).min() else 0, spans.map(span => span.1).max() else 0)
  })

  Profile { first, reaches }
}

// Narrows `places` to those where a piece fits, if its middle is at the top of `band`.
pub fn Room.fit(
  self,
  profile: Profile,
  band: Int,
  take places: List<Span> = [everywhere],
) -> List<Span> {
  for i, (left, right) in profile.reaches {
    if places.is_empty() { break }
    free = @bands.get(band + profile.first + i) else return []
    places = common(
      places,
      free.map(((from, to)) => (from - left, to - right + 1)).filter(((from, to)) => from < to),
    )
  }

  places
}

fn common(a: [Span], b: [Span]) -> List<Span> {
  var shared = List<Span>(), i = 0, j = 0
  while i < a.size and j < b.size {
    (from, to) = (max(a[i].0, b[j].0), min(a[i].1, b[j].1))
    if from < to { shared.push((from, to)) }
    if a[i].1 < b[j].1 { i += 1 } else { j += 1 }
  }

  shared
}

// The parts of a row that are at least `gap` from all of these spans.
fn between(spans: [Span], gap: Int) -> List<Span> {
  var free = List<Span>(), start = everywhere.0
  for (from, to) in spans {
    if start < from - gap { free.push((start, from - gap)) }
    start = to + gap
  }

  free.push((start, everywhere.1))
  free
}

expect common([(0, 5), (8, 20)], [(3, 10), (12, 14)]) == [(3, 5), (8, 10), (12, 14)]
expect between([(10, 20), (23, 30)], 2) == [(0, 8), (32, 3000)]
