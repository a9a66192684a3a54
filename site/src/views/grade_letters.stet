// Writes each zone's grade on the hide.
import ../rules/leather { Grade, Hide }
import ../rules/outline { Bounds, Outline, Point }

// The letters keep clear of the boxes in `covered`.
pub view GradeLetters(hide: Hide, covered: List<Bounds>) {
  live size = hide.outline.bounds.width() / 30
  live regions = regions_of(hide)

  for i, (grade, spots) in @regions key i {
    if most_central(spots.filter(spot => is_clear(spot, covered, @size / 2))) is some(spot) {
      <text class="grade-letter" x={spot.x} y={spot.y} font-size={@size}>{grade.letter}</text>
    }
  }
}

// For the unmarked leather and for each zone, some points in it that really have its grade.
fn regions_of(hide: Hide) -> List<(Grade, List<Point>)> {
  graded = lattice(hide.outline).map(point => (hide.grade_at(point), point))
  var areas: List<(Grade, Outline)> = [(hide.grade, hide.outline)]
  for mark in hide.marks {
    if mark.kind is :zone(grade) { areas.push((grade, mark.area)) }
  }

  areas.map(
    ((grade, area)) => (
      grade,
      graded.filter(it => it.0 == grade and area.has(it.1)).map(it => it.1),
    )
  )
}

fn is_clear(spot: Point, covered: [Bounds], room: Int) -> Bool {
  letter = Bounds {
    left: spot.x - room,
    top: spot.y - room,
    right: spot.x + room,
    bottom: spot.y + room,
  }

  not covered.any(box => box.meets(letter))
}

fn lattice(outline: Outline) -> List<Point> {
  (bounds, step) = (outline.bounds, max(10, outline.bounds.width() / 40))
  var spots = List<Point>()
  for y in bounds.top..bounds.bottom by step {
    for x in bounds.left..bounds.right by step {
      if outline.has(Point { x, y }) { spots.push(Point { x, y }) }
    }
  }

  spots
}

fn most_central(spots: [Point]) -> Point? {
  if spots.is_empty() { return none }
  mean_x = spots.sum(spot => Int(spot.x)) / spots.size
  mean_y = spots.sum(spot => Int(spot.y)) / spots.size
  spots.min_by(spot => (spot.x - mean_x).pow(2) + (spot.y - mean_y).pow(2))
}
