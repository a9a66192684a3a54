// Draws a hide and its marks, in millimetres.
import ../rules/figures { Angle, Vec }
import ../rules/leather { Grade, Hide, Mark }
import ../rules/outline { Outline, Point }
import ./svg { points }

pub view HideDrawing(hide: Hide) {
  live skin = points(hide.outline)

  <clipPath id="skin"><polygon points={@skin}/></clipPath>
  <Sheen/>
  <polygon class="skin-shadow" points={@skin} transform="translate(5 9)"/>
  <polygon class="skin" points={@skin} fill={hide.shade.color}/>
  <g clip-path="url(#skin)" style.color={hide.shade.color}>
    for grade in Grade.all if grade.rank < hide.grade.rank { <Zones hide={hide} grade={grade}/> }
    <polygon points={@skin} fill="url(#sheen)"/>
    for i, mark in hide.marks key i {
      if mark.kind is :stretchy(line) {
        <StretchyPatch number={i} area={mark.area} line={line}/>
      }
    }
    for i, mark in hide.marks key i {
      if mark.kind is :blemish | :hole {
        <polygon class="flaw" class.hole={mark.kind is :hole} points={points(mark.area)}/>
      }
    }
  </g>
  <polygon class="skin-edge" points={@skin}/>
  <GradeLetters hide={hide}/>
}

view Sheen() {
  <radialGradient id="sheen" cx="0.58" cy="0.45" r="0.6">
    <stop offset="0" stop-color="white" stop-opacity="0.14"/>
    <stop offset="1" stop-color="black" stop-opacity="0.1"/>
  </radialGradient>
}

// Each grade is drawn over the better ones, so leather looks as dull as its worst zone. The rims go
// under the fills, so that zones of one grade merge.
view Zones(hide: Hide, grade: Grade) {
  live areas = hide.marks.filter(mark => mark.kind == :zone(grade)).map(mark => points(mark.area))

  <g class="zones grade-{grade.name}">
    for i, area in @areas key i { <polygon class="rim" points={area}/> }
    for i, area in @areas key i { <polygon class="zone" points={area}/> }
  </g>
}

// The waves run the way that the patch gives.
view StretchyPatch(number: Int, area: Outline, line: Angle) {
  <pattern
    id="waves-{number}"
    width="40"
    height="30"
    patternUnits="userSpaceOnUse"
    patternTransform="rotate({line})"
  >
    <path class="wave" d="M0 15q10 -9 20 0t20 0"/>
  </pattern>
  <polygon class="stretchy" points={points(area)} fill="url(#waves-{number})"/>
}

view GradeLetters(hide: Hide) {
  live letters = letter_spots(hide)

  for i, (grade, spot) in @letters key i {
    <text class="grade-letter" x={spot.x} y={spot.y} font-size={hide.outline.bounds.width() / 30}>
      {grade.letter}
    </text>
  }
}

// Puts a letter in the unmarked leather and in each zone, somewhere that really has that grade.
fn letter_spots(hide: Hide) -> List<(Grade, Point)> {
  graded = lattice(hide.outline).map(point => (hide.grade_at(point), point))
  var regions: List<(Grade, Outline)> = [(hide.grade, hide.outline)]
  for mark in hide.marks {
    if mark.kind is :zone(grade) { regions.push((grade, mark.area)) }
  }

  regions.filter_map(((grade, area)) => {
    inside = graded.filter(((found, point)) => found == grade and area.has(point))
    most_central(inside.map(it => it.1)).map(spot => (grade, spot))
  })
}

fn lattice(outline: Outline) -> List<Point> {
  (bounds, step) = (outline.bounds, max(10, outline.bounds.width() / 40))
  var spots = List<Point>()
  for y in bounds.top..bounds.bottom by step {
    for x in bounds.left..bounds.right by step {
      if outline.has(Point { x, y }) { spots.push(Point { x, y }) }
    }
  }

  spots
}

fn most_central(spots: [Point]) -> Point? {
  if spots.is_empty() { return none }
  mean_x = spots.sum(spot => Int(spot.x)) / spots.size
  mean_y = spots.sum(spot => Int(spot.y)) / spots.size
  spots.min_by(spot => (spot.x - mean_x).pow(2) + (spot.y - mean_y).pow(2))
}
