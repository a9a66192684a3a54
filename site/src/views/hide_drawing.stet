// Draws a hide and its marks, in millimetres.
import ../rules/figures { Angle }
import ../rules/leather { Grade, Hide }
import ../rules/outline { Outline }
import ../state/layout
import ./grade_letters { GradeLetters }
import ./svg { points, rings }

pub view HideDrawing(hide: Hide) {
  live skin = points(hide.outline)

  <clipPath id="skin"><polygon points={@skin}/></clipPath>
  <Sheen/>
  <polygon class="skin-shadow" points={@skin} transform="translate(5 9)"/>
  <polygon class="skin" points={@skin} fill={hide.shade.color}/>
  <g clip-path="url(#skin)" style.color={hide.shade.color}>
    for grade in Grade.all if grade.rank < hide.grade.rank { <Zones hide={hide} grade={grade}/> }
    <polygon points={@skin} fill="url(#sheen)"/>
    <PatchesAndFlaws hide={hide}/>
  </g>
  <polygon class="skin-edge" points={@skin}/>
  <GradeLetters hide={hide} covered={layout.covered}/>
}

// The marks alone, for tracing over. They aren't cut off at the old edge, since a new outline may
// take in more of them.
pub view LooseMarks(hide: Hide) {
  <g class="loose-marks" style.color={hide.shade.color}>
    for grade in Grade.all { <Zones hide={hide} grade={grade}/> }
    <PatchesAndFlaws hide={hide}/>
  </g>
}

view PatchesAndFlaws(hide: Hide) {
  for i, mark in hide.marks key i {
    if mark.kind is :stretchy(line) {
      <StretchyPatch number={i} area={mark.area} line={line}/>
    }
  }
  for i, mark in hide.marks key i {
    if mark.kind is :blemish | :hole {
      <path class="flaw" class.hole={mark.kind is :hole} d={rings(mark.area)}/>
    }
  }
}

view Sheen() {
  <radialGradient id="sheen" cx="0.58" cy="0.45" r="0.6">
    <stop offset="0" stop-color="white" stop-opacity="0.14"/>
    <stop offset="1" stop-color="black" stop-opacity="0.1"/>
  </radialGradient>
}

// Each grade is drawn over the better ones, so leather looks as dull as its worst zone. The rims go
// under the fills, so that zones of one grade merge.
view Zones(hide: Hide, grade: Grade) {
  live areas = hide.marks.filter(mark => mark.kind == :zone(grade)).map(mark => points(mark.area))

  <g class="zones grade-{grade.name}">
    for i, area in @areas key i { <polygon class="rim" points={area}/> }
    for i, area in @areas key i { <polygon class="zone" points={area}/> }
  </g>
}

// The waves run the way that the patch gives.
view StretchyPatch(number: Int, area: Outline, line: Angle) {
  <pattern
    id="waves-{number}"
    width="40"
    height="30"
    patternUnits="userSpaceOnUse"
    patternTransform="rotate({line})"
  >
    <path class="wave" d="M0 15q10 -9 20 0t20 0"/>
  </pattern>
  <polygon class="stretchy" points={points(area)} fill="url(#waves-{number})"/>
}
