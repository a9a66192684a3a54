// A hide, and what the cutter has marked on it.
import json { Json }
import ./figures { Angle, is_on_table }
import ./outline { Outline, Point }

pub table Grade | letter: Str | title: Str | rank: Int {
  a             | "A"         | "Prime"    | 3
  b             | "B"         | "Good"     | 2
  c             | "C"         | "Utility"  | 1
}

pub table Shade | title: Str | color: Literal {
  natural       | "Natural"  | "#dcb88c"
  honey         | "Honey"    | "#d39a48"
  tan           | "Tan"      | "#c07f45"
  cognac        | "Cognac"   | "#a3582b"
  chestnut      | "Chestnut" | "#7a4028"
  oxblood       | "Oxblood"  | "#742a2e"
  espresso      | "Espresso" | "#4c342a"
  olive         | "Olive"    | "#6c6a3c"
  indigo        | "Indigo"   | "#36456b"
  black         | "Black"    | "#2e2c2d"
}

// A stretchy patch gives along its own line, whichever way the rest of the hide does.
pub type MarkKind = zone(Grade) | blemish | hole | stretchy(Angle)

pub data Mark { kind: MarkKind, area: Outline }

// Unmarked leather has the hide's own `grade`, and gives along the line of `stretch`. A zone can
// only lower the grade, so where marks overlap, the worst one counts.
pub data Hide is Json {
  source: Text,
  shade: Shade,
  grade: Grade,
  stretch: Angle,
  outline: Outline,
  marks: List<Mark>,
  is_put_away: Bool = false,
} where outline.corners.all(is_on_table)

// The grade that the zones give a point, leaving aside any blemish there.
pub fn Hide.grade_at(self, point: Point) -> Grade {
  var worst = @grade
  for mark in @marks {
    if mark.kind is :zone(grade) and grade.rank < worst.rank and mark.area.has(point) {
      worst = grade
    }
  }

  worst
}

// What's chalked on the back of the hide with this number.
pub fn hide_tag(number: Int) -> Text { "H-{number.zero_pad(2)}" }

// The trade buys leather by the square foot.
pub fn square_feet(square_mm: Int) -> Text { "{(F64(square_mm) / 92_903.04).to_fixed(1)} sq ft" }

expect square_feet(1_000_000) == "10.8 sq ft"
expect hide_tag(7) == "H-07" and hide_tag(123) == "H-123"
