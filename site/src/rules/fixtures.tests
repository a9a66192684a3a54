// Plain hides and patterns, whose answers can be worked out by hand.
import ./leather { Hide, Mark, MarkKind, Shade }
import ./outline { Mm, Outline, Point }
import ./pattern { Part, Pose }

pub fn box(left: Mm, top: Mm, right: Mm, bottom: Mm) -> Outline {
  corners = [(left, top), (right, top), (right, bottom), (left, bottom)]
  Outline(corners.map(((x, y)) => Point { x, y }))
}

pub fn mark(kind: MarkKind, left: Mm, top: Mm, right: Mm, bottom: Mm) -> Mark {
  Mark { kind, area: box(left, top, right, bottom) }
}

// It's 2,000 by 1,000 mm, all of grade A, and gives from top to bottom.
pub fn plain_hide(shade: Shade = :tan, marks: List<Mark> = []) -> Hide {
  Hide {
    source: "Savar lot 1",
    shade,
    grade: :a,
    stretch: 90,
    outline: box(0, 0, 2000, 1000),
    marks,
  }
}

// Its face is 200 by 100 mm, and it's cut at 220 by 120.
pub const panel = Part {
  id: 1,
  name: "Panel",
  shape: :rectangle,
  length: 200,
  width: 100,
  margin: 10,
  grade: :a,
}

pub fn pose(x: Mm, y: Mm, angle: Int = 0) -> Pose { Pose { at: Point { x, y }, angle } }
