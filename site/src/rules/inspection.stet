// Decides whether a piece may be cut where it lies.
import ./figures { Angle }
import ./leather { Grade, Hide, Mark }
import ./outline { Outline, Point }
import ./pattern { Footprint, Part, Stretch }

// How many degrees a piece may be turned from the direction that it needs.
pub const stretch_tolerance = 15

pub type Fault = off_hide | overlap | hole | blemish | low_grade(Grade) | wrong_stretch

// `spot` is a place on the piece that shows the fault.
pub data Finding { fault: Fault, spot: Point }

// A piece as it lies on the table.
pub data Laid { part: Part, angle: Angle, footprint: Footprint }

// The brief's first rule, for one millimetre square.
pub spec fn has_grade_at(hide: Hide, point: Point, needed: Grade) -> Bool {
  hide.outline.covers(point) and hide.grade.rank >= needed.rank and every mark in hide.marks {
    if mark.area.covers(point) {
      match mark.kind {
        :zone(grade) => grade.rank >= needed.rank
        :blemish | :hole => false
        :stretchy(_) => true
      }
    }
  }
}

// The leather gives along the line of each stretchy patch that's at a point, and along the hide's
// own line where there's none.
pub spec fn stretches_right_at(hide: Hide, point: Point, piece: Laid) -> Bool {
  (every mark in hide.marks {
    if mark.kind is :stretchy(line) and mark.area.covers(point) { piece.suits(line) }
  })
    and (piece.suits(hide.stretch)
      or any mark in hide.marks { mark.kind is :stretchy(_) and mark.area.covers(point) })
}

// The angle between two lines, which have no front or back.
pub fn degrees_apart(a: Angle, b: Angle) -> Int {
  claim 0 <= result <= 90
  claim (a - b + result).floor_mod(180) == 0 or (a - b - result).floor_mod(180) == 0

  turn = (Int(a) - b).floor_mod(180)
  min(turn, 180 - turn)
}

// Whether a piece whose length runs at `angle` can be cut from leather that gives along `line`.
pub fn stretch_suits(need: Stretch, angle: Angle, line: Angle) -> Bool {
  claim if need is :firm { result == (degrees_apart(angle, line) >= 75) }
  claim if need is :giving { result == (degrees_apart(angle, line) <= 15) }
  claim if need is :either { result }

  match need {
    :either => true
    :firm => degrees_apart(angle, line) >= 90 - stretch_tolerance
    :giving => degrees_apart(angle, line) <= stretch_tolerance
  }
}

fn Laid.suits(self, line: Angle) -> Bool { stretch_suits(@part.stretch, @angle, line) }

// All that's asked of a mark. Only a hole or the wrong stretch matters in the margin.
spec fn is_harmless(mark: Mark, piece: Laid) -> Bool {
  (cut, face) = (piece.footprint.cut, piece.footprint.face)
  match mark.kind {
    :zone(grade) => grade.rank >= piece.part.grade.rank or face.is_clear_of(mark.area)
    :blemish => face.is_clear_of(mark.area)
    :hole => face.is_clear_of(mark.area) and cut.is_clear_of(mark.area)
    :stretchy(line) => piece.suits(line) or cut.is_clear_of(mark.area)
  }
}

// `others` are the cutting lines of the hide's other pieces, whether they've been cut or not.
pub spec fn is_acceptable(hide: Hide, piece: Laid, others: [Outline]) -> Bool {
  piece.footprint.cut.is_within(hide.outline)
    and piece.footprint.face.is_within(hide.outline)
    and hide.grade.rank >= piece.part.grade.rank
    and (every mark in hide.marks { is_harmless(mark, piece) })
    and (piece.suits(hide.stretch) or is_inside_a_patch(hide, piece))
    and every other in others { piece.footprint.cut.is_clear_of(other) }
}

fn is_inside_a_patch(hide: Hide, piece: Laid) -> Bool {
  claim result == any mark in hide.marks {
    mark.kind is :stretchy(_) and piece.footprint.cut.is_within(mark.area)
  }

  hide.marks.any(
    mark => mark.kind is :stretchy(_) and piece.footprint.cut.spot_off(mark.area) is none
  )
}

// Lists what's wrong with a piece, which is accepted if there's nothing.
pub fn inspect(hide: Hide, piece: Laid, others: [Outline]) -> List<Finding> {
  claim result.is_empty() == is_acceptable(hide, piece, others)

  Footprint { cut, face } = piece.footprint
  middle = face.bounds.middle()
  var findings = List<Finding>()
  if (cut.spot_off(hide.outline) else face.spot_off(hide.outline)) is some(spot) {
    findings.push(Finding { fault: :off_hide, spot })
  }

  if hide.grade.rank < piece.part.grade.rank {
    findings.push(Finding { fault: :low_grade(hide.grade), spot: middle })
  }

  if not piece.suits(hide.stretch) and not is_inside_a_patch(hide, piece) {
    findings.push(Finding { fault: :wrong_stretch, spot: middle })
  }

  findings.append(hide.marks.filter_map(mark => harm_from(mark, piece)))
  findings.append(others.filter_map(other => found(:overlap, cut.spot_on(other))))
  findings
}

fn harm_from(mark: Mark, piece: Laid) -> Finding? {
  claim (result is none) == is_harmless(mark, piece)

  Footprint { cut, face } = piece.footprint
  match mark.kind {
    :zone(grade) if grade.rank < piece.part.grade.rank =>
      found(:low_grade(grade), face.spot_on(mark.area))
    :blemish => found(:blemish, face.spot_on(mark.area))
    :hole => found(:hole, cut.spot_on(mark.area) else face.spot_on(mark.area))
    :stretchy(line) if not piece.suits(line) => found(:wrong_stretch, cut.spot_on(mark.area))
    else => none
  }
}

fn found(fault: Fault, spot: Point?) -> Finding? { Finding { fault, spot: try spot } }

// What acceptance means to whoever buys the bag, square by square.
pub proof fn accepted_pieces_are_sound(hide: Hide, piece: Laid, others: [Outline]) {
  require is_acceptable(hide, piece, others)
  claim every point: Point {
    if piece.footprint.face.covers(point) { has_grade_at(hide, point, piece.part.grade) }
  }

  claim every point: Point {
    if piece.footprint.cut.covers(point) {
      hide.outline.covers(point)
        and stretches_right_at(hide, point, piece)
        and (every mark in hide.marks { not (mark.kind is :hole and mark.area.covers(point)) })
        and every other in others { not other.covers(point) }
    }
  }
}
