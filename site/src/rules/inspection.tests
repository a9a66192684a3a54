import ./fixtures { box, mark, panel, plain_hide, pose }
import ./leather
import ./pattern { Pose }

fn faults(hide: Hide, part: Part, at: Pose, others: [Outline] = []) -> List<Fault> {
  piece = Laid { part, angle: at.angle, footprint: part.footprint(at) }
  inspect(hide, piece, others).map(finding => finding.fault)
}

// At (500, 500) the panel's face ends at x = 600, and its margin at 610.
fn faults_beside(kind: leather.MarkKind, left: Int, part: Part = panel) -> List<Fault> {
  faults(plain_hide(marks: [mark(kind, left, 490, 700, 510)]), part, pose(500, 500))
}

test "a blemish or poorer leather may be in the margin, but not a millimetre into the face" {
  expect faults_beside(:blemish, 600) == []
  expect faults_beside(:blemish, 599) == [:blemish]
  expect faults_beside(:zone(:b), 600) == []
  expect faults_beside(:zone(:b), 599) == [:low_grade(:b)]
}

test "a hole can't be in the margin either" {
  expect faults_beside(:hole, 610) == []
  expect faults_beside(:hole, 609) == [:hole]
}

test "the required grade or better will do" {
  good = Part { ..panel, grade: :b }
  expect faults_beside(:zone(:a), 500, part: good) == []
  expect faults_beside(:zone(:b), 500, part: good) == []
  expect faults_beside(:zone(:c), 500, part: good) == [:low_grade(:c)]
}

test "a blemish is refused on the face of the humblest inside piece" {
  lining = Part { ..panel, grade: :c, is_visible: false }
  expect faults_beside(:blemish, 500, part: lining) == [:blemish]
}

test "a scar of one square millimetre is found in the middle of a piece" {
  hide = plain_hide(marks: [mark(:blemish, 503, 497, 504, 498)])
  expect faults(hide, panel, pose(500, 500, angle: each(0, 37, 90))) == [:blemish]
}

test "a zone never makes leather better" {
  hide = Hide { ..plain_hide(marks: [mark(:zone(:a), 0, 0, 2000, 1000)]), grade: :b }
  expect faults(hide, panel, pose(500, 500)) == [:low_grade(:b)]
}

test "the margin has to be on the hide, and clear of other pieces" {
  expect faults(plain_hide(), panel, pose(110, 60)) == []
  expect faults(plain_hide(), panel, pose(109, 60)) == [:off_hide]
  expect faults(plain_hide(), panel, pose(500, 500), others: [box(610, 0, 900, 900)]) == []
  expect faults(plain_hide(), panel, pose(500, 500), others: [box(609, 0, 900, 900)]) == [:overlap]
}

test "a piece may be turned 15 degrees from its direction, either way up" {
  (strap, gusset) = (Part { ..panel, stretch: :firm }, Part { ..panel, stretch: :giving })
  for angle in 0..360 {
    is_level = angle is 0..=15 | 165..=195 | 345..=359
    is_upright = angle is 75..=105 | 255..=285
    expect faults(plain_hide(), strap, pose(500, 500, angle: angle)).is_empty() == is_level
    expect faults(plain_hide(), gusset, pose(500, 500, angle: angle)).is_empty() == is_upright
  }
}

test "a stretchy patch has a direction of its own" {
  strap = Part { ..panel, stretch: :firm }
  hide = plain_hide(marks: [mark(:stretchy(0), 1000, 0, 2000, 1000)])
  expect faults(hide, strap, pose(1500, 500)) == [:wrong_stretch]
  expect faults(hide, strap, pose(1500, 500, angle: 90)) == []

  // Across the patch's edge, one end or the other is wrong.
  expect faults(hide, strap, pose(1000, 500, angle: each(0, 90))) == [:wrong_stretch]
}
