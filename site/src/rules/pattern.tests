import ./outline { Bounds }

fn part_of(shape: Shape, length: Length, width: Length, margin: Margin) -> Part {
  Part { id: 1, name: "Panel", shape, length, width, margin, grade: :a }
}

test "the margin is added all round the face" {
  Footprint { cut, face } = part_of(:rectangle, 300, 200, 10).flat()
  expect face.bounds == Bounds { left: -150, top: -100, right: 150, bottom: 100 }
  expect cut.bounds == Bounds { left: -160, top: -110, right: 160, bottom: 110 }
  expect (face.area(), cut.area()) == (300 * 200, 320 * 220)
}

test "every shape is as long and as wide as its pattern says" {
  face = part_of(each(Shape.all), 301, 75, 8).flat().face
  expect (face.bounds.width(), face.bounds.height()) == (301, 75)
}

// How far the figure reaches to the left of the line from `from` to `to`, which is its outside.
fn reach_past(figure: [Vec], from: Vec, to: Vec) -> F64 {
  var most = -1e9
  for corner in figure {
    most = max(most, (corner - from).cross(to - from) / (to - from).length())
  }

  most
}

test "before it's rounded, each side of either line is exactly the margin from the other line" (
  shape: Shape,
  length: Length,
  width: Length,
  margin: Margin,
) {
  face = part_of(shape, length, width, margin).face_corners()
  cut = widened(face, F64(margin))
  for i, from in face {
    expect (reach_past(cut, from, face[(i + 1) % face.size]) - F64(margin)).abs() < 1e-6
  }

  for i, from in cut {
    expect (reach_past(face, from, cut[(i + 1) % cut.size]) + F64(margin)).abs() < 1e-6
  }
}

// Each is worked out for true curves, which the straight sides follow to within 0.7%.
test "each shape's face has the area that it should" {
  (shape, area) = each(
    (Shape.tapered, 182_000),
    (Shape.pointed, 150_000),
    (Shape.rounded, 196_910),
    (Shape.pocket, 191_588),
    (Shape.oval, 157_080),
  )
  expect (part_of(shape, 500, 400, 10).flat().face.area() - area).abs() <= area * 7 / 1000
}

// A record has a piece's pattern and pose, but not its outline. So drawing a shape differently
// would also change which leather has been cut, in every workshop that's saved.
test "each shape is drawn as it was when the saved records were made" {
  pose = Pose { at: Point { x: 500, y: 400 }, angle: 37 }
  drawn = Shape.all.map(shape => part_of(shape, 301, 75, 8).footprint(pose))
  expect drawn.map(it => it.cut.area()) == [28_974, 28_417, 28_355, 26_509, 25_002, 22_972]
  expect drawn.map(it => it.face.area()) == [22_650, 22_469, 22_299, 20_565, 19_785, 17_669]
}

test "a piece turns clockwise about its middle" {
  pose = Pose { at: Point { x: 500, y: 400 }, angle: 90 }
  face = part_of(:tapered, 200, 100, 0).footprint(pose).face
  expect face.corners.map(corner => (corner.x, corner.y))
    == [(550, 300), (550, 500), (450, 482), (450, 318)]
}

test "the face is always inside the cutting line" (
  shape: Shape,
  length: Length,
  width: Length,
  margin: Margin,
  angle: Angle,
) {
  pose = Pose { at: Point { x: 700, y: 300 }, angle }
  Footprint { cut, face } = part_of(shape, length, width, margin).footprint(pose)
  expect face.area() > 0 and face.spot_off(cut) is none
}
