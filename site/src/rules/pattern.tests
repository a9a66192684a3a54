import ./outline { Bounds }

fn part_of(shape: Shape, length: Length, width: Length, margin: Margin) -> Part {
  Part { id: 1, name: "Panel", shape, length, width, margin, grade: :a }
}

test "the margin is added all round the face" {
  Footprint { cut, face } = part_of(:rectangle, 300, 200, 10).flat()
  expect face.bounds == Bounds { left: -150, top: -100, right: 150, bottom: 100 }
  expect cut.bounds == Bounds { left: -160, top: -110, right: 160, bottom: 110 }
  expect (face.area(), cut.area()) == (300 * 200, 320 * 220)
}

test "every shape is as long and as wide as its pattern says" {
  face = part_of(each(Shape.all), 301, 75, 8).flat().face
  expect (face.bounds.width(), face.bounds.height()) == (301, 75)
}

test "a piece turns clockwise about its middle" {
  pose = Pose { at: Point { x: 500, y: 400 }, angle: 90 }
  face = part_of(:tapered, 200, 100, 0).footprint(pose).face
  expect face.corners.map(corner => (corner.x, corner.y))
    == [(550, 300), (550, 500), (450, 482), (450, 318)]
}

test "the face is always inside the cutting line" (
  shape: Shape,
  length: Length,
  width: Length,
  margin: Margin,
  angle: Angle,
) {
  pose = Pose { at: Point { x: 700, y: 300 }, angle }
  Footprint { cut, face } = part_of(shape, length, width, margin).footprint(pose)
  expect face.area() > 0 and face.spot_off(cut) is none
}
