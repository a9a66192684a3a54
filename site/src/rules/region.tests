import ./outline { Point }

type Small = Int where 0 <= it <= 12

fn drawn(picture: [Str]) -> Region {
  var region = Region()
  for y, line in picture {
    for x, letter in line.bytes {
      if letter == '#' { region.add(y, x, x + 1) }
    }
  }

  region
}

fn add_box(edit region: Region, left: Int, top: Int, right: Int, bottom: Int) {
  for y in top..bottom { region.add(y, left, right) }
}

test "a row has just the squares that were added, in spans that don't touch" (
  spans: List<(Small, Small)>,
) {
  var region = Region()
  for (from, to) in spans { region.add(0, from, to) }
  row = region.row(0)
  for x in 0..13 {
    expect row.any(it => it.0 <= x < it.1) == spans.any(it => it.0 <= x < it.1)
  }

  for i in 1..row.size { expect row[i - 1].1 < row[i].0 }
}

test "an island is filled though its wall only meets at corners, and a winding inlet isn't" {
  var region = drawn([
    " #  #######",
    "# # #     #",
    " #  # ### #",
    "    #   # #",
    "    ##### #",
  ])
  region.fill_islands()
  expect region == drawn([
    " #  #######",
    "### #     #",
    " #  # ### #",
    "    #   # #",
    "    ##### #",
  ])
}

test "a slanting edge is one side" {
  var region = Region()
  for y in 0..300 { region.add(y, 0, 1 + y * 7 / 3) }
  expect region.outline().corners.size <= 5
}

test "an island has a ring of its own, and isn't covered" {
  var frame = Region()
  add_box(edit frame, 0, 0, 100, 10)
  add_box(edit frame, 0, 0, 10, 100)
  add_box(edit frame, 90, 0, 100, 100)
  add_box(edit frame, 0, 90, 100, 100)
  outline = frame.outline()
  expect outline.rings().size == 2
  expect outline.has(Point { x: 5, y: 50 }) and not outline.has(Point { x: 50, y: 50 })
}

expect Region().outline().corners.is_empty()
