// The printed sheet, which is what the cutter cuts from.
import test_tabs { BoundingBox, BrowserTab, css, open_tab }
import ./driving { lay_out_the_rest, open_with }
import ./rules/fixtures {
  box, lay_sleeve, lining, mark, panel, plain_hide, pose, sleeve, small_workshop, today,
}
import ./rules/leather { Hide }
import ./rules/pattern { Part, Piece, Style }
import ./rules/plan
import ./rules/typical_hides { Animal }
import ./rules/workshop { Workshop }

with test_tabs

// In pixels, inside margins of 1 cm.
table Paper      | width: Int | height: Int {
  a4_upright     | 718        | 1046
  a4_across      | 1046       | 718
  letter_across  | 980        | 740
  letter_upright | 740        | 980
}

// Hide 1 has a piece in each state, and one in each far corner. A cut sleeve's panels are at the
// top, the second sleeve is complete, a lining is spare, and a panel lies on a scar.
fn under_way() -> Workshop {
  var shop = small_workshop()
  marks = [mark(:blemish, 990, 490, 1010, 510), mark(:hole, 1500, 200, 1540, 230)]
  shop.replace_hide(1, plain_hide(marks: marks))
  lay_sleeve(edit shop, 200)
  shop.finish([plan.of(shop).bags[0]], today)
  for (part, at) in [
    (sleeve.parts[0], pose(1890, 60)),
    (sleeve.parts[0], pose(60, 890, angle: 90)),
    (lining, pose(1890, 940, angle: 180)),
    (lining, pose(600, 700)),
    (sleeve.parts[0], pose(1000, 500)),
  ] {
    _ = shop.lay(Piece { part, hide: 1, pose: at })
  }

  shop
}

fn print_on(tab: BrowserTab, paper: Paper) {
  tab.resize(paper.width, paper.height)
  tab.set_printing(true)
}

fn printed(shop: Workshop, paper: Paper = :a4_upright) -> BrowserTab {
  tab = open_with(shop)
  print_on(tab, paper)
  tab
}

fn is_inside(inner: BoundingBox, outer: BoundingBox) -> Bool {
  outer.x <= inner.x
    and outer.y <= inner.y
    and inner.x + inner.width <= outer.x + outer.width
    and inner.y + inner.height <= outer.y + outer.height
}

// Measures each match on the paper as a cutter would, from the corner of the hide and by its 2 m
// length, and compares its left, top, right and bottom in millimetres.
fn expect_drawn_at(tab: BrowserTab, selector: Str, expected: [[Int; 4]]) {
  skin = tab.bounding_box(css("#table .skin"))
  boxes = tab.bounding_boxes(css("#table {selector}"))
  expect boxes.size == expected.size
  for i, it in boxes {
    (left, top) = (it.x - skin.x, it.y - skin.y)
    for side, pixels in [left, top, left + it.width, top + it.height] {
      expect (pixels * 2000.0 / skin.width - F64(expected[i][side])).abs() < 1.0
    }
  }
}

// The whole hide and its legend are on one sheet. Only the list may run on, and only downward.
fn expect_it_fits(tab: BrowserTab, paper: Paper) {
  sheet = BoundingBox { x: 0.0, y: 0.0, width: F64(paper.width), height: F64(paper.height) }
  expect is_inside(tab.bounding_box(css("#table .skin")), tab.bounding_box(css("#table")))
  expect not tab.overflows_horizontally(css("html"))
  last = if tab.count(css(".piece-list")) == 0 { ".stage" } else { ".piece-list" }
  (app, end) = (tab.bounding_box(css(".app")), tab.bounding_box(css(last)))
  expect app.y + app.height <= end.y + end.height + 1.0
  for part in [".stage", "#table", ".caption", ".legend"] {
    expect is_inside(tab.bounding_box(css(part)), sheet)
  }
}

test "the sheet draws each cutting line, face and flaw in its place, to one scale" {
  tab = printed(under_way(), paper: each(Paper.a4_upright, Paper.a4_across))
  expect_drawn_at(tab, ".skin", [[0, 0, 2000, 1000]])
  expect_drawn_at(tab, ".gap polygon", [[90, 140, 310, 260], [390, 140, 610, 260]])
  expect_drawn_at(tab, ".flaw", [[990, 490, 1010, 510], [1500, 200, 1540, 230]])
  expect_drawn_at(tab, ".piece .cut", [
    [1780, 0, 2000, 120],
    [0, 780, 120, 1000],
    [1780, 880, 2000, 1000],
    [490, 640, 710, 760],
    [890, 440, 1110, 560],
  ])
  expect_drawn_at(tab, ".piece .face", [
    [1790, 10, 1990, 110],
    [10, 790, 110, 990],
    [1790, 890, 1990, 990],
    [500, 650, 700, 750],
    [900, 450, 1100, 550],
  ])

  // The legend says that the mat's squares are 10 cm.
  expect tab.attribute(css("#grid"), "width") == "100"
    and tab.attribute(css("#grid"), "height") == "100"
}

test "the sheet names the hide, and says on each piece what it's for" {
  tab = printed(under_way())
  expect tab.texts(css(".caption > :is(h2, span)"))
    == ["H-01 Tan", "Savar lot 1", "Gives this way", "7% used"]
  expect tab.texts(css(".gap text")) == ["B-0001", "B-0001"]
  expect tab.texts(css(".piece text")) == [
    "Panel", "Sleeve 2", "Panel", "Sleeve 2", "Lining", "Sleeve 2", "Lining", "Spare", "Panel",
    "Refused",
  ]

  lines = tab.bounding_boxes(css(".piece .cut"))
  for i, label in tab.bounding_boxes(css(".piece > g")) { expect is_inside(label, lines[i]) }
}

test "the sheet is of the hide that's on the table, with only its own pieces" {
  tab = open_with(under_way())
  tab.click("Hide H-02")
  print_on(tab, :a4_upright)
  expect tab.texts(css(".caption h2")) == ["H-02 Black"] and tab.is_visible("Jessore lot 2")
  expect_drawn_at(tab, ".gap polygon", [[90, 140, 310, 260]])
  expect tab.count(css("#table :is(.piece, .flaw)")) == 0
}

const longest_source =
  "Hazaribagh Tannery and Finishing Works, Savar Estate, chrome-tanned, lot 2027/41"

test "a hide of any shape fits one sheet, either way round" {
  var shop = small_workshop()
  outline = each(box(0, 0, 3000, 2200), box(0, 0, 3000, 300), box(900, 0, 1300, 2200))
  shop.replace_hide(1, Hide { ..plain_hide(), outline, source: longest_source })

  tab = open_with(shop)
  for paper in Paper.all {
    print_on(tab, paper)
    expect_it_fits(tab, paper)
  }
}

// The browser's own Print command doesn't go through the page's button.
test "the sheet is the same however the table was left, and has no controls" {
  tab = open_with(under_way())
  tab.click("Panel on H-01")
  tab.click("Zoom in")
  expect tab.count(css(".selection")) == 1 and tab.is_visible("Find a place")
  if each(true, false) { tab.click("Print") }
  print_on(tab, :a4_upright)
  expect_it_fits(tab, :a4_upright)
  expect tab.texts(css("button, .selection, .inspector, .toast")) == []
  expect tab.texts(css(".legend li"))
    == ["A prime, B good, C utility", "Blemish", "Hole", "Stretchy, along the waves", "10 cm"]
}

test "the sample's sheet has each piece's bag, within its cutting line" {
  tab = open_tab("/")
  print_on(tab, :a4_upright)
  expect_it_fits(tab, :a4_upright)
  expect tab.texts(css(".piece text")) == [
    "Body", "Padma tote 1", "Body", "Padma tote 1", "Base", "Padma tote 1", "Inner pocket",
    "Padma tote 1", "Handle · Padma tote 1", "Handle · Padma tote 1", "Body", "Padma tote 2",
    "Flap", "Refused",
  ]

  lines = tab.bounding_boxes(css(".piece .cut"))
  for i, label in tab.bounding_boxes(css(".piece > g")) { expect is_inside(label, lines[i]) }
}

test "a passport is printed alone" {
  tab = open_with(under_way())
  tab.click("Records")
  tab.click("Passport of B-0001")
  print_on(tab, :a4_upright)
  expect tab.texts(css("h2, h3")) == ["B-0001 Sleeve", "H-01 Tan", "H-02 Black"]
  expect tab.texts(css(".origins li span")) == ["Panel", "Panel", "Lining"]
  expect tab.texts(css("button, table")) == []
}

const pixels_per_mm = 96.0 / 25.4

// Each row of the list has a number, a part and a bag.
fn listed(tab: BrowserTab) -> List<List<Text>> {
  tab.texts(css(".piece-list td")).chunks(3).map(row => row.map(cell => copy cell))
}

fn counting_to(last: Int) -> List<Text> { List.filled_by(last, i => "{i + 1}") }

// The size of the numbers' type, in pixels on the paper.
fn number_type(tab: BrowserTab, hide: Hide) -> F64 {
  size =
    (tab.attribute(css(".numbers"), "font-size") else "").to_float() else panic("it has no size")
  size * tab.bounding_box(css("#table .skin")).width / F64(hide.outline.bounds.width())
}

// No digit covers another. Each number runs along its piece, which lies level or upright, and a
// digit is under three quarters as high as its type.
fn expect_numbers_apart(tab: BrowserTab, hide: Hide) {
  (pieces, high) = (tab.bounding_boxes(css(".piece .cut")), 0.75 * number_type(tab, hide))
  var inked = List<BoundingBox>()
  for i, it in tab.bounding_boxes(css(".numbers text")) {
    ink = if pieces[i].width > pieces[i].height {
      BoundingBox { ..it, y: it.y + (it.height - high) / 2.0, height: high }
    } else {
      BoundingBox { ..it, x: it.x + (it.width - high) / 2.0, width: high }
    }

    expect not inked.any(other => other.overlaps(ink))
    inked.push(ink)
  }
}

test "the sample's card slip can be told by its number" {
  set_time_limit(120s)
  tab = open_tab("/")
  lay_out_the_rest(tab)
  tab.click("Hide H-02")
  print_on(tab, :a4_upright)
  expect tab.texts(css(".numbers text")) == counting_to(20)
  expect listed(tab).map(row => row[0]) == counting_to(20)
  expect listed(tab).filter(row => row[1] == "Card slip").map(row => row[2]) == ["Teesta pouch 3"]
  expect_it_fits(tab, :a4_upright)
}

test "eighty tabs each have a number that can be read, and the list has each bag twice" {
  set_time_limit(120s)
  var shop = Workshop()
  hide = Hide { ..plain_hide(), outline: Animal.cow.outline(7) }
  _ = shop.add_hide(hide)
  tabs = Part { ..panel, name: "Tab", length: 60, width: 20, margin: 0, count: 2 }
  shop.save_style(Style { id: 1, name: "Zip pull", look: :pouch, parts: [tabs] })
  shop.set_quantity(1, 40)
  tab = open_with(shop)
  lay_out_the_rest(tab)
  print_on(tab, :a4_upright)
  expect tab.texts(css(".numbers text")) == counting_to(80)
  expect number_type(tab, hide) >= 2.0 * pixels_per_mm
  expect_numbers_apart(tab, hide)
  expect listed(tab).map(row => row[2]).sorted()
    == List.filled_by(80, i => "Zip pull {i / 2 + 1}").sorted()
}

test "each uncut piece has its number on it and its bag in the list, which names the hide" {
  tab = printed(under_way())
  expect listed(tab) == [
    ["1", "Panel", "Sleeve 2"],
    ["2", "Panel", "Sleeve 2"],
    ["3", "Lining", "Sleeve 2"],
    ["4", "Lining", "Spare"],
    ["5", "Panel", "Refused"],
  ]
  expect tab.texts(css(".numbers text")) == counting_to(5)
  expect tab.texts(css(".piece-list thead tr")) == ["H-01 Tan · Savar lot 1", "No. Part Bag"]
  (lines, words) = (tab.bounding_boxes(css(".piece .cut")), tab.bounding_boxes(css(".piece > g")))
  for i, number in tab.bounding_boxes(css(".numbers text")) {
    expect is_inside(number, lines[i]) and not number.overlaps(words[i])
  }

  tab.set_printing(false)
  expect tab.texts(css(".numbers text, .piece-list")) == []
}

test "the numbers start from 1 on each hide, and the list follows a cut" {
  var shop = small_workshop()
  for y in [200, 600] { lay_sleeve(edit shop, y) }
  tab = open_with(shop)
  tab.click("Hide H-02")
  tab.set_printing(true)
  expect listed(tab) == [["1", "Lining", "Sleeve 1"], ["2", "Lining", "Sleeve 2"]]
  tab.set_printing(false)
  for target in ["Cut Sleeve 1", "Record as cut"] { tab.click(target) }
  tab.set_printing(true)
  expect listed(tab) == [["1", "Lining", "Sleeve 2"]]
}

test "on any hide and any paper, the type is large enough, and no number is off the sheet" {
  set_time_limit(120s)
  outline = each(
    box(0, 0, 3000, 2200),
    box(0, 0, 3000, 300),
    box(900, 0, 1300, 2200),
    box(900, 100, 1100, 300),
    Animal.goat.outline(1),
  )
  var shop = small_workshop()
  hide = Hide { ..plain_hide(), outline, source: longest_source }
  shop.replace_hide(1, hide)
  least = Part { ..panel, length: 10, width: 10, margin: 0 }
  for at in [pose(0, 0), pose(1000, 200, angle: 45), pose(3000, 2200, angle: 90)] {
    _ = shop.lay(Piece { part: least, hide: 1, pose: at })
  }

  tab = open_with(shop)
  for paper in Paper.all {
    print_on(tab, paper)
    expect_it_fits(tab, paper)
    expect number_type(tab, hide) >= 2.0 * pixels_per_mm
    expect tab.texts(css(".numbers text")) == counting_to(3)
    for number in tab.bounding_boxes(css(".numbers text")) {
      expect is_inside(number, tab.bounding_box(css("#table")))
    }

    // A line of type is at most 1.2 times as high as its size.
    for number in tab.bounding_boxes(css(".piece-list td b")) {
      expect number.height / 1.2 >= 2.5 * pixels_per_mm
    }
  }
}

test "numbers don't run together on the smallest pieces that README.md gives" {
  set_time_limit(120s)
  (outline, length, width) = each(
    (Animal.goat.outline(1), 17, 10),
    (Animal.cow.outline(1), 30, 18),
    (Animal.buffalo.outline(1), 40, 24),
    (box(0, 0, 3000, 2200), 48, 28),
  )
  var shop = small_workshop()
  hide = Hide { ..plain_hide(), outline }
  shop.replace_hide(1, hide)
  part = Part { ..panel, length, width, margin: 0 }
  for i in 0..20 {
    _ = shop.lay(Piece { part, hide: 1, pose: pose(1400 + i % 4 * length, 1000 + i / 4 * width) })
  }

  expect_numbers_apart(printed(shop), hide)
}
