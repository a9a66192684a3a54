// What a stroke of Blemish or Hole marks, as the cutter meets it.
import json
import random
import test_tabs { BrowserTab, css }
import ./driving { open_with, point, save_from_another_tab, saved, stroke }
import ./rules/figures { Vec }
import ./rules/fixtures { box, panel, plain_hide, pose, sleeve, small_workshop }
import ./rules/leather { Hide, Mark }
import ./rules/outline { Outline, Point }
import ./rules/pattern { Part, Piece, Style }
import ./rules/workshop { Workshop }

with test_tabs

type Places = List<(Int, Int)>

const wide_panel = Part { ..panel, margin: 30 }
const bent: Places = [(1000, 600), (1000, 1200), (1600, 1200)]
const three_sides: Places = [(1800, 600), (2300, 600), (2300, 1000), (1800, 1000)]
const would_show = "A blemish would show"

fn open_with_tool(tool: Str, marks: List<Mark> = []) -> BrowserTab {
  var shop = Workshop()
  _ = shop.add_hide(Hide { ..plain_hide(marks: marks), outline: box(500, 400, 2500, 1800) })
  shop.save_style(Style { ..sleeve, parts: [wide_panel] })
  tab = open_with(shop)
  tab.click("Hides")
  tab.click(tool)
  tab
}

fn drawn(tool: Str, places: Places) -> BrowserTab {
  tab = open_with_tool(tool)
  stroke(tab, places)
  tab
}

fn only_mark(tab: BrowserTab) -> Outline {
  [mark] = saved(tab).hides[1].marks else panic("expected one mark")
  mark.area
}

// Lays the panel alone, and returns "Accepted" or why it's refused.
fn verdict(tab: BrowserTab, x: Int, y: Int) -> Text {
  var shop = saved(tab)
  shop.clear_hide(1)
  _ = shop.lay(Piece { part: wide_panel, hide: 1, pose: pose(x, y) })
  save_from_another_tab(tab, shop)
  tab.click("Layout")
  stroke(tab, [(x, y)])
  tab.texts(css(".inspector .badge.success, .checks .failed")).join(", ")
}

test "a bent scratch leaves its crook sound, and may lie in a margin" {
  tab = drawn("Blemish", bent)
  expect verdict(tab, 1170, 1080) == "Accepted"
  expect verdict(tab, 1000, 900) == would_show
  expect verdict(tab, 1300, 1200) == would_show
  expect verdict(tab, 1120, 1080) == "Accepted"
}

test "a bent cut leaves its crook sound, and may not lie in a margin" {
  tab = drawn("Hole", bent)
  expect verdict(tab, 1170, 1080) == "Accepted"
  expect verdict(tab, 1120, 1080) == "Crosses a hole"
}

test "a stroke whose ends are far apart is only a line" {
  expect verdict(drawn("Blemish", three_sides), 2050, 800) == "Accepted"
}

test "a stroke whose ends are close is a loop, whichever way it's drawn" {
  places = three_sides + [(1800, 700)]
  tab = drawn("Blemish", each(places, places.reversed()))
  expect verdict(tab, 2050, 800) == would_show
}

test "a hollow in a loop's side stays sound" {
  tab = drawn("Blemish", [
    (1000, 600), (1100, 600), (1100, 1100), (1600, 1100), (1600, 1200), (1000, 1200), (1000, 600),
  ])
  expect verdict(tab, 1270, 980) == "Accepted"
  expect only_mark(tab).has(Point { x: 1050, y: 900 })
  expect verdict(tab, 1050, 900) == would_show
}

test "a click marks a spot" {
  tab = drawn("Blemish", [(1500, 900)])
  expect (only_mark(tab).bounds.width(), only_mark(tab).bounds.height()) == (12, 12)
  expect verdict(tab, 1500, 900) == would_show
  expect verdict(tab, 1620, 900) == "Accepted"
}

test "a zone takes in all between its ends, however far apart they are" {
  expect verdict(drawn("Grade C", three_sides), 2050, 800) == "Needs grade A, lies on C"
}

test "a saved mark keeps its shape, and one with an island is drawn without a seam" {
  triangle = Outline([(600, 500), (600, 900), (1000, 900)].map(((x, y)) => Point { x, y }))
  island = box(1600, 600, 2000, 1000).corners.reversed()
  frame = Outline.of_rings([box(1500, 500, 2100, 1100).corners, island])
  tab = open_with_tool("Select", marks: [
    Mark { kind: :blemish, area: triangle },
    Mark { kind: :hole, area: frame },
  ])
  expect tab.attribute(css("#table .flaw:not(.hole)"), "d") == "M600,500 600,900 1000,900Z"

  rings = "M1500,500 2100,500 2100,1100 1500,1100ZM1600,1000 2000,1000 2000,600 1600,600Z"
  expect tab.attribute(css("#table .flaw.hole"), "d") == rings
  tab.click("Mark 2, Hole")
  expect tab.attribute(css(".chosen-mark"), "d") == rings
  expect verdict(tab, 1800, 800) == "Accepted"
  expect verdict(tab, 720, 830) == would_show
}

test "a stroke that crosses itself is one mark, which goes with one Undo or one Delete" {
  tab = drawn("Blemish", [(600, 900), (1400, 900), (1400, 500), (1000, 500), (1000, 1700)])
  expect tab.texts(css(".marks button")) == ["Blemish"] and tab.count(css("#table .flaw")) == 1

  // What's drawn is read back, and has to cover what's inspected.
  path = tab.attribute(css("#table .flaw"), "d") else ""
  rings = path.replace("Z", "").split('M').list()[1..].map(ring => ring.words().list().map(corner))
  (shown, inspected) = (Outline.of_rings(rings), only_mark(tab))
  expect rings.size == 2 and shown.spot_off(inspected) is none and inspected.spot_off(shown) is none

  tab.press(each("control+z", "delete"))
  expect saved(tab).hides[1].marks.is_empty() and tab.count(css("#table .flaw")) == 0
}

fn corner(text: Str) -> Point {
  (x, y) = json.decode<(Int, Int)>("[{text}]")
  Point { x, y }
}

test "a place is found in the crook of a cut, when there's no other" {
  tab = drawn("Hole", [(1000, 600), (1000, 1200), (1600, 1200)])
  var shop = saved(tab)
  shop.replace_hide(1, Hide { ..shop.hides[1], outline: box(990, 1010, 1290, 1210) })
  shop.set_quantity(sleeve.id, 1)
  save_from_another_tab(tab, shop)
  tab.click("Layout")
  tab.click("Lay Panel of Sleeve")
  expect tab.texts(css(".inspector .badge")) == ["Accepted"]
}

test "a mark reaches as far as the pointer did, however short its last move was" {
  tab = drawn("Blemish", [(each(1000, 1300), 600), (1300, 600), (1308, 600)])
  expect only_mark(tab).has(Point { x: 1310, y: 600 })
}

test "a stroke beside the table doesn't mark a hide at the table's edge" {
  tab = open_with(small_workshop())
  tab.click("Hides")
  tab.click("Hole")
  stroke(tab, [(300, -50), (900, -50)])
  expect saved(tab).hides[1].marks.is_empty()
}

fn drag_through(tab: BrowserTab, places: [Vec], is_finger: Bool) {
  for i, at in places {
    if not is_finger {
      tab.point_at(css("#table"), at.x, at.y)
      if i == 0 { tab.pointer_down() }
    } else if i == 0 {
      tab.finger_down(css("#table"), at.x, at.y)
    } else {
      tab.finger_move(css("#table"), at.x, at.y)
    }
  }

  if is_finger { tab.finger_up() } else { tab.pointer_up() }
}

// A phone's pixel is about 6 mm, and the strokes start near the table's edge.
test "a mark is where the mouse or the finger went" {
  set_time_limit(5m)
  tab = open_with(small_workshop())
  tab.resize(390, 800)
  tab.click("Hides")
  tab.click("Blemish")
  is_finger = each(false, true)
  var rng = random.new(1)
  for number in 0..14 {
    var places: List<Vec> = [Vec { x: 1000.0, y: 10.0 }]
    for i in 0..number % 7 {
      places.push(places[i] + Vec.toward(360.0 * rng.float()) * (50.0 * rng.float()))
    }

    drag_through(tab, places, is_finger)
    area = saved(tab).hides[1].marks[number].area
    expect places.all(at => area.has(at.rounded()))
    sides = List.filled_by(places.size, i => (places[i], places[(i + 1) % places.size]))
    for edge in area.corners {
      expect sides.any(((from, to)) => Vec.at(edge).distance_to(from, to) <= 8.0)
    }
  }
}

test "a bent scratch is chosen from just beside it, and not from the leather that it bends round" {
  tab = drawn("Blemish", three_sides)
  tab.click("Select")
  stroke(tab, [(2050, 800)])
  expect tab.count(css(".chosen-mark")) == 0
  stroke(tab, [(1900, 618)])
  expect tab.count(css(".chosen-mark")) == 1
}

test "a flaw that's being drawn is only shaded in once it's a loop, where a zone always is" {
  tool = each("Blemish", "Grade C")
  tab = open_with_tool(tool)
  for i, (x, y) in three_sides {
    point(tab, x, y)
    if i == 0 { tab.pointer_down() }
  }

  expect tab.count(css(".trace.filled")) == if tool == "Blemish" { 0 } else { 1 }
  point(tab, 1800, 700)
  expect tab.count(css(".trace.filled")) == 1
}

test "a scribble of 60 metres is one mark, which can be chosen and laid round" {
  set_time_limit(120s)
  tab = drawn("Hole", List.filled_by(48, i => (520 + 30 * i, if i % 2 == 0 { 450 } else { 1750 })))
  tab.click("Select")
  stroke(tab, [(520, 450)])
  expect tab.count(css(".chosen-mark")) == 1 and tab.count(css("#table .flaw")) == 1

  var shop = saved(tab)
  shop.set_quantity(sleeve.id, 1)
  save_from_another_tab(tab, shop)
  tab.click("Layout")
  tab.click("Lay Panel of Sleeve")
  expect tab.texts(css(".inspector .badge")) == ["Accepted"]
}
