import test_tabs { BrowserTab, css, role }
import ./driving { is_near, open_with, point, saved, stroke }
import ./rules/fixtures { box, mark, plain_hide, pose, sleeve, small_workshop }
import ./rules/leather { Hide }
import ./rules/pattern { Part, Piece, Style }
import ./rules/workshop { Workshop }

with test_tabs

// One panel lies at (300, 300). There's a scar at (1000, 300), and grade C right of 1500.
fn with_a_panel() -> Workshop {
  var shop = small_workshop()
  marks = [mark(:blemish, 990, 290, 1010, 310), mark(:zone(:c), 1500, 0, 2000, 1000)]
  shop.replace_hide(1, plain_hide(marks: marks))
  _ = shop.lay(Piece { part: sleeve.parts[0], hide: 1, pose: pose(300, 300) })
  shop
}

fn failed_checks(tab: BrowserTab) -> List<Text> { tab.texts(css(".checks .failed")) }

test "a piece is drawn where it lies, with its face inside its margin" {
  tab = open_with(with_a_panel())
  expect tab.attribute(css(".piece .cut"), "points") == "190,240 410,240 410,360 190,360"
  expect tab.attribute(css(".piece .face"), "points") == "200,250 400,250 400,350 200,350"
}

test "a click on a pattern lays it where it's accepted" {
  tab = open_with(small_workshop())
  tab.click("Lay Panel of Sleeve")
  tab.click("Lay Panel of Sleeve")
  expect tab.count(css(".piece")) == 2 and tab.count(css(".piece.refused")) == 0
  expect tab.texts(css(".inspector .badge")) == ["Accepted"]
}

test "a piece is judged while it's dragged, and saved when it's let go" {
  tab = open_with(with_a_panel())
  point(tab, 350, 320)
  tab.pointer_down()
  point(tab, 1050, 320)
  expect failed_checks(tab) == ["A blemish would show"]
  point(tab, 1850, 990)
  expect failed_checks(tab) == ["Needs grade A, lies on C", "Runs off the hide"]
  expect saved(tab).pieces[1].pose == pose(300, 300)

  point(tab, 750, 720)
  tab.pointer_up()
  expect tab.texts(css(".inspector .badge")) == ["Accepted"]
  at = saved(tab).pieces[1].pose.at
  expect is_near(at.x, 700) and is_near(at.y, 700)
}

test "a piece lands under the pointer after a zoom and a pan too" {
  tab = open_with(with_a_panel())
  tab.click("Zoom in")
  stroke(tab, [(700, 700), (1100, 700)])

  // The pointer goes by where the hide is now drawn on the screen.
  (skin, table) = (tab.bounding_box(css("#table .skin")), tab.bounding_box(css(".table")))
  (left, top, per_mm) = (skin.x - table.x, skin.y - table.y, skin.width / 2000.0)
  tab.point_at(css(".table"), left + 300.0 * per_mm, top + 300.0 * per_mm)
  tab.pointer_down()
  tab.point_at(css(".table"), left + 600.0 * per_mm, top + 500.0 * per_mm)
  tab.pointer_up()
  at = saved(tab).pieces[1].pose.at
  expect is_near(at.x, 600) and is_near(at.y, 500)
}

test "the knob turns a strap out of its direction, and Find a place mends that" {
  var shop = with_a_panel()
  shop.save_style(Style { ..sleeve, parts: [Part { ..sleeve.parts[0], stretch: :firm }] })
  tab = open_with(shop)
  stroke(tab, [(300, 300)])
  stroke(tab, [(472, 300), (400, 500), (300, 600)])
  expect saved(tab).pieces[1].pose == pose(300, 300, angle: 90)
  expect failed_checks(tab) == ["Would stretch along its length"]
  tab.click("Find a place")
  expect failed_checks(tab) == []
}

test "a touch that's interrupted, or joined by a second finger, leaves the piece where it was" {
  tab = open_with(with_a_panel())
  tab.finger_down(css("#table"), 300.0, 300.0)
  tab.finger_move(css("#table"), 700.0, 700.0)
  expect tab.attribute(css(".piece .cut"), "points") != "190,240 410,240 410,360 190,360"
  if each(true, false) {
    tab.cancel_touch()
  } else {
    tab.finger_down(css("#table"), 300.0, 300.0, finger: 2)
    tab.finger_up()
    tab.finger_up(finger: 2)
  }

  expect tab.attribute(css(".piece .cut"), "points") == "190,240 410,240 410,360 190,360"
  expect saved(tab) == with_a_panel()
}

test "a pattern that's dragged onto the hide is laid once, and not at all if it's dragged back" {
  tab = open_with(small_workshop())
  tab.point_at("Lay Panel of Sleeve", 20.0, 20.0)
  tab.pointer_down()
  point(tab, 900, 600)
  expect tab.count(css(".piece")) == 1
  tab.point_at("Lay Panel of Sleeve", 20.0, 20.0)
  tab.pointer_up()
  expect tab.count(css(".piece")) == 0

  tab.pointer_down()
  point(tab, 900, 600)
  tab.pointer_up()
  [piece] = saved(tab).pieces.values() else panic("expected one piece")
  expect is_near(piece.pose.at.x, 900) and is_near(piece.pose.at.y, 600)
}

test "a piece that has no room is only laid if the cutter insists" {
  var shop = small_workshop()
  shop.replace_hide(1, Hide { ..plain_hide(), outline: box(0, 0, 200, 200) })
  tab = open_with(shop)
  tab.click("Lay Panel of Sleeve")
  expect tab.is_visible("No place was found for the Panel on H-01.")
  expect tab.count(css(".piece")) == 0
  tab.click("Lay it anyway")
  expect failed_checks(tab) == ["Runs off the hide"]
  tab.click("Take off the hide")
  expect tab.count(css(".piece")) == 0
}

test "a piece that's dragged onto another is refused, and so is the other" {
  var shop = with_a_panel()
  _ = shop.lay(Piece { part: sleeve.parts[0], hide: 1, pose: pose(700, 700) })
  tab = open_with(shop)
  stroke(tab, [(700, 700), (400, 350)])
  expect failed_checks(tab) == ["Overlaps another piece"]
  expect tab.texts(css(".piece .note")) == ["Refused", "Refused"]
}

test "the rack draws each hide with its own pieces" {
  tab = open_with(with_a_panel())
  expect tab.count(css("[aria-label='Hide H-01'] .small-piece")) == 1
  expect tab.count(css("[aria-label='Hide H-02'] .small-piece")) == 0
}
