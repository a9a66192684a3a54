import test_tabs { BrowserTab, css, open_tab }
import ./driving { open_and_cut_a_sleeve, open_with, point, saved }
import ./rules/fixtures { box, pose, small_workshop, with_one_laid }
import ./rules/leather { MarkKind }

with test_tabs

test "a piece is chosen, moved, turned and taken off by the keys alone" {
  tab = open_with(with_one_laid())
  tab.focus("Panel, piece 1, accepted")
  for key in ["down", "down", "up", "left", "shift+right", "r", "r", "shift+r", "."] {
    tab.press(key)
  }

  expect saved(tab).pieces[1].pose == pose(191, 210, angle: 16)
  tab.press("delete")
  tab.press("delete")
  expect saved(tab).pieces.keys() == [2, 3]
}

test "Escape puts a dragged piece back, and letting go then changes nothing" {
  tab = open_with(with_one_laid())
  point(tab, 200, 200)
  tab.pointer_down()
  point(tab, 900, 700)
  tab.press("escape")
  tab.pointer_up()
  expect saved(tab) == with_one_laid() and tab.is_disabled("Undo")
}

test "Undo takes back a cut, and Redo records it again" {
  tab = open_and_cut_a_sleeve()
  tab.click("Undo")
  expect tab.has_text(css("dialog"), "Take 1 cut bag off the record?")
  tab.click("Take off the record")
  expect saved(tab) == with_one_laid().counting_on_from(2) and tab.is_disabled("Undo")
  tab.press("ctrl+shift+z")
  expect tab.texts(css(".gap")) == ["B-0002", "B-0002"]
}

test "Undo can't erase what another tab has done" {
  first = open_with(with_one_laid())
  first.click("Lay Panel of Sleeve")
  expect not first.is_disabled("Undo")
  open_tab("/").click("Lay Lining of Sleeve")
  expect first.count(css(".piece")) == 4 and first.is_disabled("Undo")
}

test "the help opens and closes" {
  tab = open_tab("/")
  tab.press("?")
  expect tab.is_visible("How it works")
  tab.click("Close")
  expect not tab.is_visible("How it works")
}

// The table has to be among the places that Tab goes to.
fn tab_to_the_table(tab: BrowserTab) {
  tab.focus("Trace a hide")
  for _ in 0..5 {
    if not tab.is_focused(css("#table")) { tab.press("tab") }
  }

  expect tab.is_focused(css("#table"))
}

// Each is a key, and how many times it's pressed.
fn press_all(tab: BrowserTab, presses: [(Str, Int)]) {
  for (key, times) in presses {
    for _ in 0..times { tab.press(key) }
  }
}

test "a hide is traced by the keys alone" {
  tab = open_with(small_workshop())
  tab.press_in("Trace a hide", "enter")
  tab_to_the_table(tab)
  for (key, times) in [("left", 1), ("right", 20), ("down", 15), ("left", 20)] {
    press_all(tab, [(key, times), ("enter", 1)])
  }

  tab.press_in("Close the outline", "enter")
  for key in ["k", "7", "tab", "space", "tab", "tab", "enter"] { tab.press(key) }
  expect saved(tab).hides[3].source == "k7"
  expect saved(tab).hides[3].outline == box(1490, 1100, 1690, 1250)
}

// The pen starts at the hide's middle, (1000, 500).
test "each kind of mark is drawn by the keys alone, where the pen went" {
  (tool, kind, chalk) = each(
    ("Grade B", MarkKind.zone(:b), 0),
    ("Grade C", MarkKind.zone(:c), 0),
    ("Stretchy", MarkKind.stretchy(45), 0),
    ("Blemish", MarkKind.blemish, 6),
    ("Hole", MarkKind.hole, 6),
  )
  tab = open_with(small_workshop())
  tab.click("Hides")
  tab.press_in(tool, "enter")
  tab_to_the_table(tab)
  press_all(tab, [("shift+right", 1), ("shift+down", 1), ("space", 1)])
  press_all(tab, [("right", 10), ("down", 10), ("space", 1)])
  [mark] = saved(tab).hides[1].marks else panic("expected one mark")
  expect mark.kind == kind
  expect mark.area.bounds == box(1001 - chalk, 501 - chalk, 1101 + chalk, 601 + chalk).bounds
}

fn is_in_view(tab: BrowserTab, selector: Str) -> Bool {
  (it, table) = (tab.bounding_box(css(selector)), tab.bounding_box(css(".table")))
  (x, y) = (it.x + it.width / 2.0 - table.x, it.y + it.height / 2.0 - table.y)
  0.0 <= x <= table.width and 0.0 <= y <= table.height
}

test "a zoomed table is moved by the keys, unless they're moving a piece" {
  tab = open_with(with_one_laid())
  tab_to_the_table(tab)
  tab.press("+")
  first_panel = "[aria-label^='Panel, piece 1,']"
  expect not is_in_view(tab, first_panel)
  press_all(tab, [("left", 8), ("up", 4)])
  expect is_in_view(tab, first_panel) and saved(tab) == with_one_laid()

  tab.focus("Panel, piece 1, accepted")
  tab.focus(css("#table"))
  view = tab.attribute(css("#table > g"), "transform")
  tab.press("down")
  expect saved(tab).pieces[1].pose == pose(200, 210)
  expect tab.attribute(css("#table > g"), "transform") == view
}

test "a zoomed table follows the pen" {
  tab = open_with(small_workshop())
  tab.click("Hides")
  tab.click("Hole")
  tab_to_the_table(tab)
  press_all(tab, [("+", 4), (each("left", "down"), 20)])
  expect is_in_view(tab, ".pen")
}
