// Marks don't follow an outline that's traced again, so the cutter has to say what becomes of them.
import test_tabs { BrowserTab, css }
import ./driving {
  click_corners, close_by_a_tap_under, is_near, open_with, save_from_another_tab, saved, stroke,
}
import ./rules/fixtures { box, change, mark, plain_hide, pose, sleeve, small_workshop }
import ./rules/leather { Hide, Mark, MarkKind }
import ./rules/pattern { Piece }
import ./rules/workshop { Workshop }

with test_tabs

// Hide 1 has a panel in its middle.
fn with_marks(marks: List<Mark>) -> Workshop {
  var shop = small_workshop()
  shop.replace_hide(1, Hide { ..plain_hide(marks: marks), outline: box(500, 400, 2500, 1800) })
  _ = shop.lay(Piece { part: sleeve.parts[0], hide: 1, pose: pose(1500, 900) })
  shop
}

fn trace_further_right(tab: BrowserTab) {
  tab.click("Trace again")
  click_corners(tab, [(800, 400), (2800, 400), (2800, 1800), (800, 1800)])
}

fn has_moved_right(tab: BrowserTab) -> Bool {
  is_near(saved(tab).hides[1].outline.bounds.left, 800)
}

fn is_refused(tab: BrowserTab) -> Bool {
  tab.click("Layout")
  expect tab.count(css(".piece")) == 1
  tab.count(css(".piece.refused")) == 1
}

test "a scar shows while its hide is traced again, and is kept or cleared as the cutter says" {
  tab = open_with(with_marks([]))
  tab.click("Hides")
  tab.click("Blemish")
  stroke(tab, [(1500, 900)])
  expect is_refused(tab)
  before = saved(tab)

  tab.click("Hides")
  trace_further_right(tab)
  expect tab.count(css("#table .flaw")) == 1
  tab.click("Close the outline")
  keeps = each(true, false)
  tab.click(if keeps { "Keep the marks" } else { "Clear the marks" })
  expect has_moved_right(tab) and is_refused(tab) == keeps
  tab.click("Undo")
  expect saved(tab) == before and is_refused(tab)
}

test "a hide with no marks is traced again with no question" {
  tab = open_with(with_marks([]))
  tab.click("Hides")
  trace_further_right(tab)
  tab.click("Close the outline")
  expect tab.count(css("dialog")) == 0 and has_moved_right(tab)
}

// In millimetres on the table.
fn drawn_at(tab: BrowserTab, selector: Str) -> List<Int> {
  (it, table) = (tab.bounding_box(css("#table {selector}")), tab.bounding_box(css(".table-edge")))
  (left, top) = (it.x - table.x, it.y - table.y)
  [left, top, left + it.width, top + it.height].map(
    pixels => (pixels * 3000.0 / table.width).round().to_int_clamped(-9000, 9000)
  )
}

test "any kind of mark is shown in its place, and nothing changes but what the cutter answers" {
  set_time_limit(5m)
  (kind, selector): (MarkKind, Str) = each(
    (:zone(:b), ".grade-b .zone"),
    (:zone(:c), ".grade-c .zone"),
    (:stretchy(30), ".stretchy"),
    (:blemish, ".flaw"),
    (:hole, ".hole"),
  )

  // It runs past the old outline, onto leather that the new one takes in.
  before = with_marks([mark(kind, 2400, 600, 2700, 900)])
  tab = open_with(before)
  tab.click("Hides")
  trace_further_right(tab)
  for side, found in drawn_at(tab, selector) { expect is_near(found, [2400, 600, 2700, 900][side]) }
  expect tab.count(css("#table [clip-path]")) == 0

  corners = tab.attribute(css(".trace polyline"), "points")
  for by_escape in [true, false] {
    tab.click("Close the outline")
    if by_escape { tab.press("escape") } else { tab.click("Back to tracing") }
    expect saved(tab) == before and tab.attribute(css(".trace polyline"), "points") == corners
  }

  stroke(tab, [(800, 400)])
  keeps = each(true, false)
  tab.click(if keeps { "Keep the marks" } else { "Clear the marks" })
  var expected = copy before
  retraced = Hide {
    ..before.hides[1],
    outline: saved(tab).hides[1].outline,
    marks: if keeps { before.hides[1].marks } else { [] },
  }

  change(edit expected, it => it.replace_hide(1, copy retraced))
  expect has_moved_right(tab) and saved(tab) == expected.counting_on_from(1)
  tab.click("Undo")
  expect saved(tab) == before.counting_on_from(1) and tab.is_disabled("Undo")
}

fn begin_with_a_scar() -> BrowserTab {
  tab = open_with(with_marks([mark(:blemish, 1490, 890, 1510, 910)]))
  tab.click("Hides")
  tab
}

test "an answer isn't carried out over another tab's work, and the tracing is kept" {
  tab = begin_with_a_scar()
  trace_further_right(tab)
  tab.click("Close the outline")
  var latest = with_marks([mark(:hole, 600, 600, 620, 620)])
  if each(true, false) { latest.remove_hide(1) }
  save_from_another_tab(tab, latest)
  tab.click(each("Keep the marks", "Clear the marks"))
  expect saved(tab) == latest and tab.has_text(css("body"), "has changed")
  expect tab.count(css("dialog")) == 0 and tab.count(css(".trace")) == 1
}

test "a tap on the ring doesn't answer the question that opens under the finger" {
  tab = begin_with_a_scar()
  tab.click("Trace again")
  close_by_a_tap_under(tab, "Keep the marks")
  expect tab.is_visible("Keep the marks")
    and saved(tab).hides[1].outline == box(500, 400, 2500, 1800)
}
