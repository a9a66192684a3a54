// Marks don't follow an outline that's traced again, so the cutter has to say what becomes of them.
import test_tabs { BrowserTab, css }
import ./driving { is_near, open_with, saved, stroke }
import ./rules/fixtures { box, plain_hide, pose, sleeve, small_workshop }
import ./rules/leather { Hide, Mark }
import ./rules/pattern { Piece }
import ./rules/workshop { Workshop }

with test_tabs

// Hide 1 has a panel in its middle.
fn with_marks(marks: List<Mark>) -> Workshop {
  var shop = small_workshop()
  shop.replace_hide(1, Hide { ..plain_hide(marks: marks), outline: box(500, 400, 2500, 1800) })
  _ = shop.lay(Piece { part: sleeve.parts[0], hide: 1, pose: pose(1500, 900) })
  shop
}

fn trace_further_right(tab: BrowserTab) {
  tab.click("Trace again")
  for corner in [(800, 400), (2800, 400), (2800, 1800), (800, 1800)] { stroke(tab, [corner]) }
}

fn has_moved_right(tab: BrowserTab) -> Bool {
  is_near(saved(tab).hides[1].outline.bounds.left, 800)
}

fn is_refused(tab: BrowserTab) -> Bool {
  tab.click("Layout")
  expect tab.count(css(".piece")) == 1
  tab.count(css(".piece.refused")) == 1
}

test "a scar shows while its hide is traced again, and is kept or cleared as the cutter says" {
  tab = open_with(with_marks([]))
  tab.click("Hides")
  tab.click("Blemish")
  stroke(tab, [(1500, 900)])
  expect is_refused(tab)
  before = saved(tab)

  tab.click("Hides")
  trace_further_right(tab)
  expect tab.count(css("#table .flaw")) == 1
  tab.click("Close the outline")
  keeps = each(true, false)
  tab.click(if keeps { "Keep the marks" } else { "Clear the marks" })
  expect has_moved_right(tab) and is_refused(tab) == keeps
  tab.click("Undo")
  expect saved(tab) == before and is_refused(tab)
}

test "a hide with no marks is traced again with no question" {
  tab = open_with(with_marks([]))
  tab.click("Hides")
  trace_further_right(tab)
  tab.click("Close the outline")
  expect tab.count(css("dialog")) == 0 and has_moved_right(tab)
}
