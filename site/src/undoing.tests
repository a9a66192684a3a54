// What Undo and Redo mustn't take away by surprise.
import test_tabs { BrowserTab, css }
import ./driving { open_with, saved }
import ./rules/fixtures { lay_sleeve, small_workshop }

with test_tabs

fn with_one_cut() -> BrowserTab {
  var shop = small_workshop()
  lay_sleeve(edit shop, 200)
  tab = open_with(shop)
  tab.click("Cut Sleeve 1")
  tab.click("Record as cut")
  tab
}

test "one Undo too many doesn't take a cut bag off the record" {
  tab = with_one_cut()
  tab.click("Hides")
  tab.click("Put away")
  tab.press("ctrl+z")
  tab.press("ctrl+z")
  expect saved(tab).in_stock() == [1, 2] and saved(tab).finished.size == 1
}
