// A form or a question that's left open in one tab, while work goes on in another.
import test_tabs { BrowserTab, css, open_tab }
import ./driving { open_with, saved }
import ./rules/fixtures { small_workshop }

with test_tabs

fn two_tabs() -> (BrowserTab, BrowserTab) {
  tabs = (open_with(small_workshop()), open_tab("/"))
  for tab in [tabs.0, tabs.1] { tab.click("Order") }
  tabs
}

const panel_length = css("[aria-label='Piece 1'] [name=length]")

fn lengthen_the_panel(tab: BrowserTab) {
  tab.click("Edit Sleeve")
  tab.type(panel_length, "290")
  tab.click("Save style")
}

test "a form that was left open doesn't put back a pattern's old size" {
  (stale, busy) = two_tabs()
  stale.click("Edit Sleeve")
  lengthen_the_panel(busy)
  stale.type("Style name", "Laptop sleeve")
  stale.click("Save style")
  expect saved(stale).styles[0].parts[0].length == 290
}
