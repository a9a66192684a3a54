// Work that isn't saved yet, and the ways of leaving it.
import test_tabs { BrowserTab, css }
import ./driving { open_with, stroke }
import ./rules/fixtures { small_workshop }

with test_tabs

fn half_traced(start: Str = "Trace a hide") -> BrowserTab {
  tab = open_with(small_workshop())
  tab.click("Hides")
  tab.click(start)
  stroke(tab, [(500, 500), (1500, 500), (2500, 900)])
  tab
}

fn half_typed(start: Str = "New style") -> BrowserTab {
  tab = open_with(small_workshop())
  tab.click("Order")
  tab.click(start)
  tab.type("Style name", "Belt bag")
  tab
}

fn decline(tab: BrowserTab) {
  if tab.is_visible("Keep working") { tab.click("Keep working") }
}

test "a half-traced hide outlasts a stray click on the rack" {
  tab = half_traced()
  tab.click("Hide H-02")
  decline(tab)
  expect tab.count(css(".trace")) == 1
}

test "a half-typed style outlasts Escape" {
  tab = half_typed()
  tab.press("escape")
  decline(tab)
  expect tab.count(css(".style-editor")) == 1 and tab.value("Style name") == "Belt bag"
}
