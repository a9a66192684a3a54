// Work that isn't saved yet, and the ways of leaving it.
import test_tabs { BrowserTab, css }
import ./driving { open_with, source_field, stroke }
import ./rules/fixtures { small_workshop }

with test_tabs

fn half_traced(start: Str = "Trace a hide") -> BrowserTab {
  tab = open_with(small_workshop())
  tab.click("Hides")
  tab.click(start)
  stroke(tab, [(500, 500), (1500, 500), (2500, 900)])
  tab
}

fn half_typed(start: Str = "New style") -> BrowserTab {
  tab = open_with(small_workshop())
  tab.click("Order")
  tab.click(start)
  tab.type("Style name", "Belt bag")
  tab
}

test "a half-traced hide outlasts a stray click on the rack" {
  tab = half_traced()
  tab.click("Hide H-02")
  tab.click("Keep working")
  expect tab.count(css(".trace")) == 1
}

test "a half-typed style outlasts Escape" {
  tab = half_typed()
  for _ in 0..4 { tab.press("escape") }
  expect tab.count(css("dialog")) == 1
  expect tab.count(css(".style-editor")) == 1 and tab.value("Style name") == "Belt bag"
}

test "no way out of a tracing but Cancel drops it unasked" {
  (start, way_out) = each(
    ("Trace a hide", "Order"),
    ("Trace a hide", "Layout"),
    ("Trace a hide", "Records"),
    ("Trace again", "Hide H-01"),
    ("Trace again", "Trace a hide"),
  )
  tab = half_traced(start: start)
  line = tab.attribute(css(".trace polyline"), "points")
  tab.click(way_out)
  tab.click("Keep working")
  expect tab.count(css(".trace")) == 1 and tab.attribute(css(".trace polyline"), "points") == line
  tab.click(way_out)
  tab.click("Throw it away")
  expect tab.count(css(".trace")) == 0
}

fn typed_into(screen: Str, field: Str) -> BrowserTab {
  tab = open_with(small_workshop())
  tab.click(screen)
  tab.type(field, "Natore")
  tab
}

fn half_described() -> BrowserTab {
  tab = open_with(small_workshop())
  tab.click("Trace a hide")
  tab.click("Goat")
  tab.type(source_field, "Natore")
  tab
}

type Work = tracing | new_hide | new_style | changed_style | customer | source

test "the browser asks before any unsaved work is closed, and not once it's saved or given up" {
  work = each(Work.all)
  tab = match work {
    :tracing => half_traced()
    :new_hide => half_described()
    :new_style => half_typed()
    :changed_style => half_typed(start: "Edit Sleeve")
    :customer => typed_into("Order", "Customer")
    :source => typed_into("Hides", "Source")
  }

  is_left_open = each(true, false)
  if not is_left_open {
    if work is :new_hide { tab.click("Back to tracing") }
    if work is :customer | :source { tab.press("enter") } else { tab.click("Cancel") }
  }

  tab.reload()
  expect tab.browser_messages().has("Leave site?") == is_left_open
}

test "Escape only closes a style if nothing is changed, and otherwise says what will" {
  tab = half_typed(start: "Edit Sleeve")
  tab.press("escape")
  expect tab.is_visible("Press Save style to keep your changes, or Cancel to throw them away.")
  tab.type("Style name", "Sleeve")
  tab.press("escape")
  expect tab.count(css("dialog")) == 0 and tab.is_visible("Edit Sleeve")
}
