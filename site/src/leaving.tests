// Work that isn't saved yet, and the ways of leaving it.
import test_tabs { BrowserTab, css, open_tab }
import ./driving {
  add_to_stock, click_all, click_corners, corners_shown, cut_hide, four_corners, open_with,
  save_from_another_tab, saved, source_field, stroke,
}
import ./rules/fixtures { january, one_hide_cut, small_workshop, with_one_laid }
import ./sample/sample

with test_tabs

fn half_traced(start: Str = "Trace a hide") -> BrowserTab {
  tab = open_with(small_workshop())
  tab.click("Hides")
  tab.click(start)
  stroke(tab, [(500, 500), (1500, 500), (2500, 900)])
  tab
}

fn half_typed(start: Str = "New style") -> BrowserTab {
  tab = open_with(small_workshop())
  tab.click("Order")
  tab.click(start)
  tab.type("Style name", "Belt bag")
  tab
}

test "a half-traced hide outlasts a stray click on the rack" {
  tab = half_traced()
  tab.click("Hide H-02")
  tab.click("Keep working")
  expect tab.count(css(".trace")) == 1
}

test "a half-typed style outlasts Escape" {
  tab = half_typed()
  for _ in 0..4 { tab.press("escape") }
  expect tab.count(css("dialog")) == 1
  expect tab.count(css(".style-editor")) == 1 and tab.value("Style name") == "Belt bag"
}

test "a half-typed style outlasts Lay it anyway, on a notice that's still up" {
  tab = open_tab("/")
  click_all(tab, ["Hide H-04", "Lay Strap of Meghna satchel", "Order"])
  tab.click(each("New style", "Edit Meghna satchel"))
  tab.type("Style name", "Belt bag")
  tab.click("Lay it anyway")
  expect tab.count(css(".style-editor")) == 1 and tab.value("Style name") == "Belt bag"
  expect saved(tab).pieces.values().last()?.part.name == "Strap"
}

test "Lay it anyway lays nothing while a hide is being traced, and leaves the tracing" {
  tab = open_tab("/")
  click_all(tab, ["Hide H-04", "Lay Strap of Meghna satchel", "Trace a hide"])
  click_corners(tab, four_corners[..3])
  tab.click("Lay it anyway")
  expect tab.count(css("dialog")) == 0 and corners_shown(tab) == 3
  expect tab.count(css("[aria-label='Hide H-04'] .small-piece:not(.is-cut)")) == 0
}

test "Lay it anyway goes back to the piece's own hide, from any screen, and chooses the piece" {
  tab = open_tab("/")
  click_all(tab, ["Hide H-04", "Lay Strap of Meghna satchel", "Hide H-02"])
  click_all(tab, [each("Layout", "Order", "Trace a hide"), "Lay it anyway"])
  expect tab.texts(css(".caption h2, .inspector h2")) == ["H-04 Olive", "Strap"]
}

test "no way out of a tracing but Cancel drops it unasked" {
  (start, way_out) = each(
    ("Trace a hide", "Order"),
    ("Trace a hide", "Layout"),
    ("Trace a hide", "Records"),
    ("Trace again", "Hide H-01"),
    ("Trace again", "Trace a hide"),
  )
  tab = half_traced(start: start)
  line = tab.attribute(css(".trace polyline"), "points")
  tab.click(way_out)
  tab.click("Keep working")
  expect tab.count(css(".trace")) == 1 and tab.attribute(css(".trace polyline"), "points") == line
  tab.click(way_out)
  tab.click("Throw it away")
  expect tab.count(css(".trace")) == 0
}

test "a typical hide asks before it takes a tracing's place, and backing out keeps that" {
  tab = open_tab("/")
  click_all(tab, ["Hides", "Trace a hide"])
  click_corners(tab, four_corners)
  tab.click("Cow")
  expect tab.has_text(css("dialog"), "Throw away this tracing?")
  tab.click("Keep working")
  expect corners_shown(tab) == 4 and not tab.is_visible("Hide H-05")

  click_all(tab, ["Cow", "Throw it away", "Back to tracing"])
  expect corners_shown(tab) == 4
  click_all(tab, ["Cow", "Throw it away"])
  add_to_stock(tab)
  expect tab.is_visible("Hide H-05") and corners_shown(tab) == 0
  cow = saved(tab).hides[5].outline
  expect cow.corners.size > 100 and 1700 < cow.bounds.width() < 1900
}

test "a tracing stays when it's refused because its hide was cut in another tab" {
  (tab, other) = (open_tab("/"), open_tab("/"))
  click_all(tab, ["Hides", "Trace again"])
  click_corners(tab, four_corners[..3])
  cut_hide(other, "H-01")
  click_all(tab, ["Close the outline", "Keep the marks"])
  expect tab.is_visible("A bag traces back to this hide, so its record has to stay.")
  expect saved(tab).hides == sample.first_visit.hides and corners_shown(tab) == 3
}

test "a tracing stays with its own hide when Undo brings another back" {
  tab = open_tab("/")
  click_all(tab, ["Hides", "Hide H-01", "Remove hide", "Trace again"])
  flaws = tab.count(css("#table .flaw"))
  tab.click("Undo")
  expect flaws > 0 and tab.count(css("#table .flaw")) == flaws
  click_corners(tab, four_corners[..3])
  click_all(tab, ["Close the outline", "Keep the marks"])
  (before, after) = (sample.first_visit.hides, saved(tab).hides)
  expect after.size == 4 and after[1] == before[1] and tab.is_visible("About H-02")
  expect after[2].outline.corners.size == 3 and after[2].marks == before[2].marks
}

// The labels of the buttons that can be pressed.
fn buttons(tab: BrowserTab) -> List<Text> {
  shown = tab.screen().split_text("[")[1..].map(it => Text(it.cut(']').0))
  shown.filter(it => not it.contains("disabled")).map(it => Text(it.cut(':').0.cut(',').0))
}

// Goes through with whatever's been begun, unless it says that the tracing will go.
fn agree_to_all_but_losing_it(tab: BrowserTab) {
  question = tab.texts(css("dialog")).join("")
  if question.contains("away") and question.contains("tracing") {
    tab.press("escape")
  } else if tab.is_visible("Add to stock") {
    add_to_stock(tab)
  } else if question != "" {
    tab.click(css("dialog button:last-of-type"))
  }
}

test "whichever button is pressed, the tracing stays unless the cutter agrees to lose it" {
  set_time_limit(5m)
  tab = open_with(small_workshop())
  click_all(tab, ["Hides", each("Trace a hide", "Trace again")])
  click_corners(tab, four_corners)
  on_the_page = buttons(tab)
  tab.click("Workshop")
  all = buttons(tab)
  tab.press("escape")
  expect all.has("Records") and all.has("Hide H-02") and all.has("Bring back the sample")

  // These work on the tracing itself, or only open the menu.
  others: List<Text> = ["Cancel", "Close the outline", "Take back a point", "Undo", "Workshop"]
  for button in all.filter(it => not others.has(it)) {
    if not on_the_page.has(button) { tab.click("Workshop") }
    if button == "Open a backup" {
      tab.add_file("backup.json", "application/json", one_hide_cut.bytes)
      tab.type(css(".workshop-menu input[type=file]"), "backup.json")
    } else {
      tab.click(button)
    }

    agree_to_all_but_losing_it(tab)
    expect (button, corners_shown(tab)) == (button, 4)
  }
}

type Meanwhile = an_earlier_hide_comes_back | it_goes_and_comes_back | it_is_cut

test "whatever happens to the stock, an outline goes to its own hide, or else its tracing stays" {
  set_time_limit(5m)
  (meanwhile, is_clicked) = (each(Meanwhile.all), each(true, false))
  var whole = with_one_laid()
  var latest = copy whole
  latest.remove_hide(1)
  tab = open_with(latest)
  tab.click("Hides")
  if is_clicked { tab.click("Hide H-02") }
  tab.click("Trace again")
  click_corners(tab, four_corners[..3])
  match meanwhile {
    :an_earlier_hide_comes_back => latest = whole
    :it_goes_and_comes_back => {
      save_from_another_tab(tab, sample.patterns_only())
      latest = whole
    }
    :it_is_cut => latest.cut_hide(2, january(9))
  }

  save_from_another_tab(tab, latest)
  tab.click("Close the outline")
  expect tab.count(css("dialog")) == 0 and saved(tab).hides.keys() == latest.hides.keys()
  expect saved(tab).hides.get(1) == latest.hides.get(1)
  expect (saved(tab).hides[2].outline.corners.size, corners_shown(tab))
    == if meanwhile is :it_is_cut { (4, 3) } else { (3, 0) }
}

fn typed_into(screen: Str, field: Str) -> BrowserTab {
  tab = open_with(small_workshop())
  tab.click(screen)
  tab.type(field, "Natore")
  tab
}

fn half_described() -> BrowserTab {
  tab = open_with(small_workshop())
  tab.click("Trace a hide")
  tab.click("Goat")
  tab.type(source_field, "Natore")
  tab
}

type Work = tracing | new_hide | new_style | changed_style | customer | source

test "the browser asks before any unsaved work is closed, and not once it's saved or given up" {
  work = each(Work.all)
  tab = match work {
    :tracing => half_traced()
    :new_hide => half_described()
    :new_style => half_typed()
    :changed_style => half_typed(start: "Edit Sleeve")
    :customer => typed_into("Order", "Customer")
    :source => typed_into("Hides", "Source")
  }

  is_left_open = each(true, false)
  if not is_left_open {
    if work is :new_hide { tab.click("Back to tracing") }
    if work is :customer | :source { tab.press("enter") } else { tab.click("Cancel") }
  }

  tab.reload()
  expect tab.browser_messages().has("Leave site?") == is_left_open
}

test "Escape only closes a style if nothing is changed, and otherwise says what will" {
  tab = half_typed(start: "Edit Sleeve")
  tab.press("escape")
  expect tab.is_visible("Press Save style to keep your changes, or Cancel to throw them away.")
  tab.type("Style name", "Sleeve")
  tab.press("escape")
  expect tab.count(css("dialog")) == 0 and tab.is_visible("Edit Sleeve")
}
