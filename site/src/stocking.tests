// Every hide has a source and a shade, which are what its bags trace back to.
import test_tabs { BrowserTab, css }
import ./driving {
  add_to_stock, click_all, click_corners, close_by_a_tap_under, four_corners, open_as_saved,
  open_with, save_from_another_tab, saved, source_field, stroke,
}
import ./rules/fixtures { plain_hide, small_workshop, ten_bags }
import ./rules/leather { Shade }
import ./sample/sample

with test_tabs

test "a traced hide goes into stock only with a source and a shade, and backing out keeps it" {
  tab = open_with(sample.patterns_only())
  tab.click("Trace your first hide")
  click_corners(tab, four_corners)
  corners = tab.attribute(css(".trace polyline"), "points")
  for (source, has_shade, problem) in [
    ("   ", true, "Give the hide's source."),
    ("Savar lot 9", false, "Choose the hide's shade."),
  ] {
    tab.click("Close the outline")
    expect saved(tab).hides.is_empty()
    tab.type(source_field, source)
    if has_shade { tab.click("Tan") }
    tab.click("Add to stock")
    expect saved(tab).hides.is_empty() and tab.is_visible(problem)
    if has_shade { tab.click("Back to tracing") } else { tab.press("escape") }
    expect tab.count(css("dialog")) == 0
    expect tab.attribute(css(".trace polyline"), "points") == corners
  }

  tab.click("Close the outline")
  add_to_stock(tab, source: "Savar lot 9", shade: "Tan")
  hide = saved(tab).hides[1]
  expect (hide.source, hide.shade, hide.outline.corners.size) == ("Savar lot 9", :tan, 4)
  expect tab.texts(css(".racked span")) == ["H-01 Tan"] and tab.value("Source") == "Savar lot 9"
}

test "a source can't be blanked" {
  tab = open_with(small_workshop())
  tab.click("Hides")
  tab.type("Source", each("", "   ", "\u{a0}"))
  tab.press("enter")
  expect saved(tab).hides[1].source == "Savar lot 1" and tab.value("Source") == "Savar lot 1"
  expect tab.is_visible("A hide needs a source, so that its bags can be traced.")
}

test "a hide that was saved with no source is still cut, and its source can be filled in once" {
  tab = open_as_saved(ten_bags)
  for target in ["Cut Wallet 11", "Record as cut", "Hides", "Hide H-02"] { tab.click(target) }
  expect tab.is_enabled("Source") and tab.is_disabled("Olive") and tab.is_disabled("Trace again")
  tab.type("Source", "Savar lot 9")
  tab.press("enter")
  expect tab.is_disabled("Source") and tab.is_disabled("Olive") and tab.is_disabled("Trace again")

  tab.click("Records")
  tab.click("Download CSV")
  expect tab.downloads()[0].text().lines()[10..] == [
    "B-0010,Wallet,Panel,H-02,Natural,Savar lot 9,1,,2027-01-08,",
    "B-0011,Wallet,Panel,H-02,Natural,Savar lot 9,1,,2027-03-01,",
  ]
  tab.click("Passport of B-0010")
  expect tab.texts(css(".origins p")) == ["Savar lot 9"]
}

// `orphaned` is a hide that's traced again, and is removed by another tab meanwhile.
type Way = button | click_on_the_ring | drag | typical(Text) | orphaned

fn close_a_new_outline(tab: BrowserTab, way: Way) {
  for target in [
    "Hides",
    "Hide H-03",
    if way is :orphaned { "Trace again" } else { "Trace a hide" },
  ] {
    tab.click(target)
  }

  if way is not :drag { click_corners(tab, four_corners) }
  if way is :orphaned { save_from_another_tab(tab, small_workshop()) }
  match way {
    :button | :orphaned => tab.click("Close the outline")
    :click_on_the_ring => stroke(tab, [(500, 400)])
    :drag => stroke(tab, [(500, 400), (2500, 400), (2500, 1800), (500, 1800), (500, 410)])
    :typical(animal) => click_all(tab, [animal, "Throw it away"])
  }
}

test "however a hide comes in, it has just the source and the shade that the cutter gave" {
  set_time_limit(5m)
  (way, shade): (Way, Shade) = each(
    (:button, :natural),
    (:click_on_the_ring, :honey),
    (:drag, :chestnut),
    (:typical("Cow"), :oxblood),
    (:typical("Buffalo"), :espresso),
    (:typical("Goat"), :indigo),
    (:orphaned, :black),
  )
  var shop = small_workshop()
  _ = shop.add_hide(plain_hide())
  tab = open_with(shop)
  close_a_new_outline(tab, way)
  before = saved(tab).hides.values()
  expect before.size == if way is :orphaned { 2 } else { 3 }
  expect tab.value(source_field) == "" and Shade.all.all(it => not tab.is_checked(it.title))

  // Backing out loses nothing, even if it's from a typical hide.
  tab.click("Back to tracing")
  expect tab.count(css(".trace")) == 1 and saved(tab).hides.values() == before
  click_all(
    tab,
    if way is :typical(animal) { [animal, "Throw it away"] } else { ["Close the outline"] },
  )
  add_to_stock(tab, source: " Natore lot 3 ", shade: shade.title)
  after = saved(tab).hides.values()
  expect after[..before.size] == before
  expect after[before.size..].map(it => (it.source, it.shade)) == [("Natore lot 3", shade)]
}

test "a tap on the ring doesn't choose the shade that opens under the finger" {
  tab = open_with(small_workshop())
  tab.click("Trace a hide")
  close_by_a_tap_under(tab, "Tan")
  expect tab.texts(css("legend")) == ["Shade: not chosen"]
  tab.tap("Olive")
  expect tab.texts(css("legend")) == ["Shade: Olive"]
}
