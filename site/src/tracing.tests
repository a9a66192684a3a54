import codec
import test_tabs { BrowserTab, becomes_true, css }
import ./driving { add_to_stock, click_corners, open_with, saved, stroke }
import ./rules/fixtures { small_workshop }
import ./sample/sample

with test_tabs

fn begin_tracing() -> BrowserTab {
  tab = open_with(sample.patterns_only())
  tab.click("Trace your first hide")
  tab
}

// A pixel of the whole table is about four millimetres, so a side of a metre or more is within 1%.
fn is_about(area: Int, expected: Int) -> Bool { (area - expected).abs() < expected / 50 }

test "a hide is traced in two strokes, and joins the rack at its true size" {
  tab = begin_tracing()
  stroke(tab, [(500, 500), (1500, 500), (2500, 500)])
  expect tab.count(css(".racked b")) == 0
  stroke(tab, [(2500, 1500), (500, 1500), (500, 510)])
  add_to_stock(tab)
  expect tab.texts(css(".racked b")) == ["H-01"] and tab.is_visible("About H-01")
  expect is_about(saved(tab).hides[1].outline.area(), 2000 * 1000)
}

test "a scribble isn't taken for a hide, and Cancel leaves nothing behind" {
  tab = begin_tracing()
  stroke(tab, [(500, 500), (900, 500), (1300, 500)])
  tab.click("Close the outline")
  expect tab.is_visible("That's too small to be a hide. Go on tracing, or cancel.")
  tab.click("Cancel")
  expect tab.is_visible("The table is empty")
  tab.click("Trace a hide")
  expect tab.texts(css(".extent")) == ["0 × 0 cm so far"]
}

test "tracing a hide again changes only its outline" {
  tab = open_with(small_workshop())
  tab.click("Hides")
  tab.click("Hide H-02")
  expect tab.texts(css(".racked small")) == ["21.5 sq ft", "21.5 sq ft"]
  tab.click("Trace again")
  click_corners(tab, [(100, 100), (1100, 100), (1100, 1100), (100, 1100)])
  tab.click("Close the outline")
  hides = saved(tab).hides
  expect is_about(hides[2].outline.area(), 1000 * 1000) and hides[2].source == "Jessore lot 2"
  expect hides.size == 2 and hides[1] == small_workshop().hides[1]
}

test "a removed hide's number isn't given to another" {
  tab = begin_tracing()
  tab.click("Goat")
  add_to_stock(tab)
  tab.click("Remove hide")
  tab.click("Trace a hide")
  tab.click("Buffalo")
  add_to_stock(tab)
  expect tab.texts(css(".racked b")) == ["H-02"]
}

// It's 4 by 3 pixels.
const red_png = "iVBORw0KGgoAAAANSUhEUgAAAAQAAAADCAIAAAA7ljmRAAAAEElEQVR42mP4z8AARww4OQD1MQv13XpUDQAAAABJRU5ErkJggg=="

test "a photo is shown at the width that's given, and stays under its hide" {
  tab = begin_tracing()
  tab.add_file("hide.png", "image/png", codec.from_base64(red_png) else panic("it's base64"))
  tab.type(css("input[type=file]"), "hide.png")
  tab.type(css(".side label input"), "180")
  tab.press("enter")

  // On a table of 300 by 220 cm, it takes up 180 by 135.
  (photo, table) = (tab.bounding_box(css(".backdrop img")), tab.bounding_box(css(".table-edge")))
  expect (photo.width / table.width).is_near(0.6, 0.01)
  expect (photo.height / table.height).is_near(135.0 / 220.0, 0.01)
  stroke(tab, [(200, 200), (1500, 200), (1500, 1200), (200, 1200), (200, 210)])
  add_to_stock(tab)
  expect tab.is_visible("About H-01") and tab.attribute(css(".backdrop"), "width") == "1800"
  tab.click("Trace a hide")
  expect tab.count(css(".backdrop")) == 0
}

test "a file that isn't a photo is turned down" {
  tab = begin_tracing()
  tab.add_file("notes.png", "image/png", "not a picture".bytes)
  tab.type(css("input[type=file]"), "notes.png")
  tab.point_at(css("#table"), 100.0, 100.0)
  expect becomes_true(5s, () => tab.is_visible("That file couldn't be shown as a photo."))
  expect tab.count(css(".backdrop")) == 0
}
