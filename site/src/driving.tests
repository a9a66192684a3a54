// Steps that the page tests share.
import csv
import json
import test_tabs { BrowserTab, css, open_blank_tab, open_tab, wait }
import ./rules/fixtures { with_one_laid }
import ./rules/workshop { Workshop }

// The browser has shown the sample first, as any has, so B-0001 is taken.
pub fn open_with(shop: Workshop) -> BrowserTab { open_as_saved(json.encode(shop)) }

pub fn open_as_saved(text: Str) -> BrowserTab {
  tab = open_blank_tab()
  tab.resize(1400, 900)
  tab.visit("/")
  tab.store_file(saved_file, text.bytes)
  tab.reload()
  tab
}

pub const saved_file = "workshop/all"

pub fn save_from_another_tab(tab: BrowserTab, shop: Workshop) {
  tab.store_file(saved_file, json.encode(shop).bytes)
}

pub fn saved(tab: BrowserTab) -> Workshop {
  json.try_decode<Workshop>(tab.stored_file(saved_file)?.text() else "")
    else panic("nothing is saved")
}

pub fn download_backup(tab: BrowserTab) -> Text {
  tab.click("Workshop")
  tab.click("Download a backup")
  (tab.downloads().last() else panic("nothing was downloaded")).text()
}

pub fn open_backup(tab: BrowserTab, contents: Str) {
  tab.add_file("backup.json", "application/json", contents.bytes)
  tab.click("Workshop")
  tab.type(css("input[type=file]"), "backup.json")
}

pub const source_field = css("dialog input:not([type=radio])")

// Answers the form for a new hide.
pub fn add_to_stock(tab: BrowserTab, source: Str = "Savar lot 9", shade: Str = "Tan") {
  tab.type(source_field, source)
  tab.click(shade)
  tab.click("Add to stock")
}

// In millimetres, as long as the table hasn't been zoomed or panned.
pub fn point(tab: BrowserTab, x: Int, y: Int) { tab.point_at(css("#table"), F64(x), F64(y)) }

// Presses at the first place, goes through the others and lets go.
pub fn stroke(tab: BrowserTab, places: [(Int, Int)]) {
  for i, (x, y) in places {
    point(tab, x, y)
    if i == 0 { tab.pointer_down() }
  }

  tab.pointer_up()
}

// They're well inside the tracing table.
pub const four_corners: List<(Int, Int)> = [(500, 400), (2500, 400), (2500, 1800), (500, 1800)]

pub fn click_corners(tab: BrowserTab, corners: [(Int, Int)]) {
  for corner in corners { stroke(tab, [corner]) }
}

// How many corners the line that's being drawn has.
pub fn corners_shown(tab: BrowserTab) -> Int {
  if tab.count(css(".trace")) == 0 { return 0 }
  (tab.attribute(css(".trace polyline"), "points") else "").words().list().size
}

// Traces an outline by taps, with its ring just where `target` will be once it's closed.
pub fn close_by_a_tap_under(tab: BrowserTab, target: Str) {
  others: List<(Int, Int)> = [(2500, 1800), (2500, 400), (500, 400)]
  click_corners(tab, others)
  tab.click("Close the outline")
  (it, table) = (tab.bounding_box(target), tab.bounding_box(css(".table-edge")))
  tab.click("Back to tracing")
  for _ in others { tab.click("Take back a point") }

  x = ((it.x + it.width / 2.0 - table.x) * 3000.0 / table.width).to_int_clamped(0, 3000)
  y = ((it.y + it.height / 2.0 - table.y) * 2200.0 / table.height).to_int_clamped(0, 2200)
  for (across, down) in [(x, y)] + others + [(x, y)] {
    tab.finger_down(css("#table"), F64(across), F64(down))
    tab.finger_up()
  }
}

// A pixel is between two and three millimetres.
pub fn is_near(found: Int, expected: Int) -> Bool { (found - expected).abs() <= 4 }

pub fn click_all(tab: BrowserTab, targets: [Str]) {
  for target in targets { tab.click(target) }
}

pub fn order(tab: BrowserTab, style: Str, quantity: Int) {
  tab.click("Order")
  tab.type("Bags of {style}", "{quantity}")
  tab.press("enter")
}

pub fn choose_shade(tab: BrowserTab, style: Str, shade: Str) {
  tab.click("Order")
  tab.type("Shade of {style}", shade)
}

pub fn lay_on(tab: BrowserTab, tag: Str, part: Str, style: Str) {
  click_all(tab, ["Layout", "Hide {tag}", "Lay {part} of {style}"])
}

pub fn lay_out_the_rest(tab: BrowserTab) {
  click_all(tab, ["Layout", "Lay out the rest"])
  wait(1s)
}

// The sample, with 17 pieces on H-01, 20 on H-02 and 14 on H-03.
pub fn open_laid_out() -> BrowserTab {
  tab = open_tab("/")
  lay_out_the_rest(tab)
  tab
}

pub fn cut_hide(tab: BrowserTab, tag: Str) {
  click_all(tab, ["Layout", "Hide {tag}", "Cut this hide", "Record as cut"])
}

pub fn cut_bag(tab: BrowserTab, name: Str) {
  click_all(tab, ["Layout", "Cut {name}", "Record as cut"])
}

// The sleeve is cut on the page, as B-0002, so Undo can take it back.
pub fn open_and_cut_a_sleeve() -> BrowserTab {
  tab = open_with(with_one_laid())
  cut_bag(tab, "Sleeve 1")
  tab
}

// `gap` is the label of the gap that the piece left in this hide.
pub fn spoil(tab: BrowserTab, tag: Str, gap: Str) {
  click_all(tab, ["Layout", "Hide {tag}"])
  tab.focus(gap)
  click_all(tab, ["Spoiled", "Record as spoiled"])
}

pub fn tally(tab: BrowserTab) -> Text { tab.texts(css(".tally")).join("") }

// The cells of a hide's printed list.
pub fn printed_list(tab: BrowserTab, tag: Str) -> List<Text> {
  click_all(tab, ["Layout", "Hide {tag}"])
  tab.set_printing(true)
  cells = tab.texts(css(".piece-list td"))
  tab.set_printing(false)
  cells
}

// Each row of the printed lists of the hides in stock, as in "H-02 Body: Padma tote 2".
pub fn printed_rows(tab: BrowserTab) -> List<Text> {
  tab.click("Layout")
  tab.texts(css(".racked b")).flat_map(tag => {
    printed_list(tab, tag).chunks(3).map(row => "{tag} {row[1]}: {row[2]}")
  })
}

// The CSV's rows, without its headings.
pub fn csv_rows(tab: BrowserTab) -> List<List<Text>> {
  click_all(tab, ["Records", "Download CSV"])
  csv.rows((tab.downloads().last() else panic("nothing was downloaded")).text(), ',')[1..]
}

// All that the Layout screen says of each open bag, apart from its buttons.
pub fn open_bags(tab: BrowserTab) -> List<Text> {
  tab.click("Layout")
  tab.texts(css(".bag > div:has(.serial)"))
}
