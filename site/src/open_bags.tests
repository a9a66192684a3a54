// Cutting the sample a hide at a time.
import test_tabs { BrowserTab, css, open_tab, wait }
import ./driving {
  add_to_stock, click_all, csv_rows, cut_hide, lay_out_the_rest, open_bags, open_laid_out,
  open_with, printed_list, saved, tally,
}
import ./rules/fixtures { with_two_laid }

with test_tabs

fn saved_bags(tab: BrowserTab) -> List<Text> {
  saved(tab).records.map(it => "{it.serial} {it.style.name} {it.number} {it.status.name}")
}

// The bag of the piece that was laid last.
fn last_laid_for(tab: BrowserTab) -> Text? { tab.texts(css(".piece .note")).last() }

test "cutting H-01 finishes one bag and opens five, and the other sheets stay true" {
  set_time_limit(120s)
  tab = open_laid_out()
  sheets = ["H-02", "H-03"].map(tag => printed_list(tab, tag))
  expect sheets.map(cells => cells.size / 3) == [20, 14]
  click_all(tab, ["Hide H-01", "Cut this hide"])
  expect tab.has_text(css("dialog"), "16 pieces will be fixed in place")
  expect tab.has_text(css("dialog"), "1 refused or spare piece stays uncut.")
  tab.click("Cancel")
  expect saved_bags(tab).size == 1

  cut_hide(tab, "H-01")
  expect tab.is_visible("Recorded 16 pieces, for B-0002 to B-0007.")
  expect tab.count(css(".gap")) == 16 and tab.is_disabled("Cut this hide")
  expect printed_list(tab, "H-01") == ["1", "Flap", "Refused"]
  expect saved_bags(tab)[1..] == [
    "2 Padma tote 1 finished",
    "3 Padma tote 2 open",
    "4 Padma tote 3 open",
    "5 Meghna satchel 1 open",
    "6 Meghna satchel 2 open",
    "7 Teesta pouch 2 open",
  ]
  expect tally(tab) == "2 cut · 8 complete · 0 to go"
  expect open_bags(tab).last()
    == "Bag 2 · B-0007 · Cognac Cut: Side ×2 Laid: Wrist loop ×1, Card slip ×1 Complete, from H-01, H-02, H-03"
  expect ["H-02", "H-03"].map(tag => printed_list(tab, tag)) == sheets
  expect csv_rows(tab).size == 20
  click_all(tab, ["Hides", "Hide H-01"])
  expect tab.is_disabled("Olive")
}

test "each piece has its own date when a bag's hides are cut on different days" {
  set_time_limit(120s)
  tab = open_laid_out()
  cut_hide(tab, "H-01")
  wait(24h)
  tab.reload()
  cut_hide(tab, "H-02")
  expect saved(tab).records.filter(it => it.status is :finished).map(it => it.serial)
    == [1, 2, 3, 4, 5, 8]
  expect saved_bags(tab).last() == "8 Teesta pouch 3 finished"
  expect tab.texts(css(".bag:has(.serial) small", text: "Laid: Divider ×1")).size == 1
  expect tab.texts(css(".serial")) == ["B-0006", "B-0007"] and tab.is_visible("Laid: Card slip ×1")

  cut_hide(tab, "H-03")
  expect saved_bags(tab)[8..] == ["9 Padma tote 4 finished", "10 Meghna satchel 3 finished"]
  expect tally(tab) == "10 cut · 0 complete · 0 to go"
  rows = csv_rows(tab)
  expect rows.size == 54
  expect rows.filter(row => row[0] == "B-0003").map(row => "{row[3]} {row[8]}")
    == ["H-01 2027-03-01"] + List<Text>.filled(5, "H-02 2027-03-02")
}

test "cutting H-02 first renames no bag, and newly laid pieces go to its open bags" {
  set_time_limit(120s)
  tab = open_laid_out()
  sheet = printed_list(tab, "H-01")
  cut_hide(tab, "H-02")
  expect saved_bags(tab)[1..3] == ["2 Padma tote 2 open", "3 Padma tote 3 open"]
  expect printed_list(tab, "H-01") == sheet and sheet.count(cell => cell == "Padma tote 1") == 6
  expect not saved_bags(tab).any(it => it.contains("Padma tote 1"))

  click_all(tab, ["Clear hide", "Hide H-03", "Clear hide", "Lay Body of Padma tote"])
  expect last_laid_for(tab) == "Padma tote 1"
  click_all(tab, ["Hide H-01", "Lay Body of Padma tote"])
  expect last_laid_for(tab) == "Padma tote 2"
  tab.click("Lay Base of Padma tote")
  expect last_laid_for(tab) == "Padma tote 3"
}

fn after_everything_has_changed() -> BrowserTab {
  tab = open_laid_out()
  cut_hide(tab, "H-01")

  // The two notices would cover the form's button.
  wait(1m)
  tab.click("Order")
  tab.type("Bags of Padma tote", "0")
  tab.press("enter")
  tab.click("Edit Padma tote")
  tab.type(css("[aria-label='Piece 1'] [name=length]"), "340")
  click_all(tab, ["Save style", "Remove Meghna satchel", css("dialog button", text: "Remove")])
  click_all(tab, ["Start the next order", "Start it"])
  tab.type("Customer", "Dhanmondi Bags")
  tab.press("enter")
  click_all(tab, ["Hides", "Trace a hide", "Cow"])
  add_to_stock(tab, shade: "Cognac")
  tab.click("Layout")
  tab
}

// Adds up a list such as "Missing Body ×1, Handle ×2".
fn pieces_in(list: Str) -> Int {
  list.split(',').list().sum(item => (item.cut_text("×").1 else "").to_int() else panic("no count"))
}

test "open bags outlast their quantity, their style and their order" {
  set_time_limit(120s)
  tab = after_everything_has_changed()
  expect tab.texts(css(".serial")) == ["B-0007", "B-0003", "B-0004", "B-0005", "B-0006"]
  expect tab.texts(css(".bag small:last-child")).map(pieces_in) == [2, 5, 3, 3, 5]
  expect tab.is_visible("That counts 5 open bags from before this order.")

  lay_out_the_rest(tab)
  expect tab.is_visible("Laid 18 pieces. Every bag is complete.")
  cells = ["H-01", "H-02", "H-03", "H-04", "H-05"].flat_map(tag => printed_list(tab, tag))
  expect [3, 4, 5, 6, 7].map(n => cells.count(cell => cell == "B-000{n}")) == [5, 3, 3, 5, 2]
  expect saved(tab).pieces.all((_, it) => it.part.name != "Body" or it.part.length == 380)

  click_all(tab, ["Cut 5 bags", "Record as cut"])
  expect tab.is_visible("Recorded as B-0003 to B-0007.")
  expect saved(tab).records.map(it => (it.status, it.order, it.customer))
    == List.filled(7, (:finished, 1, "Gulshan Leather House"))
}

test "an open bag's pieces can be laid by hand, from its own patterns" {
  set_time_limit(120s)
  tab = after_everything_has_changed()
  tab.click("Lay Body of Padma tote, earlier patterns")
  expect last_laid_for(tab) == "B-0003" and tab.has_text(css(".inspector"), "380 × 300 mm")
}

// Two sleeves have their panels on H-01, and their linings on H-02.
fn two_sleeves() -> BrowserTab { open_with(with_two_laid()) }

test "an open bag says what's cut, laid and missing, and only the rest is still to cut" {
  tab = two_sleeves()
  cut_hide(tab, "H-02")
  click_all(tab, ["Hide H-01", "Clear hide", "Lay Panel of Sleeve"])
  expect open_bags(tab) == [
    "Bag 1 · B-0002 · Tan Cut: Lining ×1 Laid: Panel ×1 Missing Panel ×1",
    "Bag 2 · B-0003 Cut: Lining ×1 Laid: nothing Missing Panel ×2",
  ]
  expect tab.is_visible("0 of 2 cut") and not tab.is_visible("Cut Sleeve 1")

  // That's four panels of 220 by 120 mm.
  tab.click("Order")
  expect tab.texts(css(".stats dd")) == ["2", "2", "1.1 sq ft"]
}

test "Undo asks before it takes back a piece, even if its bag stays on record" {
  tab = two_sleeves()
  for tag in ["H-01", "H-02"] { cut_hide(tab, tag) }
  tab.click("Undo")
  expect tab.has_text(css("dialog"), "Take 2 cut pieces off the record?")
  tab.click("Cancel")
  expect saved(tab).cut_for.size == 6
  click_all(tab, ["Undo", "Take off the record"])
  expect saved_bags(tab) == ["2 Sleeve 1 open", "3 Sleeve 2 open"]
}

test "two tabs can't cut the same hide" {
  (first, second) = (two_sleeves(), open_tab("/"))
  for tab in [first, second] { tab.click("Cut this hide") }
  click_all(first, ["Record as cut", "Lay Panel of Sleeve"])
  latest = saved(first)
  second.click("Record as cut")
  expect second.is_visible("The workshop has changed meanwhile, so nothing was done.")
  expect saved(second) == latest
}
