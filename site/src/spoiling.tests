// Pieces that are spoiled at the bench, and bags that are given up.
import test_tabs { BrowserTab, css, open_tab }
import ./driving {
  click_all, csv_rows, cut_hide, lay_out_the_rest, open_bags, open_laid_out, open_with, order,
  printed_list, saved, spoil, stroke, tally,
}
import ./rules/fixtures { with_one_laid }
import ./rules/plan

with test_tabs

test "a finished bag with a spoiled piece is open, and is finished again under its serial" {
  set_time_limit(120s)
  tab = open_tab("/")
  spoil(tab, "H-04", "Side, piece 1, cut for B-0001")
  expect open_bags(tab) == [
    "Bag 1 · B-0001 · Olive Cut: Side ×1, Wrist loop ×1, Card slip ×1 Laid: nothing Missing Side ×1",
  ]
  expect tally(tab) == "0 cut · 1 complete · 9 to go"
  expect tab.texts(css(".gap .note")) == ["Spoiled"]
    and not tab.is_visible(css("button", text: "Spoiled"))

  click_all(tab, ["Hide H-01", "Lay Side of Teesta pouch"])
  expect tab.texts(css(".piece .note")).last() == "Teesta pouch 2"
  lay_out_the_rest(tab)
  expect printed_list(tab, "H-04")[..3] == ["1", "Side", "Teesta pouch 1"]
  click_all(tab, ["Cut Teesta pouch 1", "Record as cut"])
  expect tab.has_text(css("body"), "Recorded as B-0001.") and open_bags(tab) == []
  expect not plan.has_leather_cut_twice(saved(tab))
  expect csv_rows(tab).map(row => "{row[0]} {row[2]} {row[3]} {row[8]} {row[9]}") == [
    "B-0001 Side H-04 2027-01-07 2027-03-01",
    "B-0001 Side H-04 2027-01-07 ",
    "B-0001 Wrist loop H-04 2027-01-07 ",
    "B-0001 Card slip H-04 2027-01-07 ",
    "B-0001 Side H-04 2027-03-01 ",
  ]
  tab.click("Passport of B-0001")
  expect tab.texts(css(".made-of li span")) == ["Side", "Wrist loop", "Card slip", "Side"]
  expect tab.texts(css(".spoiled li span")) == ["Side"]
  click_all(tab, ["Close", "Layout", "Cut Padma tote 1", "Record as cut"])
  expect tab.has_text(css("body"), "Recorded as B-0002.")
}

test "a spoiled Handle takes none from the other sheets, and one more is laid for it" {
  set_time_limit(120s)
  tab = open_laid_out()
  sheets = ["H-02", "H-03"].map(tag => printed_list(tab, tag))
  expect sheets[0].count(cell => cell == "Handle") == 3
  cut_hide(tab, "H-01")
  spoil(tab, "H-01", "Handle, piece 9, cut for B-0002")
  expect tab.is_visible("Missing Handle ×1")
  tab.reload()
  expect ["H-02", "H-03"].map(tag => printed_list(tab, tag)) == sheets

  lay_out_the_rest(tab)
  expect tab.is_visible("Laid 1 piece. Every bag is complete.")
  shop = saved(tab)
  handle = plan.of(shop).bags[0].bag.pieces.last() else panic("it has pieces")
  expect handle.id == shop.pieces.keys().max() and handle.piece.part.name == "Handle"
  expect handle.shade is :cognac and plan.of(shop).bags[0].position == 1
}

test "a bag that's given up is made afresh, and Undo goes back a step at a time" {
  set_time_limit(120s)
  tab = open_laid_out()
  cut_hide(tab, "H-01")
  click_all(tab, ["Give up B-0007", "Cancel"])
  expect tab.count(css(".gap .note")) == 0
  click_all(tab, ["Give up B-0007", "Give it up"])
  expect tab.count(css("[aria-label$='spoiled for B-0007']")) == 2
  shop = saved(tab)
  pouches = plan.of(shop).bags.filter(it => it.bag.style.name == "Teesta pouch")
  expect pouches.map(it => it.position) == [none, none]
  for cut in shop.records[6].cuts {
    var tried = copy shop
    id = tried.lay(cut.piece)
    expect plan.of(tried).findings[id].map(it => it.fault) == [:overlap]
  }

  tab.click("Undo")
  expect tab.is_visible("Cut: Side ×2") and tab.is_visible("Give up B-0007")
  tab.click("Undo")
  expect tab.has_text(css("dialog"), "Take 16 cut pieces off the record?")
  tab.click("Take off the record")
  expect tab.count(css(".gap")) == 0
  cut_hide(tab, "H-01")
  expect saved(tab).records.map(it => it.serial) == [1, 8, 9, 10, 11, 12, 13]
}

// A sleeve's panels are cut, at 200 and 500 along the row 200.
fn with_panels_cut() -> BrowserTab {
  tab = open_with(with_one_laid())
  cut_hide(tab, "H-01")
  tab
}

test "a press chooses a gap and can't move it, and Spoiled asks first and is one Undo" {
  tab = with_panels_cut()
  before = saved(tab)
  stroke(tab, [(500, 200), (520, 260)])
  for key in ["right", "r", "delete"] { tab.press(key) }
  expect tab.texts(css(".inspector h2")) == ["Panel of B-0002"]
  click_all(tab, ["Spoiled", "Cancel"])
  expect saved(tab) == before
  click_all(tab, ["Spoiled", "Record as spoiled"])
  expect saved(tab).records[0].cuts.map(cut => cut.is_spoiled()) == [false, true]
  expect tab.is_visible("Spoiled on Mar 1, 2027")
  tab.click("Undo")
  expect saved(tab) == before
}

test "if a spare piece takes a spoiled one's place, the page says which sheet to print again" {
  tab = with_panels_cut()
  order(tab, "Sleeve", 1)
  click_all(tab, ["Layout", "Lay Panel of Sleeve"])
  expect printed_list(tab, "H-01") == ["1", "Panel", "Spare"]
  spoil(tab, "H-01", "Panel, piece 1, cut for B-0002")
  expect tab.is_visible("B-0002 takes a spare piece, so print H-01 again.")
  expect printed_list(tab, "H-01") == ["1", "Panel", "Sleeve 1"]
}

test "a question that's left open doesn't spoil or give up over another tab's work" {
  (stale, busy) = (with_panels_cut(), open_tab("/"))
  (opening, answer) = each(("Spoiled", "Record as spoiled"), ("Give up B-0002", "Give it up"))
  stale.focus("Panel, piece 1, cut for B-0002")
  stale.click(opening)
  cut_hide(busy, "H-02")
  latest = saved(busy)
  stale.click(answer)
  expect saved(stale) == latest and stale.has_text(css("body"), "has changed")
}
