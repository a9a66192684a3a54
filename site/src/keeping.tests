// While bags are open, pieces stay in their bags.
import test_tabs { BrowserTab, open_tab }
import ./driving {
  click_all, cut_hide, lay_on, lay_out_the_rest, open_bags, open_laid_out, order, printed_list,
  printed_rows, saved, stroke, tally,
}
import ./rules/leather { Hide }

with test_tabs

// The numbers of a hide's uncut pieces that its printed list gives as this part of this bag.
fn pieces_of(tab: BrowserTab, hide: Int, part: Str, bag: Str) -> List<Int> {
  shop = saved(tab)
  ids = shop.pieces.keys().filter(id => shop.pieces[id].hide == hide and not shop.is_cut(id))
  printed_list(tab, "H-0{hide}")
    .chunks(3)
    .filter(row => row[1] == part and row[2] == bag)
    .map(row => ids[(row[0].to_int() else panic("that's a number")) - 1])
}

fn take_off(tab: BrowserTab, hide: Int, part: Str, bag: Str) {
  tab.focus("{part}, piece {pieces_of(tab, hide, part, bag)[0]}, accepted")
  tab.click("Take off the hide")
}

fn mark_a_blemish_on(tab: BrowserTab, hide: Int, part: Str, bag: Str) {
  at = saved(tab).pieces[pieces_of(tab, hide, part, bag)[0]].pose.at
  click_all(tab, ["Hides", "Blemish"])
  stroke(tab, [(at.x, at.y)])
}

const second_body = "H-02 Body: Padma tote 2"

const short_of_a_body =
  "Bag 2 · B-0003 · Cognac Cut: Body ×1 Laid: Handle ×2, Base ×1, Inner pocket ×1 Missing Body ×1"

// B-0003 is open before the other pieces are laid.
fn laid_out_after_a_cut() -> BrowserTab {
  tab = open_tab("/")
  cut_hide(tab, "H-01")
  lay_out_the_rest(tab)
  tab.reload()
  tab
}

test "an open bag takes no piece that was laid out after the cut, even one that's been refused" {
  set_time_limit(5m)
  tab = laid_out_after_a_cut()
  sheets = printed_rows(tab).filter(row => row != second_body)
  take_off(tab, 2, "Body", "Padma tote 2")
  expect open_bags(tab) == [short_of_a_body] and tally(tab) == "2 cut · 7 complete · 1 to go"
  expect printed_rows(tab) == sheets

  before = saved(tab)
  bodies = pieces_of(tab, 2, "Body", "Padma tote 3").sorted_by(id => before.pieces[id].pose.at.y)
  tab.focus("Body, piece {bodies[0]}, accepted")
  for _ in 0..10 { tab.press("down") }
  expect bodies.size == 2 and bodies.all(id => tab.is_visible("Body, piece {id}, refused"))
  for _ in 0..10 { tab.press("up") }
  expect printed_rows(tab) == sheets

  lay_out_the_rest(tab)
  expect tab.is_visible("Laid 1 piece. Every bag is complete.")
  expect printed_rows(tab).filter(row => not row.ends_with("Body: Padma tote 2")) == sheets
}

test "an open bag takes no other bag's piece when a blemish refuses its own" {
  set_time_limit(5m)
  tab = laid_out_after_a_cut()
  sheets = printed_rows(tab).map(row => row.replace(second_body, "H-02 Body: Refused"))
  mark_a_blemish_on(tab, 2, "Body", "Padma tote 2")
  expect open_bags(tab) == [short_of_a_body] and printed_rows(tab) == sheets
}

test "an open bag takes no piece that was laid by hand, until it's taken off and laid again" {
  set_time_limit(5m)
  tab = open_laid_out()
  cut_hide(tab, "H-01")
  take_off(tab, 2, "Card slip", "Teesta pouch 3")
  click_all(tab, ["Hide H-04", "Lay Card slip of Teesta pouch"])
  expect printed_list(tab, "H-04") == ["1", "Card slip", "Teesta pouch 3"]

  take_off(tab, 3, "Card slip", "Teesta pouch 2")
  expect open_bags(tab).last()
    == "Bag 2 · B-0007 · Cognac Cut: Side ×2 Laid: Wrist loop ×1 Missing Card slip ×1"
  expect tab.is_visible("Cut Teesta pouch 3")

  take_off(tab, 4, "Card slip", "Teesta pouch 3")
  tab.click("Lay Card slip of Teesta pouch")
  expect printed_list(tab, "H-04") == ["1", "Card slip", "Teesta pouch 2"]
}

test "a piece that's laid in place of an open bag's is its own, and Undo and Redo keep the sheets" {
  set_time_limit(5m)
  tab = laid_out_after_a_cut()
  sheets = printed_rows(tab)
  take_off(tab, 2, "Body", "Padma tote 2")
  lay_on(tab, "H-02", "Body", "Padma tote")
  expect printed_list(tab, "H-02").last() == "Padma tote 2"

  click_all(tab, ["Undo", "Undo"])
  expect printed_rows(tab) == sheets
  tab.click("Redo")
  expect open_bags(tab) == [short_of_a_body]
  expect printed_rows(tab) == sheets.filter(row => row != second_body)
}

// The bag of each Side on this hide, in the order that they were laid in.
fn sides_on(tab: BrowserTab, tag: Str) -> List<Text> {
  printed_list(tab, tag).chunks(3).filter(row => row[1] == "Side").map(row => row[2])
}

test "an open bag takes a piece that a bag with nothing cut has let go of, until Undo" {
  set_time_limit(5m)
  tab = open_tab("/")
  for style in ["Padma tote", "Meghna satchel"] { order(tab, style, 0) }
  lay_on(tab, "H-01", "Side", "Teesta pouch")
  cut_hide(tab, "H-01")
  expect open_bags(tab)[0].starts_with("Bag 2 · B-0002 · Cognac")
  for tag in ["H-02", "H-02", "H-02", "H-03", "H-03"] { lay_on(tab, tag, "Side", "Teesta pouch") }
  (second, third) = ("Teesta pouch 2", "Teesta pouch 3")
  expect sides_on(tab, "H-02") == [second, third, third]
  expect sides_on(tab, "H-03") == ["Spare", "Spare"]

  take_off(tab, 2, "Side", second)
  expect sides_on(tab, "H-02") == [third, third]
  mark_a_blemish_on(tab, 2, "Side", third)
  expect sides_on(tab, "H-02") == ["Refused", second] and sides_on(tab, "H-03") == [third, third]
  tab.click("Undo")
  expect sides_on(tab, "H-02") == [third, third] and sides_on(tab, "H-03") == ["Spare", "Spare"]
}

test "removing a hide moves no other hide's piece between bags, and Undo brings its own back" {
  set_time_limit(5m)
  tab = open_laid_out()
  cut_hide(tab, "H-01")
  sheets = printed_rows(tab)
  click_all(tab, ["Hides", "Hide H-03", "Remove hide"])
  short = open_bags(tab).filter(row => row.contains("Missing"))
  expect short.size == 2 and tally(tab) == "2 cut · 4 complete · 4 to go"
  expect short[0].contains("B-0006") and short[0].ends_with("Missing Divider ×1")
  expect short[1].contains("B-0007") and short[1].ends_with("Missing Card slip ×1")
  expect printed_rows(tab) == sheets.filter(row => not row.starts_with("H-03"))

  tab.click("Undo")
  expect tally(tab) == "2 cut · 8 complete · 0 to go" and printed_rows(tab) == sheets
}
