// What Undo and Redo mustn't take away by surprise.
import json
import test_tabs { BrowserTab, css, open_tab }
import ./driving {
  add_to_stock, click_corners, corners_shown, cut_hide, lay_out_the_rest, open_and_cut_a_sleeve,
  open_with, printed_rows, save_from_another_tab, saved, stroke,
}
import ./rules/fixtures { small_workshop }
import ./sample/sample

with test_tabs

test "one Undo too many doesn't take a cut bag off the record" {
  tab = open_and_cut_a_sleeve()
  tab.click("Hides")
  tab.click("Put away")
  tab.press("ctrl+z")
  tab.press("ctrl+z")
  expect saved(tab).in_stock() == [1, 2] and saved(tab).records.size == 1
}

// Each way that the records can differ from one step to the next.
type Past = cut | emptied | emptied_and_undone | other_records | other_records_and_undone

fn after(past: Past) -> BrowserTab {
  tab = open_and_cut_a_sleeve()
  if past is :cut { return tab }
  tab.click("Workshop")
  if past is :emptied | :emptied_and_undone {
    tab.click("Start an empty workshop")
  } else {
    tab.add_file("backup.json", "application/json", json.encode(sample.first_visit).bytes)
    tab.type(css("input[type=file]"), "backup.json")
  }

  tab.click("Replace")
  if past is :emptied_and_undone | :other_records_and_undone {
    tab.click("Undo")
    if past is :other_records_and_undone { tab.click("Take off the record") }
  }

  tab
}

test "whatever came before, no record goes unless the cutter agrees" {
  tab = after(each(Past.all))
  for key in each(["ctrl+z", "ctrl+z"], ["ctrl+shift+z", "ctrl+z"]) {
    before = saved(tab)
    tab.press(key)
    if tab.count(css("dialog")) > 0 {
      tab.click("Cancel")
      expect saved(tab) == before
    }

    expect saved(tab).records.starts_with(before.records)
  }
}

test "declining to take a bag off the record leaves Undo and Redo as they were" {
  tab = open_and_cut_a_sleeve()
  tab.click("Hides")
  tab.click("Put away")
  for target in ["Undo", "Undo", "Cancel", "Redo"] { tab.click(target) }
  expect saved(tab).in_stock() == [2] and tab.is_disabled("Redo")
  for target in ["Undo", "Undo", "Take off the record"] { tab.click(target) }
  expect saved(tab).records.is_empty() and tab.is_disabled("Undo")
}

test "a change that changes nothing is no Undo step" {
  set_time_limit(120s)
  tab = open_tab("/")
  cut_hide(tab, "H-01")
  lay_out_the_rest(tab)
  expect tab.is_visible("Laid 43 pieces. Every bag is complete.")
  tab.click("Order")
  tab.type("Customer", "Gulshan Leather House ")
  tab.press("tab")
  tab.click("Undo")
  expect tab.count(css("dialog")) == 0 and saved(tab).records.map(it => it.serial) == [1, 2, 3]
  expect printed_rows(tab) == ["H-01 Flap: Refused"]
}

const on_the_hide: List<(Int, Int)> = [(900, 700), (1400, 700), (1400, 950), (900, 950)]

test "while a zone is being drawn, the Undo button takes back a corner, and not the last scar" {
  tab = open_with(small_workshop())
  tab.click("Hides")
  tab.click("Blemish")
  stroke(tab, [(200, 200)])
  tab.click("Grade C")
  click_corners(tab, on_the_hide)
  tab.click("Undo")
  tab.click("Close the zone")
  marks = saved(tab).hides[1].marks
  expect marks.map(it => it.kind) == [:blemish, :zone(:c)] and marks[1].area.corners.size == 3
}

// A cow has just been added, as hide 3, and is on the table.
fn with_a_new_hide() -> BrowserTab {
  tab = open_with(small_workshop())
  tab.click("Trace a hide")
  tab.click("Cow")
  add_to_stock(tab)
  tab
}

test "Undo's button and key both take back a point of any line, and change nothing that's saved" {
  tab = with_a_new_hide()
  before = saved(tab)
  tab.click(each("Stretchy", "Trace again", "Trace a hide"))
  click_corners(tab, on_the_hide)
  if each(true, false) { tab.click("Undo") } else { tab.press("ctrl+z") }
  expect saved(tab) == before
  expect corners_shown(tab) == 3
}

test "if a hide goes while it's being drawn on, no other is changed and no tracing is lost" {
  tab = with_a_new_hide()
  is_tracing = each(true, false)
  tab.click(if is_tracing { "Trace again" } else { "Grade C" })
  click_corners(tab, on_the_hide)
  save_from_another_tab(tab, small_workshop())
  stroke(tab, [(900, 700)])
  if is_tracing { add_to_stock(tab) }
  hides = saved(tab).hides.values()
  expect hides[..2] == small_workshop().hides.values()
  expect hides.size == if is_tracing { 3 } else { 2 }
}
