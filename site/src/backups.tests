import json
import test_tabs { BrowserTab, css, open_tab, role }
import time
import ./driving { download_backup, open_backup, open_with, saved, saved_file }
import ./rules/fixtures { lay_sleeve, small_workshop }
import ./rules/plan
import ./sample/sample

with test_tabs

test "a backup brings a workshop to another browser" {
  home = open_with(small_workshop())
  home.click("Workshop")
  home.click("Download a backup")

  away = open_tab("/", browser: "phone")
  open_backup(away, home.downloads()[0].text())
  away.click("Replace")
  expect saved(away) == small_workshop().counting_on_from(1)
}

test "a file that isn't a sound backup changes nothing" {
  tab = open_with(small_workshop())
  with_numbers_reused = json.encode(small_workshop()).replace(`"next_hide":3`, `"next_hide":1`)
  open_backup(tab, each("", "[1, 2]", `{"name": "another program's file"}`, with_numbers_reused))
  expect tab.is_visible("That isn't a backup from this page, or it's been damaged.")
  expect saved(tab) == small_workshop()
}

test "a backup whose records don't add up isn't opened" {
  shop = sample.first_visit
  (cuts, text) = (shop.records[0].cuts, json.encode(shop))
  with_a_piece_twice = text.replace(json.encode(cuts[1]), json.encode(cuts[0]))
  with_a_piece_in_no_bag = text.replace(`"cut_for":[`, `"cut_for":[[5,0],`)
  with_an_id_twice =
    text.replace(`"id":2,"name":"Meghna satchel"`, `"id":1,"name":"Meghna satchel"`)

  tab = open_with(small_workshop())
  open_backup(tab, each(with_a_piece_twice, with_a_piece_in_no_bag, with_an_id_twice))
  expect tab.is_visible("That isn't a backup from this page, or it's been damaged.")
  expect saved(tab) == small_workshop()
}

// Two sleeves are cut, along the rows 200 and 600. Then the second's pieces are moved by hand.
fn with_cut_pieces_moved(from: Str, to: Str) -> Text {
  var shop = small_workshop()
  lay_sleeve(edit shop, 200)
  lay_sleeve(edit shop, 600)
  shop.finish(plan.of(shop).bags, time.Date.of(2027, 1, 8) else panic("that's a date"))
  text = json.encode(shop)
  expect text.contains(from)
  text.replace(from, to)
}

test "a backup that has the same leather in two bags isn't opened" {
  tab = open_with(small_workshop())
  open_backup(tab, with_cut_pieces_moved(`"y":600`, `"y":200`))
  expect tab.is_visible("That isn't a backup from this page, or it's been damaged.")
}

// A face is 200 by 100 mm. There are panels at x = 200 and 500, and each lining is on another hide.
test "a backup opens just if no two cut faces share a millimetre, in one bag or in two" {
  (x, y, opens) = each(
    (500, 299, false),
    (500, 300, true),
    (699, 200, false),
    (700, 200, true),
    (399, 600, false),
    (400, 600, true),
  )
  tab = open_with(small_workshop())
  open_backup(tab, with_cut_pieces_moved(`"x":500,"y":600`, "\"x\":{x},\"y\":{y}"))
  expect tab.is_visible("Replace") == opens
}

test "a sound backup replaces nothing until the cutter agrees" {
  tab = open_with(small_workshop())
  open_backup(tab, json.encode(sample.first_visit))
  expect tab.has_text(css("dialog"), "Open this backup?")
  tab.click("Cancel")
  expect saved(tab) == small_workshop()
}

test "starting empty can be undone" {
  tab = open_with(small_workshop())
  tab.click("Workshop")
  tab.click("Start an empty workshop")
  tab.click("Replace")
  expect tab.is_visible("The table is empty")
  tab.click("Undo")
  expect saved(tab) == small_workshop().counting_on_from(1)
}

test "the page says so if what was saved can't be read" {
  tab = open_tab("/")
  expect tab.count(css(".unreadable")) == 0
  tab.store(:local, "workshop", "\{\"hides\": 7")
  tab.reload()
  expect tab.count(css(".unreadable")) == 1
}

// It's saved where this version keeps it, or where earlier ones did.
fn open_with_text(text: Str) -> BrowserTab {
  tab = open_tab("/")
  if each(true, false) {
    tab.store_file(saved_file, text.bytes)
  } else {
    tab.store(:local, "workshop", text)
  }

  tab.reload()
  tab
}

test "a workshop that can't be read can still be downloaded, to be mended" {
  damaged = json.encode(small_workshop()).replace(`"next_hide":3`, `"next_hide":1`)
  expect download_backup(open_with_text(damaged)) == damaged
}

test "however it's damaged, what was saved is kept until the cutter agrees to replace it" {
  text = json.encode(small_workshop())
  damaged = each(
    text.first_bytes(text.size - 1),
    text.replace(`"tan"`, `"teal"`),
    text.replace(`"next_piece":1`, `"next_piece":0`),
    "[]",
  )
  tab = open_with_text(damaged)
  for target in ["Clear hide", "Hides", "Remove hide", "Undo", "Redo"] {
    if tab.is_visible(target) and not tab.is_disabled(target) { tab.click(target) }
  }

  tab.reload()
  expect tab.count(css(".unreadable")) == 1 and download_backup(tab) == damaged

  open_backup(tab, text)
  tab.click("Replace")
  expect tab.count(css(".unreadable")) == 0 and saved(tab) == small_workshop().counting_on_from(1)
  expect tab.is_disabled("Undo")
}
