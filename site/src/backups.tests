import json
import test_tabs { BrowserTab, css, open_tab }
import ./driving {
  cut_hide, download_backup, open_backup, open_bags, open_laid_out, open_with, saved, saved_file,
}
import ./rules/fixtures { lay_sleeve, small_workshop, today }
import ./rules/leather { Shade }
import ./rules/plan
import ./rules/record { Cut }
import ./rules/workshop { Workshop }
import ./sample/sample

with test_tabs

test "a backup brings a workshop to another browser" {
  home = open_with(small_workshop())
  home.click("Workshop")
  home.click("Download a backup")

  away = open_tab("/", browser: "phone")
  open_backup(away, home.downloads()[0].text())
  away.click("Replace")
  expect saved(away) == small_workshop().counting_on_from(1)
}

test "a file that isn't a sound backup changes nothing" {
  tab = open_with(small_workshop())
  with_numbers_reused = json.encode(small_workshop()).replace(`"next_hide":3`, `"next_hide":1`)
  open_backup(tab, each("", "[1, 2]", `{"name": "another program's file"}`, with_numbers_reused))
  expect tab.is_visible("That isn't a backup from this page, or it's been damaged.")
  expect saved(tab) == small_workshop()
}

test "a backup whose records don't add up isn't opened" {
  shop = sample.first_visit
  (cuts, text) = (shop.records[0].cuts, json.encode(shop))
  with_a_piece_twice = text.replace(json.encode(cuts[1]), json.encode(cuts[0]))
  with_a_piece_in_no_bag = text.replace(`"cut_for":[`, `"cut_for":[[5,0],`)
  with_an_id_twice =
    text.replace(`"id":2,"name":"Meghna satchel"`, `"id":1,"name":"Meghna satchel"`)

  tab = open_with(small_workshop())
  open_backup(tab, each(with_a_piece_twice, with_a_piece_in_no_bag, with_an_id_twice))
  expect tab.is_visible("That isn't a backup from this page, or it's been damaged.")
  expect saved(tab) == small_workshop()
}

test "a backup has its open bags, unless they share a cut piece or one has two shades" {
  set_time_limit(120s)
  home = open_laid_out()
  cut_hide(home, "H-01")
  (text, shop) = (download_backup(home), saved(home))
  away = open_tab("/", browser: "phone")
  open_backup(away, text)
  away.click("Replace")
  expect open_bags(away) == open_bags(home) and open_bags(away).size == 5

  // B-0003 has one Body cut. It's given a second, or B-0004 is given that one.
  body = shop.records[2].cuts[0]
  given = json.encode(body)
  fourth = json.encode(shop.records[3].cuts[0])
  for (damaged, opens) in [
    (text.replace(fourth, "{fourth},{given}"), false),
    (with_a_body_cut(shop, 3, :honey), false),
    (with_a_body_cut(shop, 2, :cognac), true),
  ] {
    open_backup(away, damaged)
    expect away.is_visible("Replace") == opens
  }
}

// By hand, one of this hide's Bodies is recorded as cut for B-0003.
fn with_a_body_cut(shop: Workshop, hide: Int, shade: Shade) -> Text {
  body = shop.records[2].cuts[0]
  id = shop.pieces.keys().first_where(it => {
    shop.pieces[it].hide == hide and shop.pieces[it].part == body.piece.part
  }) else panic("that hide has a Body")

  added = json.encode(Cut { ..body, id, piece: shop.pieces[id], shade })
  json.encode(shop)
    .replace(json.encode(body), "{json.encode(body)},{added}")
    .replace(`"cut_for":[`, "\"cut_for\":[[{id},2],")
}

// Two sleeves are cut, along the rows 200 and 600. Then the second's pieces are moved by hand.
fn with_cut_pieces_moved(from: Str, to: Str) -> Text {
  var shop = small_workshop()
  lay_sleeve(edit shop, 200)
  lay_sleeve(edit shop, 600)
  shop.finish(plan.of(shop).bags, today)
  text = json.encode(shop)
  expect text.contains(from)
  text.replace(from, to)
}

test "a backup that has the same leather in two bags isn't opened" {
  tab = open_with(small_workshop())
  open_backup(tab, with_cut_pieces_moved(`"y":600`, `"y":200`))
  expect tab.is_visible("That isn't a backup from this page, or it's been damaged.")
}

// A face is 200 by 100 mm. There are panels at x = 200 and 500, and each lining is on another hide.
test "a backup opens just if no two cut faces share a millimetre, in one bag or in two" {
  (x, y, opens) = each(
    (500, 299, false),
    (500, 300, true),
    (699, 200, false),
    (700, 200, true),
    (399, 600, false),
    (400, 600, true),
  )
  tab = open_with(small_workshop())
  open_backup(tab, with_cut_pieces_moved(`"x":500,"y":600`, "\"x\":{x},\"y\":{y}"))
  expect tab.is_visible("Replace") == opens
}

test "a sound backup replaces nothing until the cutter agrees" {
  tab = open_with(small_workshop())
  open_backup(tab, json.encode(sample.first_visit))
  expect tab.has_text(css("dialog"), "Open this backup?")
  tab.click("Cancel")
  expect saved(tab) == small_workshop()
}

test "starting empty can be undone" {
  tab = open_with(small_workshop())
  tab.click("Workshop")
  tab.click("Start an empty workshop")
  tab.click("Replace")
  expect tab.is_visible("The table is empty")
  tab.click("Undo")
  expect saved(tab) == small_workshop().counting_on_from(1)
}

test "the page says so if what was saved can't be read" {
  tab = open_tab("/")
  expect tab.count(css(".unreadable")) == 0
  tab.store(:local, "workshop", "\{\"hides\": 7")
  tab.reload()
  expect tab.count(css(".unreadable")) == 1
}

// It's saved where this version keeps it, or where earlier ones did.
fn open_with_text(text: Str) -> BrowserTab {
  tab = open_tab("/")
  if each(true, false) {
    tab.store_file(saved_file, text.bytes)
  } else {
    tab.store(:local, "workshop", text)
  }

  tab.reload()
  tab
}

test "a workshop that can't be read can still be downloaded, to be mended" {
  damaged = json.encode(small_workshop()).replace(`"next_hide":3`, `"next_hide":1`)
  expect download_backup(open_with_text(damaged)) == damaged
}

test "however it's damaged, what was saved is kept until the cutter agrees to replace it" {
  text = json.encode(small_workshop())
  damaged = each(
    text.first_bytes(text.size - 1),
    text.replace(`"tan"`, `"teal"`),
    text.replace(`"next_piece":1`, `"next_piece":0`),
    "[]",
  )
  tab = open_with_text(damaged)
  for target in ["Clear hide", "Hides", "Remove hide", "Undo", "Redo"] {
    if tab.is_visible(target) and not tab.is_disabled(target) { tab.click(target) }
  }

  tab.reload()
  expect tab.count(css(".unreadable")) == 1 and download_backup(tab) == damaged

  open_backup(tab, text)
  tab.click("Replace")
  expect tab.count(css(".unreadable")) == 0 and saved(tab) == small_workshop().counting_on_from(1)
  expect tab.is_disabled("Undo")
}
