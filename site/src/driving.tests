// Steps that the page tests share.
import json
import test_tabs { BrowserTab, css, open_blank_tab }
import ./rules/workshop { Workshop }

// The browser has shown the sample first, as any has, so B-0001 is taken.
pub fn open_with(shop: Workshop) -> BrowserTab { open_as_saved(json.encode(shop)) }

pub fn open_as_saved(text: Str) -> BrowserTab {
  tab = open_blank_tab()
  tab.resize(1400, 900)
  tab.visit("/")
  tab.store_file(saved_file, text.bytes)
  tab.reload()
  tab
}

pub const saved_file = "workshop/all"

pub fn save_from_another_tab(tab: BrowserTab, shop: Workshop) {
  tab.store_file(saved_file, json.encode(shop).bytes)
}

pub fn saved(tab: BrowserTab) -> Workshop {
  json.try_decode<Workshop>(tab.stored_file(saved_file)?.text() else "")
    else panic("nothing is saved")
}

pub fn download_backup(tab: BrowserTab) -> Text {
  tab.click("Workshop")
  tab.click("Download a backup")
  (tab.downloads().last() else panic("nothing was downloaded")).text()
}

pub fn open_backup(tab: BrowserTab, contents: Str) {
  tab.add_file("backup.json", "application/json", contents.bytes)
  tab.click("Workshop")
  tab.type(css("input[type=file]"), "backup.json")
}

// In millimetres, as long as the table hasn't been zoomed or panned.
pub fn point(tab: BrowserTab, x: Int, y: Int) { tab.point_at(css("#table"), F64(x), F64(y)) }

// Presses at the first place, goes through the others and lets go.
pub fn stroke(tab: BrowserTab, places: [(Int, Int)]) {
  for i, (x, y) in places {
    point(tab, x, y)
    if i == 0 { tab.pointer_down() }
  }

  tab.pointer_up()
}

// A pixel is between two and three millimetres.
pub fn is_near(found: Int, expected: Int) -> Bool { (found - expected).abs() <= 4 }
