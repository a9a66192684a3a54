// What's left of the workshop after a power cut, and after years of use.
import json
import test_tabs { BrowserTab, css, open_tab }
import ./driving { open_with }
import ./rules/fixtures { lay_sleeve, plain_hide, small_workshop }
import ./rules/leather { Hide }
import ./rules/workshop { Workshop }

with test_tabs

fn with_one_laid() -> Workshop {
  var shop = small_workshop()
  lay_sleeve(edit shop, 200)
  shop
}

fn cut_a_bag(tab: BrowserTab) {
  tab.click("Cut Sleeve 1")
  tab.click("Record as cut")
}

// A browser that's killed keeps its files, but loses the texts that it stored in the last minute.
fn lose_power_after(tab: BrowserTab, steps: fn()) {
  on_disk = Map.of(tab.stored_keys(:local), key => (copy key, tab.stored(:local, key)))
  steps()
  for key in tab.stored_keys(:local) {
    tab.store(:local, key, on_disk.get(key) else none, is_heard: false)
  }

  tab.reload()
}

test "a bag that's been cut is still on record after a power cut" {
  tab = open_with(with_one_laid())
  lose_power_after(tab, () => cut_a_bag(tab))
  expect tab.texts(css(".gap")) == ["B-0001", "B-0001"]
}

// The long source stands in for the records of a thousand bags, which take as much room.
test "a workshop of more than 5 MB is saved" {
  set_time_limit(120s)
  var shop = with_one_laid()
  _ = shop.add_hide(Hide { ..plain_hide(), source: "x".repeat(6_000_000) })
  tab = open_tab("/")
  tab.add_file("backup.json", "application/json", json.encode(shop).bytes)
  tab.click("Workshop")
  tab.type(css("input[type=file]"), "backup.json")
  tab.click("Replace")
  cut_a_bag(tab)
  tab.reload()
  expect tab.texts(css(".gap")) == ["B-0001", "B-0001"]
}
