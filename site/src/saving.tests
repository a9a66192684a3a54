// What's left of the workshop after a power cut, and after years of use.
import json
import test_tabs { BrowserTab, css, open_tab, wait }
import ./driving { add_to_stock, cut_bag, download_backup, open_backup, open_with, saved }
import ./rules/fixtures { plain_hide, with_one_laid }
import ./rules/leather { Hide }
import ./rules/workshop { Workshop }

with test_tabs

// A browser that's killed keeps its files, but loses the texts that it stored in the last minute.
fn lose_power_after(tab: BrowserTab, steps: fn()) {
  on_disk = Map.of(tab.stored_keys(:local), key => (copy key, tab.stored(:local, key)))
  steps()
  for key in tab.stored_keys(:local) {
    tab.store(:local, key, on_disk.get(key) else none, is_heard: false)
  }

  tab.reload()
}

test "a bag that's been cut is still on record after a power cut" {
  tab = open_with(with_one_laid())
  lose_power_after(tab, () => cut_bag(tab, "Sleeve 1"))
  expect tab.texts(css(".gap")) == ["B-0002", "B-0002"]
}

type Step = clear | cut | new_hide | shade | quantity | next_order | start_empty | undo

fn carry_out(tab: BrowserTab, step: Step) {
  (screen, presses): (Str, List<Text>) = match step {
    :clear => ("Layout", ["Clear hide"])
    :cut => ("Layout", ["Cut Sleeve 1", "Record as cut"])
    :new_hide => ("Hides", ["Trace a hide", "Goat"])
    :shade => ("Hides", ["Olive"])
    :quantity => ("Order", [])
    :next_order => ("Order", ["Start the next order", "Start it"])
    :start_empty => ("Order", ["Workshop", "Start an empty workshop", "Replace"])
    :undo => ("Order", ["Undo", "Take off the record"])
  }

  tab.click(screen)
  for target in presses {
    if tab.is_visible(target) and not tab.is_disabled(target) { tab.click(target) }
  }

  if step is :new_hide { add_to_stock(tab) }
  if step is :quantity and tab.is_visible("Bags of Sleeve") {
    tab.type("Bags of Sleeve", "3")
    tab.press("enter")
  }
}

test "whatever was done, the page opens after a power cut as it was left" {
  set_time_limit(120s)
  steps = [each(Step.all), each(Step.cut, Step.undo)]
  tab = open_with(with_one_laid())
  var as_left = ""
  lose_power_after(tab, () => {
    for step in steps { carry_out(tab, step) }
    as_left = download_backup(tab)
  })

  expect download_backup(tab) == as_left
}

// The long source stands in for the records of a thousand bags, which take as much room.
test "a workshop of more than 5 MB is saved" {
  set_time_limit(120s)
  var shop = with_one_laid()
  _ = shop.add_hide(Hide { ..plain_hide(), source: "x".repeat(6_000_000) })
  tab = open_tab("/")
  open_backup(tab, json.encode(shop))
  tab.click("Replace")
  cut_bag(tab, "Sleeve 1")
  tab.reload()
  expect tab.texts(css(".gap")) == ["B-0002", "B-0002"]
}

test "a workshop that an earlier version saved is carried on, and never comes back over later work" {
  tab = open_tab("/")
  tab.store(:local, "workshop", json.encode(with_one_laid()))
  tab.reload()
  expect not tab.has_text(css(".strip"), "This is a sample")
  cut_bag(tab, "Sleeve 1")
  tab.reload()
  expect tab.texts(css(".gap")) == ["B-0002", "B-0002"]
  expect saved(tab).hides == with_one_laid().hides
}

fn is_warned(tab: BrowserTab) -> Bool { tab.has_text(css("body"), "couldn't be saved") }

test "the page goes on saying that a cut isn't saved, and the browser asks before it's lost" {
  tab = open_with(with_one_laid())
  tab.set_storage_full(true)
  cut_bag(tab, "Sleeve 1")
  expect tab.count(css("[role=alert] button")) == 0
  tab.click("Lay Panel of Sleeve")
  wait(1m)
  expect is_warned(tab)
  tab.reload()
  expect tab.browser_messages() == ["Leave site?"]
}

test "what couldn't be saved is in the backup, and is saved with the next change that can be" {
  tab = open_with(with_one_laid())
  tab.set_storage_full(true)
  cut_bag(tab, "Sleeve 1")
  expect json.decode<Workshop>(download_backup(tab)).records.size == 1
  tab.set_storage_full(false)
  carry_out(tab, :quantity)
  expect not is_warned(tab) and saved(tab).records.size == 1
  tab.reload()
  expect tab.browser_messages() == []
}
