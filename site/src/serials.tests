// A serial is stamped in a real bag, so it's never given to another.
import json
import test_tabs { BrowserTab, css, open_blank_tab, open_tab }
import ./driving {
  add_to_stock, click_all, cut_bag, download_backup, lay_out_the_rest, open_as_saved, open_backup,
  open_with, order, saved_file,
}
import ./rules/fixtures { lay_sleeve, sleeve, small_workshop, ten_bags }
import ./rules/workshop { Workshop }

with test_tabs

// It begins from the sample.
fn cut_the_nine(tab: BrowserTab) {
  lay_out_the_rest(tab)
  click_all(tab, ["Cut 9 bags", "Record as cut"])
  expect tab.is_visible("Recorded as B-0002 to B-0010.")
}

fn cut_a_pouch_after_an_empty_start(tab: BrowserTab) {
  click_all(tab, ["Workshop", "Start an empty workshop", "Replace"])
  tab.reload()
  click_all(tab, ["Trace a hide", "Cow"])
  add_to_stock(tab)
  order(tab, "Teesta pouch", 1)
  lay_out_the_rest(tab)
  click_all(tab, ["Cut Teesta pouch 1", "Record as cut"])
}

// The newest is first.
fn tags_in_records(tab: BrowserTab) -> List<Text> {
  tab.click("Records")
  tab.texts(css(".tag b"))
}

test "Redo brings bags back with their own serials, and a cut after Undo goes on from them" {
  set_time_limit(120s)
  tab = open_tab("/")
  cut_the_nine(tab)
  tab.click("Records")
  as_cut = tab.texts(css(".tag"))
  click_all(tab, ["Undo", "Take off the record", "Redo"])
  expect tab.texts(css(".tag")) == as_cut and as_cut.size == 10

  click_all(tab, ["Undo", "Take off the record"])
  cut_bag(tab, "Padma tote 1")
  expect tab.has_text(css("body"), "Recorded as B-0011.")
  expect tab.texts(css(".gap")) == List.filled(6, "B-0011")
  expect tags_in_records(tab) == ["B-0011", "B-0001"]
  tab.click("Download CSV")
  expect tab.downloads()[0].text().lines()[1..].map(line => line.cut(',').0)
    == List.filled(4, "B-0001") + List.filled(6, "B-0011")
  tab.click(css("tbody tr:last-child button"))
  expect tab.texts(css(".passport h2")) == ["B-0011 Padma tote"]
}

test "an older backup, an empty start and a reload don't bring a serial round again" {
  set_time_limit(120s)
  tab = open_tab("/")
  backup = download_backup(tab)
  cut_the_nine(tab)
  tab.reload()
  open_backup(tab, backup)
  tab.click("Replace")
  cut_bag(tab, "Padma tote 1")
  expect tags_in_records(tab) == ["B-0011", "B-0001"]
  cut_a_pouch_after_an_empty_start(tab)
  expect tags_in_records(tab) == ["B-0012"]
}

test "a backup tells another browser of serials that are no longer on record" {
  set_time_limit(120s)
  home = open_tab("/")
  cut_the_nine(home)
  click_all(home, ["Undo", "Take off the record"])
  away = open_tab("/", browser: "phone")
  open_backup(away, download_backup(home))
  away.click("Replace")
  cut_bag(away, "Padma tote 1")
  expect tags_in_records(away) == ["B-0011", "B-0001"]
}

test "an earlier version's bags keep their serials, and an empty start goes on from them" {
  set_time_limit(120s)
  tab = open_as_saved(ten_bags)
  expect tags_in_records(tab) == List.filled_by(10, i => "B-{(10 - i).zero_pad(4)}")
  cut_a_pouch_after_an_empty_start(tab)
  expect tags_in_records(tab) == ["B-0011"]
}

test "the sample's serial counts too" {
  tab = open_tab("/")
  cut_a_pouch_after_an_empty_start(tab)
  expect tags_in_records(tab) == ["B-0002"]
}

fn three_to_cut() -> Workshop {
  var shop = small_workshop()
  shop.set_quantity(sleeve.id, 3)
  for y in [200, 400, 600] { lay_sleeve(edit shop, y) }
  shop
}

// Returns the serial that the page gives, or none if there's no bag to cut.
fn cut_any(tab: BrowserTab) -> Int? {
  name = try ["Cut Sleeve 1", "Cut Sleeve 2", "Cut Sleeve 3", "Cut Padma tote 1"].first_where(
    it => tab.is_visible(it)
  )
  click_all(tab, [name, "Record as cut"])
  notice = tab.texts(css(".toast", showing: "Recorded as")).first() else panic("there's no notice")
  (notice.cut('-').1 else "").cut('.').0.to_int() else panic("the notice has no serial")
}

type Step = cut | undo | redo | old_backup | start_empty | sample | reload | other_tab | damage

test "whatever happens between two cuts, the second has the next serial" {
  set_time_limit(10m)
  steps: List<Step> = [:cut, each(Step.all), each(Step.all), :cut, :old_backup, :cut]
  backup = json.encode(three_to_cut())

  // It starts from where earlier versions saved, since drawing the sample each time is slow.
  var tab = open_blank_tab()
  tab.store(:local, "workshop", backup)
  tab.visit("/")

  // The sample has B-0001.
  var highest = 1
  for step in steps {
    match step {
      :cut => if cut_any(tab) is some(serial) {
        expect serial == highest + 1
        highest = serial
      }
      :undo => tab.press("ctrl+z")
      :redo => tab.press("ctrl+shift+z")
      :old_backup => open_backup(tab, backup)
      :start_empty => click_all(tab, ["Workshop", "Start an empty workshop"])
      :sample => click_all(tab, ["Workshop", "Bring back the sample"])
      :reload => tab.reload()
      :other_tab => tab = open_tab("/")
      :damage => tab.store_file(saved_file, "[]".bytes)
    }

    for answer in ["Replace", "Take off the record"] {
      if tab.is_visible(answer) { tab.click(answer) }
    }
  }

  expect highest >= 3
}

test "two tabs that are both open take turns at the serials" {
  (first, second) = (open_with(three_to_cut()), open_tab("/"))
  first.click("Cut Sleeve 3")
  expect cut_any(second) == 2
  click_all(second, ["Undo", "Take off the record"])
  first.click("Record as cut")
  expect first.is_visible("Recorded as B-0003.") and cut_any(second) == 4
}

test "serials go on from those that a full device couldn't save" {
  tab = open_with(three_to_cut())
  tab.set_storage_full(true)
  expect cut_any(tab) == 2
  click_all(tab, ["Undo", "Take off the record"])
  expect cut_any(tab) == 3
}
