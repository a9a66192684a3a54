// Searching the table of pieces, which is how the bags from a bad lot are found.
import test_tabs { BrowserTab, css, open_tab }
import ./driving { click_all, csv_rows, lay_out_the_rest, open_with }
import ./rules/fixtures { january, panel, plain_hide, pose, sleeve, small_workshop }
import ./rules/leather { Hide, hide_tag }
import ./rules/pattern { Part, Piece, Style }
import ./rules/plan

with test_tabs

// Only the first 25 are on the page, so this has the footer's count.
fn search(tab: BrowserTab, typed: Str) -> Int {
  tab.type(css("input[type=search]"), typed)
  if tab.is_visible("Clear filters") { return 0 }
  footer = tab.screen().lines().first_where(line => line.starts_with("1–")) else panic("no footer")
  (footer.cut_text(" of ").1 else "").to_int() else panic("no count")
}

fn column(tab: BrowserTab, number: Int) -> List<Text> {
  tab.texts(css("tbody td:nth-child({number})"))
}

fn cut_all(tab: BrowserTab) {
  lay_out_the_rest(tab)
  click_all(tab, ["Cut 9 bags", "Record as cut", "Records"])
}

test "a search lists just the pieces that have all its text in one cell" {
  set_time_limit(120s)
  tab = open_tab("/")
  cut_all(tab)
  for typed in ["lot 7", "kush"] {
    expect search(tab, typed) == 4 and column(tab, 1) == List<Text>.filled(4, "B-0001")
  }

  for (typed, count) in [
    ("LOT  41", 36),
    ("savar tannery lot 38", 14),
    ("H-02", 20),
    ("B-0007", 6),
    ("tote body", 0),
    (" , ", 54),
    ("&", 0),
    ("lot 4", 0),
  ] {
    expect search(tab, typed) == count
  }

  expect csv_rows(tab).size == 54
}

test "a lot's number is whole in Bengali digits too" {
  set_time_limit(120s)
  tab = open_tab("/")
  for (tag, source) in [("H-01", "সাভার, লট ১২"), ("H-02", "সাভার, লট ১২৩")] {
    click_all(tab, ["Hides", "Hide {tag}"])
    tab.type("Source", source)
    tab.press("enter")
  }

  cut_all(tab)
  expect search(tab, "লট ১২") == 16 and column(tab, 4) == List<Text>.filled(16, "H-01")
  expect search(tab, "লট ১২৩") == 20 and column(tab, 4) == List<Text>.filled(20, "H-02")
}

test "a search reads a hidden column, ignores accents and takes a Bengali digit for its number" {
  set_time_limit(120s)
  tab = open_tab("/")
  cut_all(tab)
  click_all(tab, ["Columns", css("label", text: "Source")])
  expect tab.count(css("th")) == 8 and not tab.has_text(css("table"), "Kushtia")
  for (typed, count) in [("kúshtia", 4), ("lot ৭", 4), ("lot ৪", 0)] {
    expect search(tab, typed) == count
  }
}

test "what's found can be sorted, and filtered by any hide, and Reset brings back the rest" {
  set_time_limit(120s)
  tab = open_tab("/")
  cut_all(tab)
  expect search(tab, "lot 41") == 36
  for _ in 0..2 { tab.click(css("th button", text: "Hide")) }
  expect column(tab, 4) == List<Text>.filled(20, "H-02") + List<Text>.filled(5, "H-01")
  tab.click("Filter by Hide")
  expect tab.screen().contains("[H-01] H-0116 [H-02] H-0220 [H-03] H-030 [H-04] H-040")
  tab.click("H-02")
  expect column(tab, 4) == List<Text>.filled(20, "H-02")
  tab.click("Reset")
  expect tab.value(css("input[type=search]")) == "" and tab.is_visible("1–25 of 54")
}

// With these digits, one lot is often part of another, or of a date, a tag or a serial.
test "a search for any lot of up to three digits lists all its pieces, and no other's" {
  set_time_limit(5m)
  digits = each(["1", "2", "7"], ["১", "২", "৭"])
  pairs = digits.flat_map(first => digits.map(next => "{first}{next}"))
  lots =
    digits.map(it => "{it}") + pairs + pairs.flat_map(pair => digits.map(next => "{pair}{next}"))

  // Each lot makes one bag, from three hides whose sources are written in different ways.
  part = Part { ..panel, count: 3 }
  var shop = small_workshop(), hides_of = Map<Text, List<Text>>()
  shop.save_style(Style { ..sleeve, parts: [part] })
  shop.set_quantity(sleeve.id, lots.size)
  for lot in lots {
    for source in ["lot {lot}", "Tannery 12, LOT  {lot}", "Savar,Lot {lot}, 2027"] {
      hide = shop.add_hide(Hide { ..plain_hide(), source })
      _ = shop.lay(Piece { part, hide, pose: pose(200, 200) })
      hides_of.get_or_insert(lot, []).push(hide_tag(hide))
    }
  }

  shop.finish(plan.of(shop).bags, january(12))
  tab = open_with(shop)
  tab.click("Records")
  for lot, tags in hides_of {
    expect search(tab, "lot {lot}") == 3 and column(tab, 4) == tags
  }
}
