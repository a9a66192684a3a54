import test_tabs { css, open_tab, wait }
import ./driving { click_all, cut_bag, lay_out_the_rest, stroke, tally }

with test_tabs

test "a first visit shows the sample's hides, and each can be put on the table" {
  tab = open_tab("/")
  expect tab.texts(css(".racked span"))
    == ["H-01 Cognac", "H-02 Cognac", "H-03 Honey", "H-04 Olive"]
  expect tab.count(css("#table .flaw")) == 5
  tab.click("Hide H-04")
  expect tab.count(css("#table .flaw")) == 1
  expect tab.attribute(css("#table .skin"), "fill") == "#6c6a3c"
}

test "the sample shows each state of a piece, and can be finished" {
  set_time_limit(120s)
  tab = open_tab("/")
  expect tally(tab) == "1 cut · 1 complete · 8 to go"
  expect tab.texts(css(".bag small"))
    == ["Complete, from H-01", "Missing Body ×1, Base ×1, Handle ×2, Inner pocket ×1"]

  expect tab.has_text(css(".strip"), "This is a sample to play with.")
  tab.click("Flap on H-01")
  expect tab.texts(css(".checks .failed")) == ["A blemish would show"]
  tab.click("Lay out the rest")
  wait(1s)
  expect tally(tab) == "1 cut · 9 complete · 0 to go"
  expect tab.has_text(css(".strip"), "Click a pattern to lay it")
}

test "README.md's example goes from the sample to a finished bag's passport" {
  set_time_limit(120s)
  tab = open_tab("/")
  expect tally(tab) == "1 cut · 1 complete · 8 to go"
  stroke(tab, [(1585, 1250)])
  expect tab.texts(css(".inspector h2, .checks .failed")) == ["Flap", "A blemish would show"]
  lay_out_the_rest(tab)
  expect tab.is_visible("Laid 43 pieces. Every bag is complete.")
  cut_bag(tab, "Padma tote 1")
  expect tab.is_visible("Recorded as B-0002.")

  click_all(tab, ["Records", "Passport of B-0002"])
  expect tab.texts(css(".passport :is(h2, .badge)")) == ["B-0002 Padma tote", "Finished"]
  expect tab.texts(css(".origins :is(h3, p)")) == ["H-01 Cognac", "Savar tannery, lot 41"]
  expect tab.count(css(".from-here")) == 6
}

test "every screen fits a phone" {
  tab = open_tab("/")
  tab.resize(360, 740)
  for name in ["Order", "Hides", "Layout", "Records"] {
    tab.click(name)
    expect not tab.overflows_horizontally(css("html"))
      and not tab.overflows_horizontally(css("main"))
  }
}

test "random use doesn't break the page" {
  set_time_limit(5m)
  tab = open_tab("/")
  tab.click(each("Order", "Hides", "Layout", "Records"))
  tab.run_random_steps(40)
}
