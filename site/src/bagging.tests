import test_tabs { css, open_tab, wait }
import ./driving { cut_bag, lay_out_the_rest, open_with, save_from_another_tab, saved, tally }
import ./rules/fixtures {
  box, lay_sleeve, plain_hide, pose, sleeve, small_workshop, with_one_laid, with_two_laid,
}
import ./rules/leather { Hide }
import ./rules/pattern { Piece }

with test_tabs

test "the panel says what's missing, until the bag is complete" {
  tab = open_with(small_workshop())
  expect tab.texts(css(".needed")) == ["4", "2"] and tab.is_visible("2 bags not started")
  tab.click("Lay Panel of Sleeve")
  expect tab.texts(css(".bag small")) == ["Missing Panel ×1, Lining ×1"]
  expect tab.texts(css(".needed")) == ["3", "2"] and tab.count(css(".slots .open")) == 2
  tab.click("Lay Panel of Sleeve")
  tab.click("Hide H-02")
  tab.click("Lay Lining of Sleeve")
  expect tab.texts(css(".bag small")) == ["Complete, from H-01, H-02"]
  expect tally(tab) == "0 cut · 1 complete · 1 to go" and tab.has_text(css(".bag"), "Tan")
}

test "each piece is labelled with its bag, and the labels follow a cut" {
  var shop = with_one_laid()
  _ = shop.lay(Piece { part: sleeve.parts[0], hide: 1, pose: pose(900, 600) })
  tab = open_with(shop)
  expect tab.texts(css(".piece .note")) == ["Sleeve 1", "Sleeve 1", "Sleeve 2"]
  cut_bag(tab, "Sleeve 1")
  expect tab.texts(css(".piece .note")) == ["Sleeve 2"] and tab.texts(css(".bag b")) == ["Bag 2"]
}

test "visible pieces of two shades don't make a bag" {
  var shop = small_workshop()
  shop.set_quantity(sleeve.id, 1)
  tab = open_with(shop)
  tab.click("Lay Panel of Sleeve")
  tab.click("Lay Lining of Sleeve")
  tab.click("Hide H-02")
  tab.click("Lay Panel of Sleeve")
  expect tab.texts(css(".bag small")) == ["Missing Panel ×1"]
  expect tab.texts(css(".spare button")) == ["Panel on H-02"]
  expect not tab.is_visible("Cut Sleeve 1")
}

test "a refused piece is listed, isn't counted as used, and can be gone to" {
  var shop = with_one_laid()
  _ = shop.lay(Piece { part: sleeve.parts[0], hide: 2, pose: pose(0, 600) })
  tab = open_with(shop)

  // Two panels of 220 by 120 mm, on two square metres.
  expect tab.texts(css(".usage")) == ["2% used"]
  tab.click("Panel on H-02")
  expect tab.texts(css(".caption h2")) == ["H-02 Black"] and tab.texts(css(".usage")) == ["1% used"]
  expect tab.texts(css(".checks .failed")) == ["Runs off the hide"]
}

test "cutting a bag fixes its pieces, once the cutter confirms" {
  tab = open_with(with_one_laid())
  tab.click("Cut Sleeve 1")
  tab.click("Cancel")
  expect tally(tab) == "0 cut · 1 complete · 1 to go"
  cut_bag(tab, "Sleeve 1")
  expect tab.is_visible("Recorded as B-0002.") and tab.is_visible("1 of 2 cut")
  expect tally(tab) == "1 cut · 0 complete · 1 to go"
  expect tab.texts(css(".gap")) == ["B-0002", "B-0002"] and tab.count(css(".piece")) == 0
  expect tab.is_disabled("Clear hide")
}

test "two tabs can't cut the same bag" {
  first = open_with(with_one_laid())
  second = open_tab("/")
  first.click("Cut Sleeve 1")
  second.click("Cut Sleeve 1")
  first.click("Record as cut")
  second.click("Record as cut")
  expect second.is_visible("That bag isn't complete any more.")
  expect saved(second).records.size == 1
}

test "the rest of an order is laid out and cut" {
  tab = open_with(with_one_laid())
  lay_out_the_rest(tab)
  expect tab.is_visible("Laid 3 pieces. Every bag is complete.")
  tab.click("Cut 2 bags")
  tab.click("Record as cut")
  expect tab.is_visible("Recorded as B-0002 to B-0003.")
  expect tally(tab) == "2 cut · 0 complete · 0 to go"
}

test "the page says how many bags it found no room for" {
  var shop = small_workshop()
  shop.remove_hide(2)
  shop.replace_hide(1, Hide { ..plain_hide(), outline: box(0, 0, 900, 130) })
  shop.set_quantity(sleeve.id, 3)
  tab = open_with(shop)
  lay_out_the_rest(tab)
  expect tab.is_visible("No room was found for 2 bags. Add a hide, or move some pieces.")
  expect tally(tab) == "0 cut · 1 complete · 2 to go"
}

test "clearing a hide leaves the other hides' pieces" {
  tab = open_with(with_one_laid())
  tab.click("Clear hide")
  expect tab.texts(css(".bag small")) == ["Missing Panel ×2"]
}

test "pointing at a bag dims the other pieces, until that bag goes" {
  tab = open_with(with_one_laid())
  tab.click("Lay Panel of Sleeve")
  tab.hover(css(".bag:nth-child(2)"))
  expect tab.texts(css(".piece.dimmed .note")) == ["Sleeve 1", "Sleeve 1"]
  tab.press("ctrl+z")
  expect tab.count(css(".piece.dimmed")) == 0
}

test "a search that's overtaken by another change lays nothing" {
  var shop = small_workshop()
  shop.set_quantity(sleeve.id, 20)
  tab = open_with(shop)
  tab.click("Lay out the rest")
  save_from_another_tab(tab, with_one_laid())
  wait(1s)
  expect tab.is_visible("The table changed during the search, so nothing was laid.")
  expect saved(tab) == with_one_laid()
}

test "cutting the second bag doesn't rename the first" {
  var shop = with_one_laid()
  shop.set_quantity(sleeve.id, 3)
  lay_sleeve(edit shop, 400)
  lay_sleeve(edit shop, 600)
  tab = open_with(shop)
  cut_bag(tab, "Sleeve 2")
  expect tab.texts(css(".bag b")) == ["Bag 1", "Bag 3"]
  expect tab.texts(css(".piece .note")) == ["Sleeve 1", "Sleeve 1", "Sleeve 3", "Sleeve 3"]
}

test "however many are ordered, every uncut piece says what it's for" {
  var shop = with_two_laid()
  _ = shop.lay(Piece { part: sleeve.parts[0], hide: 1, pose: pose(0, 800) })
  ordered = each(0..=3)
  shop.set_quantity(sleeve.id, ordered)
  rows = [1, 1, 2, 2].map(bag => if bag <= ordered { "Sleeve {bag}" } else { "Spare" })
  expect open_with(shop).texts(css(".piece .note")) == rows + ["Refused"]
}
