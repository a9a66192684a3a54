import test_tabs { BrowserTab, css, open_tab }
import time
import ./driving { open_with }
import ./rules/fixtures { lay_sleeve, lining, pose, sleeve, small_workshop }
import ./rules/pattern { Piece }
import ./rules/plan
import ./rules/workshop { Workshop }

with test_tabs

// The first sleeve is tan with a black lining, and the second is the other way round.
fn open_records() -> BrowserTab {
  var shop = small_workshop()
  lay_sleeve(edit shop, 200)
  for (part, hide, x) in [(sleeve.parts[0], 2, 900), (lining, 1, 900), (sleeve.parts[0], 2, 1200)] {
    _ = shop.lay(Piece { part, hide, pose: pose(x, 600) })
  }

  date = time.Date.of(2027, 1, 8) else panic("that's a date")
  shop.finish(plan.of(shop).bags, date)
  tab = open_with(shop)
  tab.click("Records")
  tab
}

test "with nothing cut, the records say so" {
  tab = open_with(small_workshop())
  tab.click("Records")
  tab.click("Go to the layout")
  expect tab.is_visible("Lay out the rest")
}

test "the table has every piece with its hide, and finds the bags from one lot" {
  tab = open_records()
  expect tab.texts(css(".tag b")) == ["B-0002", "B-0001"]
  expect tab.texts(css("tbody td:nth-child(4)")) == ["H-01", "H-01", "H-02", "H-02", "H-01", "H-02"]
  tab.type(css("input[type=search]"), "Jessore")
  expect tab.texts(css("tbody td:nth-child(1)")) == ["B-0001", "B-0002", "B-0002"]
  expect tab.texts(css("tbody td:nth-child(3)")) == ["Lining", "Panel", "Panel"]
}

test "a passport draws the bag's own pieces on each of its hides" {
  tab = open_records()
  tab.click("Passport of B-0002")
  expect tab.is_visible("Black. Cut on Jan 8, 2027 for order 1, Meghna Traders.")
  expect tab.texts(css(".origins h3")) == ["H-01 Tan", "H-02 Black"]
  expect tab.texts(css(".origins p")) == ["Savar lot 1", "Jessore lot 2"]
  expect tab.texts(css(".origins li")) == ["Lining", "Panel", "Panel"]
  expect tab.attribute(css("figure:first-child .from-here"), "points")
    == "790,540 1010,540 1010,660 790,660"
}

test "a record outlasts its style, its order and a reload" {
  tab = open_records()
  tab.click("Order")
  tab.click("Remove Sleeve")
  tab.click(css("dialog button", text: "Remove"))
  tab.click("Start the next order")
  tab.click("Start it")
  tab.reload()
  tab.click("Records")
  tab.click("Download CSV")
  lines = tab.downloads()[0].text().lines()
  expect lines.size == 7
  expect lines[3] == "B-0001,Sleeve,Lining,H-02,Black,Jessore lot 2,1,Meghna Traders,2027-01-08"
}
