import csv
import test_tabs { BrowserTab, css }
import ./driving { click_all, open_as_saved, open_with }
import ./rules/fixtures {
  january, lay_sleeve, lining, plain_hide, pose, sample_cut, sleeve, small_workshop, with_one_laid,
}
import ./rules/leather { Hide }
import ./rules/pattern { Piece }
import ./rules/plan
import ./rules/workshop { Workshop }

with test_tabs

// The first sleeve is tan with a black lining, and the second is the other way round.
fn open_records() -> BrowserTab {
  var shop = with_one_laid()
  for (part, hide, x) in [(sleeve.parts[0], 2, 900), (lining, 1, 900), (sleeve.parts[0], 2, 1200)] {
    _ = shop.lay(Piece { part, hide, pose: pose(x, 600) })
  }

  cut(edit shop, 8)
  records_of(shop)
}

// Cuts all of the order's bags on this day of January.
fn cut(edit shop: Workshop, day: Int) { shop.finish(plan.of(shop).bags, january(day)) }

fn records_of(shop: Workshop) -> BrowserTab {
  tab = open_with(shop)
  tab.click("Records")
  tab
}

test "with nothing cut, the records say so" {
  tab = open_with(small_workshop())
  tab.click("Records")
  tab.click("Go to the layout")
  expect tab.is_visible("Lay out the rest")
}

test "the table has every piece with its hide, and finds the bags from one lot" {
  tab = open_records()
  expect tab.texts(css(".tag b")) == ["B-0002", "B-0001"]
  expect tab.texts(css("tbody td:nth-child(4)")) == ["H-01", "H-01", "H-02", "H-02", "H-01", "H-02"]
  tab.type(css("input[type=search]"), "Jessore")
  expect tab.texts(css("tbody td:nth-child(1)")) == ["B-0001", "B-0002", "B-0002"]
  expect tab.texts(css("tbody td:nth-child(3)")) == ["Lining", "Panel", "Panel"]
}

test "a passport draws the bag's own pieces on each of its hides" {
  tab = open_records()
  tab.click("Passport of B-0002")
  expect tab.is_visible("Black. Cut on Jan 8, 2027 for order 1, Meghna Traders.")
  expect tab.texts(css(".origins h3")) == ["H-01 Tan", "H-02 Black"]
  expect tab.texts(css(".origins p")) == ["Savar lot 1", "Jessore lot 2"]
  expect tab.texts(css(".origins li span")) == ["Lining", "Panel", "Panel"]
  expect tab.attribute(css("figure:first-child .from-here"), "points")
    == "790,540 1010,540 1010,660 790,660"
}

test "a record outlasts its style, its order and a reload" {
  tab = open_records()
  tab.click("Order")
  tab.click("Remove Sleeve")
  tab.click(css("dialog button", text: "Remove"))
  tab.click("Start the next order")
  tab.click("Start it")
  tab.reload()
  tab.click("Records")
  tab.click("Download CSV")
  lines = tab.downloads()[0].text().lines()
  expect lines.size == 7
  expect lines[3] == "B-0001,Sleeve,Lining,H-02,Black,Jessore lot 2,1,Meghna Traders,2027-01-08,"
}

// Each of nine orders has one sleeve, whose panels come from a new hide and its lining from hide 2.
// A tenth is laid out and not cut. That's more pieces than the table has on a page.
fn after_nine_orders() -> Workshop {
  var shop = small_workshop()
  for order in 1..=10 {
    shop.set_customer("Buyer {order}")
    shop.set_quantity(sleeve.id, 1)
    hide = shop.add_hide(Hide { ..plain_hide(), source: "Lot {order}" })
    _ = shop.lay(Piece { part: sleeve.parts[0], hide, pose: pose(200, 200) })
    _ = shop.lay(Piece { part: lining, hide: 2, pose: pose(180 * order, 500, angle: 90) })
    _ = shop.lay(Piece { part: sleeve.parts[0], hide, pose: pose(500, 200) })
    if order < 10 {
      cut(edit shop, 10 + order)
      shop.start_next_order()
    }
  }

  shop
}

fn rows_of_nine_orders() -> List<List<Text>> {
  var rows = List<List<Text>>()
  for order in 1..=9 {
    panel: List<Text> = ["Panel", "H-{(order + 2).zero_pad(2)}", "Tan", "Lot {order}"]
    for piece in [panel, ["Lining", "H-02", "Black", "Jessore lot 2"], panel] {
      rows.push(
        ["B-000{order}", "Sleeve"] + piece + ["{order}", "Buyer {order}", "2027-01-1{order}", ""]
      )
    }
  }

  rows
}

test "the table's pages show each cut piece once, in every column" {
  tab = records_of(after_nine_orders())
  first_page = tab.texts(css("tbody td"))
  tab.click("Next page")

  // Only the CSV has the order's number.
  expect first_page + tab.texts(css("tbody td"))
    == rows_of_nine_orders().flat_map(row => row[..6] + row[7..])
  tab.click(css("tbody tr:last-child button"))
  expect tab.texts(css(".passport h2")) == ["B-0009 Sleeve"]
  expect tab.texts(css(".origins p")) == ["Jessore lot 2", "Lot 9"]
}

test "the CSV has each cut piece once, whatever the table is showing" {
  tab = records_of(after_nine_orders())
  tab.type(css("input[type=search]"), "Buyer 9")
  tab.click("Download CSV")
  rows = csv.rows(tab.downloads()[0].text(), ',')
  expect rows[0].join(",") == "Bag,Style,Piece,Hide,Shade,Source,Order,Customer,Cut on,Spoiled on"
  expect rows[1..] == rows_of_nine_orders()
}

test "the CSV says that it's UTF-8, or Excel would garble a Bengali name" {
  tab = open_records()
  tab.click("Download CSV")
  expect tab.downloads()[0].body.starts_with("\u{feff}Bag,")
}

// Three sleeves had their panels cut on the 8th. The first was finished on the 9th, and the second
// given up. The third has had a panel spoiled, and has its lining laid.
fn one_of_each() -> Workshop {
  var shop = small_workshop()
  shop.set_quantity(sleeve.id, 3)
  for y in [200, 400, 600] { lay_sleeve(edit shop, y) }
  shop.cut_hide(1, january(8))
  shop.finish([plan.of(shop).bags[0]], january(9))
  shop.give_up(1, january(10))
  shop.spoil(7, january(11))
  shop
}

test "finished, open and given-up bags are told apart, and only finished ones are done" {
  tab = records_of(one_of_each())
  expect tab.texts(css(".counts")) == ["1 finished · 1 open · 1 given up"]
  expect tab.texts(css(".sheet h2, .tag"))[..6] == [
    "Open bags",
    "B-0003 Sleeve Open, with 1 of 3 cut",
    "Finished bags",
    "B-0001 Sleeve From H-01, H-02",
    "Given up",
    "B-0002 Sleeve Given up",
  ]
  expect tab.texts(css("tbody td:last-child"))
    == ["", "", "", "2027-01-10", "2027-01-10", "2027-01-11", ""]
  tab.click("Layout")
  expect tab.is_visible("1 of 3 cut") and tab.has_text(css(".tally"), "1 cut ·")
}

test "a passport gives each piece's date, what's waited for, and the spoiled pieces apart" {
  tab = records_of(one_of_each())
  tab.click("Passport of B-0001")
  expect tab.is_visible("Tan. Cut from Jan 8, 2027 to Jan 9, 2027 for order 1, Meghna Traders.")
  expect tab.texts(css(".made-of small"))
    == ["Cut on Jan 8, 2027", "Cut on Jan 8, 2027", "Cut on Jan 9, 2027"]
  expect tab.texts(css(".passport :is(.badge, .waiting-for, .spoiled)")) == ["Finished"]

  click_all(tab, ["Close", "Passport of B-0003"])
  expect tab.texts(css(".passport :is(.badge, .waiting-for li)"))
    == ["Open", "Waiting for Lining ×1 to be cut from H-02", "Waiting for Panel ×1 to be laid"]
  expect tab.texts(css(".made-of li span")) == ["Panel"]
  expect tab.texts(css(".spoiled li")) == ["Panel Cut on Jan 8, 2027, spoiled on Jan 11, 2027"]
  expect tab.attribute(css(".spoiled .from-here"), "points") == "90,540 310,540 310,660 90,660"

  click_all(tab, ["Give up", "Give it up"])
  expect tab.texts(css(".passport :is(.badge, .waiting-for, .made-of li)")) == ["Given up"]
  expect tab.count(css(".spoiled li")) == 2
}

test "a piece is spoiled from its passport, however old its order, and then cut again" {
  var shop = after_nine_orders()
  shop.start_next_order()
  tab = records_of(shop)
  click_all(tab, ["Passport of B-0001", "Spoiled: Lining, piece 2", "Record as spoiled"])
  expect tab.is_visible("Waiting for Lining ×1 to be laid")
  click_all(tab, ["Close", "Layout", "Lay Lining of Sleeve", "Cut B-0001", "Record as cut"])
  click_all(tab, ["Records", "Passport of B-0001"])
  expect tab.texts(css(".made-of li span")) == ["Lining", "Panel", "Panel"]
  expect tab.texts(css(".spoiled li span")) == ["Lining"] and tab.is_visible("Finished")
  expect tab.is_visible("Tan. Cut from Jan 11, 2027 to Mar 1, 2027 for order 1, Buyer 1.")
}

test "ten bags that an earlier version saved open as ten finished bags" {
  tab = open_as_saved(sample_cut)
  tab.click("Records")
  expect tab.texts(css(".counts")) == ["10 finished · 0 open · 0 given up"]
}
