// Ordering a style in one shade.
import json
import test_tabs { BrowserTab, css, open_tab }
import ./driving {
  add_to_stock, choose_shade, click_all, cut_hide, download_backup, lay_out_the_rest, open_backup,
  open_laid_out, open_with, order, printed_list, saved, tally,
}
import ./rules/fixtures {
  box, one_hide_cut, one_hide_cut_csv, plain_hide, purposes, sleeve, small_workshop,
}
import ./rules/leather { Hide }
import ./rules/pattern { Piece, Style }
import ./rules/workshop { Workshop }
import ./sample/sample
import ./sample/styles { pouch, satchel }

with test_tabs

// The shade that the Order screen shows for each style.
fn shades(tab: BrowserTab) -> List<Text> {
  tab.click("Order")
  tab.texts(css(".style-sheet h3")).map(style => {
    name = tab.value("Shade of {style}")
    tab.texts(css("[aria-label='Shade of {style}'] [value='{name}']")).join("")
  })
}

// The heading of each of a style's bags on the Layout screen, and whether it's complete.
fn bags_of(tab: BrowserTab, style: Str) -> List<Text> {
  tab.click("Layout")
  tab.texts(css("[aria-label='{style}'] .bag > div:has(.slots)"))
    .map(row => Text(row.cut_text(", from").0))
}

fn no_room_for(bags: Str) -> Text {
  "No room was found for {bags}. Add a hide, or move some pieces."
}

// The hide of each uncut, visible piece of a style.
fn visible_on(tab: BrowserTab, style: Style) -> List<Int> {
  shop = saved(tab)
  uncut = shop.pieces.keys().filter(id => not shop.is_cut(id)).map(id => shop.pieces[id])
  uncut.filter(it => it.part.is_visible and style.parts.has(it.part)).map(it => it.hide)
}

// A first visit has four cut pieces and eight laid ones.
fn newly_laid(tab: BrowserTab) -> List<Piece> { saved(tab).pieces.values()[12..] }

test "with no shade chosen, the sample is laid and grouped as in a backup from before shades" {
  set_time_limit(120s)
  tab = open_laid_out()
  expect tab.is_visible("Laid 43 pieces. Every bag is complete.")
  expect bags_of(tab, "Padma tote") == [
    "Bag 1 · Cognac Complete",
    "Bag 2 · Cognac Complete",
    "Bag 3 · Cognac Complete",
    "Bag 4 · Honey Complete",
  ]

  expect shades(tab) == ["Any", "Any", "Any"]

  cut_hide(tab, "H-01")
  expect saved(tab) == json.decode<Workshop>(one_hide_cut)
}

test "a backup from before shades opens with Any for every style, and the same CSV" {
  set_time_limit(120s)
  tab = open_tab("/")
  choose_shade(tab, "Padma tote", "Cognac")
  open_backup(tab, one_hide_cut)
  click_all(tab, ["Replace", "Records", "Download CSV"])
  expect tab.downloads()[0].text() == "\u{feff}{one_hide_cut_csv}"
  expect shades(tab) == ["Any", "Any", "Any"]
}

test "each of the ten shades can be chosen, and each choice is one Undo" {
  tab = open_with(small_workshop())
  for shade in ["Indigo", "Tan", "Any"] { choose_shade(tab, "Sleeve", shade) }
  expect tab.texts(css("[aria-label='Shade of Sleeve'] option")).join(" ")
    == "Any Natural Honey Tan Cognac Chestnut Oxblood Espresso Olive Indigo Black"

  for shade in ["Tan", "Indigo", "Any"] {
    tab.click("Undo")
    expect shades(tab) == [shade]
  }

  expect tab.is_disabled("Undo")
}

test "a shade outlasts its quantity, its patterns, a reload and a backup, but not its order" {
  set_time_limit(120s)
  tab = open_tab("/")
  choose_shade(tab, "Padma tote", "Cognac")
  for quantity in [0, 4] { order(tab, "Padma tote", quantity) }
  tab.click("Edit Padma tote")
  tab.type(css("[aria-label='Piece 1'] [name=length]"), "340")
  tab.click("Save style")
  tab.reload()
  expect shades(tab) == ["Cognac", "Any", "Any"] and saved(tab).styles[0].parts[0].length == 340

  away = open_tab("/", browser: "phone")
  open_backup(away, download_backup(tab))
  away.click("Replace")
  expect shades(away) == ["Cognac", "Any", "Any"]
  click_all(away, ["Start the next order", "Start it"])
  expect shades(away) == ["Any", "Any", "Any"]
}

test "a new style starts as Any, even with the id of a removed one" {
  var shop = small_workshop()
  shop.set_shade(sleeve.id, :black)
  shop.remove_style(sleeve.id)
  shop.save_style(sleeve)
  expect shades(open_with(shop)) == ["Any"]
}

test "a fourth cognac tote waits for cognac leather" {
  set_time_limit(120s)
  tab = open_tab("/")
  choose_shade(tab, "Padma tote", "Cognac")
  lay_out_the_rest(tab)
  expect newly_laid(tab).size == 37 and tally(tab) == "1 cut · 8 complete · 1 to go"
  expect tab.is_visible("1 bag not started") and tab.is_visible(no_room_for("1 bag in Cognac"))

  click_all(tab, ["Hides", "Trace a hide", "Cow"])
  add_to_stock(tab, shade: "Cognac")
  lay_out_the_rest(tab)
  expect tab.is_visible("Laid 6 pieces. Every bag is complete.")
  expect bags_of(tab, "Padma tote") == [1, 2, 3, 4].map(bag => "Bag {bag} · Cognac Complete")
}

test "pieces of another shade stay where they are, and are spare until Undo" {
  set_time_limit(120s)
  tab = open_tab("/")
  choose_shade(tab, "Padma tote", "Honey")
  expect saved(tab).pieces == sample.first_visit.pieces
  expect printed_list(tab, "H-01").chunks(3).map(row => "{row[1]}: {row[2]}") == [
    "Body: Spare",
    "Body: Spare",
    "Base: Spare",
    "Inner pocket: Padma tote 1",
    "Handle: Spare",
    "Handle: Spare",
    "Body: Spare",
    "Flap: Refused",
  ]
  expect tab.count(css(".piece[aria-label$=accepted]")) == 7
    and tab.count(css(".spare button")) == 6
  expect bags_of(tab, "Padma tote") == ["Bag 1 · Honey Missing Body ×2, Base ×1, Handle ×2"]
  expect tally(tab) == "1 cut · 0 complete · 9 to go"

  tab.click("Undo")
  expect shades(tab)[0] == "Any" and bags_of(tab, "Padma tote")[0] == "Bag 1 · Cognac Complete"
}

test "choosing Cognac after the layout only makes the honey tote's visible pieces spare" {
  set_time_limit(120s)
  tab = open_laid_out()
  before = purposes(saved(tab))
  choose_shade(tab, "Padma tote", "Cognac")
  after = purposes(saved(tab))
  tab.click("Layout")
  expect tab.texts(css(".spare button")).sorted()
    == ["Base", "Body", "Body", "Handle", "Handle"].map(part => "{part} on H-03")
  expect before.count((id, name) => after[id] != name) == 5
  expect tally(tab) == "1 cut · 8 complete · 1 to go"

  choose_shade(tab, "Padma tote", "Any")
  expect purposes(saved(tab)) == before
    and bags_of(tab, "Padma tote")[3] == "Bag 4 · Honey Complete"
}

test "honey satchels are laid on the honey hide, and their card says so" {
  set_time_limit(120s)
  tab = open_tab("/")
  order(tab, "Padma tote", 0)
  order(tab, "Meghna satchel", 2)
  choose_shade(tab, "Meghna satchel", "Honey")
  tab.click("Layout")
  expect tab.texts(css(".style-card h3")) == ["Meghna satchel Honey", "Teesta pouch"]
  lay_out_the_rest(tab)
  expect bags_of(tab, "Meghna satchel") == ["Bag 1 · Honey Complete", "Bag 2 · Honey Complete"]

  // The first is the sample's refused Flap.
  expect visible_on(tab, satchel) == [1] + List.filled(10, 3)
}

test "totes in Any leave the cognac that the satchels are ordered in" {
  set_time_limit(120s)
  tab = open_tab("/")
  choose_shade(tab, "Meghna satchel", "Cognac")
  lay_out_the_rest(tab)
  expect tab.is_visible("Laid 43 pieces. Every bag is complete.")
  expect bags_of(tab, "Meghna satchel") == [1, 2, 3].map(bag => "Bag {bag} · Cognac Complete")
  expect tally(tab) == "1 cut · 9 complete · 0 to go"
  expect tab.texts(css(".style-card h3")) == ["Padma tote", "Meghna satchel Cognac", "Teesta pouch"]
}

test "totes in Any leave the honey that the satchels are ordered in, though it's too little" {
  set_time_limit(120s)
  tab = open_tab("/")
  choose_shade(tab, "Meghna satchel", "Honey")
  lay_out_the_rest(tab)
  expect newly_laid(tab).size == 37 and tally(tab) == "1 cut · 8 complete · 1 to go"
  expect tab.is_visible(no_room_for("1 bag in Honey"))
}

test "nothing is laid for a shade that's not in stock" {
  set_time_limit(120s)
  tab = open_tab("/")
  choose_shade(tab, "Meghna satchel", "Indigo")
  lay_out_the_rest(tab)
  expect newly_laid(tab).size == 25 and not newly_laid(tab).any(it => satchel.parts.has(it.part))
  expect tally(tab) == "1 cut · 6 complete · 3 to go"
  expect tab.is_visible(no_room_for("3 bags in Indigo"))
}

test "the notice counts the bags of each shade, among those of any" {
  var shop = sample.patterns_only()
  _ = shop.add_hide(Hide { ..plain_hide(), outline: box(0, 0, 50, 50) })
  for id in 1..=3 { shop.set_quantity(id, id) }
  (for_pouches, listed) =
    each(("Any", "2 in Indigo"), ("Tan", "2 in Indigo, 3 in Tan"), ("Indigo", "5 in Indigo"))
  tab = open_with(shop)
  choose_shade(tab, "Meghna satchel", "Indigo")
  choose_shade(tab, "Teesta pouch", for_pouches)
  lay_out_the_rest(tab)
  expect tab.is_visible(no_room_for("6 bags ({listed})"))
}

test "an olive pouch is laid, cut and recorded as olive" {
  set_time_limit(120s)
  tab = open_tab("/")
  choose_shade(tab, "Teesta pouch", "Olive")
  lay_out_the_rest(tab)
  expect visible_on(tab, pouch) == List.filled(6, 4)
  click_all(tab, ["Cut Teesta pouch 2", "Record as cut"])
  expect tab.is_visible("Recorded as B-0002.") and saved(tab).records[1].status is :finished
  click_all(tab, ["Records", "Passport of B-0002"])
  expect tab.has_text(css("dialog"), "Olive. Cut on")
}

test "a finished bag of another shade still counts" {
  tab = open_tab("/")
  choose_shade(tab, "Teesta pouch", "Black")
  tab.click("Layout")
  expect tab.is_visible("1 of 3 cut")
    and tab.has_text(css("[aria-label='Teesta pouch']"), "2 bags not started")
}
