// Ordering a style in one shade.
import json
import test_tabs { BrowserTab, css, open_tab }
import ./driving {
  click_all, cut_hide, download_backup, open_backup, open_laid_out, open_with, saved,
}
import ./rules/fixtures { one_hide_cut, one_hide_cut_csv, sleeve, small_workshop }
import ./rules/workshop { Workshop }

with test_tabs

fn choose(tab: BrowserTab, style: Str, shade: Str) {
  tab.click("Order")
  tab.type("Shade of {style}", shade)
}

fn order(tab: BrowserTab, style: Str, quantity: Int) {
  tab.click("Order")
  tab.type("Bags of {style}", "{quantity}")
  tab.press("enter")
}

// The shade that the Order screen shows for each style.
fn shades(tab: BrowserTab) -> List<Text> {
  tab.click("Order")
  tab.texts(css(".style-sheet h3")).map(style => {
    name = tab.value("Shade of {style}")
    tab.texts(css("[aria-label='Shade of {style}'] [value='{name}']")).join("")
  })
}

// The heading of each of a style's bags on the Layout screen, and whether it's complete.
fn bags_of(tab: BrowserTab, style: Str) -> List<Text> {
  tab.click("Layout")
  tab.texts(css("[aria-label='{style}'] .bag > div:has(.slots)"))
    .map(row => Text(row.cut_text(", from").0))
}

test "with no shade chosen, the sample is laid and grouped just as it was" {
  set_time_limit(120s)
  tab = open_laid_out()
  expect tab.is_visible("Laid 43 pieces. Every bag is complete.")
  expect bags_of(tab, "Padma tote") == [
    "Bag 1 · Cognac Complete",
    "Bag 2 · Cognac Complete",
    "Bag 3 · Cognac Complete",
    "Bag 4 · Honey Complete",
  ]

  expect shades(tab) == ["Any", "Any", "Any"]

  cut_hide(tab, "H-01")
  expect saved(tab) == json.decode<Workshop>(one_hide_cut)
}

test "a backup from before shades opens with Any for every style, and the same CSV" {
  set_time_limit(120s)
  tab = open_tab("/")
  choose(tab, "Padma tote", "Cognac")
  open_backup(tab, one_hide_cut)
  click_all(tab, ["Replace", "Records", "Download CSV"])
  expect tab.downloads()[0].text() == "\u{feff}{one_hide_cut_csv}"
  expect shades(tab) == ["Any", "Any", "Any"]
}

test "each of the ten shades can be chosen, and each choice is one Undo" {
  tab = open_with(small_workshop())
  for shade in ["Indigo", "Tan", "Any"] { choose(tab, "Sleeve", shade) }
  expect tab.texts(css("[aria-label='Shade of Sleeve'] option")).join(" ")
    == "Any Natural Honey Tan Cognac Chestnut Oxblood Espresso Olive Indigo Black"

  for shade in ["Tan", "Indigo", "Any"] {
    tab.click("Undo")
    expect shades(tab) == [shade]
  }

  expect tab.is_disabled("Undo")
}

test "a shade outlasts its quantity, its patterns, a reload and a backup, but not its order" {
  set_time_limit(120s)
  tab = open_tab("/")
  choose(tab, "Padma tote", "Cognac")
  for quantity in [0, 4] { order(tab, "Padma tote", quantity) }
  tab.click("Edit Padma tote")
  tab.type(css("[aria-label='Piece 1'] [name=length]"), "340")
  tab.click("Save style")
  tab.reload()
  expect shades(tab) == ["Cognac", "Any", "Any"] and saved(tab).styles[0].parts[0].length == 340

  away = open_tab("/", browser: "phone")
  open_backup(away, download_backup(tab))
  away.click("Replace")
  expect shades(away) == ["Cognac", "Any", "Any"]
  click_all(away, ["Start the next order", "Start it"])
  expect shades(away) == ["Any", "Any", "Any"]
}

test "a new style starts as Any, even with the id of a removed one" {
  var shop = small_workshop()
  shop.set_shade(sleeve.id, :black)
  shop.remove_style(sleeve.id)
  shop.save_style(sleeve)
  expect shades(open_with(shop)) == ["Any"]
}
