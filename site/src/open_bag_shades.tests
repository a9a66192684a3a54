// Which shade an open bag has, and when that may change.
import test_tabs { BrowserTab, css, open_tab }
import ./driving {
  choose_shade, click_all, cut_hide, lay_on, lay_out_the_rest, open_bags, open_with, order,
  printed_list, printed_rows, save_from_another_tab, saved, spoil,
}
import ./rules/fixtures { plain_hide, pose, sleeve, small_workshop, wallet }
import ./rules/leather { Hide, Shade }
import ./rules/pattern { Piece }
import ./rules/typical_hides { Animal }
import ./sample/sample

with test_tabs

// One sleeve is ordered. It has a tan panel on each of H-01 and H-03, and its lining on the black
// H-02.
fn one_sleeve() -> BrowserTab {
  var shop = small_workshop()
  shop.set_quantity(sleeve.id, 1)
  _ = shop.add_hide(plain_hide())
  for (part, hide) in [(0, 1), (0, 3), (1, 2)] {
    _ = shop.lay(Piece { part: sleeve.parts[part], hide, pose: pose(200, 200) })
  }

  open_with(shop)
}

const first_panel = "Panel, piece 1, cut for B-0002"
const bag = "Bag 1 · B-0002 ·"
const begun_in_tan = "{bag} Tan Ordered in Black, but begun in Tan"

test "an open bag with no cut, visible piece follows the order's shade" {
  set_time_limit(120s)
  tab = one_sleeve()
  cut_hide(tab, "H-02")
  choose_shade(tab, "Sleeve", "Indigo")
  lay_out_the_rest(tab)
  expect tab.has_text(css("body"), "No room was found for 1 bag in Indigo.")
  expect open_bags(tab) == ["{bag} Indigo Cut: Lining ×1 Laid: nothing Missing Panel ×2"]
  expect tab.texts(css(".spare button")) == ["Panel on H-01", "Panel on H-03"]

  choose_shade(tab, "Sleeve", "Black")
  lay_out_the_rest(tab)
  expect open_bags(tab) == ["{bag} Black Cut: Lining ×1 Laid: Panel ×2 Complete, from H-02"]
}

test "an open bag with a cut, visible piece is finished in that shade, and says so" {
  set_time_limit(120s)
  tab = one_sleeve()
  cut_hide(tab, "H-01")
  choose_shade(tab, "Sleeve", "Black")
  expect printed_list(tab, "H-03") == ["1", "Panel", "Sleeve 1"]
  tab.click("Clear hide")
  lay_out_the_rest(tab)
  expect open_bags(tab)
    == ["{begun_in_tan} Cut: Panel ×1 Laid: Lining ×1, Panel ×1 Complete, from H-01, H-02"]

  click_all(tab, ["Give up B-0002", "Give it up"])
  lay_out_the_rest(tab)
  expect tab.texts(css(".bag")) == ["Bag 2 · Black Complete, from H-02 Cut"]
}

test "the notice names the shade that an open bag was begun in" {
  set_time_limit(120s)
  tab = one_sleeve()
  cut_hide(tab, "H-01")
  choose_shade(tab, "Sleeve", "Black")
  var shop = saved(tab)
  for hide in [1, 3] { shop.remove_hide(hide) }
  save_from_another_tab(tab, shop)
  lay_out_the_rest(tab)
  expect tab.has_text(css("body"), "No room was found for 1 bag in Tan.")
}

// The sleeve's only cut piece is spoiled after Black has been ordered.
fn spoiled_in_tan() -> BrowserTab {
  tab = one_sleeve()
  cut_hide(tab, "H-01")
  choose_shade(tab, "Sleeve", "Black")
  spoil(tab, "H-01", first_panel)
  tab
}

test "a bag that was begun in another shade keeps its laid pieces when its cut one is spoiled" {
  set_time_limit(120s)
  tab = spoiled_in_tan()
  tab.reload()
  expect open_bags(tab)
    == ["{begun_in_tan} Cut: nothing Laid: Panel ×1, Lining ×1 Missing Panel ×1"]
  cut_hide(tab, "H-02")
  expect printed_list(tab, "H-03") == ["1", "Panel", "Sleeve 1"]
  lay_out_the_rest(tab)
  expect open_bags(tab)
    == ["{begun_in_tan} Cut: Lining ×1 Laid: Panel ×2 Complete, from H-01, H-02, H-03"]
}

test "a spoiled bag takes the ordered shade once its pieces are off, or a shade is chosen again" {
  set_time_limit(120s)
  tab = spoiled_in_tan()
  if each(true, false) {
    click_all(tab, ["Hide H-03", "Clear hide", "Lay Panel of Sleeve"])
  } else {
    for shade in ["Any", "Black"] { choose_shade(tab, "Sleeve", shade) }
  }

  expect open_bags(tab) == ["{bag} Black Cut: nothing Laid: Lining ×1 Missing Panel ×2"]
  expect printed_list(tab, "H-03") == ["1", "Panel", "Spare"]
}

test "if spoiling frees a bag to take spare pieces of its ordered shade, their hides are named" {
  set_time_limit(120s)
  tab = one_sleeve()
  cut_hide(tab, "H-01")
  choose_shade(tab, "Sleeve", "Black")
  var shop = saved(tab)
  shop.clear_hide(3)
  for hide in [2, shop.add_hide(plain_hide(shade: :black))] {
    _ = shop.lay(Piece { part: sleeve.parts[0], hide, pose: pose(900, 600) })
  }

  save_from_another_tab(tab, shop)
  spoil(tab, "H-01", first_panel)
  expect tab.is_visible("B-0002 takes 2 spare pieces, so print H-02, H-04 again.")
}

test "a shade that's chosen after a bag's only cut piece is spoiled holds at once" {
  set_time_limit(120s)
  tab = one_sleeve()
  cut_hide(tab, "H-01")
  spoil(tab, "H-01", first_panel)
  choose_shade(tab, "Sleeve", "Black")
  expect printed_list(tab, "H-03") == ["1", "Panel", "Spare"]
}

test "an open bag keeps its shade when its style is changed or removed" {
  set_time_limit(120s)
  tab = one_sleeve()
  cut_hide(tab, "H-02")
  choose_shade(tab, "Sleeve", "Black")
  if each(true, false) {
    click_all(tab, ["Remove Sleeve", css("dialog button", text: "Remove")])
  } else {
    tab.click("Edit Sleeve")
    tab.type(css("[aria-label='Piece 1'] [name=length]"), "180")
    tab.click("Save style")
  }

  lay_out_the_rest(tab)
  expect open_bags(tab) == ["{bag} Black Cut: Lining ×1 Laid: Panel ×2 Complete, from H-02"]
}

test "an open bag goes by its own order's shade, and not by the next one's" {
  set_time_limit(120s)
  (first, next, made) =
    each(("Black", "Any", "Black"), ("Black", "Tan", "Black"), ("Any", "Black", "Tan"))
  tab = one_sleeve()
  cut_hide(tab, "H-02")
  choose_shade(tab, "Sleeve", first)
  click_all(tab, ["Start the next order", "Start it"])
  choose_shade(tab, "Sleeve", next)
  tab.reload()
  lay_out_the_rest(tab)
  expect open_bags(tab).map(row => Text(row.cut_text(", from").0))
    == ["Order 1 · B-0002 · {made} Cut: Lining ×1 Laid: Panel ×2 Complete"]
}

test "a bag that has gone over to its ordered shade stays in it when a refused piece is moved" {
  set_time_limit(5m)
  tab = open_tab("/")
  for (style, quantity) in [("Padma tote", 0), ("Meghna satchel", 0), ("Teesta pouch", 2)] {
    order(tab, style, quantity)
  }

  for (tag, part) in [("H-01", "Side"), ("H-02", "Side"), ("H-04", "Card slip")] {
    lay_on(tab, tag, part, "Teesta pouch")
  }

  cut_hide(tab, "H-01")
  choose_shade(tab, "Teesta pouch", "Honey")
  spoil(tab, "H-01", "Side, piece 13, cut for B-0002")
  expect open_bags(tab)[0].starts_with("Bag 2 · B-0002 · Cognac")
  tab.click("Hide H-02")
  tab.focus("Side, piece 14, accepted")
  for _ in 0..30 { tab.press("left") }
  expect open_bags(tab)[0].starts_with("Bag 2 · B-0002 · Honey")

  for part in ["Side", "Side", "Wrist loop"] { lay_on(tab, "H-03", part, "Teesta pouch") }
  complete = "Bag 2 · B-0002 · Honey Cut: nothing Laid: Card slip ×1, Side ×2, Wrist loop ×1 Complete, from H-03, H-04"
  expect open_bags(tab) == [complete]
  tab.click("Hide H-02")
  tab.focus("Side, piece 14, refused")
  tab.click("Find a place")
  expect open_bags(tab) == [complete] and printed_list(tab, "H-02") == ["1", "Side", "Spare"]
  tab.reload()
  expect open_bags(tab) == [complete]
}

// There are two tan cows and two black ones, and three wallets are ordered in Any.
fn three_wallets() -> BrowserTab {
  var shop = sample.patterns_only()
  for shade in [Shade.tan, :tan, :black, :black] {
    _ = shop.add_hide(Hide { ..plain_hide(shade: shade), outline: Animal.cow.outline(1) })
  }

  shop.save_style(wallet)
  shop.set_quantity(wallet.id, 3)
  open_with(shop)
}

test "a tan bag stays tan when the tan piece that it's missing is laid" {
  set_time_limit(5m)
  tab = three_wallets()
  for tag in ["H-01", "H-03", "H-02"] { lay_on(tab, tag, "Back", "Wallet") }
  cut_hide(tab, "H-01")
  spoil(tab, "H-01", "Back, piece 1, cut for B-0002")
  order(tab, "Wallet", 2)
  expect open_bags(tab) == ["Bag 1 · B-0002 · Tan Cut: nothing Laid: Back ×1 Missing Front ×1"]

  lay_on(tab, "H-04", "Back", "Wallet")
  lay_on(tab, "H-02", "Front", "Wallet")
  expect open_bags(tab)
    == ["Bag 1 · B-0002 · Tan Cut: nothing Laid: Back ×1, Front ×1 Complete, from H-02"]
  expect printed_rows(tab)
    == ["H-02 Back: Wallet 1", "H-02 Front: Wallet 1", "H-03 Back: Wallet 2", "H-04 Back: Spare"]
}
