import test_tabs { becomes_true, css }
import ./driving { open_with, tally }
import ./sample/hides
import ./sample/sample

with test_tabs

test "sixty bags are laid out on twenty hides, and cut" {
  set_time_limit(5m)
  var shop = sample.patterns_only()
  for _ in 0..5 {
    for hide in hides.all() { _ = shop.add_hide(hide) }
  }

  for style in copy shop.styles { shop.set_quantity(style.id, 20) }
  tab = open_with(shop)
  tab.click("Lay out the rest")
  expect becomes_true(10s, () => tab.is_visible("Laid 320 pieces. Every bag is complete."))
  tab.focus("Body, piece 1, accepted")
  tab.press("up")
  expect tab.count(css(".piece")) > 10
  tab.click("Undo")
  tab.click("Cut 60 bags")
  tab.click("Record as cut")
  expect tally(tab) == "60 cut · 0 complete · 0 to go"
}
