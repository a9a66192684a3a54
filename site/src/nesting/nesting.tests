import ../rules/fixtures { box, lining, mark, panel, plain_hide, pose, sleeve, small_workshop }
import ../rules/leather { Hide }
import ../sample/sample

fn nested(take shop: Workshop) -> Workshop {
  var nester = Nester(shop)
  while nester.complete_a_bag() {}
  for piece in nester.laid { _ = shop.lay(piece) }
  shop
}

fn shades_of_complete_bags(shop: Workshop) -> List<Shade?> {
  plan.of(shop).bags.filter(bag => bag.is_complete()).map(bag => bag.shade())
}

test "the sample order is laid out in full, with nothing refused or spare" {
  current = plan.of(nested(sample.not_begun()))
  expect current.bags.size == 10 and current.bags.all(bag => bag.is_complete())
  expect current.findings.size == 4 * 6 + 3 * 6 + 3 * 4
  expect current.findings.all((_, found) => found.is_empty()) and current.spare.is_empty()
}

test "a piece goes on the poorest leather that will do" {
  var shop = small_workshop()
  shop.replace_hide(1, plain_hide(marks: [mark(:zone(:c), 1500, 0, 2000, 1000)]))
  expect spot_on(shop, 1, lining)?.at.x is some(x) and x > 1500
  expect spot_on(shop, 1, panel)?.at.x is some(x) and x < 500
}

test "a piece fits where only its margin can take the scars" {
  var shop = small_workshop()
  scars = [mark(:blemish, 0, 0, 230, 10), mark(:blemish, 0, 0, 10, 130)]
  shop.replace_hide(1, Hide { ..plain_hide(marks: scars), outline: box(0, 0, 220, 120) })
  expect spot_on(shop, 1, panel) == pose(110, 60)
  expect spot_on(shop, 1, Part { ..panel, length: 201 }) is none
}

test "half a bag isn't laid on a shade that has no room for the rest" {
  var shop = small_workshop()
  shop.replace_hide(1, Hide { ..plain_hide(), outline: box(0, 0, 700, 130) })
  shop.remove_hide(2)
  laid = nested(shop)
  expect shades_of_complete_bags(laid) == [some(Shade.tan)] and laid.pieces.size == 3
}

test "a bag that's been started is finished in its own shade" {
  var shop = small_workshop()
  shop.set_quantity(sleeve.id, 1)
  _ = shop.lay(Piece { part: sleeve.parts[0], hide: 2, pose: pose(900, 500) })
  laid = nested(shop)
  expect shades_of_complete_bags(laid) == [some(Shade.black)] and laid.pieces.size == 3
}

test "with no hides, nothing is laid" {
  var shop = sample.patterns_only()
  shop.set_quantity(1, 2)
  expect nested(shop).pieces.is_empty()
}
