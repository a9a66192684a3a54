import ../rules/fixtures {
  box, laid_out, lining, mark, panel, plain_hide, pose, sleeve, small_workshop, today,
  with_one_laid,
}
import ../rules/leather { Hide, MarkKind }
import ../rules/pattern { Stretch, Style }
import ../sample/sample

fn shades_of_complete_bags(shop: Workshop) -> List<Shade?> {
  plan.of(shop).bags.map(it => it.bag).filter(bag => bag.is_complete()).map(bag => bag.shade())
}

test "the sample order is laid out in full, with nothing refused or spare" {
  current = plan.of(laid_out(sample.not_begun()))
  expect current.bags.size == 10 and current.bags.all(it => it.bag.is_complete())
  expect current.findings.size == 4 * 6 + 3 * 6 + 3 * 4
  expect current.findings.all((_, found) => found.is_empty()) and current.spare.is_empty()
}

test "a piece goes on the poorest leather that will do" {
  var shop = small_workshop()
  shop.replace_hide(1, plain_hide(marks: [mark(:zone(:c), 1500, 0, 2000, 1000)]))
  expect spot_on(shop, 1, lining)?.at.x is some(x) and x > 1500
  expect spot_on(shop, 1, panel)?.at.x is some(x) and x < 500
}

test "a piece fits where only its margin can take the scars" {
  var shop = small_workshop()
  scars = [mark(:blemish, 0, 0, 230, 10), mark(:blemish, 0, 0, 10, 130)]
  shop.replace_hide(1, Hide { ..plain_hide(marks: scars), outline: box(0, 0, 220, 120) })
  expect spot_on(shop, 1, panel) == pose(110, 60)
  expect spot_on(shop, 1, Part { ..panel, length: 201 }) is none
}

test "half a bag isn't laid on a shade that has no room for the rest" {
  var shop = small_workshop()
  shop.replace_hide(1, Hide { ..plain_hide(), outline: box(0, 0, 700, 130) })
  shop.remove_hide(2)
  laid = laid_out(shop)
  expect shades_of_complete_bags(laid) == [some(Shade.tan)] and laid.pieces.size == 3
}

test "a bag that's been started is finished in its own shade" {
  var shop = small_workshop()
  shop.set_quantity(sleeve.id, 1)
  _ = shop.lay(Piece { part: sleeve.parts[0], hide: 2, pose: pose(900, 500) })
  laid = laid_out(shop)
  expect shades_of_complete_bags(laid) == [some(Shade.black)] and laid.pieces.size == 3
}

test "two styles' parts that have one id each get a place of their own" {
  var shop = small_workshop()
  shop.save_style(Style { ..sleeve, parts: [Part { ..lining, length: 2000, width: 2000 }] })
  shop.save_style(Style { ..sleeve, id: 4, parts: [lining] })
  shop.set_quantity(4, 1)
  expect laid_out(shop).pieces.values().map(piece => piece.part) == [lining]
}

test "with no hides, nothing is laid" {
  var shop = sample.patterns_only()
  shop.set_quantity(1, 2)
  expect laid_out(shop).pieces.is_empty()
}

// One sleeve is open, with just its black lining cut. Both its panels are laid on the tan hide.
fn with_the_lining_cut() -> Workshop {
  var shop = with_one_laid()
  shop.cut_hide(2, today)
  shop
}

// Leaves room for so many panels along the row 200, from x = 90.
fn narrow_the_tan_hide(edit shop: Workshop, panels: Int) {
  shop.replace_hide(1, Hide { ..plain_hide(), outline: box(85, 135, 95 + 224 * panels, 265) })
}

fn sizes(shop: Workshop) -> List<Int> { plan.of(shop).bags.map(it => it.bag.pieces.size) }

test "an open bag is served before a new one" {
  var shop = with_the_lining_cut()
  shop.clear_hide(1)
  shop.remove_hide(2)
  narrow_the_tan_hide(edit shop, 3)
  expect sizes(laid_out(shop)) == [3, 0]
}

test "an open bag in Any is served before a new one that's ordered in a shade" {
  var shop = with_the_lining_cut()
  shop.start_next_order()
  shop.set_quantity(sleeve.id, 1)
  shop.set_shade(sleeve.id, :tan)
  shop.remove_hide(2)
  narrow_the_tan_hide(edit shop, 3)
  expect sizes(laid_out(shop)) == [3, 0]
}

test "an open bag gets what fits, even if that isn't all that it lacks" {
  var shop = with_the_lining_cut()
  shop.clear_hide(1)
  shop.remove_hide(2)
  narrow_the_tan_hide(edit shop, 1)
  expect sizes(laid_out(shop)) == [2, 0]
}

test "an open bag changes shade for want of room, but not once a visible piece is cut" {
  var shop = with_the_lining_cut()
  shop.set_quantity(sleeve.id, 1)
  shop.lift([2])
  narrow_the_tan_hide(edit shop, 1)
  expect shades_of_complete_bags(laid_out(shop)) == [some(Shade.black)]
  shop.cut_hide(1, today)
  expect laid_out(shop).pieces == shop.pieces
}

type Across = Int where 0 <= it <= 700
type Down = Int where 0 <= it <= 500

fn refused_in(shop: Workshop) -> List<Int> {
  findings = plan.of(shop).findings
  findings.keys().filter(id => not findings[id].is_empty())
}

test "whatever is on the hides, no piece is moved or refused, and none is wasted" (
  marks: [(MarkKind, Across, Down); 4],
  by_hand: [(Bool, Across, Down); 3],
  stretch: Stretch,
) {
  set_time_limit(120s)
  var shop = small_workshop()
  shop.save_style(Style { ..sleeve, parts: [Part { ..sleeve.parts[0], stretch }, lining] })
  marked = plain_hide(marks: marks.map(((kind, x, y)) => mark(kind, x, y, x + 90, y + 60)))
  shop.replace_hide(1, Hide { ..marked, outline: box(0, 0, 700, 500) })
  shop.replace_hide(2, Hide { ..plain_hide(shade: :black), outline: box(0, 0, 500, 300) })
  for (is_tan, x, y) in by_hand {
    _ = shop.lay(Piece {
      part: shop.styles[0].parts[0],
      hide: if is_tan { 1 } else { 2 },
      pose: pose(x, y),
    })
  }

  after = laid_out(shop)
  expect refused_in(after) == refused_in(shop)
  expect shop.pieces.all((id, piece) => after.pieces[id] == piece)
  bagged = plan.of(after).bags.filter(it => it.bag.is_complete()).sum(it => it.bag.pieces.size)
  expect bagged >= after.pieces.size - shop.pieces.size
}

type Asked = any_shade | tan | black
type Few = Int where 0 <= it <= 3
type Room = Int where 230 <= it <= 1200

// The pieces of the styles with these ids, in the order that they were laid in.
fn laid_for(shop: Workshop, ids: [Int]) -> List<Piece> {
  shop.pieces.values().filter(it => ids.has(it.part.id / 10))
}

test "styles in a shade are laid in the page's order, and as if none in Any were ordered" (
  orders: [(Asked, Few); 4],
  room: (Room, Room),
) {
  set_time_limit(120s)
  var shop = small_workshop(), in_a_shade = List<Int>(), in_any = List<Int>()
  shop.remove_style(sleeve.id)
  shop.replace_hide(1, Hide { ..plain_hide(), outline: box(0, 0, room.0, 260) })
  shop.replace_hide(2, Hide { ..plain_hide(shade: :black), outline: box(0, 0, room.1, 260) })
  for id, (asked, quantity) in orders {
    parts = [Part { ..panel, id: 10 * id }, Part { ..lining, id: 10 * id + 1 }]
    shop.save_style(Style { ..sleeve, id, name: "Style {id}", parts })
    shop.set_quantity(id, quantity)
    shop.set_shade(id, Shade.from_name(asked.name))
    if asked is :any_shade { in_any.push(id) } else { in_a_shade.push(id) }
  }

  var alone = copy shop
  for id in in_any { alone.set_quantity(id, 0) }
  after = laid_out(shop)
  expect laid_for(after, in_a_shade) == laid_out(alone).pieces.values()
  expect after.pieces.values() == (in_a_shade + in_any).flat_map(id => laid_for(after, [id]))
}
