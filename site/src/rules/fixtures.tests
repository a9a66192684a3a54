// Plain hides and patterns, whose answers can be worked out by hand.
import time
import ../nesting/nesting { Nester }
import ./labels
import ./leather { Hide, Mark, MarkKind, Shade }
import ./outline { Mm, Outline, Point }
import ./pattern { Part, Piece, Pose, Style }
import ./plan
import ./workshop { Refusal, Workshop }

pub fn january(day: Int) -> time.Date { time.Date.of(2027, 1, day) else panic("that's a date") }

pub const today = january(8)

pub fn box(left: Mm, top: Mm, right: Mm, bottom: Mm) -> Outline {
  corners = [(left, top), (right, top), (right, bottom), (left, bottom)]
  Outline(corners.map(((x, y)) => Point { x, y }))
}

pub fn mark(kind: MarkKind, left: Mm, top: Mm, right: Mm, bottom: Mm) -> Mark {
  Mark { kind, area: box(left, top, right, bottom) }
}

// It's 2,000 by 1,000 mm, all of grade A, and gives from top to bottom.
pub fn plain_hide(shade: Shade = :tan, marks: List<Mark> = []) -> Hide {
  Hide {
    source: "Savar lot 1",
    shade,
    grade: :a,
    stretch: 90,
    outline: box(0, 0, 2000, 1000),
    marks,
  }
}

// Its face is 200 by 100 mm, and it's cut at 220 by 120.
pub const panel = Part {
  id: 1,
  name: "Panel",
  shape: :rectangle,
  length: 200,
  width: 100,
  margin: 10,
  grade: :a,
}

pub fn pose(x: Mm, y: Mm, angle: Int = 0) -> Pose { Pose { at: Point { x, y }, angle } }

pub const lining = Part { ..panel, id: 2, name: "Lining", grade: :c, is_visible: false }

pub const sleeve = Style {
  id: 3,
  name: "Sleeve",
  look: :pouch,
  parts: [Part { ..panel, count: 2 }, lining],
}

pub const wallet = Style {
  id: 4,
  name: "Wallet",
  look: :pouch,
  parts: [Part { ..panel, id: 7, name: "Front" }, Part { ..panel, id: 8, name: "Back" }],
}

// It has an order for two sleeves, and a tan hide and a black one, which are numbers 1 and 2.
pub fn small_workshop() -> Workshop {
  var shop = Workshop()
  _ = shop.add_hide(plain_hide())
  _ = shop.add_hide(Hide { ..plain_hide(shade: :black), source: "Jessore lot 2" })
  shop.save_style(sleeve)
  shop.set_quantity(sleeve.id, 2)
  shop.set_customer("Meghna Traders")
  shop
}

// Lays a whole sleeve along the row `y`, with its panels on hide 1 and its lining on hide 2.
pub fn lay_sleeve(edit shop: Workshop, y: Mm) {
  _ = shop.lay(Piece { part: sleeve.parts[0], hide: 1, pose: pose(200, y) })
  _ = shop.lay(Piece { part: sleeve.parts[0], hide: 1, pose: pose(500, y) })
  _ = shop.lay(Piece { part: lining, hide: 2, pose: pose(200, y) })
}

// Pieces 1 and 2 are panels on the tan hide, at (200, 200) and (500, 200), and 3 is the lining.
pub fn with_one_laid() -> Workshop {
  var shop = small_workshop()
  lay_sleeve(edit shop, 200)
  shop
}

// Pieces 4, 5 and 6 are the second sleeve's, along the row 400.
pub fn with_two_laid() -> Workshop {
  var shop = with_one_laid()
  lay_sleeve(edit shop, 400)
  shop
}

pub fn with_one_cut() -> Workshop {
  var shop = with_one_laid()
  shop.finish([plan.of(shop).bags[0]], today)
  shop
}

// Each accepted piece's bag, or "Spare", by the piece's number.
pub fn purposes(shop: Workshop) -> Map<Int, Text> { labels.purposes(shop, plan.of(shop)) }

// Makes an edit as the page does. A test that calls a method directly skips the notes of who each
// piece is kept for, which suits setting a workshop up, or trying one method by itself.
pub fn change<R: Owned>(
  edit shop: Workshop,
  make_change: pure fn(edit Workshop) -> R fails Refusal,
) -> ignorable R {
  before = plan.of(shop)
  (edited, (as_noted, answer)) = shop.edited(before, it => (plan.of(it), make_change(edit it)))
  expect as_noted == before
  if edited is some(next) { shop = next }
  answer
}

// What Lay out the rest makes of it.
pub fn laid_out(take shop: Workshop) -> Workshop {
  var nester = Nester(shop)
  while nester.step() {}
  change(edit shop, it => nester.lay_on(edit it))
  shop
}

// The page saved this before records had serials of their own, so don't write it afresh. Nine
// wallets were cut from hide 1, and the tenth from hide 2, which has no source. One more is laid
// there.
pub const ten_bags: Str = embed "golden/ten_bags.json"

// The page saved these when it could only cut whole bags, so don't write them afresh. They're the
// sample with all ten bags cut, as B-0001 and B-0004 to B-0012, and its CSV after the byte order
// mark.
pub const sample_cut: Str = embed "golden/sample_cut.json"
pub const sample_cut_csv: Str = embed "golden/sample_cut.csv"

// The page saved these before an order could ask for a shade, so don't write them afresh. They're a
// first visit after Lay out the rest and cutting H-01, and its CSV after the byte order mark.
pub const one_hide_cut: Str = embed "golden/one_hide_cut.json"
pub const one_hide_cut_csv: Str = embed "golden/one_hide_cut.csv"
