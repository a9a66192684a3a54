// The workshop that a first visit shows.
import time
import ../rules/outline { Point }
import ../rules/pattern { Piece, Pose, Style }
import ../rules/plan
import ../rules/workshop { Workshop }
import ./hides
import ./styles { pouch, satchel, tote }

// It has the sample's patterns, and nothing else.
pub fn patterns_only() -> Workshop {
  var shop = Workshop()
  for style in [tote, satchel, pouch] { shop.save_style(style) }
  shop
}

// It has the hides and an order, with nothing laid yet.
pub fn not_begun() -> Workshop {
  var shop = patterns_only()
  shop.set_customer("Gulshan Leather House")
  shop.set_quantity(tote.id, 4)
  shop.set_quantity(satchel.id, 3)
  shop.set_quantity(pouch.id, 3)
  for hide in hides.all() { _ = shop.add_hide(hide) }
  shop
}

// One pouch is cut and one tote is complete. Another has been started, and a satchel's flap lies
// on a scar, so that each state of a piece is there to see.
pub const first_visit = under_way() catch _ { panic("the sample keeps the rules") }

fn under_way() -> Workshop {
  var shop = not_begun()
  lay(edit shop, pouch, 4, [
    (0, 1420, 1030, 0), (0, 1420, 1170, 0), (1, 1470, 945, 0), (2, 1200, 1100, 90),
  ])
  date = time.Date.of(2027, 1, 7) else panic("that's a date")
  shop.finish(plan.of(shop).bags.filter(it => it.bag.is_complete()), date)

  lay(edit shop, tote, 1, [
    (0, 1359, 925, 0), (0, 1734, 910, 180), (1, 896, 975, 90), (3, 715, 985, 90),
  ])
  lay(edit shop, tote, 1, [(2, 1181, 685, 0), (2, 1186, 720, 0), (0, 1959, 1240, 0)])
  lay(edit shop, satchel, 1, [(0, 1585, 1250, 0)])
  shop
}

// Each row has a part's position in the style, and then x, y and the angle.
fn lay(edit shop: Workshop, style: Style, hide: Int, rows: [(Int, Int, Int, Int)]) {
  for (part, x, y, angle) in rows {
    _ = shop.lay(Piece { part: style.parts[part], hide, pose: Pose { at: Point { x, y }, angle } })
  }
}
