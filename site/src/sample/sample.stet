// The workshop that a first visit shows.
import ../rules/workshop { Workshop }
import ./hides
import ./styles { pouch, satchel, tote }

// It has the sample's patterns, and nothing else.
pub fn patterns_only() -> Workshop {
  var shop = Workshop()
  for style in [tote, satchel, pouch] { shop.save_style(style) }
  shop
}

pub fn workshop() -> Workshop {
  var shop = patterns_only()
  shop.set_customer("Gulshan Leather House")
  shop.set_quantity(tote.id, 3)
  shop.set_quantity(satchel.id, 2)
  shop.set_quantity(pouch.id, 2)
  for hide in hides.all() { _ = shop.add_hide(hide) }
  shop
}
