// Changes to the order and to the pattern book.
import widgets/dialog
import ../rules/draft { StyleDraft }
import ../rules/pattern { Style }
import ../rules/workshop { Quantity }
import ./store

pub fn set_customer(name: Text) { store.change(shop => shop.set_customer(name.trim())) }

pub fn set_quantity(style_id: Int, quantity: Quantity) {
  store.change(shop => shop.set_quantity(style_id, quantity))
}

pub fn save_style(draft: StyleDraft) { store.change(shop => shop.save_style(draft.style(shop))) }

pub action remove_style(style: Style) {
  skip if running

  detail = "Its uncut pieces come off the hides. Bags that have been cut stay on record."
  if await dialog.confirm(
    "Remove {style.name}?",
    detail: detail,
    accept: "Remove",
    is_destructive: true,
  ) {
    store.change(shop => shop.remove_style(style.id))
  }
}

pub action start_next_order() {
  skip if running

  unfinished = store.current.bags.size
  warning = if unfinished == 0 {
    ""
  } else {
    "This one still has {unfinished.with_noun("bag", "bags")} to cut. "
  }

  detail = "{warning}Uncut pieces come off the hides. The hides, patterns and records stay."
  if await dialog.confirm("Start the next order?", detail: detail, accept: "Start it") {
    store.change(shop => shop.start_next_order())
  }
}
