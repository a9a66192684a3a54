// Changes to the order and to the pattern book.
import ../rules/draft { StyleDraft }
import ../rules/leather { Shade }
import ../rules/pattern { Style }
import ../rules/workshop { Quantity }
import ./progress
import ./store

// The style whose form is open, as it began.
pub var editing: StyleDraft? = none

pub fn open_form(draft: StyleDraft) { @editing = draft }
pub fn close_form() { @editing = none }

pub fn set_customer(name: Text) { store.change(shop => shop.set_customer(name.trim())) }

pub fn set_quantity(style_id: Int, quantity: Quantity) {
  store.change(shop => shop.set_quantity(style_id, quantity))
}

pub fn set_shade(style_id: Int, shade: Shade?) {
  store.change(shop => shop.set_shade(style_id, shade))
}

// `opened` is the form as it began. Returns false if the cutter backs out.
pub fn save_style(draft: StyleDraft, opened: StyleDraft) -> Bool {
  if opened.id is not none and not store.shop.styles.any(style => StyleDraft.of(style) == opened) {
    question = "{opened.name} has changed in another tab. Save over it?"
    detail = "The patterns in this form will take the place of that tab's."
    if not await store.confirm(question, detail, "Save over it") { return false }
  }

  store.change(shop => shop.save_style(draft.style(shop)))
  true
}

pub action remove_style(style: Style) {
  skip if running

  detail = "Its open and finished bags stay. Any other uncut pieces of it come off the hides."
  if await store.confirm("Remove {style.name}?", detail, "Remove") {
    store.change(shop => shop.remove_style(style.id))
  }
}

pub action start_next_order() {
  skip if running

  unfinished = progress.of_this_order.size
  warning = if unfinished == 0 {
    ""
  } else {
    "This one still has {unfinished.with_noun("bag", "bags")} to cut. "
  }

  detail =
    "{warning}Uncut pieces come off the hides. The hides, patterns, records and open bags stay."
  if await store.confirm("Start the next order?", detail, "Start it", is_destructive: false) {
    store.change(shop => shop.start_next_order())
  }
}
