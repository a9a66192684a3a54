// Puts what's done at the bench on record: a cut, a spoiled piece, or a bag that's given up.
import locale
import time
import widgets/dialog
import widgets/toasts
import ../rules/leather { hide_tag }
import ../rules/plan { Planned }
import ../rules/record { Cut, bag_tag, bag_tags }
import ./layout
import ./printed_list
import ./rack
import ./spotlight
import ./store

// The question is about just these bags, and `finish` refuses any that's no longer as it was. So a
// yes still counts after another tab's change, and this doesn't need `store.confirm`.
pub action cut_bags(bags: List<Planned>) {
  skip if running

  pieces = bags.sum(it => store.shop.laid_for(it).size).with_noun("piece", "pieces")
  question = if bags is [it] {
    "Record this {it.bag.style.name} as cut?"
  } else {
    "Record {bags.size} bags as cut?"
  }

  detail = "{pieces} will be fixed in place. Each bag has a number, and a record of its hides."
  if not await dialog.confirm(question, detail: detail, accept: "Record as cut") { return }

  date = today()
  if store.change(shop => shop.finish(bags, date)) is none { return }
  spotlight.point_at(none)
  layout.select(none)
  toasts.show("Recorded as {tags_of(bags.map(it => it.bag.pieces[0].id))}.", kind: :success)
}

// The pieces that Cut this hide would cut.
pub live to_cut = if rack.number is some(number) {
  store.shop.to_cut_from(number, store.current.bags).keys()
} else {
  []
}

// This cuts whatever is in a bag once it's answered, which another tab's change could make other
// pieces than were asked about. So it asks by `store.confirm`, which then does nothing.
pub action cut_hide(number: Int) {
  skip if running

  ids = copy @to_cut
  pieces = ids.size.with_noun("piece", "pieces")
  others = printed_list.rows.size - ids.size
  left = if others == 0 {
    ""
  } else {
    " {others.with_noun("refused or spare piece stays", "refused or spare pieces stay")} uncut."
  }

  question = "Record {hide_tag(number)} as cut?"
  detail = "{pieces} will be fixed in place, and each bag that has one will have a number.{left}"
  if not await store.confirm(question, detail, "Record as cut", is_destructive: false) { return }

  date = today()
  if store.change(shop => shop.cut_hide(number, date)) is none { return }
  layout.select(none)
  toasts.show("Recorded {pieces}, for {tags_of(ids)}.", kind: :success)
}

pub action spoil(cut: Cut) {
  skip if running

  (part, tag) = (cut.piece.part.name, tags_of([cut.id]))
  question = "Record this {part} of {tag} as spoiled?"
  detail = "It stays on record, and its leather stays used. {tag} will be open, and need another."
  if not await store.confirm(question, detail, "Record as spoiled") { return }

  (date, spare) = (today(), copy store.current.spare)
  if store.change(shop => shop.spoil(cut.id, date)) is none { return }

  // A bag that's now free to have the ordered shade may take several.
  taken = spare.filter(it => not store.current.spare.has(it))
  hides = Set.of(taken.map(it => it.piece.hide)).keys().sorted().map(hide_tag).join(", ")
  match taken.size {
    0 => toasts.show("{tag} needs another {part}.")
    1 => toasts.show("{tag} takes a spare piece, so print {hides} again.")
    else => toasts.show("{tag} takes {taken.size} spare pieces, so print {hides} again.")
  }
}

pub action give_up(position: Int) {
  skip if running

  question = "Give up {bag_tag(store.shop.records[position].serial)}?"
  detail = "Its cut pieces will be spoiled, and its uncut ones freed for other bags. It stays in Records, and no longer counts toward its order."
  if not await store.confirm(question, detail, "Give it up") { return }

  date = today()
  store.change(shop => shop.give_up(position, date))
}

// Names the bags that these pieces were cut for.
fn tags_of(ids: [Int]) -> Text {
  bag_tags(Set.of(ids.map(id => store.shop.records[store.shop.cut_for[id]].serial)))
}

fn today() -> time.Date {
  now = Clock.now()
  locale.local_date(now) else time.date(now)
}
