// How far the order has got, and the steps that take it further.
import locale
import time
import widgets/dialog
import widgets/toasts
import ../nesting/nesting { Nester }
import ../rules/bags { Bag }
import ../rules/labels
import ../rules/leather { Shade, hide_tag }
import ../rules/plan { Planned }
import ../rules/record { Cut, bag_tag, bag_tags }
import ./layout
import ./rack
import ./store

pub live complete = store.current.bags.filter(it => it.bag.is_complete())
pub live incomplete_count = store.current.bags.size - @complete.size

pub live cut_count = store.shop.records.count(
  record => record.order == store.shop.order.number and record.status is :finished
)

// The rest of the plan's bags are open ones from earlier orders.
pub live of_this_order = store.current.bags.filter(it => it.order == store.shop.order.number)

// The numbers of the pieces that lie where they can't be cut.
pub live refused =
  store.current.findings.keys().filter(id => not store.current.findings[id].is_empty())

// What each accepted piece is for, by its number: its bag's name, or that it's spare.
pub live purposes = labels.purposes(store.shop, store.current)

// The printed list for the hide that's on the table.
pub live listed = if rack.number is some(number) {
  labels.listed(store.shop, number, @purposes)
} else {
  []
}

var pointed_at: Bag? = none

// The pieces of the bag that's being pointed at. Its row may go without the pointer ever leaving.
pub live spotlit: List<Int> = if @pointed_at is some(bag)
    and store.current.bags.any(it => it.bag == bag) {
  bag.pieces.map(it => it.id)
} else {
  []
}

pub fn spotlight(bag: Bag?) { @pointed_at = bag }

pub fn hide_tags(bag: Bag) -> Text { bag.hides().map(hide_tag).join(", ") }

// How many bags the search has been through.
pub var searched = 0

// The search takes a moment for each bag, so it lets the page draw in between.
pub action lay_out_the_rest() {
  skip if running

  layout.select(none)
  before = copy store.shop
  var nester = Nester(before)
  @searched = 0
  while nester.step() {
    @searched += 1
    await sleep(1ms)
    if store.shop != before {
      toasts.show("The table changed during the search, so nothing was laid.", kind: :warning)
      return
    }
  }

  store.change(shop => nester.lay_on(edit shop))
  if @incomplete_count == 0 {
    laid = nester.laid.size.with_noun("piece", "pieces")
    toasts.show("Laid {laid}. Every bag is complete.", kind: :success)
  } else {
    left = incomplete_bags()
    toasts.show("No room was found for {left}. Add a hide, or move some pieces.", kind: :warning)
  }
}

// Counts them, and names each shade that's required, which is the leather to fetch.
fn incomplete_bags() -> Text {
  all = @incomplete_count.with_noun("bag", "bags")
  var counts = Map<Shade, Int>()
  for it in store.current.bags {
    if it.bag.required is some(shade) and not it.bag.is_complete() {
      counts.get_or_insert(shade, 0) += 1
    }
  }

  match counts.keys() {
    [] => all
    [shade] if counts[shade] == @incomplete_count => "{all} in {shade.title}"
    else => "{all} ({counts.map((shade, count) => "{count} in {shade.title}").join(", ")})"
  }
}

pub fn clear_hide(number: Int) { store.change(shop => shop.clear_hide(number)) }

pub action cut(bags: List<Planned>) {
  skip if running

  pieces = bags.sum(it => store.shop.laid_for(it).size).with_noun("piece", "pieces")
  question = if bags is [it] {
    "Record this {it.bag.style.name} as cut?"
  } else {
    "Record {bags.size} bags as cut?"
  }

  detail = "{pieces} will be fixed in place. Each bag has a number, and a record of its hides."
  if not await dialog.confirm(question, detail: detail, accept: "Record as cut") { return }

  date = today()
  if store.change(shop => shop.finish(bags, date)) is none { return }
  spotlight(none)
  layout.select(none)
  toasts.show("Recorded as {tags_of(bags.map(it => it.bag.pieces[0].id))}.", kind: :success)
}

// The pieces that Cut this hide would cut.
pub live to_cut = if rack.number is some(number) {
  store.shop.to_cut_from(number, store.current.bags).keys()
} else {
  []
}

pub action cut_hide(number: Int) {
  skip if running

  ids = copy @to_cut
  pieces = ids.size.with_noun("piece", "pieces")
  others = @listed.size - ids.size
  left = if others == 0 {
    ""
  } else {
    " {others.with_noun("refused or spare piece stays", "refused or spare pieces stay")} uncut."
  }

  question = "Record {hide_tag(number)} as cut?"
  detail = "{pieces} will be fixed in place, and each bag that has one will have a number.{left}"
  if not await store.confirm(question, detail, "Record as cut", is_destructive: false) { return }

  date = today()
  if store.change(shop => shop.cut_hide(number, date)) is none { return }
  layout.select(none)
  toasts.show("Recorded {pieces}, for {tags_of(ids)}.", kind: :success)
}

pub action spoil(cut: Cut) {
  skip if running

  (part, tag) = (cut.piece.part.name, tags_of([cut.id]))
  question = "Record this {part} of {tag} as spoiled?"
  detail = "It stays on record, and its leather stays used. {tag} will be open, and need another."
  if not await store.confirm(question, detail, "Record as spoiled") { return }

  (date, spare) = (today(), copy store.current.spare)
  if store.change(shop => shop.spoil(cut.id, date)) is none { return }

  // A bag that's now free to have the ordered shade may take several.
  taken = spare.filter(it => not store.current.spare.has(it))
  hides = Set.of(taken.map(it => it.piece.hide)).keys().sorted().map(hide_tag).join(", ")
  match taken.size {
    0 => toasts.show("{tag} needs another {part}.")
    1 => toasts.show("{tag} takes a spare piece, so print {hides} again.")
    else => toasts.show("{tag} takes {taken.size} spare pieces, so print {hides} again.")
  }
}

pub action give_up(position: Int) {
  skip if running

  question = "Give up {bag_tag(store.shop.records[position].serial)}?"
  detail = "Its cut pieces will be spoiled, and its uncut ones freed for other bags. It stays in Records, and no longer counts toward its order."
  if not await store.confirm(question, detail, "Give it up") { return }

  date = today()
  store.change(shop => shop.give_up(position, date))
}

// Names the bags that these pieces were cut for.
fn tags_of(ids: [Int]) -> Text {
  bag_tags(Set.of(ids.map(id => store.shop.records[store.shop.cut_for[id]].serial)))
}

fn today() -> time.Date {
  now = Clock.now()
  locale.local_date(now) else time.date(now)
}
