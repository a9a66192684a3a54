// How far the order has got, and the steps that take it further.
import locale
import time
import widgets/dialog
import widgets/toasts
import ../nesting/nesting { Nester }
import ../rules/bags { Bag }
import ../rules/labels
import ../rules/leather { hide_tag }
import ../rules/plan { Planned }
import ../rules/record { bag_tag }
import ./layout
import ./rack
import ./store

pub live complete = store.current.bags.filter(it => it.bag.is_complete())
pub live incomplete_count = store.current.bags.size - @complete.size
pub live cut_count = store.shop.records.count(record => record.order == store.shop.order.number)

// The numbers of the pieces that lie where they can't be cut.
pub live refused =
  store.current.findings.keys().filter(id => not store.current.findings[id].is_empty())

// What each accepted piece is for, by its number: its bag's name, or that it's spare.
pub live purposes = labels.purposes(store.shop, store.current)

// The printed list for the hide that's on the table.
pub live listed = if rack.number is some(number) {
  labels.listed(store.shop, number, @purposes)
} else {
  []
}

var pointed_at: Bag? = none

// The pieces of the bag that's being pointed at. Its row may go without the pointer ever leaving.
pub live spotlit: List<Int> = if @pointed_at is some(bag)
    and store.current.bags.any(it => it.bag == bag) {
  bag.pieces.map(it => it.id)
} else {
  []
}

pub fn spotlight(bag: Bag?) { @pointed_at = bag }

pub fn hide_tags(bag: Bag) -> Text { bag.hides().map(hide_tag).join(", ") }

// How many bags the search has been through.
pub var searched = 0

// The search takes a moment for each bag, so it lets the page draw in between.
pub action lay_out_the_rest() {
  skip if running

  layout.select(none)
  before = copy store.shop
  var nester = Nester(before)
  @searched = 0
  while nester.step() {
    @searched += 1
    await sleep(1ms)
    if store.shop != before {
      toasts.show("The table changed during the search, so nothing was laid.", kind: :warning)
      return
    }
  }

  store.change(shop => nester.lay_on(edit shop))
  if @incomplete_count == 0 {
    laid = nester.laid.size.with_noun("piece", "pieces")
    toasts.show("Laid {laid}. Every bag is complete.", kind: :success)
  } else {
    left = @incomplete_count.with_noun("bag", "bags")
    toasts.show("No room was found for {left}. Add a hide, or move some pieces.", kind: :warning)
  }
}

pub fn clear_hide(number: Int) { store.change(shop => shop.clear_hide(number)) }

pub action cut(bags: List<Planned>) {
  skip if running

  pieces = bags.sum(it => store.shop.laid_for(it).size).with_noun("piece", "pieces")
  question = if bags is [it] {
    "Record this {it.bag.style.name} as cut?"
  } else {
    "Record {bags.size} bags as cut?"
  }

  detail = "{pieces} will be fixed in place. Each bag gets a number, and a record of its hides."
  if not await dialog.confirm(question, detail: detail, accept: "Record as cut") { return }

  now = Clock.now()
  today = locale.local_date(now) else time.date(now)
  if store.change(shop => shop.finish(bags, today)) is none { return }
  spotlight(none)
  last = store.shop.highest_serial
  serials = if bags.size == 1 {
    bag_tag(last)
  } else {
    "{bag_tag(last + 1 - bags.size)} to {bag_tag(last)}"
  }

  toasts.show("Recorded as {serials}.", kind: :success)
}
