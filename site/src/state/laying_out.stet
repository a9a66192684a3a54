// Lay out the rest, and the notice that says how far it got.
import widgets/toasts
import ../nesting/nesting { Nester }
import ../rules/leather { Shade }
import ./layout
import ./progress
import ./store

// How many bags the search has been through.
pub var searched = 0

// The search takes a moment for each bag, so it lets the page draw in between.
pub action lay_out_the_rest() {
  skip if running

  layout.select(none)
  before = copy store.shop
  var nester = Nester(before)
  @searched = 0
  while nester.step() {
    @searched += 1
    await sleep(1ms)
    if store.shop != before {
      toasts.show("The table changed during the search, so nothing was laid.", kind: :warning)
      return
    }
  }

  store.change(shop => nester.lay_on(edit shop))
  if progress.incomplete_count == 0 {
    laid = nester.laid.size.with_noun("piece", "pieces")
    toasts.show("Laid {laid}. Every bag is complete.", kind: :success)
  } else {
    left = incomplete_bags()
    toasts.show("No room was found for {left}. Add a hide, or move some pieces.", kind: :warning)
  }
}

// Counts them, and names each shade that's required, which is the leather to fetch.
fn incomplete_bags() -> Text {
  all = progress.incomplete_count.with_noun("bag", "bags")
  var counts = Map<Shade, Int>()
  for it in store.current.bags {
    if it.bag.required is some(shade) and not it.bag.is_complete() {
      counts.get_or_insert(shade, 0) += 1
    }
  }

  match counts.keys() {
    [] => all
    [shade] if counts[shade] == progress.incomplete_count => "{all} in {shade.title}"
    else => "{all} ({counts.map((shade, count) => "{count} in {shade.title}").join(", ")})"
  }
}
