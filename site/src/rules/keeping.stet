// Notes who each uncut piece is kept for. The bags are worked out afresh after each change, and an
// open bag would take any piece that isn't kept for another, as if it were newly laid.
import ./bags { Accepted, Bag, top_up }
import ./plan { Plan }
import ./sharing { Keeper }
import ./workshop { Workshop }

// `current` is the workshop's plan, though some of its pieces may have been cut since.
pub fn keepers(shop: Workshop, current: Plan) -> Map<Int, Keeper> {
  var kept_for = Map<Int, Keeper>(), refused_of_new_bags = List<Accepted>()
  for it in current.spare {
    keeper = shop.kept_for.get(it.id) else continue
    if is_shut_out(it, keeper, current) { kept_for[it.id] = keeper }
  }

  for id, found in current.findings {
    if found.is_empty() { continue }
    keeper = shop.kept_for.get(id) else continue
    piece = shop.pieces[id]
    it = Accepted { id, piece, shade: shop.hides[piece.hide].shade }
    if keeper is :new_bags { refused_of_new_bags.push(it) }

    // If its open bag has done with it, the other open ones only get it once it's spare.
    kept_for[id] = if may_go_back(it, keeper, current) { keeper } else { :new_bags }
  }

  for planned in current.bags {
    pieces = planned.bag.pieces
    position = planned.position else pieces.filter_map(it => shop.cut_for.get(it.id)).first()
    for it in pieces {
      if not shop.is_cut(it.id) { kept_for[it.id] = keeper_at(position) }
    }

    // A bag that's just been opened takes with it the refused pieces that it's missing.
    if position == planned.position { continue }
    (fuller, rest) = top_up(planned.bag, refused_of_new_bags)
    for it in fuller.pieces[pieces.size..] { kept_for[it.id] = keeper_at(position) }
    refused_of_new_bags = rest
  }

  kept_for
}

fn keeper_at(position: Int?) -> Keeper {
  if position is some(it) { :open_bag(it) } else { :new_bags }
}

// Its keeper needs another shade for now. Should that be changed back, it's theirs again.
fn is_shut_out(it: Accepted, keeper: Keeper, current: Plan) -> Bool {
  it.piece.part.is_visible and current.bags.any(planned => {
    keeper_at(planned.position) == keeper
      and planned.bag.style.parts.has(it.piece.part)
      and planned.bag.required is some(shade)
      and shade != it.shade
  })
}

// Whether a refused piece may go back to its open bag once it's accepted. It mustn't turn that bag
// to another shade. It may push out a piece that's stood in for it, unless another open bag would
// then take that one.
fn may_go_back(it: Accepted, keeper: Keeper, current: Plan) -> Bool {
  :open_bag(position) = keeper else return false
  bag = current.bags.first_where(planned => planned.position == position)?.bag else return false
  if would_take(bag, it) or is_shut_out(it, keeper, current) { return true }
  if it.piece.part.is_visible and bag.shade() != it.shade { return false }
  not current.bags.any(other => other.position is not none and would_take(other.bag, it))
}

fn would_take(bag: Bag, it: Accepted) -> Bool { top_up(bag, [it]).1.is_empty() }
