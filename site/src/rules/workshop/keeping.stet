// Who each uncut piece is kept for. Only this file writes `kept_for`, and sharing.stet goes by it.
//
// The bags are worked out afresh after each edit, and an open bag would take any piece that isn't
// kept for another, as if it were newly laid. That would make the printed sheets wrong, so every
// edit begins by noting the bags as they stand.
part of workshop

// The way that the page makes every edit. `current` is this workshop's plan. It returns the edited
// workshop, or none if the edit changed nothing, and the edit's own answer.
pub fn Workshop.edited<R: Owned>(
  self,
  current: Plan,
  make_change: pure fn(edit Workshop) -> R fails Refusal,
) -> (Workshop?, R) {
  var next = copy self
  next.note_the_plan(current)

  // The notes alone may make it differ from `self`, and they mustn't become a step of Undo.
  noted = copy next
  answer = make_change(edit next)
  (if next == noted { none } else { some(next) }, answer)
}

// Working the plan out again afterward gives the same bags.
fn Workshop.note_the_plan(edit self, current: Plan) {
  claim identical(self, Workshop { ..old self, kept_for: @kept_for, keeping_shade: @keeping_shade })

  @note_keepers(current)
  @note_bags_in_their_ordered_shade(current)
}

// A cut or a spoiled piece can open a bag, so each ends by noting the keepers again, from the plan
// `before` it. If a piece has changed bags even so, the whole step fails.
fn Workshop.leave_pieces_in_their_bags(edit self, before: Plan) {
  @note_keepers(before)
  if not plan.no_piece_changed_bag(before, self, plan.of(self)) {
    panic("no uncut piece leaves its bag")
  }
}

// Keeps these uncut pieces for an open bag, in place of those that it `had`.
pub fn Workshop.keep_for(edit self, position: Int, ids: [Int], had: [Int]) {
  for id in had { @kept_for.swap_remove(id) }
  for id in ids { @kept_for[id] = :open_bag(position) }
}

fn Workshop.keep_nothing_for(edit self, position: Int) {
  @kept_for.retain((_, keeper) => keeper != :open_bag(position))
}

// `current` is the workshop's plan, though some of its pieces may have been cut since.
fn Workshop.note_keepers(edit self, current: Plan) {
  var kept_for = Map<Int, Keeper>()
  refused = refused_and_kept(self, current)
  keep_shut_out_spares(edit kept_for, self, current)
  keep_refused_pieces(edit kept_for, refused, current)
  keep_bagged_pieces(edit kept_for, self, current)
  give_refused_pieces_to_opened_bags(edit kept_for, refused, self, current)
  @kept_for = kept_for
}

// A piece that's refused for now, as it would be once accepted, and who it's been kept for.
data Refused { piece: Accepted, keeper: Keeper }

fn refused_and_kept(shop: Workshop, current: Plan) -> List<Refused> {
  var refused = List<Refused>()
  for id, found in current.findings {
    if found.is_empty() { continue }
    keeper = shop.kept_for.get(id) else continue
    piece = shop.pieces[id]
    shade = shop.hides[piece.hide].shade
    refused.push(Refused { piece: Accepted { id, piece, shade }, keeper })
  }

  refused
}

// Any other spare piece is kept for no one.
fn keep_shut_out_spares(edit kept_for: Map<Int, Keeper>, shop: Workshop, current: Plan) {
  for it in current.spare {
    keeper = shop.kept_for.get(it.id) else continue
    if is_shut_out(it, keeper, current) { kept_for[it.id] = keeper }
  }
}

// If its open bag has done with one, the other open bags only get it once it's spare.
fn keep_refused_pieces(edit kept_for: Map<Int, Keeper>, refused: [Refused], current: Plan) {
  for Refused { piece, keeper } in refused {
    kept_for[piece.id] = if may_go_back(piece, keeper, current) { keeper } else { :new_bags }
  }
}

fn keep_bagged_pieces(edit kept_for: Map<Int, Keeper>, shop: Workshop, current: Plan) {
  for planned in current.bags {
    keeper = keeper_at(planned.position else opened_at(shop, planned))
    for it in planned.bag.pieces {
      if not shop.is_cut(it.id) { kept_for[it.id] = keeper }
    }
  }
}

// A bag that's just been opened takes with it the new bags' refused pieces that it's missing.
fn give_refused_pieces_to_opened_bags(
  edit kept_for: Map<Int, Keeper>,
  refused: [Refused],
  shop: Workshop,
  current: Plan,
) {
  var waiting = refused.filter(it => it.keeper is :new_bags).map(it => it.piece)
  for planned in current.bags {
    if waiting.is_empty() { return }
    position = opened_at(shop, planned) else continue
    (fuller, rest) = top_up(planned.bag, waiting)
    for it in fuller.pieces[planned.bag.pieces.size..] { kept_for[it.id] = :open_bag(position) }
    waiting = rest
  }
}

// The position of a new bag's record, if a piece has been cut for it since it was planned.
fn opened_at(shop: Workshop, planned: Planned) -> Int? {
  if planned.position is not none { return none }
  planned.bag.pieces.filter_map(it => shop.cut_for.get(it.id)).first()
}

fn keeper_at(position: Int?) -> Keeper {
  if position is some(it) { :open_bag(it) } else { :new_bags }
}

// Its keeper needs another shade for now. Should that be changed back, it's theirs again.
fn is_shut_out(it: Accepted, keeper: Keeper, current: Plan) -> Bool {
  it.piece.part.is_visible and current.bags.any(planned => {
    keeper_at(planned.position) == keeper
      and planned.bag.style.parts.has(it.piece.part)
      and planned.bag.required is some(shade)
      and shade != it.shade
  })
}

// Whether a refused piece may go back to its open bag once it's accepted. It mustn't turn that bag
// to another shade. It may push out a piece that's stood in for it, unless another open bag would
// then take that one.
fn may_go_back(it: Accepted, keeper: Keeper, current: Plan) -> Bool {
  :open_bag(position) = keeper else return false
  bag = current.bags.first_where(planned => planned.position == position)?.bag else return false
  if would_take(bag, it) or is_shut_out(it, keeper, current) { return true }
  if it.piece.part.is_visible and bag.shade() != it.shade { return false }
  not current.bags.any(other => other.position is not none and would_take(other.bag, it))
}

fn would_take(bag: Bag, it: Accepted) -> Bool { top_up(bag, [it]).1.is_empty() }
