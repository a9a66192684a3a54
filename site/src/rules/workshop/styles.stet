// The styles, and what a change of pattern does to the pieces that are laid.
part of workshop

// Adds a style, or replaces the one with its id. Pieces that aren't cut yet follow their patterns,
// unless they're for an open bag.
pub fn Workshop.save_style(edit self, style: Style) {
  claim identical(@order, old @order)

  staying = @laid_for_open_bags()
  match @styles.find_where(other => other.id == style.id) {
    some(position) => @styles[position] = style
    none => @styles.push(style)
  }

  @follow_patterns(style.parts, staying)
}

pub fn Workshop.remove_style(edit self, id: Int) {
  staying = @laid_for_open_bags()
  @styles.retain(style => style.id != id)
  @order.quantities.retain((other, _) => other != id)

  // Its bags on record keep their shade. If there are none, a new style may be given this id.
  if not @records.any(record => @is_in_this_order(record, id)) {
    @order.shades.retain((other, _) => other != id)
  }

  @follow_patterns([], staying)
}

// The pieces that are in open bags, and any others of a pattern that only an open bag still has.
fn Workshop.laid_for_open_bags(self) -> Set<Int> {
  var ids = Set<Int>(), own_parts = Set<Part>()
  if not @records.any(record => record.status is :open) { return ids }
  for planned in plan.of(self).bags {
    if planned.position is none { continue }
    for it in planned.bag.pieces { ids.add(it.id) }
    for part in planned.bag.style.parts {
      if not @styles.any(style => style.parts.has(part)) { own_parts.add(part) }
    }
  }

  for id, piece in @pieces {
    if own_parts.has(piece.part) { ids.add(id) }
  }

  ids
}

// Two tabs can give parts of two styles one id, so an id is only looked for among the `changed`.
fn Workshop.follow_patterns(edit self, changed: [Part], staying: Set<Int>) {
  parts = @styles.flat_map(style => style.parts)
  for id in @pieces.keys() {
    invariant @records == old @records

    piece = @pieces.get(id) else continue
    if @is_cut(id) or staying.has(id) or parts.has(piece.part) { continue }
    match changed.first_where(part => part.id == piece.part.id) {
      some(part) => @pieces[id] = Piece { ..piece, part }
      none => @lift([id])
    }
  }
}
