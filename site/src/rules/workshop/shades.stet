// The shade that's ordered for each style, and when an open bag may stay in another.
//
// `keeping_shade` has the position of each bag that wasn't in the ordered shade when a piece of it
// was spoiled, until it goes over to that shade or another is chosen. Only this file writes it, and
// plan.stet goes by it.
part of workshop

pub fn Workshop.ordered_shade(self, style_id: Int) -> Shade? { @order.shades.get(style_id) }

// The shade that a recorded bag's own order asks for.
pub fn Workshop.shade_ordered_for(self, record: Record) -> Shade? {
  if record.order == @order.number { return @ordered_shade(record.style.id) }
  (try @earlier_shades.get(record.order)).get(record.style.id)
}

// With none, the style's bags may be of any shade.
pub fn Workshop.set_shade(edit self, style_id: Int, shade: Shade?) {
  claim @ordered_shade(style_id) == shade
  claim every other: Int {
    other == style_id or @ordered_shade(other) == (old self).ordered_shade(other)
  }

  // It moves no piece, takes none off its hide, and changes no record or quantity.
  claim identical(self, Workshop {
    ..old self,
    order: Order { ..old @order, shades: @order.shades },
    keeping_shade: @keeping_shade,
  })

  if shade == @ordered_shade(style_id) { return }
  for position, record in @records {
    if @is_in_this_order(record, style_id) { @keeping_shade.swap_remove(position) }
  }

  match shade {
    some(it) => @order.shades[style_id] = it
    none => @order.shades.retain((other, _) => other != style_id)
  }
}

// Spoiling takes no laid piece out of a bag, so one that isn't in its ordered shade may stay so.
fn Workshop.let_stay_off_shade(edit self, position: Int) {
  (own, ordered) = (@records[position].bag().shade(), @shade_ordered_for(@records[position]))
  if own is not none and ordered is not none and own != ordered { @keeping_shade.add(position) }
}

// Once an open bag has gone over to its ordered shade, it doesn't go back.
fn Workshop.note_bags_in_their_ordered_shade(edit self, current: Plan) {
  for planned in current.bags {
    position = planned.position else continue
    if planned.bag.required == @shade_ordered_for(@records[position]) {
      @keeping_shade.swap_remove(position)
    }
  }
}
