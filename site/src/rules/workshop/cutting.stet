// Cutting bags and hides, which puts their pieces on record. cutting_spec.stet has the terms that
// these claims use.
part of workshop

// Cuts what remains of some of the plan's complete bags.
pub fn Workshop.finish(edit self, bags: [Planned], date: time.Date) {
  claim if fails { identical(self, old self) }
  claim is_after_a_cut(self, old self, date)

  // Each of them is then on record as finished, and no other piece is cut.
  claim if succeeds {
    every it in bags { has_finished(self, it.bag) }
  }

  claim every id, _ in @cut_for {
    (old self).is_cut(id) or any it in bags { holds(it.bag, id) }
  }

  // It refuses no bags that the plan has completed, and leaves each uncut piece in its bag.
  claim if plan.of(old self) returns before { succeeds == are_ready_to_cut(bags, before.bags) }
  claim if succeeds { sheets_stay_true(old self, self) }

  before = plan.of(self)
  if not are_ready_to_cut(bags, before.bags) { fail Refusal.not_complete }
  ids = @uncut_in(bags)
  prove every it in bags { is_cut_whole(self, it.bag, ids) }
  proof a_plan_can_be_cut(self, before.bags, ids)
  @cut(before, ids, date)
}

fn are_ready_to_cut(bags: [Planned], planned: [Planned]) -> Bool {
  claim result == every it in bags {
    planned.has(it)
      and is_whole(it.bag.style, it.bag.pieces)
      and bags.count(other => other == it) == 1
  }

  bags.all(it => planned.has(it) and it.bag.is_complete() and bags.count(other => other == it) == 1)
}

// Cuts each of the hide's pieces that's in a bag, complete or not.
pub fn Workshop.cut_hide(edit self, hide: Int, date: time.Date) {
  claim is_after_a_cut(self, old self, date) and sheets_stay_true(old self, self)
  claim if plan.of(old self) returns before {
    every id, piece in @pieces {
      @is_cut(id)
        == ((old self).is_cut(id)
          or (piece.hide == hide and any it in before.bags { holds(it.bag, id) }))
    }
  }

  before = plan.of(self)
  ids = @to_cut_from(hide, before.bags)
  proof a_plan_can_be_cut(self, before.bags, ids)
  @cut(before, ids, date)
}

// The bag's pieces that are still to be cut.
pub fn Workshop.laid_for(self, planned: Planned) -> List<Accepted> {
  planned.bag.pieces.filter(it => not @is_cut(it.id))
}

// The numbers of the hide's uncut pieces that are in one of these bags.
pub fn Workshop.to_cut_from(self, hide: Int, bags: [Planned]) -> Set<Int> {
  claim every id: Int {
    result.has(id)
      == (not @is_cut(id)
        and @pieces.get(id)?.hide == hide
        and any it in bags { holds(it.bag, id) })
  }

  var ids = @uncut_in(bags)
  ids.retain(id => @pieces.get(id)?.hide == hide)
  ids
}

fn Workshop.uncut_in(self, bags: [Planned]) -> Set<Int> {
  claim every id: Int {
    result.has(id) == (not @is_cut(id) and any it in bags { holds(it.bag, id) })
  }

  var ids = Set<Int>()
  for planned in bags {
    spec earlier = ids
    for next, it in planned.bag.pieces {
      invariant every id: Int {
        ids.has(id)
          == (earlier.has(id)
            or (not @is_cut(id) and any done in planned.bag.pieces[..next] { done.id == id }))
      }

      if not @is_cut(it.id) { ids.add(it.id) }
    }
  }

  ids
}

fn Workshop.cut(edit self, before: Plan, ids: Set<Int>, date: time.Date) {
  proved require can_all_be_cut(self, before.bags, ids)
  claim is_after_a_cut(self, old self, date) and identical(@pieces, old @pieces)
  claim has_cut(self, old self, before.bags, ids)
  claim every it in before.bags {
    not is_cut_whole(old self, it.bag, ids) or has_finished(self, it.bag)
  }

  claim if plan.of(self) returns after { plan.no_piece_changed_bag(before, self, after) }

  for at, planned in before.bags {
    invariant every i in at..before.bags.size { can_be_cut(self, before.bags[i], ids) }
    invariant is_after_a_cut(self, old self, date)
    invariant has_cut(self, old self, before.bags[..at], ids)

    @cut_from(planned, ids, date)
  }

  @leave_pieces_in_their_bags(before)
}

fn Workshop.cut_from(edit self, planned: Planned, ids: Set<Int>, date: time.Date) {
  proved require can_be_cut(self, planned, ids)
  claim identical(@pieces, old @pieces)
    and identical(@hides, old @hides)
    and identical(@order, old @order)
  claim every id: Int {
    @is_cut(id) == ((old self).is_cut(id) or (ids.has(id) and holds(planned.bag, id)))
  }

  claim every position, record in old @records {
    position == planned.position or @records[position] == record
  }

  claim has_the_next_serials(self, old self)
  claim every position, record in @records {
    every cut in record.cuts {
      has_on_record(old self, position, cut)
        or (cut.date == date
          and not cut.is_spoiled()
          and ids.has(cut.id)
          and planned.bag.pieces.has(cut.accepted()))
    }
  }

  claim not is_cut_whole(old self, planned.bag, ids) or has_finished(self, planned.bag)

  bag = planned.bag.only(ids)
  proof only_those(planned.bag.pieces, ids)
  if bag.pieces.is_empty() { return }
  match planned.position {
    some(position) => {
      prove every it in unspoiled(@records[position].cuts) {
        @is_cut(it.id) and planned.bag.pieces.has(it)
      }

      proof fit_with_those_cut(planned.bag, unspoiled(@records[position].cuts), ids)
      @add_to_record(position, bag, date)
    }
    none => @begin_record(bag, planned.number, date)
  }
}

fn Workshop.is_on_the_table(self, bag: Bag) -> Bool {
  bag.pieces.all(it => {
    not @is_cut(it.id)
      and @pieces.get(it.id) == it.piece
      and @hides.get(it.piece.hide)?.shade == it.shade
  })
}

fn Workshop.begin_record(edit self, bag: Bag, number: Int, date: time.Date) {
  proved require not bag.pieces.is_empty() and lists_each_once(bag) and @is_on_the_table(bag)
  claim has_only_cut(self, old self, bag) and has_the_next_serials(self, old self)
  claim @records.size == old @records.size + 1 and (old @records).is_prefix_of(@records)
  claim @records.last() is some(record)
    and record.is_made_of(bag)
    and record.cuts == bag.pieces.map(it => Cut.of(it, date))

  note_cut(edit @cut_for, bag, @records.size)
  @highest_serial += 1
  @records.push(Record(@highest_serial, bag, number, @order.number, @order.customer, date))
}

fn Workshop.add_to_record(edit self, position: Int, bag: Bag, date: time.Date) {
  proved require lists_each_once(bag) and @is_on_the_table(bag)
  proved require @records.get(position) is some(record)
    and record.status is :open
    and fit_together(record.style, unspoiled(record.cuts) + bag.pieces)
  claim has_only_cut(self, old self, bag)
  claim @records.size == old @records.size and @highest_serial == old @highest_serial
  claim every other, record in old @records { other == position or @records[other] == record }
  claim @records[position].cuts
    == old @records[position].cuts + bag.pieces.map(it => Cut.of(it, date))
  claim unspoiled(@records[position].cuts) == unspoiled(old @records[position].cuts) + bag.pieces

  note_cut(edit @cut_for, bag, position)
  @records[position].add(bag.pieces, date)
}

fn note_cut(edit cut_for: Map<Int, Int>, bag: Bag, position: Int) {
  claim every id: Int {
    cut_for.get(id)
      == if bag.pieces.any(it => it.id == id) { some(position) } else { (old cut_for).get(id) }
  }

  for it in bag.pieces { cut_for[it.id] = position }
}
