// What a cut does, and then what it needs beforehand. Only claims and proofs use these.
part of workshop

// Each newly cut piece was ready, and has this date.
spec fn is_after_a_cut(now: Workshop, before: Workshop, date: time.Date) -> Bool {
  has_the_next_serials(now, before) and every position, record in now.records {
    every cut in record.cuts {
      has_on_record(before, position, cut)
        or (cut.date == date and not cut.is_spoiled() and plan.is_ready(before, cut.accepted()))
    }
  }
}

spec fn has_on_record(shop: Workshop, position: Int, cut: Cut) -> Bool {
  shop.records.get(position) is some(record) and record.cuts.has(cut)
}

// Each new record is for the present order and its customer. They take the serials after the
// highest, in turn, so none has one that's been on record.
spec fn has_the_next_serials(now: Workshop, before: Workshop) -> Bool {
  added = now.records.size - before.records.size
  added >= 0
    and now.highest_serial == before.highest_serial + added
    and every position in before.records.size..now.records.size {
      record = now.records[position]
      record.serial == before.highest_serial + 1 + position - before.records.size
        and record.order == before.order.number
        and record.customer == before.order.customer
    }
}

// Of these bags' pieces, those with these numbers have been cut, and no other piece has.
spec fn has_cut(now: Workshop, before: Workshop, bags: [Planned], ids: Set<Int>) -> Bool {
  every id: Int {
    now.is_cut(id) == (before.is_cut(id) or (ids.has(id) and any it in bags { holds(it.bag, id) }))
  }
}

spec fn has_only_cut(now: Workshop, before: Workshop, bag: Bag) -> Bool {
  identical(now.pieces, before.pieces)
    and identical(now.hides, before.hides)
    and identical(now.order, before.order)
    and every id: Int { now.is_cut(id) == (before.is_cut(id) or holds(bag, id)) }
}

spec fn has_finished(shop: Workshop, bag: Bag) -> Bool {
  any record in shop.records { record.status is :finished and record.is_made_of(bag) }
}

// No uncut piece has left its bag, and no bag is renamed. Spoiling has to keep this too.
spec fn sheets_stay_true(before: Workshop, now: Workshop) -> Bool {
  if plan.of(before) returns was and plan.of(now) returns after {
    plan.no_piece_changed_bag(was, now, after)
  }
}

spec fn can_all_be_cut(shop: Workshop, bags: [Planned], ids: Set<Int>) -> Bool {
  every i, a in bags {
    can_be_cut(shop, a, ids)
      and (every it in a.bag.pieces { not ids.has(it.id) or plan.is_ready(shop, it) })
      and every j, b in bags { i == j or are_apart(a, b, ids) }
  }
}

// The bag's pieces with these numbers are uncut and still in place, and its record is as planned.
spec fn can_be_cut(shop: Workshop, planned: Planned, ids: Set<Int>) -> Bool {
  (every it in planned.bag.pieces {
    not ids.has(it.id)
      or (copies(planned.bag.pieces, it.id) <= 1
        and not shop.is_cut(it.id)
        and shop.pieces.get(it.id) == it.piece
        and shop.hides.get(it.piece.hide)?.shade == it.shade)
  })
    and (every at in cut_count(shop, planned)..planned.bag.pieces.size {
      not shop.is_cut(planned.bag.pieces[at].id)
    })
    and if planned.position is some(position) {
      shop.records.get(position) is some(record)
        and record.status is :open
        and record.style == planned.bag.style
        and unspoiled(record.cuts).is_prefix_of(planned.bag.pieces)
    }
}

spec fn cut_count(shop: Workshop, planned: Planned) -> Int {
  position = planned.position else return 0
  record = shop.records.get(position) else return 0
  unspoiled(record.cuts).size
}

spec fn are_apart(a: Planned, b: Planned, ids: Set<Int>) -> Bool {
  (a.position is none or a.position != b.position)
    and every it in a.bag.pieces { not ids.has(it.id) or not holds(b.bag, it.id) }
}

spec fn is_cut_whole(shop: Workshop, bag: Bag, ids: Set<Int>) -> Bool {
  is_whole(bag.style, bag.pieces)
    and every it in bag.pieces { shop.is_cut(it.id) or ids.has(it.id) }
}
