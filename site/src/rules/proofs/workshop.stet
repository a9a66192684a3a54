// What a cut needs to know of the plan, which only counts how often its bags list a piece.
part of workshop

// The bag's pieces with these numbers are uncut and still in place, and its record is as planned.
spec fn can_be_cut(shop: Workshop, planned: Planned, ids: Set<Int>) -> Bool {
  (every it in planned.bag.pieces {
    not ids.has(it.id)
      or (copies(planned.bag.pieces, it.id) <= 1
        and not shop.is_cut(it.id)
        and shop.pieces.get(it.id) == it.piece
        and shop.hides.get(it.piece.hide)?.shade == it.shade)
  })
    and (every at in cut_count(shop, planned)..planned.bag.pieces.size {
      not shop.is_cut(planned.bag.pieces[at].id)
    })
    and if planned.position is some(position) {
      shop.records.get(position) is some(record)
        and record.status is :open
        and record.style == planned.bag.style
        and unspoiled(record.cuts).is_prefix_of(planned.bag.pieces)
    }
}

spec fn cut_count(shop: Workshop, planned: Planned) -> Int {
  position = planned.position else return 0
  record = shop.records.get(position) else return 0
  unspoiled(record.cuts).size
}

// Of these bags' pieces, those with these numbers have been cut, and no other piece has.
spec fn has_cut(now: Workshop, before: Workshop, bags: [Planned], ids: Set<Int>) -> Bool {
  every id: Int {
    now.is_cut(id) == (before.is_cut(id) or (ids.has(id) and any it in bags { holds(it.bag, id) }))
  }
}

spec fn is_cut_whole(shop: Workshop, bag: Bag, ids: Set<Int>) -> Bool {
  is_whole(bag.style, bag.pieces)
    and every it in bag.pieces { shop.is_cut(it.id) or ids.has(it.id) }
}

spec fn are_apart(a: Planned, b: Planned, ids: Set<Int>) -> Bool {
  (a.position is none or a.position != b.position)
    and every it in a.bag.pieces { not ids.has(it.id) or not holds(b.bag, it.id) }
}

spec fn can_all_be_cut(shop: Workshop, bags: [Planned], ids: Set<Int>) -> Bool {
  every i, a in bags {
    can_be_cut(shop, a, ids)
      and (every it in a.bag.pieces { not ids.has(it.id) or plan.is_ready(shop, it) })
      and every j, b in bags { i == j or are_apart(a, b, ids) }
  }
}

proof fn a_plan_can_be_cut(shop: Workshop, bags: [Planned], ids: Set<Int>) {
  require every id in ids { not shop.is_cut(id) }
  require every planned in bags { plan.is_made_of_sound_pieces(shop, planned) }
  require every id: Int {
    shop.is_cut(id) or bags.sum(it => copies(it.bag.pieces, id)) <= 1
  }

  require every position, _ in shop.records { bags.count(it => it.position == position) <= 1 }
  claim can_all_be_cut(shop, bags, ids)

  prove every a in bags {
    every it in a.bag.pieces { not ids.has(it.id) or plan.is_ready(shop, it) }
  } by {
    cut_pieces_are_its_own(shop, a)
  }

  prove every i, a in bags {
    every j, b in bags {
      every it in a.bag.pieces {
        not ids.has(it.id)
          or (copies(a.bag.pieces, it.id) <= 1 and (i == j or not holds(b.bag, it.id)))
      }
    }
  } by {
    two_bags_count(bags, i, j, it.id)
  }

  prove every i, a in bags {
    every j, b in bags { i == j or a.position is none or a.position != b.position }
  } by {
    two_bags_are_open(bags, i, j, a.position else 0)
  }

  prove every a in bags { can_be_cut(shop, a, ids) }
}

proof fn two_bags_count(bags: [Planned], i: Int, j: Int, id: Int) {
  require 0 <= i < bags.size and 0 <= j < bags.size
  claim copies(bags[i].bag.pieces, id) + (if i == j { 0 } else { copies(bags[j].bag.pieces, id) })
    <= bags.sum(it => copies(it.bag.pieces, id))
}

proof fn two_bags_are_open(bags: [Planned], i: Int, j: Int, position: Int) {
  require 0 <= i < bags.size and 0 <= j < bags.size
  claim if i != j and bags[i].position == position and bags[j].position == position {
    bags.count(it => it.position == position) >= 2
  }
}

proof fn cut_pieces_are_its_own(shop: Workshop, planned: Planned) {
  require plan.is_made_of_sound_pieces(shop, planned)
  claim every it in planned.bag.pieces {
    if shop.is_cut(it.id) {
      shop.cut_for.get(it.id) == planned.position
    } else {
      plan.is_ready(shop, it)
    }
  }
}

proof fn listed_once(cuts: [Cut], at: Int) {
  require 0 <= at < cuts.size and cuts.count(other => other.id == cuts[at].id) <= 1
  claim every i, cut in cuts { i == at or cut.id != cuts[at].id }
}

// A bag's cut pieces fit together with any of its laid ones.
proof fn fit_with_those_cut(bag: Bag, cut: [Accepted], ids: Set<Int>) {
  require cut.is_prefix_of(bag.pieces) and every it in cut { not ids.has(it.id) }
  claim fit_together(bag.style, cut + bag.pieces.filter(it => ids.has(it.id)))
  claim if every at in cut.size..bag.pieces.size { ids.has(bag.pieces[at].id) } {
    cut + bag.pieces.filter(it => ids.has(it.id)) == bag.pieces
  }

  laid = bag.pieces[cut.size..]
  chosen = laid.filter(it => ids.has(it.id))
  prove bag.pieces == cut + laid
  prove bag.pieces.filter(it => ids.has(it.id)) == chosen
  prove every part: Part {
    (cut + chosen).count(it => it.piece.part == part)
      <= bag.pieces.count(it => it.piece.part == part)
  }
}

spec fn has_only_cut(now: Workshop, before: Workshop, bag: Bag) -> Bool {
  identical(now.pieces, before.pieces)
    and identical(now.hides, before.hides)
    and identical(now.order, before.order)
    and every id: Int { now.is_cut(id) == (before.is_cut(id) or holds(bag, id)) }
}

proof fn only_those(pieces: [Accepted], ids: Set<Int>) {
  claim every id: Int {
    copies(pieces.filter(it => ids.has(it.id)), id)
      == if ids.has(id) { copies(pieces, id) } else { 0 }
  }
}
