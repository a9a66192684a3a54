// What follows from the workshop's claims, and the lemmas that cutting and spoiling use.
part of workshop

// The brief's last rule, over the recorded bags and the planned ones together. That the planned
// bags share nothing among themselves is a claim of `plan.of`.
pub proof fn no_piece_is_in_two_bags(shop: Workshop, id: Int) {
  claim every i, a in shop.records {
    every j, b in shop.records { i == j or not (a.holds(id) and b.holds(id)) }
  }

  claim if plan.of(shop) returns planned {
    every position, record in shop.records {
      every it in planned.bags {
        it.position == position or not (record.holds(id) and holds(it.bag, id))
      }
    }
  }

  prove every it: Planned {
    if plan.is_made_of_sound_pieces(shop, it) and holds(it.bag, id) {
      shop.cut_for.get(id) is none or shop.cut_for.get(id) == it.position
    }
  } by {
    cut_pieces_are_its_own(shop, it)
  }
}

pub proof fn no_two_bags_have_one_serial(shop: Workshop, earlier: Int, later: Int) {
  require 0 <= earlier < later < shop.records.size
  claim shop.records[earlier].serial < shop.records[later].serial

  if earlier < later - 1 { no_two_bags_have_one_serial(shop, earlier, later - 1) }
}

// What a cut needs to know of the plan, which only counts how often its bags list a piece.
proof fn a_plan_can_be_cut(shop: Workshop, bags: [Planned], ids: Set<Int>) {
  require every id in ids { not shop.is_cut(id) }
  require every planned in bags { plan.is_made_of_sound_pieces(shop, planned) }
  require every id: Int {
    shop.is_cut(id) or bags.sum(it => copies(it.bag.pieces, id)) <= 1
  }

  require every position, _ in shop.records { bags.count(it => it.position == position) <= 1 }
  claim can_all_be_cut(shop, bags, ids)

  prove every a in bags {
    every it in a.bag.pieces { not ids.has(it.id) or plan.is_ready(shop, it) }
  } by {
    cut_pieces_are_its_own(shop, a)
  }

  prove every i, a in bags {
    every j, b in bags {
      every it in a.bag.pieces {
        not ids.has(it.id)
          or (copies(a.bag.pieces, it.id) <= 1 and (i == j or not holds(b.bag, it.id)))
      }
    }
  } by {
    two_bags_count(bags, i, j, it.id)
  }

  prove every i, a in bags {
    every j, b in bags { i == j or a.position is none or a.position != b.position }
  } by {
    two_bags_are_open(bags, i, j, a.position else 0)
  }

  prove every a in bags { can_be_cut(shop, a, ids) }
}

proof fn two_bags_count(bags: [Planned], i: Int, j: Int, id: Int) {
  require 0 <= i < bags.size and 0 <= j < bags.size
  claim copies(bags[i].bag.pieces, id) + (if i == j { 0 } else { copies(bags[j].bag.pieces, id) })
    <= bags.sum(it => copies(it.bag.pieces, id))
}

proof fn two_bags_are_open(bags: [Planned], i: Int, j: Int, position: Int) {
  require 0 <= i < bags.size and 0 <= j < bags.size
  claim if i != j and bags[i].position == position and bags[j].position == position {
    bags.count(it => it.position == position) >= 2
  }
}

proof fn cut_pieces_are_its_own(shop: Workshop, planned: Planned) {
  require plan.is_made_of_sound_pieces(shop, planned)
  claim every it in planned.bag.pieces {
    if shop.is_cut(it.id) {
      shop.cut_for.get(it.id) == planned.position
    } else {
      plan.is_ready(shop, it)
    }
  }
}

proof fn listed_once(cuts: [Cut], at: Int) {
  require 0 <= at < cuts.size and cuts.count(other => other.id == cuts[at].id) <= 1
  claim every i, cut in cuts { i == at or cut.id != cuts[at].id }
}

// A bag's cut pieces fit together with any of its laid ones.
proof fn fit_with_those_cut(bag: Bag, cut: [Accepted], ids: Set<Int>) {
  require cut.is_prefix_of(bag.pieces) and every it in cut { not ids.has(it.id) }
  claim fit_together(bag.style, cut + bag.pieces.filter(it => ids.has(it.id)))
  claim if every at in cut.size..bag.pieces.size { ids.has(bag.pieces[at].id) } {
    cut + bag.pieces.filter(it => ids.has(it.id)) == bag.pieces
  }

  laid = bag.pieces[cut.size..]
  chosen = laid.filter(it => ids.has(it.id))
  prove bag.pieces == cut + laid
  prove bag.pieces.filter(it => ids.has(it.id)) == chosen
  prove every part: Part {
    (cut + chosen).count(it => it.piece.part == part)
      <= bag.pieces.count(it => it.piece.part == part)
  }
}

proof fn only_those(pieces: [Accepted], ids: Set<Int>) {
  claim every id: Int {
    copies(pieces.filter(it => ids.has(it.id)), id)
      == if ids.has(id) { copies(pieces, id) } else { 0 }
  }
}
