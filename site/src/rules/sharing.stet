// Shares the accepted pieces out between the open bags and the new ones.
import ./bags { Accepted, Bag, Grouping, copies, group, has_grown, is_filled_from, top_up }
import ./leather { Shade }
import ./pattern { Style }

// Who a piece was for before the last change. An open bag goes by its position among the records.
// The new bags count as one, since they're grouped afresh among themselves, which a cut doesn't
// upset.
pub type Keeper = open_bag(Int) | new_bags

// `bag` has its cut, unspoiled pieces.
pub data Open { position: Int, bag: Bag }

// The result has the open bags, in turn, and then one for each that's `wanted`. An open bag takes
// the pieces that are kept for it, and then has first pick of those that are kept for no one.
pub fn share_out(
  open: [Open],
  wanted: [Style],
  shades: Map<Int, Shade>,
  pool: [Accepted],
  take kept_for: Map<Int, Keeper>,
) -> Grouping {
  claim is_shared_out(open, wanted, shades, pool, result)

  // A piece is only spare if no bag needs it.
  claim every it in result.spare {
    every bag in result.bags { not bag.needs(it) }
  }

  loop {
    grouping = share_once(open, wanted, shades, pool, kept_for)
    if open.is_empty() or not grouping.spare.any(it => kept_for.has(it.id)) { return grouping }

    // Its keeper has no more use for such a piece, but an open bag may have.
    for it in grouping.spare { kept_for.swap_remove(it.id) }
  }
}

// Each open bag keeps its cut pieces, and every piece of the pool ends up in just one place.
pub spec fn is_shared_out(
  open: [Open],
  wanted: [Style],
  shades: Map<Int, Shade>,
  pool: [Accepted],
  to: Grouping,
) -> Bool {
  to.bags.size == open.size + wanted.size
    and (every at, it in open { has_grown(it.bag, pool, to.bags[at]) })
    and to.bags[open.size..].map(bag => bag.style) == wanted
    and (every at in open.size..to.bags.size {
      to.bags[at].required == shades.get(to.bags[at].style.id)
        and every it in to.bags[at].pieces { pool.has(it) }
    })
    and (every it in to.spare { pool.has(it) })
    and every id: Int {
      to.copies_of(id) == copies(pool, id) + open.sum(it => copies(it.bag.pieces, id))
    }
}

fn share_once(
  open: [Open],
  wanted: [Style],
  shades: Map<Int, Shade>,
  pool: [Accepted],
  kept_for: Map<Int, Keeper>,
) -> Grouping {
  claim is_shared_out(open, wanted, shades, pool, result)
  claim every it in result.spare {
    every at, bag in result.bags {
      not bag.needs(it) or (at < open.size and kept_for.has(it.id))
    }
  }

  var served = List<Bag>(), rest = pool.sorted_by(it => it.id)
  for at, it in open {
    invariant served.size == at and every i, bag in served { has_grown(open[i].bag, pool, bag) }
    invariant every left in rest {
      pool.has(left) and every bag in served { kept_for.has(left.id) or not bag.needs(left) }
    }

    invariant every id: Int {
      served.sum(bag => copies(bag.pieces, id)) + copies(rest, id)
        == copies(pool, id) + open[..at].sum(done => copies(done.bag.pieces, id))
    }

    own = serve(it.bag, edit rest, kept_for, :open_bag(it.position))
    bag = serve(own, edit rest, kept_for, none)

    // So that it's the same bag once all these pieces are kept for it.
    served.push(bag.sorted_after(it.bag.pieces.size))
  }

  Grouping { bags, spare } = group(wanted, shades, rest)
  Grouping { bags: served + bags, spare }
}

// Adds what the bag needs of this keeper's pieces. The pool stays in the order that it was laid in.
fn serve(bag: Bag, edit pool: List<Accepted>, kept_for: Map<Int, Keeper>, keeper: Keeper?) -> Bag {
  claim is_filled_from(bag, old pool, result, pool)
  claim every it in pool { kept_for.get(it.id) != keeper or not result.needs(it) }

  (fuller, unused) = top_up(bag, pool.filter(it => kept_for.get(it.id) == keeper))
  if fuller.pieces.size > bag.pieces.size {
    pool = (unused + pool.filter(it => kept_for.get(it.id) != keeper)).sorted_by(it => it.id)
  }

  fuller
}
