// Shares the accepted pieces out between the open bags and the new ones.
import ./bags { Accepted, Bag, Grouping, copies, group, top_up }
import ./pattern { Style }

// Who a piece was for at the last cut. An open bag goes by its position among the records. The new
// bags count as one, since they're grouped afresh among themselves, which a cut doesn't upset.
pub type Keeper = open_bag(Int) | new_bags

// `bag` has its cut, unspoiled pieces.
pub data Open { position: Int, bag: Bag }

// The result has the open bags, in turn, and then one for each that's `wanted`. An open bag takes
// the pieces that are kept for it, and then has first pick of those that are kept for no one.
pub fn share_out(
  open: [Open],
  wanted: [Style],
  pool: [Accepted],
  take kept_for: Map<Int, Keeper>,
) -> Grouping {
  loop {
    var served = List<Bag>(), rest = pool.sorted_by(it => it.id)
    for it in open {
      own = serve(it.bag, edit rest, kept_for, :open_bag(it.position))
      served.push(serve(own, edit rest, kept_for, none))
    }

    Grouping { bags, spare } = group(wanted, rest)
    if open.is_empty() or not spare.any(it => kept_for.has(it.id)) {
      return Grouping { bags: served + bags, spare }
    }

    // Its keeper has no more use for such a piece, but an open bag may have.
    for it in spare { kept_for.swap_remove(it.id) }
  }
}

// Adds what the bag needs of this keeper's pieces. The pool stays in the order that it was laid in.
fn serve(bag: Bag, edit pool: List<Accepted>, kept_for: Map<Int, Keeper>, keeper: Keeper?) -> Bag {
  (fuller, unused) = top_up(bag, pool.filter(it => kept_for.get(it.id) == keeper))
  if fuller.pieces.size > bag.pieces.size {
    pool = (unused + pool.filter(it => kept_for.get(it.id) != keeper)).sorted_by(it => it.id)
  }

  fuller
}
