// All that the page saves: the hides, the patterns, the order, the pieces and the bags' records.
// This file has what's always true of it, and the laying of pieces. Each other job is a part under
// workshop/, whose edits have to keep these claims too.
import json { Json }
import time
import ./bags { Accepted, Bag, copies, fit_together, is_whole, top_up }
import ./leather { Hide, Shade }
import ./pattern { Part, Piece, Pose, Style, as_read }
import ./plan { Plan, Planned }
import ./record { Cut, Record, unspoiled }
import ./sharing { Keeper }

part earlier/workshop
part proofs/workshop
part workshop/cutting
part workshop/cutting_spec
part workshop/keeping
part workshop/numbering
part workshop/order
part workshop/shades
part workshop/spoiling
part workshop/stock
part workshop/styles

pub type Quantity = Int where 0 <= it <= 99, "Order from 0 to 99."

// `quantities` and `shades` go by the style's id. A style that's not in `shades` may be of any.
pub data Order {
  number: Int,
  customer: Text,
  quantities: Map<Int, Quantity>,
  shades: Map<Int, Shade> = Map(),
}

pub type Refusal =
  | gone
  | already_cut
  | hide_in_record
  | no_source
  | not_complete
  | already_spoiled
  | not_open

// `cut_for` has the number of each piece that's been cut, and its bag's position in `records`.
// `highest_serial` also counts bags that are no longer on record, as after Undo.
// `kept_for` holds uncut pieces to their bags, as workshop/keeping.stet explains.
// `earlier_shades` has the `shades` of earlier orders, by number, for their open bags.
// `keeping_shade` is about bags and not pieces, and workshop/shades.stet explains it.
// The older fields have no default, or any JSON object would read as an empty workshop.
pub type Workshop {
  pub readonly hides: Map<Int, Hide>,
  pub readonly styles: List<Style>,
  pub readonly order: Order,
  pub readonly pieces: Map<Int, Piece>,
  pub readonly cut_for: Map<Int, Int>,
  pub readonly records: List<Record>,
  pub readonly kept_for: Map<Int, Keeper> = Map(),
  pub readonly earlier_shades: Map<Int, Map<Int, Shade>> = Map(),
  pub readonly keeping_shade: Set<Int> = Set(),
  pub readonly highest_serial: Int,
  next_hide: Int,
  next_piece: Int,
}
  // No number is given out twice, and every piece has a source hide.
  claim @next_hide >= 1 and every number, _ in @hides { 1 <= number < @next_hide }
  claim @next_piece >= 1
    and every id, piece in @pieces { 1 <= id < @next_piece and @hides.has(piece.hide) }
  // No two styles have one id.
  // allow(slow-guard): Styles are typed in by hand, so there are hundreds at most.
  claim every i, a in @styles {
    every j, b in @styles { i == j or a.id != b.id }
  }
  // Every cut piece is in the bag that it was cut for.
  claim every id, position in @cut_for {
    @pieces.has(id) and 0 <= position < @records.size and @records[position].holds(id)
  }
  // A bag can't count toward an order that's still to come.
  claim every record in @records { record.order <= @order.number }
  // Each of a bag's pieces was cut for that bag alone, is still where it was cut, and comes from a
  // hide of the recorded shade. That goes for spoiled ones too.
  claim every position, record in @records {
    every cut in record.cuts {
      @cut_for.get(cut.id) == position
        and @pieces.get(cut.id) == cut.piece
        and @hides.get(cut.piece.hide)?.shade == cut.shade
    }
  }
  // Serials rise from one record to the next, and none is above the highest.
  claim every i in 1..@records.size { @records[i - 1].serial < @records[i].serial }
  claim @highest_serial >= 0 and every record in @records { 1 <= record.serial <= @highest_serial }
  // No edit moves a cut piece, changes its bag or drops it from the records.
  claim every method {
    every position, record in old @records {
      @records.get(position) is some(now) and now.follows(record)
    }
  }
  // The highest serial never falls.
  claim every method { @highest_serial >= old @highest_serial }
  // No hide comes in without a source, or loses it. Only an earlier version's can have none.
  claim every method {
    every number, hide in @hides {
      not hide.source.is_blank() or (old @hides).get(number)?.source == hide.source
    }
  }
  // A hide that's been cut from keeps its outline, and its source if it has one.
  claim every method {
    every id, piece in old @pieces {
      not (old @cut_for).has(id)
        or is_same_skin(@hides.get(piece.hide), (old @hides).get(piece.hide))
    }
  }

spec fn holds(bag: Bag, id: Int) -> Bool {
  any it in bag.pieces { it.id == id }
}

spec fn lists_each_once(bag: Bag) -> Bool {
  every it in bag.pieces { copies(bag.pieces, it.id) <= 1 }
}

spec fn is_same_skin(now: Hide?, before: Hide?) -> Bool {
  now?.outline == before?.outline
    and (now?.source == before?.source or (before is some(it) and it.source.is_blank()))
}

pub Workshop is Json {
  is_saved = true
  version = 3
  fn upgrade(take old: WorkshopV2) -> Workshop { with_dated_pieces(old) }
}

pub fn Workshop.new() -> Workshop {
  Workshop {
    hides: Map(),
    styles: [],
    order: Order { number: 1, customer: "", quantities: Map() },
    pieces: Map(),
    cut_for: Map(),
    records: [],
    highest_serial: 0,
    next_hide: 1,
    next_piece: 1,
  }
}

// The same workshop, in a browser that has had the serials up to `used` on record.
pub fn Workshop.counting_on_from(take self, used: Int) -> Workshop {
  claim identical(result, Workshop { ..self, highest_serial: max(@highest_serial, used) })

  @highest_serial = max(@highest_serial, used)
  self
}

pub fn Workshop.is_cut(self, id: Int) -> Bool { @cut_for.has(id) }

// What's on record of a piece, if it's been cut.
pub fn Workshop.cut_of(self, id: Int) -> Cut? {
  @records[try @cut_for.get(id)].cuts.first_where(cut => cut.id == id)
}

// A piece may be laid anywhere. Whether it's accepted there is worked out afresh by the plan.
pub fn Workshop.lay(edit self, take piece: Piece) -> Int {
  if @hides.get(piece.hide)?.is_put_away != false { fail Refusal.gone }
  id = @next_piece
  @pieces[id] = piece
  @next_piece += 1
  id
}

pub fn Workshop.move(edit self, id: Int, pose: Pose) {
  piece = @pieces.get(id) else fail Refusal.gone
  if @is_cut(id) { fail Refusal.already_cut }
  @pieces[id] = Piece { ..piece, pose }
}

// Takes these pieces off their hides, apart from any that have been cut.
pub fn Workshop.lift(edit self, ids: [Int]) {
  @pieces.retain((id, _) => @cut_for.has(id) or not ids.has(id))
}

pub fn Workshop.clear_hide(edit self, number: Int) {
  @pieces.retain((id, piece) => @cut_for.has(id) or piece.hide != number)
}
