// The record of a bag, from its first cut piece on.
import json { Json }
import time
import ./bags { Accepted, Bag, copies, fit_together, is_whole }
import ./leather { Shade }
import ./pattern { Part, Piece, Style }

part proofs/record

// A piece that's been cut, with the shade of its hide. Once it's spoiled it no longer counts.
pub data Cut is Json {
  key id: Int,
  piece: Piece,
  shade: Shade,
  date: time.Date,
  spoiled_on: time.Date?,
}

pub fn Cut.of(it: Accepted, date: time.Date) -> Cut {
  Cut { id: it.id, piece: it.piece, shade: it.shade, date, spoiled_on: none }
}

pub fn Cut.accepted(self) -> Accepted { Accepted { id: @id, piece: @piece, shade: @shade } }

pub fn Cut.is_spoiled(self) -> Bool { @spoiled_on is not none }

pub fn unspoiled(cuts: [Cut]) -> List<Accepted> {
  cuts.filter(cut => not cut.is_spoiled()).map(cut => cut.accepted())
}

pub table Status | title: Str {
  open           | "Open"
  finished       | "Finished"
  given_up       | "Given up"
}

// `number` is which of its style it was in the order. The status is saved, so that a finished bag
// that has lost a piece from a backup isn't taken for an open one.
pub type Record {
  pub readonly serial: Int,
  pub readonly status: Status,
  pub readonly style: Style,
  pub readonly cuts: List<Cut>,
  pub readonly number: Int,
  pub readonly order: Int,
  pub readonly customer: Text,
}
  // It has a cut piece, lists none twice, and has none that its style doesn't call for.
  // allow(slow-guard): A bag has a few dozen pieces at most.
  claim not @cuts.is_empty() and every cut in @cuts {
    @cuts.count(other => other.id == cut.id) <= 1 and @style.parts.has(cut.piece.part)
  }
  // Of its unspoiled pieces, the visible ones are of one shade, and none is one too many.
  claim fit_together(@style, unspoiled(@cuts))
  // It's finished just when all its pieces are cut and unspoiled.
  claim (@status is :finished) == is_whole(@style, unspoiled(@cuts))
  claim @status is not :given_up or every cut in @cuts { cut.is_spoiled() }

pub Record is Json

// What's stamped in the bag with this serial.
pub fn bag_tag(serial: Int) -> Text { "B-{serial.zero_pad(4)}" }

expect bag_tag(1) == "B-0001" and bag_tag(10_000) == "B-10000"

// Names these bags, with each run of serials by its ends.
pub fn bag_tags(serials: Set<Int>) -> Text {
  var runs = List<Text>()
  for first in serials.keys().sorted() {
    if serials.has(first - 1) { continue }
    var last = first
    while serials.has(last + 1) { last += 1 }
    runs.push(if last == first { bag_tag(first) } else { "{bag_tag(first)} to {bag_tag(last)}" })
  }

  runs.join(", ")
}

expect bag_tags(Set.of([8, 3, 5, 4])) == "B-0003 to B-0005, B-0008"

// Begins with the bag's first cut pieces.
pub fn Record.new(
  serial: Int,
  bag: Bag,
  number: Int,
  order: Int,
  customer: Str,
  date: time.Date,
) -> Record {
  proved require not bag.pieces.is_empty()
  proved require every it in bag.pieces { copies(bag.pieces, it.id) <= 1 }
  claim result.serial == serial and result.style == bag.style
  claim result.order == order and result.customer == customer
  claim result.cuts == bag.pieces.map(it => Cut.of(it, date))
    and unspoiled(result.cuts) == bag.pieces

  Record {
    serial,
    status: if bag.is_complete() { :finished } else { :open },
    style: bag.style,
    cuts: bag.pieces.map(it => Cut.of(it, date)),
    number,
    order,
    customer,
  }
}

// The pieces that it's made of so far.
pub fn Record.bag(self) -> Bag { Bag.of(@style, unspoiled(@cuts)) }

pub fn Record.holds(self, id: Int) -> Bool { @cuts.any(cut => cut.id == id) }

// How many of its cut pieces `other` doesn't have on record for this bag, spoiled or not.
pub fn Record.cuts_missing_from(self, other: read Record?) -> Int {
  it = other else return @cuts.size
  is_same_bag =
    it.serial == @serial and it.style == @style and it.order == @order and it.customer == @customer
  if not is_same_bag { return @cuts.size }
  @cuts.count(cut => not it.cuts.any(kept => Cut { ..kept, spoiled_on: cut.spoiled_on } == cut))
}

// Records that more of an open bag's pieces have been cut.
pub fn Record.add(edit self, pieces: [Accepted], date: time.Date) {
  proved require @status is :open and fit_together(@style, unspoiled(@cuts) + pieces)
  proved require every it in pieces { copies(pieces, it.id) <= 1 and not @holds(it.id) }
  claim @follows(old self) and @cuts == old @cuts + pieces.map(it => Cut.of(it, date))
  claim unspoiled(@cuts) == unspoiled(old @cuts) + pieces

  @cuts.append(pieces.map(it => Cut.of(it, date)))
  if Bag.of(@style, unspoiled(@cuts)).is_complete() { @status = :finished }
}

// The bag is then missing that part, so it's open.
pub fn Record.spoil(edit self, at: Int, date: time.Date) {
  proved require 0 <= at < @cuts.size and not @cuts[at].is_spoiled()
  claim @follows(old self) and @status is :open and @cuts.size == old @cuts.size
  claim every i, cut in old @cuts {
    @cuts[i] == if i == at { Cut { ..cut, spoiled_on: date } } else { cut }
  }

  spec before = @cuts
  @cuts[at].spoiled_on = date
  proof one_fewer(@style, before, @cuts, at)
  @status = :open
}

// A piece that was spoiled already keeps its date.
pub fn Record.give_up(edit self, date: time.Date) {
  proved require @status is :open
  claim @follows(old self) and @status is :given_up
  claim @cuts.size == old @cuts.size
  claim every i, cut in old @cuts { @cuts[i].spoiled_on == (cut.spoiled_on else date) }

  @cuts = @cuts.map(cut => Cut { ..cut, spoiled_on: cut.spoiled_on else date })
  @status = :given_up
}

// It's the same bag as `earlier`, with all the same cuts, though some may have been spoiled since.
// A bag that's been given up doesn't change at all.
pub spec fn Record.follows(self, earlier: Record) -> Bool {
  @serial == earlier.serial
    and @style == earlier.style
    and @number == earlier.number
    and @order == earlier.order
    and @customer == earlier.customer
    and (earlier.status is not :given_up or self == earlier)
    and every at, cut in earlier.cuts {
      @cuts.get(at) is some(now)
        and (now == cut or (not cut.is_spoiled() and Cut { ..now, spoiled_on: none } == cut))
    }
}

pub spec fn Record.is_made_of(self, bag: Bag) -> Bool {
  @style == bag.style and unspoiled(@cuts) == bag.pieces
}
