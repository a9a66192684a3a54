// Works out which pieces are accepted, and which bags they make. None of this is saved, so a scar
// that's marked late, or a pattern that's changed, can't leave an old verdict standing.
import ./bags { Accepted, Bag, copies }
import ./inspection { Finding, Laid, inspect, is_acceptable }
import ./leather { Shade }
import ./outline { Outline }
import ./pattern { Footprint, Piece, Style }
import ./record { unspoiled }
import ./sharing { Open, share_out }
import ./workshop { Workshop }

// A bag that's still to be finished, with its cut, unspoiled pieces and then its laid ones.
// `number` is which of its style it is in its order. If it's open, `position` is its record's.
pub data Planned { bag: Bag, order: Int, number: Int, position: Int? }

// `findings` has an entry for each piece that isn't cut yet, by its number. The open bags come
// first, by serial, and then the new ones, as the page lists them.
pub data Plan { findings: Map<Int, List<Finding>>, bags: List<Planned>, spare: List<Accepted> }

// A piece on a hide, with its outlines.
pub data Placed { key id: Int, piece: Piece, footprint: Footprint }

pub fn Placed.laid(self) -> Laid {
  Laid { part: @piece.part, angle: @piece.pose.angle, footprint: @footprint }
}

// The piece isn't cut yet, has its hide's shade, passes inspection there, and overlaps no other.
pub spec fn is_ready(shop: Workshop, it: Accepted) -> Bool {
  opaque
  laid = Laid { part: it.piece.part, angle: it.piece.pose.angle, footprint: it.piece.footprint() }
  shop.pieces.get(it.id) == it.piece
    and not shop.is_cut(it.id)
    and shop.hides.get(it.piece.hide) is some(hide)
    and hide.shade == it.shade
    and is_acceptable(hide, laid, [])
    and every id, other in shop.pieces {
      id == it.id
        or other.hide != it.piece.hide
        or laid.footprint.cut.is_clear_of(other.footprint().cut)
    }
}

pub fn of(shop: Workshop) -> Plan {
  // Every uncut piece has a verdict, with nothing against it exactly if it's ready.
  claim every id, _ in shop.pieces { shop.is_cut(id) or result.findings.has(id) }
  claim every id, found in result.findings { found.is_empty() == is_ready_piece(shop, id) }
  claim every planned in result.bags { is_made_of_sound_pieces(shop, planned) }

  // No uncut piece is in two bags, or twice in one. One that's ready is in a bag, or else it's
  // spare and no bag needs it.
  claim every id: Int {
    shop.is_cut(id)
      or result.bags.sum(it => copies(it.bag.pieces, id)) + copies(result.spare, id)
        == if is_ready_piece(shop, id) { 1 } else { 0 }
  }

  claim every it in result.spare {
    is_ready(shop, it) and every planned in result.bags { not planned.bag.needs(it) }
  }

  // Each open bag is there once. There's a new bag for each that's left of the order, and no other.
  claim every position, record in shop.records {
    result.bags.count(it => it.position == position) == Int(record.status is :open)
  }

  claim every it in result.bags { it.position is not none or shop.styles.has(it.bag.style) }
  claim every style in shop.styles {
    result.bags.count(it => it.position is none and it.bag.style == style)
      == shop.left_to_begin(style.id)
  }

  // Each bag requires the shade that's ordered for it, unless it was begun in another.
  claim every it in result.bags {
    match it.position {
      none => it.bag.required == shop.ordered_shade(it.bag.style.id)
      some(position) => may_require(shop, position, it.bag.required)
    }
  }

  findings = inspect_all(shop)
  pool = accepted(shop, findings)
  open = open_bags(shop, pool)
  grouping = share_out(open, still_to_begin(shop), shop.order.shades, pool, copy shop.kept_for)
  Plan { findings, bags: numbered(shop, open, grouping.bags), spare: grouping.spare }
}

// An open bag has its record's style and unspoiled pieces. Any other piece is ready to cut.
pub spec fn is_made_of_sound_pieces(shop: Workshop, planned: Planned) -> Bool {
  match planned.position {
    none => every it in planned.bag.pieces { is_ready(shop, it) }
    some(position) => shop.records.get(position) is some(record)
      and record.status is :open
      and planned.bag.style == record.style
      and unspoiled(record.cuts).is_prefix_of(planned.bag.pieces)
      and every at in unspoiled(record.cuts).size..planned.bag.pieces.size {
        is_ready(shop, planned.bag.pieces[at])
      }
  }
}

// With Any, no shade is required. Otherwise it's that of the unspoiled, cut, visible pieces, or
// else the ordered one, though a bag that was spoiled in another may require a spoiled piece's.
spec fn may_require(shop: Workshop, position: Int, required: Shade?) -> Bool {
  record = shop.records.get(position) else return false
  ordered = shop.shade_ordered_for(record) else return required is none
  shade = required else return false
  (every it in unspoiled(record.cuts) { it.suits(required) })
    and (shade == ordered or any cut in record.cuts {
      cut.piece.part.is_visible
        and cut.shade == shade
        and (not cut.is_spoiled() or shop.keeping_shade.has(position))
    })
}

// No visible piece goes into a bag whose customer asked for another shade, unless a visible piece
// of its shade has been cut for that bag already.
pub proof fn no_bag_is_begun_in_the_wrong_shade(shop: Workshop) {
  claim if of(shop) returns current {
    every planned in current.bags {
      every it in planned.bag.pieces {
        match planned.position {
          none => it.suits(shop.ordered_shade(planned.bag.style.id))
          some(position) => shop.records.get(position) is some(record)
            and (it.suits(shop.shade_ordered_for(record))
              or any cut in record.cuts { cut.piece.part.is_visible and cut.shade == it.shade })
        }
      }
    }
  }
}

spec fn is_open(shop: Workshop, it: Open) -> Bool {
  shop.records.get(it.position) is some(record)
    and record.status is :open
    and it.bag.style == record.style
    and it.bag.pieces == unspoiled(record.cuts)
    and may_require(shop, it.position, it.bag.required)
}

fn open_bags(shop: Workshop, pool: [Accepted]) -> List<Open> {
  claim every it in result { is_open(shop, it) }
  claim every id: Int {
    shop.is_cut(id) or result.sum(it => copies(it.bag.pieces, id)) == 0
  }

  claim every position, record in shop.records {
    result.count(it => it.position == position) == Int(record.status is :open)
  }

  var open = List<Open>()
  for position, record in shop.records {
    invariant every it in open { is_open(shop, it) }
    invariant every id: Int {
      shop.is_cut(id) or open.sum(it => copies(it.bag.pieces, id)) == 0
    }

    invariant every i, other in shop.records {
      open.count(it => it.position == i) == Int(i < position and other.status is :open)
    }

    if record.status is not :open { continue }
    bag = Bag.of(record.style, unspoiled(record.cuts), required: required_of(shop, position, pool))
    prove every it in bag.pieces { shop.is_cut(it.id) }
    prove every id: Int { shop.is_cut(id) or copies(bag.pieces, id) == 0 }
    open.push(Open { position, bag })
  }

  open
}

// The shade that's ordered for an open bag gives way to the one that it was begun in. A bag can't
// mix shades, and spoiling its cut pieces takes none of its laid ones out of it.
fn required_of(shop: Workshop, position: Int, pool: [Accepted]) -> Shade? {
  proved require 0 <= position < shop.records.size
  claim may_require(shop, position, result)

  record = shop.records[position]
  ordered = try shop.shade_ordered_for(record)
  if record.bag().shade() is some(own) { return own }
  if not shop.keeping_shade.has(position) { return ordered }

  spoiled = record.cuts.last_where(cut => cut.piece.part.is_visible) else return ordered
  is_still_laid = pool.any(it => {
    it.piece.part.is_visible
      and it.shade == spoiled.shade
      and shop.kept_for.get(it.id) == :open_bag(position)
  })

  if is_still_laid { spoiled.shade } else { ordered }
}

fn numbered(shop: Workshop, open: [Open], bags: [Bag]) -> List<Planned> {
  proved require open.size <= bags.size
  claim every id: Int {
    result.sum(it => copies(it.bag.pieces, id)) == bags.sum(bag => copies(bag.pieces, id))
  }

  claim result.size == bags.size
  claim every at, it in result { it.bag == bags[at] and it.position == open.get(at)?.position }
  claim every position: Int {
    result.count(it => it.position == position) == open.count(it => it.position == position)
  }

  claim every style in shop.styles {
    result.count(it => it.position is none and it.bag.style == style)
      == bags[open.size..].count(bag => bag.style == style)
  }

  numbers = shop.styles.flat_map(style => shop.next_numbers(style))
  var planned = List<Planned>()
  for at, bag in bags {
    invariant planned.size == at and planned.map(it => it.bag) == bags[..at]
    invariant every position: Int {
      planned.count(it => it.position == position)
        == open[..min(at, open.size)].count(it => it.position == position)
    }

    invariant every style in shop.styles {
      planned.count(it => it.position is none and it.bag.style == style)
        == bags[open.size..max(at, open.size)].count(other => other.style == style)
    }

    planned.push(
      if open.get(at) is some(it) {
        record = shop.records[it.position]
        Planned { bag, order: record.order, number: record.number, position: it.position }
      } else {
        Planned { bag, order: shop.order.number, number: numbers[at - open.size], position: none }
      }
    )
  }

  planned
}

// Each piece that was in a bag, and is still uncut, is in the same bag under the same name.
pub fn no_piece_changed_bag(before: Plan, shop: Workshop, after: Plan) -> Bool {
  before.bags.all(was => was.bag.pieces.all(it => {
    shop.is_cut(it.id) or after.bags.any(now => is_same_bag(was, now) and now.bag.pieces.has(it))
  }))
}

// A new bag may have been opened meanwhile.
fn is_same_bag(was: Planned, now: Planned) -> Bool {
  was.number == now.number
    and was.order == now.order
    and was.bag.style == now.bag.style
    and (was.position is none or was.position == now.position)
}

spec fn is_ready_piece(shop: Workshop, id: Int) -> Bool {
  shop.pieces.get(id) is some(piece)
    and shop.hides.get(piece.hide) is some(hide)
    and is_ready(shop, Accepted { id, piece, shade: hide.shade })
}

fn inspect_all(shop: Workshop) -> Map<Int, List<Finding>> {
  claim every id, _ in shop.pieces { shop.is_cut(id) or result.has(id) }
  claim every id, found in result { found.is_empty() == is_ready_piece(shop, id) }

  var findings = Map<Int, List<Finding>>()
  for number, _ in shop.hides {
    invariant every id, piece in shop.pieces {
      _rest.has(piece.hide) or shop.is_cut(id) or findings.has(id)
    }

    // Over the years most hides are used up, and needn't be looked at.
    if not shop.pieces.any((id, piece) => piece.hide == number and not shop.is_cut(id)) { continue }
    placed = placed_on(shop, number)
    spec earlier = findings
    for at, it in placed {
      invariant every id, _ in earlier { findings.has(id) }
      invariant every done in placed[..at] { shop.is_cut(done.id) or findings.has(done.id) }
      invariant every id, found in findings { found.is_empty() == is_ready_piece(shop, id) }

      if not shop.is_cut(it.id) { findings[it.id] = inspect_one(shop, placed, it) }
    }
  }

  findings
}

fn inspect_one(shop: Workshop, placed: [Placed], it: Placed) -> List<Finding> {
  proved require is_layout_of(shop, it.piece.hide, placed) and placed.has(it)
  claim if not shop.is_cut(it.id) { result.is_empty() == is_ready_piece(shop, it.id) }

  inspect(shop.hides[it.piece.hide], it.laid(), neighbours(placed, it.id))
}

fn accepted(shop: Workshop, findings: Map<Int, List<Finding>>) -> List<Accepted> {
  proved require every id, found in findings { not found.is_empty() or is_ready_piece(shop, id) }
  claim every it in result { is_ready(shop, it) }
  claim every id: Int { copies(result, id) <= 1 }
  claim every id: Int {
    copies(result, id) == Int(shop.pieces.has(id) and has_passed(findings, id))
  }

  var pool = List<Accepted>()
  for id, piece in shop.pieces {
    invariant every it in pool { is_ready(shop, it) }
    invariant every other: Int {
      copies(pool, other)
        == Int(shop.pieces.has(other) and not _rest.has(other) and has_passed(findings, other))
    }

    if findings.get(id) is some(found) and found.is_empty() {
      pool.push(Accepted { id, piece, shade: shop.hides[piece.hide].shade })
    }
  }

  pool
}

spec fn has_passed(findings: Map<Int, List<Finding>>, id: Int) -> Bool {
  findings.get(id) is some(found) and found.is_empty()
}

spec fn is_layout_of(shop: Workshop, number: Int, placed: [Placed]) -> Bool {
  (every it in placed {
    shop.pieces.get(it.id) == it.piece
      and it.piece.hide == number
      and identical(it.footprint, it.piece.footprint())
  })
    and every id, piece in shop.pieces {
      piece.hide != number or any it in placed { it.id == id }
    }
}

// All the pieces of one hide, whether they've been cut or not.
pub fn placed_on(shop: Workshop, number: Int) -> List<Placed> {
  claim is_layout_of(shop, number, result)

  var placed = List<Placed>()
  for id, piece in shop.pieces {
    if piece.hide == number {
      placed.push(Placed { id, piece, footprint: piece.footprint() })
    }
  }

  placed
}

// The cutting lines of all but the piece with this number.
pub fn neighbours(placed: [Placed], id: Int) -> List<Outline> {
  claim every other in placed { other.id == id or result.has(other.footprint.cut) }
  claim every line in result {
    any other in placed { other.id != id and identical(other.footprint.cut, line) }
  }

  placed.filter(other => other.id != id).map(other => other.footprint.cut)
}

// It goes by faces, so that a record stays good if a later version draws its margins differently.
spec fn share_leather(shop: Workshop, number: Int, a: Int, b: Int) -> Bool {
  a != b
    and shop.is_cut(a)
    and shop.is_cut(b)
    and shop.pieces.get(a) is some(one)
    and shop.pieces.get(b) is some(other)
    and one.hide == number
    and other.hide == number
    and not one.footprint().face.is_clear_of(other.footprint().face)
}

spec fn is_cut_twice(shop: Workshop, number: Int) -> Bool {
  any a, _ in shop.pieces {
    any b, _ in shop.pieces { share_leather(shop, number, a, b) }
  }
}

// The page can't do this, but a backup that's been changed by hand can have it.
pub fn has_leather_cut_twice(shop: Workshop) -> Bool {
  claim result == any number, _ in shop.hides { is_cut_twice(shop, number) }

  shop.hides.any((number, _) => has_cuts_that_overlap(shop, number))
}

fn has_cuts_that_overlap(shop: Workshop, number: Int) -> Bool {
  claim result == is_cut_twice(shop, number)

  placed = placed_on(shop, number)
  for at, one in placed {
    invariant every done in placed[..at] {
      every other in placed { not share_leather(shop, number, done.id, other.id) }
    }

    for next, other in placed {
      invariant every done in placed[..next] { not share_leather(shop, number, one.id, done.id) }

      are_both_cut = one.id != other.id and shop.is_cut(one.id) and shop.is_cut(other.id)
      if are_both_cut and one.footprint.face.spot_on(other.footprint.face) is not none {
        return true
      }
    }
  }

  false
}

// Has an entry for each bag of the order that has no cut piece yet.
fn still_to_begin(shop: Workshop) -> List<Style> {
  claim every style in result { shop.styles.has(style) }
  claim every style in shop.styles {
    result.count(other => other == style) == shop.left_to_begin(style.id)
  }

  var wanted = List<Style>()
  for at, style in shop.styles {
    invariant every i, other in shop.styles {
      wanted.count(it => it == other) == if i < at { shop.left_to_begin(other.id) } else { 0 }
    }

    wanted.grow_by(shop.left_to_begin(style.id), style)
  }

  wanted
}
