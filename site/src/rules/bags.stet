// Groups accepted pieces into bags.
import json { Json }
import ./leather { Shade }
import ./pattern { Part, Piece, Style }

// A piece that has passed inspection, with its number and the shade of its hide.
pub data Accepted is Json { id: Int, piece: Piece, shade: Shade }

fn Accepted.is_visible(self) -> Bool { @piece.part.is_visible }

// A bag that may still be short of pieces.
pub type Bag { pub readonly style: Style, pub readonly pieces: List<Accepted> }
  // The pieces that show are all of one shade.
  // allow(slow-guard): A bag has a few dozen pieces at most.
  claim every a in @pieces {
    every b in @pieces {
      not (a.is_visible() and b.is_visible()) or a.shade == b.shade
    }
  }
  // It has no piece that its style doesn't call for.
  // allow(slow-guard): As above.
  claim every it in @pieces {
    @style.parts.has(it.piece.part)
      and @pieces.count(other => other.piece.part == it.piece.part) <= it.piece.part.count
  }

pub Bag is Json

// It's none until the bag has a visible piece.
pub fn Bag.shade(self) -> Shade? { @pieces.first_where(it => it.is_visible())?.shade }

pub fn Bag.count_of(self, part: Part) -> Int { @pieces.count(it => it.piece.part == part) }

pub fn Bag.is_complete(self) -> Bool {
  claim result
    == (@style.parts.size > 0
      and every part in @style.parts { @pieces.count(it => it.piece.part == part) == part.count })

  not @style.parts.is_empty() and @missing().is_empty()
}

pub data Shortage { part: Part, count: Int }

pub fn Bag.missing(self) -> List<Shortage> {
  claim every shortage in result {
    @style.parts.has(shortage.part)
      and shortage.count == shortage.part.count - @count_of(shortage.part)
  }

  @style.parts
    .filter(part => @count_of(part) != part.count)
    .map(part => Shortage { part, count: part.count - @count_of(part) })
}

// The numbers of the hides that its pieces come from, in order.
pub fn Bag.hides(self) -> List<Int> {
  claim every it in @pieces { result.has(it.piece.hide) }
  claim every number in result {
    any it in @pieces { it.piece.hide == number }
  }

  var numbers = List<Int>()
  for it in @pieces {
    if not numbers.has(it.piece.hide) { numbers.push(it.piece.hide) }
  }

  numbers.sorted()
}

// The bags of an order, and the accepted pieces that none of them can use.
pub data Grouping { bags: List<Bag>, spare: List<Accepted> }

// How many times the piece with this number is listed.
pub spec fn copies(pieces: [Accepted], id: Int) -> Int { pieces.count(it => it.id == id) }

pub spec fn Grouping.copies_of(self, id: Int) -> Int {
  @bags.sum(bag => copies(bag.pieces, id)) + copies(@spare, id)
}

// `wanted` has an entry for each bag to make. Each takes the shade that fills it best from what's
// left, so the complete bags of a style come first.
pub fn group(wanted: [Style], pool: [Accepted]) -> Grouping {
  claim result.bags.map(bag => bag.style) == wanted

  // Every piece ends up in just one place.
  claim every id: Int { result.copies_of(id) == copies(pool, id) }
  claim every bag in result.bags {
    every it in bag.pieces { pool.has(it) }
  }

  var bags = List<Bag>(), spare: List<Accepted> = pool
  for style in wanted {
    (bag, rest) = fill(style, best_shade(style, spare), spare)
    bags.push(bag)
    spare = rest
  }

  Grouping { bags, spare }
}

// Returns the fullest bag of this shade that the pool can make, and the pieces that are left.
pub fn fill(style: Style, shade: Shade, pool: [Accepted]) -> (Bag, List<Accepted>) {
  claim result.0.style == style
  claim every id: Int {
    copies(result.0.pieces, id) + copies(result.1, id) == copies(pool, id)
  }

  claim every it in result.0.pieces { pool.has(it) }
  claim every it in result.1 { pool.has(it) }

  var pieces = List<Accepted>(), rest = List<Accepted>()
  for candidate in pool {
    part = candidate.piece.part
    is_needed = style.parts.has(part) and pieces.count(it => it.piece.part == part) < part.count
    if is_needed and (candidate.shade == shade or not part.is_visible) {
      pieces.push(candidate)
    } else {
      rest.push(candidate)
    }
  }

  (Bag { style, pieces }, rest)
}

// A tie goes to the shade whose piece was laid first.
fn best_shade(style: Style, pool: [Accepted]) -> Shade {
  shown = pool.filter(it => it.is_visible() and style.parts.has(it.piece.part))
  shades = Set.of(shown.map(it => it.shade))
  var best = Shade.natural, most = 0
  for shade in shades {
    size = fill(style, shade, shown).0.pieces.size
    if size > most { (best, most) = (shade, size) }
  }

  best
}
