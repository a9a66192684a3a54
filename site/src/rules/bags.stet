// Groups accepted pieces into bags.
import json { Json }
import ./leather { Shade }
import ./pattern { Part, Piece, Style }

// A piece that has passed inspection, with its number and the shade of its hide.
pub data Accepted is Json { id: Int, piece: Piece, shade: Shade }

fn Accepted.is_visible(self) -> Bool { @piece.part.is_visible }

// A bag that may still be short of pieces. `required` is none if it may be of any shade.
pub type Bag {
  pub readonly style: Style,
  pub readonly pieces: List<Accepted>,
  pub readonly required: Shade? = none,
}
  // The pieces that show are all of one shade.
  // allow(slow-guard): A bag has a few dozen pieces at most.
  claim every a in @pieces {
    every b in @pieces {
      not (a.is_visible() and b.is_visible()) or a.shade == b.shade
    }
  }
  // It has no piece that its style doesn't call for.
  // allow(slow-guard): As above.
  claim every it in @pieces {
    @style.parts.has(it.piece.part)
      and @pieces.count(other => other.piece.part == it.piece.part) <= it.piece.part.count
  }
  // The pieces that show have the required shade.
  // allow(slow-guard): As above.
  claim every it in @pieces { it.suits(@required) }

// Only earlier versions saved a bag, and they required no shade.
pub Bag is Json { skip required }

pub spec fn Accepted.suits(self, required: Shade?) -> Bool {
  required is none or not @is_visible() or required == @shade
}

// These pieces could be a bag of this style, though it may be short of some.
pub spec fn fit_together(style: Style, pieces: [Accepted]) -> Bool {
  every a in pieces {
    style.parts.has(a.piece.part)
      and pieces.count(other => other.piece.part == a.piece.part) <= a.piece.part.count
      and every b in pieces {
        not (a.is_visible() and b.is_visible()) or a.shade == b.shade
      }
  }
}

pub spec fn is_whole(style: Style, pieces: [Accepted]) -> Bool {
  style.parts.size > 0
    and every part in style.parts { pieces.count(it => it.piece.part == part) == part.count }
}

pub fn Bag.of(style: Style, take pieces: List<Accepted>, required: Shade? = none) -> Bag {
  proved require fit_together(style, pieces) and every it in pieces { it.suits(required) }

  Bag { style, pieces, required }
}

// The same bag, with just the pieces that have these numbers.
pub fn Bag.only(self, ids: Set<Int>) -> Bag {
  Bag { style: @style, pieces: @pieces.filter(it => ids.has(it.id)), required: @required }
}

// The same bag, with all but its first `cut` pieces in the order that they were laid in.
pub fn Bag.sorted_after(self, cut: Int) -> Bag {
  proved require 0 <= cut <= @pieces.size

  Bag { ..self, pieces: @pieces[..cut] + @pieces[cut..].sorted_by(it => it.id) }
}

// It's none until the bag has a visible piece.
pub fn Bag.shade(self) -> Shade? { @pieces.first_where(it => it.is_visible())?.shade }

pub fn Bag.count_of(self, part: Part) -> Int { @pieces.count(it => it.piece.part == part) }

pub fn Bag.is_complete(self) -> Bool {
  claim result == is_whole(@style, @pieces)

  not @style.parts.is_empty() and @missing().is_empty()
}

spec fn Bag.is_short_of(self, part: Part) -> Bool {
  @pieces.count(it => it.piece.part == part) < part.count
}

// The bag is short of this piece's part, and would still be of one shade with it, which is any
// that's required.
pub spec fn Bag.needs(self, candidate: Accepted) -> Bool {
  @style.parts.has(candidate.piece.part)
    and @is_short_of(candidate.piece.part)
    and candidate.suits(@required)
    and every it in @pieces {
      not (it.is_visible() and candidate.is_visible()) or it.shade == candidate.shade
    }
}

pub data Shortage { part: Part, count: Int }

pub fn Bag.missing(self) -> List<Shortage> {
  // It names each part that's short, once, and no other.
  claim result.map(shortage => shortage.part) == @style.parts.filter(part => @is_short_of(part))
  claim every shortage in result {
    @style.parts.has(shortage.part)
      and shortage.count == shortage.part.count - @count_of(shortage.part)
      and shortage.count > 0
  }

  @style.parts
    .filter(part => @count_of(part) != part.count)
    .map(part => Shortage { part, count: part.count - @count_of(part) })
}

// The numbers of the hides that its pieces come from, in order.
pub fn Bag.hides(self) -> List<Int> {
  claim every it in @pieces { result.has(it.piece.hide) }
  claim every number in result {
    any it in @pieces { it.piece.hide == number }
  }

  var numbers = List<Int>()
  for it in @pieces {
    if not numbers.has(it.piece.hide) { numbers.push(it.piece.hide) }
  }

  numbers.sorted()
}

// The bags of an order, and the accepted pieces that none of them can use.
pub data Grouping { bags: List<Bag>, spare: List<Accepted> }

// How many times the piece with this number is listed.
pub spec fn copies(pieces: [Accepted], id: Int) -> Int { pieces.count(it => it.id == id) }

pub spec fn Grouping.copies_of(self, id: Int) -> Int {
  @bags.sum(bag => copies(bag.pieces, id)) + copies(@spare, id)
}

// `wanted` has an entry for each bag to make. Each takes its style's shade in `shades`, or else the
// one that fills it best from what's left, so the complete bags of a style come first.
pub fn group(wanted: [Style], shades: Map<Int, Shade>, pool: [Accepted]) -> Grouping {
  claim result.bags.map(bag => bag.style) == wanted
  claim every bag in result.bags { bag.required == shades.get(bag.style.id) }

  // Every piece ends up in just one place.
  claim every id: Int { result.copies_of(id) == copies(pool, id) }
  claim every bag in result.bags {
    every it in bag.pieces { pool.has(it) }
  }

  // A piece is only spare if no bag needs it.
  claim every it in result.spare {
    pool.has(it) and every bag in result.bags { not bag.needs(it) }
  }

  var bags = List<Bag>(), spare: List<Accepted> = pool
  for style in wanted {
    invariant every it in spare {
      pool.has(it) and every bag in bags { not bag.needs(it) }
    }

    (bag, rest) = top_up(Bag.of(style, [], required: shades.get(style.id)), spare)
    bags.push(bag)
    spare = rest
  }

  Grouping { bags, spare }
}

// Adds all that the bag needs from the pool, and returns it with the pieces that are left. A bag
// that has no shade yet takes the one that fills it best.
pub fn top_up(started: Bag, pool: [Accepted]) -> (Bag, List<Accepted>) {
  claim is_filled_from(started, pool, result.0, result.1)
  claim every it in result.1 { not result.0.needs(it) }
  claim result.0.pieces.size > started.pieces.size or result.1 == pool

  fill(started, started.required else started.shade() else best_shade(started.style, pool), pool)
}

// The bag keeps what it started with, and has the rest from the pool.
pub spec fn has_grown(started: Bag, pool: [Accepted], bag: Bag) -> Bool {
  bag.style == started.style
    and bag.required == started.required
    and started.pieces.is_prefix_of(bag.pieces)
    and every at in started.pieces.size..bag.pieces.size { pool.has(bag.pieces[at]) }
}

// Each piece of the pool has gone to the bag or to the rest.
pub spec fn is_filled_from(started: Bag, pool: [Accepted], bag: Bag, rest: [Accepted]) -> Bool {
  has_grown(started, pool, bag)
    and (every id: Int {
      copies(bag.pieces, id) + copies(rest, id) == copies(started.pieces, id) + copies(pool, id)
    })
    and every it in rest { pool.has(it) }
}

// Returns the fullest bag of this shade that the pool can make of it, and the pieces that are left.
pub fn fill(started: Bag, shade: Shade, pool: [Accepted]) -> (Bag, List<Accepted>) {
  require every it in started.pieces { not it.is_visible() or it.shade == shade }
  require started.required is none or started.required == shade
  claim is_filled_from(started, pool, result.0, result.1)
  claim every it in result.0.pieces { not it.is_visible() or it.shade == shade }
  claim result.0.pieces.size > started.pieces.size or result.1 == pool
  claim if has_to_show(started.style, shade, pool) { result.0.pieces.any(it => it.is_visible()) }
  claim every it in result.1 {
    not result.0.needs(it) or (it.is_visible() and it.shade != shade)
  }

  style = started.style
  var pieces = started.pieces, rest = List<Accepted>()
  for candidate in pool {
    part = candidate.piece.part
    is_needed = style.parts.has(part) and pieces.count(it => it.piece.part == part) < part.count
    if is_needed and (candidate.shade == shade or not part.is_visible) {
      pieces.push(candidate)
    } else {
      rest.push(candidate)
    }
  }

  (Bag { style, pieces, required: started.required }, rest)
}

// The pool has a visible piece of this shade for the style.
spec fn has_to_show(style: Style, shade: Shade, pool: [Accepted]) -> Bool {
  any it in pool {
    it.is_visible() and style.parts.has(it.piece.part) and it.shade == shade
  }
}

// A tie goes to the shade whose piece was laid first.
fn best_shade(style: Style, pool: [Accepted]) -> Shade {
  claim every it in pool {
    if it.is_visible() and style.parts.has(it.piece.part) { has_to_show(style, result, pool) }
  }

  shown = pool.filter(it => it.is_visible() and style.parts.has(it.piece.part))
  shades = Set.of(shown.map(it => it.shade))
  var best = Shade.natural, most = 0
  for shade in shades {
    invariant if most > 0 {
      has_to_show(style, best, pool)
    } else {
      most == 0 and every other in shades { _rest.has(other) }
    }

    prove has_to_show(style, shade, shown)
    size = fill(Bag.of(style, []), shade, shown).0.pieces.size
    if size > most { (best, most) = (shade, size) }
  }

  best
}
