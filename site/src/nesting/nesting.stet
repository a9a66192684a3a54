// Suggests where to lay the pieces that an order still lacks. It never moves one that's laid.
import ../rules/bags { Accepted, Bag, fill }
import ../rules/leather { Shade }
import ../rules/pattern { Part, Piece, Pose }
import ../rules/plan
import ../rules/workshop { Workshop }
import ./sheet { Sheet, Spot }

// A place on one hide where the part would be accepted. `moving` is a piece to leave out.
pub fn spot_on(shop: Workshop, number: Int, part: Part, moving: Int = 0) -> Pose? {
  sheet_of(shop, number, moving).best_spot(part)?.pose
}

fn sheet_of(shop: Workshop, number: Int, moving: Int) -> Sheet {
  Sheet(number, shop.hides[number], plan.neighbours(plan.placed_on(shop, number), moving))
}

// Works on a copy of the workshop, a bag at a time, so that the page can draw in between. `laid`
// has the pieces that it has added, and `hopeless` the bags that it has found no room for.
pub type Nester {
  shop: Workshop,
  sheets: List<Sheet>,
  hopeless: List<Bag> = [],
  pub readonly laid: List<Piece> = [],
}

pub fn Nester.new(shop: Workshop) -> Nester {
  Nester { shop, sheets: shop.in_stock().map(number => sheet_of(shop, number, 0)) }
}

// Completes one more bag, or returns false if it can't. It lays all that the bag lacks or nothing,
// since half a bag would only use up leather.
pub fn Nester.complete_a_bag(edit self) -> Bool {
  current = plan.of(@shop)
  for bag in current.bags {
    if bag.is_complete() or @hopeless.has(bag) { continue }
    for shade in @shades_for(bag) {
      if @try_to_lay(lacking(bag, shade, current.spare), shade) { return true }
    }

    @hopeless.push(bag)
  }

  false
}

// A bag that's been started keeps its shade if it can.
fn Nester.shades_for(self, bag: Bag) -> Set<Shade> {
  var shades = Set<Shade>()
  if bag.shade() is some(shade) { shades.add(shade) }
  for sheet in @sheets { shades.add(sheet.hide.shade) }
  shades
}

// The pieces that the bag would lack if it were of this shade, with the hardest to place first.
fn lacking(bag: Bag, shade: Shade, spare: [Accepted]) -> List<Part> {
  missing = fill(bag.style, shade, bag.pieces + spare).0.missing()
  parts = missing.flat_map(it => List.filled(it.count, it.part))
  parts.sorted_by(part => (-part.grade.rank, -Int(part.length) * (part.length + part.width)))
}

fn Nester.try_to_lay(edit self, parts: [Part], shade: Shade) -> Bool {
  var sheets = copy @sheets, pieces = List<Piece>()
  for part in parts {
    pieces.push(lay_on_best(edit sheets, part, shade) else return false)
  }

  for piece in pieces {
    _ = @shop.lay(piece) catch _ { panic("a sheet is one of the workshop's hides") }
  }

  @sheets = sheets
  @laid.append(pieces)
  not parts.is_empty()
}

fn lay_on_best(edit sheets: List<Sheet>, part: Part, shade: Shade) -> Piece? {
  var offers = List<(Int, Spot)>()
  for position, candidate in sheets {
    if part.is_visible and candidate.hide.shade != shade { continue }
    if candidate.best_spot(part) is some(spot) { offers.push((position, spot)) }
  }

  (position, spot) = try offers.min_by(offer => offer.1.cost)
  piece = Piece { part, hide: sheets[position].number, pose: spot.pose }
  sheets[position].occupy(piece.footprint().cut)
  piece
}
