// Suggests where to lay the pieces that an order still lacks. It never moves one that's laid.
import ../rules/bags { Accepted, Bag, fill }
import ../rules/leather { Shade }
import ../rules/pattern { Part, Piece, Pose }
import ../rules/plan { Plan }
import ../rules/sharing { Open }
import ../rules/workshop { Workshop }
import ./sheet { Sheet, Spot }

// A place on one hide where the part would be accepted. `moving` is a piece to leave out.
pub fn spot_on(shop: Workshop, number: Int, part: Part, moving: Int = 0) -> Pose? {
  var on_hide = sheet_of(shop, number, moving)
  on_hide.best_spot(part)?.pose
}

fn sheet_of(shop: Workshop, number: Int, moving: Int) -> Sheet {
  Sheet(number, shop.hides[number], plan.neighbours(plan.placed_on(shop, number), moving))
}

// Works a bag at a time, so that the page can draw in between. `laid` has the pieces that it has
// found places for, and `hopeless` the bags that it hasn't, since another like them would fail too.
pub type Nester {
  sheets: List<Sheet>,
  waiting: List<Waiting>,
  spare: List<Accepted>,
  hopeless: List<Bag> = [],
  served: List<Served> = [],
  pub readonly laid: List<Piece> = [],
}

data Waiting { bag: Bag, open: Open? }

// An open bag is to have the pieces with the numbers in `staying`, and `laid[from..to]`, in
// place of those that it `had`.
data Served { position: Int, had: List<Int>, staying: List<Int>, from: Size, to: Size }

pub fn Nester.new(shop: Workshop) -> Nester {
  Plan { bags, spare, .. } = plan.of(shop)
  sheets = shop.in_stock().map(number => sheet_of(shop, number, 0))
  waiting = bags.filter(it => not it.bag.is_complete()).map(it => Waiting {
    bag: it.bag,
    open: it.position.map(position => Open { position, bag: shop.records[position].bag() }),
  })

  // Open bags come first. Then a bag in Any mustn't use up the one shade that another can have.
  in_turn = waiting.sorted_by(it => (it.open is none, it.open is none and it.bag.required is none))
  Nester { sheets, waiting: in_turn.reversed(), spare }
}

// Tries the next bag, or returns false if there's none. For a new bag it lays all that's lacking or
// nothing, since half a bag would only use up leather.
pub fn Nester.step(edit self) -> Bool {
  Waiting { bag, open } = @waiting.pop() else return false
  if open is some(it) {
    @serve(it, bag)
  } else if not @hopeless.has(bag) and @complete(Bag.of(bag.style, []), bag) is none {
    @hopeless.push(bag)
  }

  true
}

// Lays what it has found on the workshop that it began from.
pub fn Nester.lay_on(self, edit shop: Workshop) {
  var ids = List<Int>()
  for piece in @laid { ids.push(shop.lay(piece)) }
  for it in @served {
    shop.keep_for(it.position, it.staying + ids[it.from..it.to], it.had)
  }
}

// An open bag gets whatever fits, since it would take such a piece from any later bag.
fn Nester.serve(edit self, open: Open, bag: Bag) {
  from = @laid.size
  completed = @complete(open.bag, bag)
  if completed is none { @lay_what_fits(bag) }
  had = bag.pieces[open.bag.pieces.size..].map(it => it.id)
  staying = (completed else bag).pieces[open.bag.pieces.size..].map(it => it.id)
  @served.push(Served { position: open.position, had, staying, from, to: @laid.size })
}

// `cut` has the bag's cut pieces, which fix its shade if they show. If there's room for all that it
// lacks, this returns the pieces that it has besides.
fn Nester.complete(edit self, cut: Bag, bag: Bag) -> Bag? {
  pool = bag.pieces[cut.pieces.size..] + @spare
  for shade in @shades_for(bag) {
    if cut.shade() is some(fixed) and fixed != shade { continue }
    (started, left_over) = fill(cut, shade, pool)
    if @try_to_lay(lacking(started), shade) {
      @spare = left_over
      return started
    }
  }

  none
}

// A bag that has no shade yet takes that of the first visible piece that there's room for.
fn Nester.lay_what_fits(edit self, bag: Bag) {
  var own = bag.shade()
  for part in lacking(bag) {
    for shade in @shades_for(bag) {
      if own is some(it) and it != shade { continue }
      if not @try_to_lay([part], shade) { continue }
      if part.is_visible { own = shade }
      break
    }
  }
}

// A bag that's been started keeps its shade if it can. One that's ordered in a shade gets no other.
fn Nester.shades_for(self, bag: Bag) -> Set<Shade> {
  if bag.required is some(shade) { return Set.of([shade]) }
  var shades = Set<Shade>()
  if bag.shade() is some(shade) { shades.add(shade) }
  for sheet in @sheets { shades.add(sheet.hide.shade) }
  shades
}

// The hardest to place come first.
fn lacking(bag: Bag) -> List<Part> {
  parts = bag.missing().flat_map(it => List.filled(it.count, it.part))
  parts.sorted_by(part => (-part.grade.rank, -Int(part.length) * (part.length + part.width)))
}

fn Nester.try_to_lay(edit self, parts: [Part], shade: Shade) -> Bool {
  // Only the sheets that get a piece are kept as they were, to be put back if the bag doesn't fit.
  var untouched = Map<Int, Sheet>(), pieces = List<Piece>()
  for part in parts {
    (position, spot) = @best_offer(part, shade) else {
      for at, before in take untouched { @sheets[at] = before }
      return false
    }

    if not untouched.has(position) { untouched[position] = copy @sheets[position] }
    @sheets[position].occupy(part.footprint(spot.pose).cut)
    pieces.push(Piece { part, hide: @sheets[position].number, pose: spot.pose })
  }

  @laid.append(pieces)
  true
}

// The best place on any hide that the part may come from, with that sheet's position.
fn Nester.best_offer(edit self, part: Part, shade: Shade) -> (Int, Spot)? {
  var offers = List<(Int, Spot)>()
  for position, edit candidate in @sheets {
    if part.is_visible and candidate.hide.shade != shade { continue }
    if candidate.best_spot(part) is some(spot) { offers.push((position, spot)) }
  }

  offers.min_by(offer => offer.1.cost)
}
