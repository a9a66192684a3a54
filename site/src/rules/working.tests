// Generated days at the bench. Each step is made as on the page, and then the rules are checked
// without the plan's own helpers.
import json
import ./fixtures {
  box, change, laid_out, lining, panel, plain_hide, pose, purposes, sleeve, today, wallet,
}
import ./labels
import ./leather { Hide, Shade }
import ./pattern { Part, Piece, Pose, Style }
import ./plan { Plan, Planned }
import ./workshop { Workshop }

const narrow = Style { ..sleeve, parts: [Part { ..sleeve.parts[0], width: 80 }, lining] }
const parts: List<Part> = sleeve.parts + wallet.parts + [narrow.parts[0]]
const far_off = pose(2000, 2000)

// Hides 1 and 2 are tan, and 3 and 4 are black.
type HideNumber = Int where 1 <= it <= 4
type PartNumber = Int where 0 <= it <= 4
type Few = Int where 0 <= it <= 4

// A u8 chooses one of the pieces or bags that there are.
type Step =
  | lay(PartNumber, HideNumber)
  | lay_another(u8, HideNumber)
  | lift(u8)
  | move(u8, Place)
  | move_back(u8)
  | cut_hide(HideNumber)
  | cut_bag(u8)
  | spoil(u8)
  | give_up(u8)
  | order(Few, Few)
  | change_style(Bool)
  | next_order
  | shade(Bool, Asked)

// Each of these refuses the piece, and the second refuses the other one too.
type Place = off_the_hide | onto_another

// No hide is indigo.
table Asked | shade: Shade? {
  any_shade | none
  tan       | :tan
  black     | :black
  indigo    | :indigo
}

// Each hide is a grid of 4 by 3 places.
fn begun(laid: [(PartNumber, HideNumber)]) -> Workshop {
  var shop = Workshop()
  for shade in [Shade.tan, :tan, :black, :black] {
    _ = shop.add_hide(Hide { ..plain_hide(shade: shade), outline: box(0, 0, 920, 390) })
  }

  for style in [sleeve, wallet] {
    shop.save_style(style)
    shop.set_quantity(style.id, 3)
  }

  for (part, hide) in laid { _ = lay(edit shop, parts[part], hide) }
  shop
}

fn free_place(shop: Workshop, hide: Int) -> Pose? {
  places = List.filled_by(12, cell => pose(115 + 230 * (cell % 4), 65 + 130 * (cell / 4)))
  taken = plan.placed_on(shop, hide).map(it => it.footprint.cut)
  places.first_where(at => {
    line = panel.footprint(at).cut
    taken.all(other => other.spot_on(line) is none)
  })
}

// Returns none if the hide is full.
fn lay(edit shop: Workshop, part: Part, hide: Int) -> Int? {
  piece = Piece { part, hide, pose: try free_place(shop, hide) }
  change(edit shop, it => it.lay(piece))
}

fn move_away(edit shop: Workshop, choice: u8, place: Place) {
  id = one_of(plan.of(shop).findings.keys(), choice) else return
  piece = shop.pieces[id]
  other = shop.pieces.values().last_where(it => it.hide == piece.hide and it != piece)
  to = if place is :onto_another and other is some(it) { it.pose } else { far_off }
  change(edit shop, it => it.move(id, to))
}

fn move_back(edit shop: Workshop, choice: u8) {
  findings = plan.of(shop).findings
  id = one_of(findings.keys().filter(it => not findings[it].is_empty()), choice) else return
  to = free_place(shop, shop.pieces[id].hide) else return
  change(edit shop, it => it.move(id, to))
}

fn one_of<T: Copy>(items: [T], choice: u8) -> T? {
  if items.is_empty() { none } else { copy items[Int(choice) % items.size] }
}

fn can_take(planned: Planned, part: Part, hide: Hide) -> Bool {
  pieces = planned.bag.pieces
  if part.is_visible and planned.bag.required is some(shade) and shade != hide.shade {
    return false
  }

  planned.bag.style.parts.has(part)
    and pieces.count(it => it.piece.part == part) < part.count
    and (not part.is_visible
      or pieces.all(it => not it.piece.part.is_visible or it.shade == hide.shade))
}

// The piece goes to the first open bag that's missing it.
fn lay_and_check(edit shop: Workshop, part: Part, hide: Int) {
  first = plan.of(shop).bags
    .first_where(it => it.position is not none and can_take(it, part, shop.hides[hide]))
  id = lay(edit shop, part, hide) else return
  wanted = first?.position else return
  found = plan.of(shop).bags.first_where(it => it.bag.pieces.any(piece => piece.id == id))?.position
  expect found == wanted
}

test "an open bag that has its shade from another bag's old piece takes a new one of that shade" {
  asked = each(Asked.any_shade, Asked.tan)
  var shop = begun([(3, 1), (3, 3), (3, 2)])
  for step in [Step.cut_hide(1), :spoil(0), :order(3, 2), :shade(false, asked), :lay(3, 4)] {
    take_step(edit shop, step)
  }

  // Wallet 1 is the open bag. Piece 3 is a tan Back, and piece 5 a tan Front.
  take_step(edit shop, :lay(2, 2))
  expect purposes(shop)[3] == "Wallet 1" and purposes(shop)[5] == "Wallet 1"
}

fn take_step(edit shop: Workshop, step: Step) {
  match step {
    :lay(part, hide) => lay_and_check(edit shop, parts[part], hide)
    :lay_another(choice, hide) => {
      missing = plan.of(shop).bags.flat_map(it => it.bag.missing())
      if one_of(missing, choice) is some(it) { lay_and_check(edit shop, it.part, hide) }
    }
    :lift(choice) => if one_of(shop.pieces.keys(), choice) is some(id) {
      change(edit shop, it => it.lift([id]))
    }
    :move(choice, place) => move_away(edit shop, choice, place)
    :move_back(choice) => move_back(edit shop, choice)
    :cut_hide(hide) => change(edit shop, it => it.cut_hide(hide, today))
    :cut_bag(choice) => {
      complete = plan.of(shop).bags.filter(it => it.bag.is_complete())
      if one_of(complete, choice) is some(bag) { change(edit shop, it => it.finish([bag], today)) }
    }
    :spoil(choice) => {
      good = shop.records.flat_map(it => it.bag().pieces)
      if one_of(good, choice) is some(cut) { change(edit shop, it => it.spoil(cut.id, today)) }
    }
    :give_up(choice) => {
      open = plan.of(shop).bags.filter_map(it => it.position)
      if one_of(open, choice) is some(position) {
        change(edit shop, it => it.give_up(position, today))
      }
    }
    :order(sleeves, wallets) => change(edit shop, it => {
      it.set_quantity(sleeve.id, sleeves)
      it.set_quantity(wallet.id, wallets)
    })
    :change_style(is_narrow) =>
      change(edit shop, it => it.save_style(if is_narrow { narrow } else { sleeve }))
    :next_order => change(edit shop, it => it.start_next_order())
    :shade(is_sleeve, asked) => {
      style_id = if is_sleeve { sleeve.id } else { wallet.id }
      change(edit shop, it => it.set_shade(style_id, asked.shade))
    }
  }
}

// Each cut piece, with its bag's serial.
fn cut_pieces(shop: Workshop) -> List<(Int, Piece, Int)> {
  shop.records.flat_map(it => it.cuts.map(cut => (cut.id, shop.pieces[cut.id], it.serial)))
}

fn check_sheets(shop: Workshop, step: Step, printed: Map<Int, Text>) {
  if step is :cut_hide(_) | :cut_bag(_) | :spoil(_) {
    now = purposes(shop)
    expect printed.all((id, name) => shop.is_cut(id) or name == "Spare" or now[id] == name)
  }
}

test "whatever the day's work, cut pieces stay put and the sheets stay true" (
  laid: [(PartNumber, HideNumber); 16],
  first_cut: HideNumber,
  steps: [Step; 14],
) {
  set_time_limit(5m)
  var shop = begun(laid)
  for step in [Step.cut_hide(first_cut)] + steps[..] {
    (printed, cut) = (purposes(shop), cut_pieces(shop))
    take_step(edit shop, step)
    check_sheets(shop, step, printed)

    still_cut = cut_pieces(shop)
    expect cut.all(it => still_cut.has(it))
    for record in shop.records {
      good = record.cuts.filter(it => it.spoiled_on is none)
      expect (record.status is :finished) == (good.size == record.style.piece_count())
      expect Set.of(good.filter(it => it.piece.part.is_visible).map(it => it.shade)).size <= 1
    }

    bags = plan.of(shop).bags
    expect Set.of(bags.map(it => labels.name_of(shop, it))).size == bags.size
  }

  expect json.try_decode<Workshop>(json.encode(shop)) == shop
}

// `asked` goes by order and style. A visible piece of another shade is only in a bag that was begun
// in its shade, and no piece is spare that a bag of its shade is short of.
fn check_shades(shop: Workshop, asked: Map<(Int, Int), Shade?>) {
  current = plan.of(shop)
  for planned in current.bags {
    some(some(shade)) = asked.get((planned.order, planned.bag.style.id)) else {
      expect planned.bag.required is none
      continue
    }

    cuts = if planned.position is some(it) { copy shop.records[it].cuts } else { [] }
    shown = cuts.filter(cut => cut.piece.part.is_visible)
    laid = planned.bag.pieces.filter(it => it.piece.part.is_visible)
    expect laid.all(it => it.shade == shade or shown.any(cut => cut.shade == it.shade))
    own = laid.first()?.shade else shade
    expect not current.spare.any(it => {
      it.shade == own and planned.bag.missing().any(short => short.part == it.piece.part)
    })
  }
}

test "whenever shades are chosen, bags are made in them, and spoiling leaves the sheets true" (
  laid: [(PartNumber, HideNumber); 16],
  first_cut: HideNumber,
  rounds: [(Bool, Asked, u8, Step); 4],
) {
  set_time_limit(5m)
  var shop = begun(laid), asked = Map<(Int, Int), Shade?>()
  take_step(edit shop, :cut_hide(first_cut))
  for (is_sleeve, choice, piece, other) in rounds {
    for step in [Step.shade(is_sleeve, choice), :spoil(piece), other] {
      (printed, pieces) = (purposes(shop), copy shop.pieces)
      take_step(edit shop, step)
      if step is :shade(for_sleeves, it) {
        asked[(shop.order.number, if for_sleeves { sleeve.id } else { wallet.id })] = it.shade
        expect shop.pieces == pieces
      }

      check_sheets(shop, step, printed)
      check_shades(shop, asked)
    }
  }

  expect json.try_decode<Workshop>(json.encode(shop)) == shop
  check_shades(laid_out(shop), asked)
}

test "after any day's work, Lay out the rest serves open bags first, and with room all the others" (
  laid: [(PartNumber, HideNumber); 16],
  first_cut: HideNumber,
  steps: [Step; 6],
  has_room: Bool,
) {
  set_time_limit(5m)
  var shop = begun(laid)
  for step in [Step.cut_hide(first_cut)] + steps[..] { take_step(edit shop, step) }
  if has_room {
    for shade in [Shade.tan, :black, :indigo] {
      change(edit shop, it => it.add_hide(plain_hide(shade: shade)))
    }
  } else {
    for hide in [2, 4] { change(edit shop, it => it.remove_hide(hide)) }
  }

  (before, after) = (plan.of(shop), laid_out(shop))
  current = plan.of(after)
  if has_room {
    expect current.bags.all(it => it.bag.is_complete())
    expect current.spare.all(it => shop.pieces.has(it.id))
  }

  open = current.bags.filter(it => it.position is not none)
  for id, piece in after.pieces {
    if shop.pieces.has(id) { continue }
    hide = after.hides[piece.hide]
    ahead = open.find_where(it => it.bag.pieces.any(own => own.id == id)) else open.size
    expect not open[..ahead].any(it => can_take(it, piece.part, hide))
  }

  for at, it in before.bags {
    if it.position is not none {
      expect current.bags[at].bag.pieces.size >= it.bag.pieces.size
    }
  }
}

// `owners` has the bag that each piece is in, or that's been missing it since it was refused. An
// open bag goes by its position, and the new ones, which share pieces freely, all by none.
fn check_owners(shop: Workshop, edit owners: Map<Int, Int?>, records_before: Int) {
  current = plan.of(shop)
  var now = Map<Int, Int?>()
  for id, found in current.findings {
    piece = shop.pieces[id]
    bag = current.bags.first_where(it => it.bag.pieces.any(own => own.id == id))
    if bag is some(it) { now[id] = it.position }
    owner = owners.get(id) else continue
    is_missed = current.bags.any(
      it => it.position == owner and can_take(it, piece.part, shop.hides[piece.hide])
    )
    if bag?.position is some(taker) and taker < records_before and owner != taker {
      expect not is_missed
    }

    if not found.is_empty() and is_missed and shop.records.size == records_before {
      now[id] = owner
    }
  }

  owners = now
}

test "an open bag takes no piece that another bag would miss, whenever and however it was laid" (
  laid: [(PartNumber, HideNumber); 8],
  first_cut: HideNumber,
  is_laid_out: Bool,
  rounds: [(u8, HideNumber, u8, Place, Step); 5],
) {
  set_time_limit(5m)
  var shop = begun(laid), owners = Map<Int, Int?>()
  take_step(edit shop, :cut_hide(first_cut))
  if is_laid_out { shop = laid_out(shop) }
  check_owners(shop, edit owners, 0)
  for (part, hide, piece, place, other) in rounds {
    for step in [Step.lay_another(part, hide), :move(piece, place), other, :move_back(piece)] {
      records_before = shop.records.size
      take_step(edit shop, step)
      check_owners(shop, edit owners, records_before)
    }
  }
}

// A bag has the shade that it had while any of its visible pieces is cut or accepted. One that's
// in its ordered shade stays in it.
fn check_shades_stay(before: Plan, shop: Workshop) {
  after = plan.of(shop)
  for at, was in before.bags {
    position = was.position else continue
    now = after.bags[at].bag
    shown = was.bag.pieces.filter(it => it.piece.part.is_visible)
    if shown.any(it => shop.is_cut(it.id) or after.findings[it.id].is_empty()) {
      expect now.shade() == was.bag.shade()
    }

    ordered = shop.shade_ordered_for(shop.records[position])
    if was.bag.required == ordered { expect now.required == ordered }
  }
}

type ByHand = lays(PartNumber, HideNumber) | moves(u8, Place) | moves_back(u8)

test "no piece that's laid or moved by hand turns an open bag to another shade" (
  laid: [(PartNumber, HideNumber); 8],
  first_cut: HideNumber,
  asked: (Asked, Asked),
  quantities: (Few, Few),
  work: [ByHand; 16],
) {
  set_time_limit(5m)
  var shop = begun(laid)
  for step in [Step.cut_hide(first_cut), :shade(true, asked.0), :shade(false, asked.1)] {
    take_step(edit shop, step)
  }

  // With no cut piece left, nothing else holds a bag to its shade.
  for _ in 0..shop.cut_for.size { take_step(edit shop, :spoil(0)) }
  take_step(edit shop, :order(quantities.0, quantities.1))
  for it in work {
    before = plan.of(shop)
    take_step(edit shop, match it {
      :lays(part, hide) => :lay(part, hide)
      :moves(piece, place) => :move(piece, place)
      :moves_back(piece) => :move_back(piece)
    })

    check_shades_stay(before, shop)
  }
}
