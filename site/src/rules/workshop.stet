// All that the page saves: the hides, the patterns, the order, the pieces and the bags' records.
import json { Json }
import time
import ./bags { Accepted, Bag, copies, fit_together, is_whole, top_up }
import ./leather { Hide, Shade }
import ./pattern { Part, Piece, Pose, Style, as_read }
import ./plan { Plan, Planned }
import ./record { Cut, Record, unspoiled }
import ./sharing { Keeper }

part earlier/workshop
part proofs/workshop
part workshop/keeping
part workshop/shades

pub type Quantity = Int where 0 <= it <= 99, "Order from 0 to 99."

// `quantities` and `shades` go by the style's id. A style that's not in `shades` may be of any.
pub data Order {
  number: Int,
  customer: Text,
  quantities: Map<Int, Quantity>,
  shades: Map<Int, Shade> = Map(),
}

pub type Refusal =
  | gone
  | already_cut
  | hide_in_record
  | no_source
  | not_complete
  | already_spoiled
  | not_open

// `cut_for` has the number of each piece that's been cut, and its bag's position in `records`.
// `highest_serial` also counts bags that are no longer on record, as after Undo.
// `kept_for` holds uncut pieces to their bags, as workshop/keeping.stet explains.
// `earlier_shades` has the `shades` of earlier orders, by number, for their open bags.
// `keeping_shade` is about bags and not pieces, and workshop/shades.stet explains it.
// The older fields have no default, or any JSON object would read as an empty workshop.
pub type Workshop {
  pub readonly hides: Map<Int, Hide>,
  pub readonly styles: List<Style>,
  pub readonly order: Order,
  pub readonly pieces: Map<Int, Piece>,
  pub readonly cut_for: Map<Int, Int>,
  pub readonly records: List<Record>,
  pub readonly kept_for: Map<Int, Keeper> = Map(),
  pub readonly earlier_shades: Map<Int, Map<Int, Shade>> = Map(),
  pub readonly keeping_shade: Set<Int> = Set(),
  pub readonly highest_serial: Int,
  next_hide: Int,
  next_piece: Int,
}
  // No number is given out twice, and every piece has a source hide.
  claim @next_hide >= 1 and every number, _ in @hides { 1 <= number < @next_hide }
  claim @next_piece >= 1
    and every id, piece in @pieces { 1 <= id < @next_piece and @hides.has(piece.hide) }
  // No two styles have one id.
  // allow(slow-guard): Styles are typed in by hand, so there are hundreds at most.
  claim every i, a in @styles {
    every j, b in @styles { i == j or a.id != b.id }
  }
  // Every cut piece is in the bag that it was cut for.
  claim every id, position in @cut_for {
    @pieces.has(id) and 0 <= position < @records.size and @records[position].holds(id)
  }
  // A bag can't count toward an order that's still to come.
  claim every record in @records { record.order <= @order.number }
  // Each of a bag's pieces was cut for that bag alone, is still where it was cut, and comes from a
  // hide of the recorded shade. That goes for spoiled ones too.
  claim every position, record in @records {
    every cut in record.cuts {
      @cut_for.get(cut.id) == position
        and @pieces.get(cut.id) == cut.piece
        and @hides.get(cut.piece.hide)?.shade == cut.shade
    }
  }
  // Serials rise from one record to the next, and none is above the highest.
  claim every i in 1..@records.size { @records[i - 1].serial < @records[i].serial }
  claim @highest_serial >= 0 and every record in @records { 1 <= record.serial <= @highest_serial }
  // No edit moves a cut piece, changes its bag or drops it from the records.
  claim every method {
    every position, record in old @records {
      @records.get(position) is some(now) and now.follows(record)
    }
  }
  // The highest serial never falls.
  claim every method { @highest_serial >= old @highest_serial }
  // No hide comes in without a source, or loses it. Only an earlier version's can have none.
  claim every method {
    every number, hide in @hides {
      not hide.source.is_blank() or (old @hides).get(number)?.source == hide.source
    }
  }
  // A hide that's been cut from keeps its outline, and its source if it has one.
  claim every method {
    every id, piece in old @pieces {
      not (old @cut_for).has(id)
        or is_same_skin(@hides.get(piece.hide), (old @hides).get(piece.hide))
    }
  }

spec fn lists_each_once(bag: Bag) -> Bool {
  every it in bag.pieces { copies(bag.pieces, it.id) <= 1 }
}

spec fn is_same_skin(now: Hide?, before: Hide?) -> Bool {
  now?.outline == before?.outline
    and (now?.source == before?.source or (before is some(it) and it.source.is_blank()))
}

pub Workshop is Json {
  is_saved = true
  version = 3
  fn upgrade(take old: WorkshopV2) -> Workshop { with_dated_pieces(old) }
}

pub fn Workshop.new() -> Workshop {
  Workshop {
    hides: Map(),
    styles: [],
    order: Order { number: 1, customer: "", quantities: Map() },
    pieces: Map(),
    cut_for: Map(),
    records: [],
    highest_serial: 0,
    next_hide: 1,
    next_piece: 1,
  }
}

// The same workshop, in a browser that has had the serials up to `used` on record.
pub fn Workshop.counting_on_from(take self, used: Int) -> Workshop {
  claim identical(result, Workshop { ..self, highest_serial: max(@highest_serial, used) })

  @highest_serial = max(@highest_serial, used)
  self
}

pub fn Workshop.is_cut(self, id: Int) -> Bool { @cut_for.has(id) }

// What's on record of a piece, if it's been cut.
pub fn Workshop.cut_of(self, id: Int) -> Cut? {
  @records[try @cut_for.get(id)].cuts.first_where(cut => cut.id == id)
}

pub fn Workshop.has_been_cut_from(self, number: Int) -> Bool {
  @pieces.any((id, piece) => piece.hide == number and @cut_for.has(id))
}

pub fn Workshop.add_hide(edit self, take hide: Hide) -> Int {
  claim fails == hide.source.is_blank()
  claim if fails { identical(self, old self) } else { @hides.get(result) == hide }

  if hide.source.is_blank() { fail Refusal.no_source }
  number = @next_hide
  @hides[number] = hide
  @next_hide += 1
  number
}

// What a bag's record says about a hide can't be changed afterward, though its marks can, and a
// blank source can be filled in.
pub fn Workshop.replace_hide(edit self, number: Int, take hide: Hide) {
  claim if fails { identical(self, old self) } else { @hides.get(number) == old hide }

  before = @hides.get(number) else fail Refusal.gone
  if hide.source != before.source and hide.source.is_blank() { fail Refusal.no_source }
  keeps_record = (hide.source == before.source or before.source.is_blank())
    and hide.shade == before.shade
    and hide.outline == before.outline
  if not keeps_record and @has_been_cut_from(number) { fail Refusal.hide_in_record }
  @hides[number] = hide
}

// Its uncut pieces go too. A hide that a bag traces back to is only put away.
pub fn Workshop.remove_hide(edit self, number: Int) {
  if not @hides.has(number) { fail Refusal.gone }
  if @has_been_cut_from(number) {
    @hides[number].is_put_away = true
    @clear_hide(number)
  } else {
    // So no record loses its hide.
    prove every record in @records {
      every cut in record.cuts { cut.piece.hide != number }
    }

    @pieces.retain((_, piece) => piece.hide != number)
    @hides.retain((other, _) => other != number)
  }
}

// The numbers of the hides that can be cut from.
pub fn Workshop.in_stock(self) -> List<Int> {
  @hides.keys().filter(number => not @hides[number].is_put_away)
}

// A piece may be laid anywhere. Whether it's accepted there is worked out afresh by the plan.
pub fn Workshop.lay(edit self, take piece: Piece) -> Int {
  if @hides.get(piece.hide)?.is_put_away != false { fail Refusal.gone }
  id = @next_piece
  @pieces[id] = piece
  @next_piece += 1
  id
}

pub fn Workshop.move(edit self, id: Int, pose: Pose) {
  piece = @pieces.get(id) else fail Refusal.gone
  if @is_cut(id) { fail Refusal.already_cut }
  @pieces[id] = Piece { ..piece, pose }
}

// Takes these pieces off their hides, apart from any that have been cut.
pub fn Workshop.lift(edit self, ids: [Int]) {
  @pieces.retain((id, _) => @cut_for.has(id) or not ids.has(id))
}

pub fn Workshop.clear_hide(edit self, number: Int) {
  @pieces.retain((id, piece) => @cut_for.has(id) or piece.hide != number)
}

// Adds a style, or replaces the one with its id. Pieces that aren't cut yet follow their patterns,
// unless they're for an open bag.
pub fn Workshop.save_style(edit self, style: Style) {
  claim identical(@order, old @order)

  staying = @laid_for_open_bags()
  match @styles.find_where(other => other.id == style.id) {
    some(position) => @styles[position] = style
    none => @styles.push(style)
  }

  @follow_patterns(style.parts, staying)
}

pub fn Workshop.remove_style(edit self, id: Int) {
  staying = @laid_for_open_bags()
  @styles.retain(style => style.id != id)
  @order.quantities.retain((other, _) => other != id)

  // Its bags on record keep their shade. If there are none, a new style may be given this id.
  if not @records.any(record => record.order == @order.number and record.style.id == id) {
    @order.shades.retain((other, _) => other != id)
  }

  @follow_patterns([], staying)
}

// The pieces that are in open bags, and any others of a pattern that only an open bag still has.
fn Workshop.laid_for_open_bags(self) -> Set<Int> {
  var ids = Set<Int>(), own_parts = Set<Part>()
  if not @records.any(record => record.status is :open) { return ids }
  for planned in plan.of(self).bags {
    if planned.position is none { continue }
    for it in planned.bag.pieces { ids.add(it.id) }
    for part in planned.bag.style.parts {
      if not @styles.any(style => style.parts.has(part)) { own_parts.add(part) }
    }
  }

  for id, piece in @pieces {
    if own_parts.has(piece.part) { ids.add(id) }
  }

  ids
}

// Two tabs can give parts of two styles one id, so an id is only looked for among the `changed`.
fn Workshop.follow_patterns(edit self, changed: [Part], staying: Set<Int>) {
  parts = @styles.flat_map(style => style.parts)
  for id in @pieces.keys() {
    invariant @records == old @records

    piece = @pieces.get(id) else continue
    if @is_cut(id) or staying.has(id) or parts.has(piece.part) { continue }
    match changed.first_where(part => part.id == piece.part.id) {
      some(part) => @pieces[id] = Piece { ..piece, part }
      none => @lift([id])
    }
  }
}

pub fn Workshop.set_quantity(edit self, style_id: Int, quantity: Quantity) {
  claim identical(@order.shades, old @order.shades)

  @order.quantities[style_id] = quantity
}

pub fn Workshop.set_customer(edit self, take customer: Text) { @order.customer = customer }

// The hides stay, with the gaps that earlier orders left in them.
pub fn Workshop.start_next_order(edit self) {
  // It starts with Any for every style, and the bags on record keep their own order's shades.
  claim @order.shades.is_empty()
  claim every record in @records {
    if (old self).shade_ordered_for(record) is some(shade) { @shade_ordered_for(record) == shade }
  }

  if not @order.shades.is_empty() { @earlier_shades[@order.number] = @order.shades }
  @order = Order { number: @order.number + 1, customer: "", quantities: Map(), shades: Map() }
  @lift(@pieces.keys())
}

pub fn Workshop.ordered(self, style_id: Int) -> Quantity { @order.quantities.get(style_id) else 0 }

// How many of this order's bags of a style are open or finished.
pub fn Workshop.begun(self, style_id: Int) -> Int {
  @records.count(record => {
    record.order == @order.number and record.style.id == style_id and record.status is not :given_up
  })
}

// How many of them are finished.
pub fn Workshop.made(self, style_id: Int) -> Int {
  @records.count(record => {
    record.order == @order.number and record.style.id == style_id and record.status is :finished
  })
}

// How many of them have no cut piece yet.
pub fn Workshop.left_to_make(self, style_id: Int) -> Size {
  max(0, @ordered(style_id) - @begun(style_id))
}

// The leather that this order's open and new bags still need, in square millimetres.
pub fn Workshop.area_to_cut(self) -> Int {
  open = @records.filter(record => record.order == @order.number and record.status is :open)
  @styles.sum(style => style.area() * @left_to_make(style.id))
    + open.sum(record => record.bag().missing().sum(it => it.part.flat().cut.area() * it.count))
}

// A style's new bags take the numbers that its recorded ones haven't. So cutting the second bag
// doesn't rename the first, and a printed sheet stays true.
pub fn Workshop.next_numbers(self, style: Style) -> List<Int> {
  var used = Set<Int>()
  for record in @records {
    if record.order == @order.number and @is_numbered_with(record.style, style) {
      used.add(record.number)
    }
  }

  wanted = @left_to_make(style.id)
  var numbers = List<Int>(), number = 1
  while numbers.size < wanted {
    if not used.has(number) { numbers.push(number) }
    number += 1
  }

  numbers
}

// A recorded bag keeps its style's name, even once another style has been given that name.
fn Workshop.is_numbered_with(self, recorded: Style, style: Style) -> Bool {
  recorded.id == style.id
    or (not @styles.any(it => it.id == recorded.id and it.name == recorded.name)
      and as_read(recorded.name) == as_read(style.name))
}

// Cuts what remains of some of the plan's complete bags.
pub fn Workshop.finish(edit self, bags: [Planned], date: time.Date) {
  claim if fails { identical(self, old self) }
  claim is_after_a_cut(self, old self, date)

  // Each of them is then on record as finished, and no other piece is cut.
  claim if succeeds {
    every it in bags { has_finished(self, it.bag) }
  }

  claim every id, _ in @cut_for {
    (old self).is_cut(id) or any it in bags { holds(it.bag, id) }
  }

  // It refuses no bags that the plan has completed, and leaves each uncut piece in its bag.
  claim if plan.of(old self) returns before { succeeds == are_ready_to_cut(bags, before.bags) }
  claim if succeeds { sheets_stay_true(old self, self) }

  before = plan.of(self)
  if not are_ready_to_cut(bags, before.bags) { fail Refusal.not_complete }
  ids = @uncut_in(bags)
  prove every it in bags { is_cut_whole(self, it.bag, ids) }
  proof a_plan_can_be_cut(self, before.bags, ids)
  @cut(before, ids, date)
}

fn are_ready_to_cut(bags: [Planned], planned: [Planned]) -> Bool {
  claim result == every it in bags {
    planned.has(it)
      and is_whole(it.bag.style, it.bag.pieces)
      and bags.count(other => other == it) == 1
  }

  bags.all(it => planned.has(it) and it.bag.is_complete() and bags.count(other => other == it) == 1)
}

// Each newly cut piece was ready, and has this date.
spec fn is_after_a_cut(now: Workshop, before: Workshop, date: time.Date) -> Bool {
  has_the_next_serials(now, before) and every position, record in now.records {
    every cut in record.cuts {
      has_on_record(before, position, cut)
        or (cut.date == date and not cut.is_spoiled() and plan.is_ready(before, cut.accepted()))
    }
  }
}

spec fn has_on_record(shop: Workshop, position: Int, cut: Cut) -> Bool {
  shop.records.get(position) is some(record) and record.cuts.has(cut)
}

// Each new record is for the present order and its customer. They take the serials after the
// highest, in turn, so none has one that's been on record.
spec fn has_the_next_serials(now: Workshop, before: Workshop) -> Bool {
  added = now.records.size - before.records.size
  added >= 0
    and now.highest_serial == before.highest_serial + added
    and every position in before.records.size..now.records.size {
      record = now.records[position]
      record.serial == before.highest_serial + 1 + position - before.records.size
        and record.order == before.order.number
        and record.customer == before.order.customer
    }
}

spec fn has_finished(shop: Workshop, bag: Bag) -> Bool {
  any record in shop.records { record.status is :finished and record.is_made_of(bag) }
}

spec fn sheets_stay_true(before: Workshop, now: Workshop) -> Bool {
  if plan.of(before) returns was and plan.of(now) returns after {
    plan.no_piece_changed_bag(was, now, after)
  }
}

// The bag's pieces that are still to be cut.
pub fn Workshop.laid_for(self, planned: Planned) -> List<Accepted> {
  planned.bag.pieces.filter(it => not @is_cut(it.id))
}

// The numbers of the hide's uncut pieces that are in one of these bags.
pub fn Workshop.to_cut_from(self, hide: Int, bags: [Planned]) -> Set<Int> {
  claim every id: Int {
    result.has(id)
      == (not @is_cut(id)
        and @pieces.get(id)?.hide == hide
        and any it in bags { holds(it.bag, id) })
  }

  var ids = @uncut_in(bags)
  ids.retain(id => @pieces.get(id)?.hide == hide)
  ids
}

fn Workshop.uncut_in(self, bags: [Planned]) -> Set<Int> {
  claim every id: Int {
    result.has(id) == (not @is_cut(id) and any it in bags { holds(it.bag, id) })
  }

  var ids = Set<Int>()
  for planned in bags {
    spec earlier = ids
    for next, it in planned.bag.pieces {
      invariant every id: Int {
        ids.has(id)
          == (earlier.has(id)
            or (not @is_cut(id) and any done in planned.bag.pieces[..next] { done.id == id }))
      }

      if not @is_cut(it.id) { ids.add(it.id) }
    }
  }

  ids
}

// Cuts each of the hide's pieces that's in a bag, complete or not.
pub fn Workshop.cut_hide(edit self, hide: Int, date: time.Date) {
  claim is_after_a_cut(self, old self, date) and sheets_stay_true(old self, self)
  claim if plan.of(old self) returns before {
    every id, piece in @pieces {
      @is_cut(id)
        == ((old self).is_cut(id)
          or (piece.hide == hide and any it in before.bags { holds(it.bag, id) }))
    }
  }

  before = plan.of(self)
  ids = @to_cut_from(hide, before.bags)
  proof a_plan_can_be_cut(self, before.bags, ids)
  @cut(before, ids, date)
}

fn Workshop.cut(edit self, before: Plan, ids: Set<Int>, date: time.Date) {
  proved require can_all_be_cut(self, before.bags, ids)
  claim is_after_a_cut(self, old self, date) and identical(@pieces, old @pieces)
  claim has_cut(self, old self, before.bags, ids)
  claim every it in before.bags {
    not is_cut_whole(old self, it.bag, ids) or has_finished(self, it.bag)
  }

  claim if plan.of(self) returns after { plan.no_piece_changed_bag(before, self, after) }

  for at, planned in before.bags {
    invariant every i in at..before.bags.size { can_be_cut(self, before.bags[i], ids) }
    invariant is_after_a_cut(self, old self, date)
    invariant has_cut(self, old self, before.bags[..at], ids)

    @cut_from(planned, ids, date)
  }

  @leave_pieces_in_their_bags(before)
}

fn Workshop.cut_from(edit self, planned: Planned, ids: Set<Int>, date: time.Date) {
  proved require can_be_cut(self, planned, ids)
  claim identical(@pieces, old @pieces)
    and identical(@hides, old @hides)
    and identical(@order, old @order)
  claim every id: Int {
    @is_cut(id) == ((old self).is_cut(id) or (ids.has(id) and holds(planned.bag, id)))
  }

  claim every position, record in old @records {
    position == planned.position or @records[position] == record
  }

  claim has_the_next_serials(self, old self)
  claim every position, record in @records {
    every cut in record.cuts {
      has_on_record(old self, position, cut)
        or (cut.date == date
          and not cut.is_spoiled()
          and ids.has(cut.id)
          and planned.bag.pieces.has(cut.accepted()))
    }
  }

  claim not is_cut_whole(old self, planned.bag, ids) or has_finished(self, planned.bag)

  bag = planned.bag.only(ids)
  proof only_those(planned.bag.pieces, ids)
  if bag.pieces.is_empty() { return }
  match planned.position {
    some(position) => {
      prove every it in unspoiled(@records[position].cuts) {
        @is_cut(it.id) and planned.bag.pieces.has(it)
      }

      proof fit_with_those_cut(planned.bag, unspoiled(@records[position].cuts), ids)
      @add_to_record(position, bag, date)
    }
    none => @begin_record(bag, planned.number, date)
  }
}

// The piece stays in its bag's record, and its leather stays used.
pub fn Workshop.spoil(edit self, id: Int, date: time.Date) {
  claim if fails { identical(self, old self) } else { sheets_stay_true(old self, self) }
  claim succeeds == any record in old @records {
    any cut in record.cuts { cut.id == id and not cut.is_spoiled() }
  }

  claim identical(@cut_for, old @cut_for) and @highest_serial == old @highest_serial

  // That piece is spoiled on this date, and its bag is open. Nothing else on record changes.
  claim if succeeds {
    every position, record in @records {
      before = (old @records)[position]
      record.status == (if before.holds(id) { :open } else { before.status })
        and record.cuts.size == before.cuts.size
        and every i, cut in before.cuts {
          record.cuts[i] == if cut.id == id { Cut { ..cut, spoiled_on: date } } else { cut }
        }
    }
  }

  position = @cut_for.get(id) else fail Refusal.gone
  at = @records[position].cuts.find_where(cut => cut.id == id) else panic("it's in its bag")
  if @records[position].cuts[at].is_spoiled() { fail Refusal.already_spoiled }
  proof listed_once(@records[position].cuts, at)
  before = plan.of(self)
  @let_stay_off_shade(position)
  @records[position].spoil(at, date)
  @leave_pieces_in_their_bags(before)
}

// Frees an open bag's uncut pieces, and spoils its cut ones.
pub fn Workshop.give_up(edit self, position: Int, date: time.Date) {
  claim succeeds == ((old @records).get(position)?.status == :open)
  claim if fails { identical(self, old self) } else { @records[position].status is :given_up }
  claim every other, record in old @records { other == position or @records[other] == record }

  if @records.get(position)?.status != :open { fail Refusal.not_open }
  @keep_nothing_for(position)
  @records[position].give_up(date)
}

fn Workshop.is_on_the_table(self, bag: Bag) -> Bool {
  bag.pieces.all(it => {
    not @is_cut(it.id)
      and @pieces.get(it.id) == it.piece
      and @hides.get(it.piece.hide)?.shade == it.shade
  })
}

fn Workshop.begin_record(edit self, bag: Bag, number: Int, date: time.Date) {
  proved require not bag.pieces.is_empty() and lists_each_once(bag) and @is_on_the_table(bag)
  claim has_only_cut(self, old self, bag) and has_the_next_serials(self, old self)
  claim @records.size == old @records.size + 1 and (old @records).is_prefix_of(@records)
  claim @records.last() is some(record)
    and record.is_made_of(bag)
    and record.cuts == bag.pieces.map(it => Cut.of(it, date))

  note_cut(edit @cut_for, bag, @records.size)
  @highest_serial += 1
  @records.push(Record(@highest_serial, bag, number, @order.number, @order.customer, date))
}

fn Workshop.add_to_record(edit self, position: Int, bag: Bag, date: time.Date) {
  proved require lists_each_once(bag) and @is_on_the_table(bag)
  proved require @records.get(position) is some(record)
    and record.status is :open
    and fit_together(record.style, unspoiled(record.cuts) + bag.pieces)
  claim has_only_cut(self, old self, bag)
  claim @records.size == old @records.size and @highest_serial == old @highest_serial
  claim every other, record in old @records { other == position or @records[other] == record }
  claim @records[position].cuts
    == old @records[position].cuts + bag.pieces.map(it => Cut.of(it, date))
  claim unspoiled(@records[position].cuts) == unspoiled(old @records[position].cuts) + bag.pieces

  note_cut(edit @cut_for, bag, position)
  @records[position].add(bag.pieces, date)
}

fn note_cut(edit cut_for: Map<Int, Int>, bag: Bag, position: Int) {
  claim every id: Int {
    cut_for.get(id)
      == if bag.pieces.any(it => it.id == id) { some(position) } else { (old cut_for).get(id) }
  }

  for it in bag.pieces { cut_for[it.id] = position }
}

// The brief's last rule, over the recorded bags and the planned ones together. That the planned
// bags share nothing among themselves is a claim of `plan.of`.
pub proof fn no_piece_is_in_two_bags(shop: Workshop, id: Int) {
  claim every i, a in shop.records {
    every j, b in shop.records { i == j or not (a.holds(id) and b.holds(id)) }
  }

  claim if plan.of(shop) returns planned {
    every position, record in shop.records {
      every it in planned.bags {
        it.position == position or not (record.holds(id) and holds(it.bag, id))
      }
    }
  }

  prove every it: Planned {
    if plan.is_made_of_sound_pieces(shop, it) and holds(it.bag, id) {
      shop.cut_for.get(id) is none or shop.cut_for.get(id) == it.position
    }
  } by {
    cut_pieces_are_its_own(shop, it)
  }
}

pub proof fn no_two_bags_have_one_serial(shop: Workshop, earlier: Int, later: Int) {
  require 0 <= earlier < later < shop.records.size
  claim shop.records[earlier].serial < shop.records[later].serial

  if earlier < later - 1 { no_two_bags_have_one_serial(shop, earlier, later - 1) }
}

spec fn holds(bag: Bag, id: Int) -> Bool {
  any it in bag.pieces { it.id == id }
}
