// Which saved workshops and backups can be read.
import json { Json }
import time
import ./bags { Accepted }
import ./fixtures {
  lining, mark, panel, plain_hide, pose, sleeve, ten_bags, today, wallet, with_one_cut,
  with_two_laid,
}
import ./leather { Hide }
import ./pattern { Part, Piece, Style }
import ./record { Cut, Status }
import ./workshop { Order, Workshop }

// The wallet as golden/first_format.json has it.
const plain_wallet = Style { ..wallet, parts: [Part { ..panel, id: 7 }] }

// A sleeve was cut for the first order, and since then its pattern has changed, its hide has been
// marked and its lining's hide put away. A wallet is laid for the second.
fn well_used() -> Workshop {
  var shop = with_one_cut()
  shop.save_style(Style { ..sleeve, parts: [Part { ..sleeve.parts[0], width: 150 }, lining] })
  shop.replace_hide(1, plain_hide(marks: [mark(:blemish, 200, 200, 205, 205)]))
  shop.remove_hide(2)
  shop.start_next_order()
  shop.save_style(plain_wallet)
  shop.set_quantity(plain_wallet.id, 1)
  _ = shop.lay(Piece { part: plain_wallet.parts[0], hide: 1, pose: pose(900, 600) })
  shop
}

// The page wrote this before it checked backups as closely as it does now. Don't write it afresh.
const first_format: Str = embed "golden/first_format.json"

test "a backup from an earlier version still opens" {
  expect json.try_decode<Workshop>(first_format) == well_used()
}

// A backup's fields without any of its rules, so that a test can break them.
data Backup is Json {
  stet_version: Int,
  hides: Map<Int, Hide>,
  styles: List<Style>,
  order: Order,
  pieces: Map<Int, Piece>,
  cut_for: Map<Int, Int>,
  records: List<LooseRecord>,
  highest_serial: Int,
  next_hide: Int,
  next_piece: Int,
}

data LooseRecord is Json {
  serial: Int,
  status: Status,
  style: Style,
  cuts: List<Cut>,
  number: Int,
  order: Int,
  customer: Text,
}

// A record as earlier versions wrote it. The first had no use for its serial.
data WholeBag is Json {
  serial: Int,
  bag: LooseBag,
  number: Int,
  order: Int,
  customer: Text,
  date: time.Date,
}

data LooseBag { style: Style, pieces: List<Accepted> }

fn Backup.in_format(self, version: Int) -> Text {
  text = json.encode(Backup { ..self, stet_version: version })
  if version == 3 { return text }
  finished = @records.map(it => WholeBag {
    serial: it.serial,
    bag: LooseBag { style: it.style, pieces: it.cuts.map(cut => cut.accepted()) },
    number: it.number,
    order: it.order,
    customer: it.customer,
    date: it.cuts[0].date,
  })

  text.replace("\"records\":{json.encode(@records)}", "\"finished\":{json.encode(finished)}")
}

// Pieces 1 and 2 are the cut sleeve's panels, 3 is its lining, and 4 is the wallet's.
fn opens_after(tamper: fn(edit Backup)) -> Bool { opens_changed(well_used(), each(1..=3), tamper) }

fn opens_changed(shop: Workshop, version: Int, tamper: fn(edit Backup)) -> Bool {
  var backup = json.decode<Backup>(json.encode(shop))
  tamper(edit backup)
  json.try_decode<Workshop>(backup.in_format(version)) is not none
}

fn Backup.add_to_the_bag(edit self, part: Part) {
  @pieces[4].part = part
  @cut_for[4] = 0
  @records[0].cuts.push(Cut { ..@records[0].cuts[0], id: 4, piece: @pieces[4] })
}

test "a backup opens after a change that breaks no rule" {
  expect opens_after(it => it.order.customer = "Someone else")
}

test "a recorded bag can't list one piece in place of two" {
  is_other_still_cut = each(true, false)
  expect not opens_after(it => {
    it.records[0].cuts[1] = copy it.records[0].cuts[0]
    if not is_other_still_cut { it.cut_for.swap_remove(2) }
  })
}

test "a finished bag can't be short of a piece" {
  expect not opens_after(it => {
    it.records[0].cuts.pop()
    it.cut_for.swap_remove(3)
  })
}

test "a recorded bag can't have a piece too many, or one of another style" {
  part = each(lining, plain_wallet.parts[0])
  expect not opens_after(it => it.add_to_the_bag(part))
}

test "a recorded bag can't mix shades, even if its hides agree with it" {
  expect not opens_after(it => {
    it.pieces[2].hide = 2
    it.records[0].cuts[1] = Cut { ..it.records[0].cuts[1], piece: it.pieces[2], shade: :black }
  })
}

test "a cut piece has to be in the bag that it was cut for" {
  position = each(-1, 0, 1)
  expect not opens_after(it => it.cut_for[4] = position)
  expect not opens_after(it => it.records.clear())
}

test "a recorded piece has to be cut, where it was, on a hide that's still there" {
  expect not opens_after(it => _ = it.cut_for.swap_remove(3))
  expect not opens_after(it => it.pieces[3].pose = pose(900, 900))
  expect not opens_after(it => _ = it.hides.swap_remove(2))
}

test "a bag can't have been cut for an order that hasn't begun" {
  expect not opens_after(it => it.records[0].order = 3)
}

test "two styles can't have one id" {
  expect not opens_after(it => it.styles[1].id = sleeve.id)
  expect not opens_after(it => it.styles.push(plain_wallet))
}

// The page uses the numbers below 1 for "none".
test "hides and pieces are numbered from 1, and no number comes round again" {
  expect not opens_after(it => it.pieces[0] = copy it.pieces[4])
  expect not opens_after(it => it.hides[-1] = plain_hide())
  expect not opens_after(it => it.next_piece = 4)
  expect not opens_after(it => it.next_hide = 2)
}

// Two sleeves are open, with their tan panels cut: 1 and 2, and 4 and 5. Hide 2 is black.
fn opens_while_open(tamper: fn(edit Backup)) -> Bool {
  var shop = with_two_laid()
  shop.cut_hide(1, today)
  opens_changed(shop, 3, tamper)
}

test "an open bag may be short of pieces, but can't share one or be called anything else" {
  expect opens_while_open(_ => {})
  expect not opens_while_open(it => it.records[1].cuts[0] = copy it.records[0].cuts[0])
  status = each(Status.finished, Status.given_up)
  expect not opens_while_open(it => it.records[0].status = status)
  expect not opens_changed(well_used(), 3, it => it.records[0].status = :open)
}

test "an open bag's cut pieces can't mix shades, unless one of them is spoiled" {
  is_spoiled = each(true, false)
  expect is_spoiled == opens_while_open(it => {
    it.pieces[2].hide = 2
    cut = copy it.records[0].cuts[1]
    spoiled_on = if is_spoiled { some(cut.date) } else { none }
    it.records[0].cuts[1] = Cut { ..cut, piece: it.pieces[2], shade: :black, spoiled_on }
  })
}

test "a finished bag can't count a spoiled piece" {
  expect not opens_changed(well_used(), 3, it => {
    it.records[0].cuts[0].spoiled_on = it.records[0].cuts[0].date
  })
}

test "serials may have gaps, but have to rise, from 1 to no more than the highest" {
  shop = json.decode<Workshop>(ten_bags)
  (position, serial, highest, opens) = each(
    (9, 25, 25, true),
    (9, 10, 25, true),
    (9, 11, 10, false),
    (9, 9, 10, false),
    (0, 11, 11, false),
    (0, 0, 10, false),
  )
  expect opens == opens_changed(
    shop,
    each(2, 3),
    it => (it.records[position].serial, it.highest_serial) = (serial, highest),
  )
}
