// Cutting a hide at a time, and the open bags that it leaves. Each edit is made as on the page.
import ./fixtures {
  change, january, lining, mark, plain_hide, pose, purposes, sleeve, small_workshop, with_two_laid,
}
import ./leather { Shade }
import ./pattern { Part, Piece, Style }
import ./plan
import ./workshop { Refusal, Workshop }

const monday = january(11)
const tuesday = january(12)
const panel = sleeve.parts[0]

// Each piece gets a place of its own.
fn lay(edit shop: Workshop, part: Part, hide: Int) -> Int {
  count = shop.pieces.keys().max() else 0
  at = pose(125 + 250 * (count % 8), 600 + 130 * (count / 8))
  change(edit shop, it => it.lay(Piece { part, hide, pose: at }))
}

fn purpose(shop: Workshop, id: Int) -> Text { purposes(shop).get(id) else "Refused" }

fn statuses(shop: Workshop) -> List<Text> {
  shop.records.map(record => "{record.serial} {record.status.name}")
}

test "a hide's bagged pieces are cut, and its spare and refused ones aren't" {
  var shop = with_two_laid()
  spare = lay(edit shop, panel, 1)
  refused = change(edit shop, it => it.lay(Piece { part: panel, hide: 1, pose: pose(0, 0) }))
  change(edit shop, it => it.cut_hide(1, monday))
  expect shop.cut_for.keys() == [1, 2, 4, 5] and statuses(shop) == ["1 open", "2 open"]
  expect purpose(shop, spare) == "Spare" and purpose(shop, refused) == "Refused"
  expect shop.finished_count(sleeve.id) == 0 and shop.left_to_begin(sleeve.id) == 0
  expect shop.move(1, pose(900, 900)) fails Refusal.already_cut
  expect shop.replace_hide(1, plain_hide(shade: :olive)) fails Refusal.hide_in_record
}

test "a bag's own Cut needs it complete, and cuts what remains on that day" {
  var shop = with_two_laid()
  change(edit shop, it => it.cut_hide(1, monday))
  change(edit shop, it => it.lift([6]))
  expect shop.finish([plan.of(shop).bags[1]], tuesday) fails Refusal.not_complete
  change(edit shop, it => it.finish([plan.of(it).bags[0]], tuesday))
  expect statuses(shop) == ["1 finished", "2 open"] and shop.finished_count(sleeve.id) == 1
  expect shop.records[0].cuts.map(cut => cut.date) == [monday, monday, tuesday]
}

test "a scar on a later hide moves no cut piece, and leaves the other bag alone" {
  var shop = with_two_laid()
  change(edit shop, it => it.cut_hide(1, monday))
  records = copy shop.records
  scar = mark(:blemish, 200, 200, 205, 205)
  change(edit shop, it => it.replace_hide(2, plain_hide(shade: :black, marks: [scar])))
  expect shop.records == records and purpose(shop, 3) == "Refused"
  expect purpose(shop, 6) == "Sleeve 2"
}

test "a newly laid piece goes to the open bag with the lowest serial that can take it" {
  var shop = with_two_laid()
  change(edit shop, it => it.set_quantity(sleeve.id, 3))
  change(edit shop, it => it.cut_hide(1, monday))
  change(edit shop, it => it.clear_hide(2))
  for name in ["Sleeve 1", "Sleeve 2", "Sleeve 3", "Spare"] {
    id = lay(edit shop, lining, 2)
    expect purpose(shop, id) == name
  }
}

test "an open bag takes only the shade of its cut, visible pieces, if it has any" {
  var shop = with_two_laid()
  change(edit shop, it => it.lift([2, 4, 5]))
  change(edit shop, it => it.cut_hide(1, monday))
  change(edit shop, it => it.cut_hide(2, monday))
  for name in ["Sleeve 2", "Sleeve 2", "Spare"] {
    id = lay(edit shop, panel, 2)
    expect purpose(shop, id) == name
  }
}

test "a piece that a new bag no longer wants goes to an open one, ahead of a later piece" {
  var shop = with_two_laid()
  change(edit shop, it => it.set_quantity(sleeve.id, 3))
  third = lay(edit shop, lining, 2)
  change(edit shop, it => it.cut_hide(1, monday))
  change(edit shop, it => it.lift([3, 6]))
  expect purpose(shop, third) == "Sleeve 3"
  change(edit shop, it => it.set_quantity(sleeve.id, 0))
  later = lay(edit shop, lining, 2)
  expect purpose(shop, third) == "Sleeve 1" and purpose(shop, later) == "Sleeve 2"
}

const off_the_hide = pose(2500, 2000)

test "a piece that's refused while its bag is opened goes back to that bag" {
  var shop = with_two_laid()
  change(edit shop, it => it.move(6, off_the_hide))
  change(edit shop, it => it.cut_hide(1, monday))
  change(edit shop, it => it.lift([3]))
  change(edit shop, it => it.move(6, pose(200, 400)))
  expect purpose(shop, 6) == "Sleeve 2"
}

test "a piece that's refused while the rest is laid out goes back to its bag" {
  var shop = with_two_laid()
  change(edit shop, it => it.cut_hide(1, monday))
  change(edit shop, it => it.move(6, off_the_hide))
  change(edit shop, it => it.lift([3]))

  // That's what Lay out the rest does for a bag that it finds no room for.
  change(edit shop, it => it.keep_for(1, [], []))
  change(edit shop, it => it.move(6, pose(200, 400)))
  expect purpose(shop, 6) == "Sleeve 2"
}

test "a spare piece only stands in for one that's refused" {
  var shop = with_two_laid()
  spare = lay(edit shop, lining, 2)
  change(edit shop, it => it.cut_hide(1, monday))
  change(edit shop, it => it.move(3, off_the_hide))
  expect purpose(shop, spare) == "Sleeve 1"
  change(edit shop, it => it.move(3, pose(200, 200)))
  expect purpose(shop, 3) == "Sleeve 1" and purpose(shop, spare) == "Spare"
}

test "a piece that stands in for a refused one is never handed on to another open bag" {
  var shop = with_two_laid()
  change(edit shop, it => it.cut_hide(1, monday))
  change(edit shop, it => it.lift([6]))
  change(edit shop, it => it.move(3, off_the_hide))
  stand_in = lay(edit shop, lining, 2)
  change(edit shop, it => it.move(3, pose(200, 200)))
  expect purpose(shop, stand_in) == "Sleeve 1" and purpose(shop, 3) == "Sleeve 2"
}

test "pieces go back to their own bags when a shade is chosen and then changed back" {
  var shop = with_two_laid()
  change(edit shop, it => it.lift([3]))
  change(edit shop, it => it.cut_hide(2, monday))
  printed = purposes(shop)
  change(edit shop, it => it.lift([2]))
  for shade in [some(Shade.black), some(:olive), none] {
    change(edit shop, it => it.set_shade(sleeve.id, shade))
  }

  expect [1, 4, 5].all(id => purpose(shop, id) == printed[id])
}

fn missing(shop: Workshop) -> List<Text> {
  plan.of(shop).bags.map(it => it.bag.missing().map(short => short.part.name).join(" "))
}

test "a spoiled piece opens its bag again, and takes no other bag's piece" {
  var shop = with_two_laid()
  change(edit shop, it => it.finish([plan.of(it).bags[0]], monday))
  change(edit shop, it => it.spoil(1, tuesday))
  expect statuses(shop) == ["1 open"] and missing(shop) == ["Panel", ""]
  expect shop.spoil(1, tuesday) fails Refusal.already_spoiled
  expect shop.spoil(4, tuesday) fails Refusal.gone

  // Its leather stays used.
  on_the_gap = change(edit shop, it => it.lay(Piece { part: panel, hide: 1, pose: pose(200, 200) }))
  expect purpose(shop, on_the_gap) == "Refused"
  again = lay(edit shop, panel, 1)
  expect purpose(shop, again) == "Sleeve 1" and purpose(shop, 4) == "Sleeve 2"
  change(edit shop, it => it.finish([plan.of(it).bags[0]], tuesday))
  expect statuses(shop) == ["1 finished"] and shop.highest_serial == 1
  expect shop.records[0].cuts.map(cut => cut.spoiled_on) == [some(tuesday), none, none, none]
}

test "spoiling a bag's last cut, visible piece doesn't swap its laid one for spares" {
  var shop = small_workshop()
  change(edit shop, it => it.set_quantity(sleeve.id, 1))
  cut = lay(edit shop, panel, 1)
  change(edit shop, it => it.cut_hide(1, monday))
  (tan, black, other) =
    (lay(edit shop, panel, 1), lay(edit shop, panel, 2), lay(edit shop, panel, 2))
  change(edit shop, it => it.spoil(cut, tuesday))
  expect [tan, black, other].map(id => purpose(shop, id)) == ["Sleeve 1", "Spare", "Spare"]
}

test "a bag that's given up frees its uncut pieces, spoils its cut ones and no longer counts" {
  var shop = with_two_laid()
  change(edit shop, it => it.cut_hide(1, monday))
  change(edit shop, it => it.spoil(1, monday))
  change(edit shop, it => it.lift([6]))
  change(edit shop, it => it.give_up(0, tuesday))
  expect statuses(shop) == ["1 given_up", "2 open"] and shop.left_to_begin(sleeve.id) == 1
  expect shop.records[0].cuts.map(cut => cut.spoiled_on) == [some(monday), some(tuesday)]
  expect purpose(shop, 3) == "Sleeve 2"
  next = lay(edit shop, panel, 1)
  expect purpose(shop, next) == "Sleeve 3"
  expect shop.give_up(0, tuesday) fails Refusal.not_open
  change(edit shop, it => it.cut_hide(2, tuesday))
  expect shop.give_up(1, tuesday) fails Refusal.not_open
}

test "an open bag and its laid pieces keep their patterns, and other pieces follow the style" {
  var shop = with_two_laid()
  change(edit shop, it => it.lift([4, 5]))
  change(edit shop, it => it.cut_hide(1, monday))
  shorter = Style { ..sleeve, parts: [panel, Part { ..lining, length: 150 }] }
  change(edit shop, it => it.save_style(shorter))
  expect [3, 6].map(id => (shop.pieces[id].part.length, purpose(shop, id)))
    == [(200, "Sleeve 1"), (150, "Sleeve 2")]

  // It's refused, and so in no bag, but only the open bag has a use for it.
  change(edit shop, it => it.move(3, pose(0, 0)))
  another = Style { ..sleeve, id: 4, name: "Case", parts: [Part { ..panel, id: 9 }] }
  change(edit shop, it => it.save_style(another))
  change(edit shop, it => it.move(3, pose(200, 200)))
  change(edit shop, it => it.remove_style(sleeve.id))
  expect shop.pieces.keys() == [1, 2, 3] and purpose(shop, 3) == "Sleeve 1"
}

test "an open bag from an earlier order goes by its serial, and is finished for that order" {
  var shop = with_two_laid()
  change(edit shop, it => it.cut_hide(1, monday))
  change(edit shop, it => it.start_next_order())
  change(edit shop, it => it.set_quantity(sleeve.id, 1))
  for name in ["B-0001", "B-0002", "Sleeve 1"] {
    id = lay(edit shop, lining, 2)
    expect purpose(shop, id) == name
  }

  change(edit shop, it => it.cut_hide(2, tuesday))
  expect shop.records.map(it => (it.status, it.order, it.customer))
    == [(:finished, 1, "Meghna Traders"), (:finished, 1, "Meghna Traders"), (:open, 2, "")]
  expect shop.finished_count(sleeve.id) == 0
}

test "a new style that takes a removed one's name doesn't take its open bags' names" {
  var shop = with_two_laid()
  change(edit shop, it => it.cut_hide(1, monday))
  change(edit shop, it => it.remove_style(sleeve.id))
  front = Part { ..panel, id: 9 }
  change(edit shop, it => it.save_style(Style { ..sleeve, id: 4, name: "sleeve", parts: [front] }))
  change(edit shop, it => it.set_quantity(4, 1))
  id = lay(edit shop, front, 1)
  expect [3, 6, id].map(it => purpose(shop, it)) == ["Sleeve 1", "Sleeve 2", "sleeve 3"]
}
