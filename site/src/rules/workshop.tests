import ./fixtures {
  box, lay_sleeve, lining, mark, plain_hide, pose, sleeve, ten_bags, today, with_one_cut,
  with_one_laid,
}
import ./pattern { Part }

fn complete_bags(shop: Workshop) -> Int { plan.of(shop).bags.count(it => it.bag.is_complete()) }

test "a scar that's marked under a piece takes it out of its bag" {
  var shop = with_one_laid()
  bag = plan.of(shop).bags[0]
  expect complete_bags(shop) == 1
  shop.replace_hide(1, plain_hide(marks: [mark(:blemish, 200, 200, 205, 205)]))
  expect complete_bags(shop) == 0
  expect shop.finish([bag], today) fails Refusal.not_complete
}

test "two pieces that overlap are both refused" {
  var shop = with_one_laid()
  shop.move(2, pose(419, 200))
  expect plan.of(shop).bags[0].bag.pieces.map(it => it.id) == [3]
}

test "a bag is finished once, and counts toward the order" {
  var shop = with_one_laid()
  bag = plan.of(shop).bags[0]
  expect shop.finish([bag, bag], today) fails Refusal.not_complete
  expect shop == with_one_laid()
  shop.finish([bag], today)
  expect shop.finish([bag], today) fails Refusal.not_complete
  expect shop.finished_count(sleeve.id) == 1
  expect plan.of(shop).bags.map(it => it.bag.pieces.size) == [0]
}

test "leather that's been cut can't be used again, even by the next order" {
  var shop = with_one_cut()
  shop.start_next_order()
  shop.set_quantity(sleeve.id, 1)
  lay_sleeve(edit shop, 319)
  expect complete_bags(shop) == 0
  lay_sleeve(edit shop, 600)
  expect complete_bags(shop) == 1
}

test "a finished bag's pieces and hides stay as they were recorded" {
  var shop = with_one_cut()
  expect shop.move(1, pose(900, 900)) fails Refusal.already_cut
  shop.remove_hide(2)
  expect shop.hides[2].source == "Jessore lot 2" and shop.in_stock() == [1]
  expect shop.lay(Piece { part: lining, hide: 2, pose: pose(900, 900) }) fails Refusal.gone
  expect shop.replace_hide(1, plain_hide(shade: :olive)) fails Refusal.hide_in_record
  shop.lift([1, 2, 3])
  shop.remove_style(sleeve.id)
  expect shop.pieces.size == 3 and shop.records == with_one_cut().records
}

test "pieces follow their pattern when it changes, and go when it does" {
  var shop = with_one_laid()
  shop.save_style(Style { ..sleeve, parts: [Part { ..sleeve.parts[0], length: 290 }, lining] })
  expect shop.pieces.values().map(piece => piece.part.length) == [290, 290, 200]
  expect complete_bags(shop) == 0
  shop.save_style(Style { ..sleeve, parts: [lining] })
  expect shop.pieces.keys() == [3]
}

test "a workshop reads back, unless its records have been tampered with" {
  shop = with_one_cut()
  text = json.encode(shop)
  expect json.try_decode<Workshop>(text) == shop

  record = json.encode(shop.records[0])
  expect text.contains(record)
  expect json.try_decode<Workshop>(text.replace(record, "{record},{record}")) is none
  expect json.try_decode<Workshop>(text.replace(`lot 1","shade":"tan"`, `lot 1","shade":"olive"`))
    is none
}

test "a cut hide's blank source is filled in once, and nothing else of its record changes" {
  var shop = json.decode<Workshop>(ten_bags)
  blank = copy shop.hides[2]
  filled = Hide { ..blank, source: "Savar lot 9" }
  expect shop.replace_hide(2, Hide { ..filled, shade: :olive }) fails Refusal.hide_in_record
  expect shop.replace_hide(2, Hide {
    ..filled,
    outline: box(0, 0, 900, 900),
  }) fails Refusal.hide_in_record

  expect shop.replace_hide(2, Hide { ..blank, source: " " }) fails Refusal.no_source
  shop.replace_hide(2, Hide { ..blank, grade: :b })
  shop.replace_hide(2, filled)
  expect shop.replace_hide(2, Hide { ..filled, source: "Lot 8" }) fails Refusal.hide_in_record
  expect shop.replace_hide(2, blank) fails Refusal.no_source
}
