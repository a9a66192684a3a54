// Whole layouts of two styles in two shades, against a count that's made without the plan.
import json
import ./fixtures { mark, plain_hide, pose, sleeve, today, wallet }
import ./pattern { Part }

const parts: List<Part> = sleeve.parts + wallet.parts

// Hides 1 and 2 are tan, and hide 3 is black. Each has a scar along its last column.
type HideNumber = Int where 1 <= it <= 3
type PartNumber = Int where 0 <= it <= 3
type Few = Int where 0 <= it <= 4

// The piece at each position lies in that cell of an 8 by 3 grid.
type Layout = [(PartNumber, HideNumber); 24]

fn with_layout(layout: Layout, sleeves: Few, wallets: Few) -> Workshop {
  var shop = Workshop()
  scar = mark(:blemish, 1870, 0, 1875, 1000)
  _ = shop.add_hide(plain_hide(marks: [scar]))
  _ = shop.add_hide(plain_hide(marks: [scar]))
  _ = shop.add_hide(plain_hide(shade: :black, marks: [scar]))
  for (style, quantity) in [(sleeve, sleeves), (wallet, wallets)] {
    shop.save_style(style)
    shop.set_quantity(style.id, quantity)
  }

  for cell, (part, hide) in layout {
    at = pose(125 + 250 * (cell % 8), 100 + 200 * (cell / 8))
    _ = shop.lay(Piece { part: parts[part], hide, pose: at })
  }

  shop
}

fn complete(shop: Workshop) -> List<Planned> { of(shop).bags.filter(it => it.bag.is_complete()) }

test "as many of each style are completed as the sound pieces allow" (
  layout: Layout,
  sleeves: Few,
  wallets: Few,
) {
  var tan = [0; 4], black = [0; 4]
  for cell, (part, hide) in layout {
    if cell % 8 == 7 { continue }
    if hide == 3 { black[part] += 1 } else { tan[part] += 1 }
  }

  bags = complete(with_layout(layout, sleeves, wallets))
  expect bags.count(it => it.bag.style == sleeve)
    == min(min(tan[0] / 2 + black[0] / 2, tan[1] + black[1]), sleeves)
  expect bags.count(it => it.bag.style == wallet)
    == min(min(tan[2], tan[3]) + min(black[2], black[3]), wallets)
}

// The name of each piece's bag, whether that's cut or planned.
fn bag_names(shop: Workshop) -> Map<Int, (Text, Int)> {
  all = of(shop).bags.map(it => (it.bag, it.number))
    + shop.records.map(record => (record.bag(), record.number))
  var names = Map<Int, (Text, Int)>()
  for (bag, number) in all {
    for it in bag.pieces { names[it.id] = (bag.style.name, number) }
  }

  names
}

test "a printed sheet stays true, and a backup opens, whichever bags or hides are cut first" (
  layout: Layout,
  choices: [(u8, HideNumber?); 4],
) {
  var shop = with_layout(layout, 4, 4)
  printed = bag_names(shop)
  for (choice, hide) in choices {
    bags = complete(shop)
    match hide {
      some(number) => shop.cut_hide(number, today)
      none if bags.is_empty() => continue
      none => shop.finish([bags[Int(choice) % bags.size]], today)
    }

    expect bag_names(shop) == printed
    expect json.try_decode<Workshop>(json.encode(shop)) == shop
  }
}
