import random
import ./fixtures { panel, pose }

const handle = Part { ..panel, id: 2, name: "Handle", count: 2 }
const lining = Part { ..panel, id: 3, name: "Lining", is_visible: false }
const tote = Style { id: 9, name: "Tote", look: :tote, parts: [panel, handle, lining] }

fn pool_of(pieces: [(Part, Shade)]) -> List<Accepted> {
  List.filled_by(pieces.size, id => {
    (part, shade) = pieces[id]
    Accepted { id, piece: Piece { part, hide: Int(shade), pose: pose(0, 0) }, shade }
  })
}

fn missing_from(bag: Bag) -> List<Text> { bag.missing().map(it => "{it.count} {it.part.name}") }

test "a piece inside the bag may be of another shade" {
  pool = pool_of([(panel, :tan), (handle, :tan), (handle, :tan), (lining, :black)])
  bag = group([tote], Map(), pool).bags[0]
  expect bag.is_complete() and bag.shade() == :tan
  expect bag.hides() == [Int(Shade.tan), Int(Shade.black)]
}

test "a visible piece of another shade leaves the bag short" {
  pool = pool_of([(handle, :black), (panel, :tan), (handle, :tan), (lining, :tan)])
  Grouping { bags, spare } = group([tote], Map(), pool)
  expect not bags[0].is_complete()
  expect missing_from(bags[0]) == ["1 Handle"]
  expect spare.map(it => it.id) == [0]
}

test "an empty bag lacks everything, and a style with no parts is never complete" {
  expect missing_from(group([tote], Map(), []).bags[0]) == ["1 Panel", "2 Handle", "1 Lining"]
  expect not group([Style { ..tote, parts: [] }], Map(), []).bags[0].is_complete()
}

type Few = Int where 0 <= it <= 4

test "as many bags are completed as the pieces allow" (counts: [Few; 7], bags: Few, seed: u8) {
  kinds = [
    (panel, Shade.tan),
    (handle, Shade.tan),
    (panel, Shade.black),
    (handle, Shade.black),
    (lining, Shade.olive),
  ]
  (tan_panels, tan_handles) = (counts[0], counts[1] + counts[2])
  (black_panels, black_handles, linings) = (counts[3], counts[4] + counts[5], counts[6])
  var pieces = List<(Part, Shade)>()
  for i, count in [Int(tan_panels), tan_handles, black_panels, black_handles, linings] {
    pieces.grow_by(count, kinds[i])
  }

  var rng = random.new(seed)
  rng.shuffle(edit pieces)

  outsides = min(Int(tan_panels), tan_handles / 2) + min(Int(black_panels), black_handles / 2)
  grouping = group(List.filled(bags, tote), Map(), pool_of(pieces))
  expect grouping.bags.count(bag => bag.is_complete()) == min(min(outsides, linings), bags)
}
