// What each piece is said to be for, on the table and in the printed list.
import ./pattern { Piece }
import ./plan { Plan, Planned }
import ./record { bag_tag }
import ./workshop { Workshop }

// Whether the plan has this piece in a bag of that name, or among the spares if that's the name.
spec fn is_for(shop: Workshop, current: Plan, id: Int, name: Str) -> Bool {
  (name == "Spare" and any it in current.spare { it.id == id }) or any planned in current.bags {
    name == name_of(shop, planned) and any it in planned.bag.pieces { it.id == id }
  }
}

// It's none until the bag has a cut piece.
pub fn serial_of(shop: Workshop, planned: Planned) -> Int? {
  shop.records.get(try planned.position)?.serial
}

// Each order numbers its bags from 1, so one from an earlier order goes by its serial.
pub fn name_of(shop: Workshop, planned: Planned) -> Text {
  match serial_of(shop, planned) {
    some(serial) if planned.order != shop.order.number => bag_tag(serial)
    else => "{planned.bag.style.name} {planned.number}"
  }
}

// What each accepted piece is for, by its number: its bag's name, or that it's spare.
pub fn purposes(shop: Workshop, current: Plan) -> Map<Int, Text> {
  claim every id, name in result { is_for(shop, current, id, name) }
  claim every it in current.spare { result.has(it.id) }
  claim every planned in current.bags {
    every it in planned.bag.pieces { result.has(it.id) }
  }

  var names = Map<Int, Text>()
  for it in current.spare { names[it.id] = "Spare" }
  for planned in current.bags {
    name = name_of(shop, planned)
    for it in planned.bag.pieces { names[it.id] = name }
  }

  names
}

// A row of the printed list. `number` is what the piece has on the sheet.
pub data Listed { key id: Int, number: Int, piece: Piece, purpose: Text }

pub fn listed(shop: Workshop, hide: Int, names: Map<Int, Text>) -> List<Listed> {
  // Each of the hide's uncut pieces has one row, and they're numbered from 1.
  claim every id: Int {
    result.count(row => row.id == id)
      == Int(shop.pieces.get(id)?.hide == hide and not shop.is_cut(id))
  }

  claim every at, row in result {
    row.number == at + 1
      and shop.pieces.get(row.id) == row.piece
      and row.purpose == (names.get(row.id) else "Refused")
  }

  var rows = List<Listed>()
  for id, piece in shop.pieces {
    if piece.hide != hide or shop.is_cut(id) { continue }
    rows.push(Listed { id, number: rows.size + 1, piece, purpose: names.get(id) else "Refused" })
  }

  rows
}
