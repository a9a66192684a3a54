// The workshop as earlier versions saved it, with the rules that they read it by. Old backups
// depend on it, so it doesn't follow later changes.
part of workshop

data FinishedV1 { bag: Bag, number: Int, order: Int, customer: Text, date: time.Date }

type WorkshopV1 {
  hides: Map<Int, Hide>,
  styles: List<Style>,
  order: Order,
  pieces: Map<Int, Piece>,
  cut_for: Map<Int, Int>,
  finished: List<FinishedV1>,
  next_hide: Int,
  next_piece: Int,
}
  claim @next_hide >= 1 and every number, _ in @hides { 1 <= number < @next_hide }
  claim @next_piece >= 1
    and every id, piece in @pieces { 1 <= id < @next_piece and @hides.has(piece.hide) }
  // allow(slow-guard): Styles are typed in by hand, so there are hundreds at most.
  claim every i, a in @styles {
    every j, b in @styles { i == j or a.id != b.id }
  }
  claim every id, position in @cut_for {
    @pieces.has(id) and 0 <= position < @finished.size and holds(@finished[position].bag, id)
  }
  claim every record in @finished {
    lists_each_once(record.bag) and record.order <= @order.number
  }
  claim every position, record in @finished {
    record.bag.is_complete() and every it in record.bag.pieces {
      @cut_for.get(it.id) == position
        and @pieces.get(it.id) == it.piece
        and @hides.get(it.piece.hide)?.shade == it.shade
    }
  }

pub WorkshopV1 is Json

// A bag's serial was its place among the records.
fn with_serials(take earlier: WorkshopV1) -> Workshop {
  claim result.highest_serial == earlier.finished.size == result.finished.size
  claim every position, record in result.finished {
    record.serial == position + 1 and record.bag == earlier.finished[position].bag
  }

  WorkshopV1 { hides, styles, order, pieces, cut_for, finished, next_hide, next_piece } =
    take earlier
  Workshop {
    hides,
    styles,
    order,
    pieces,
    cut_for,
    finished: List.filled_by(
      finished.size,
      position => finished[position].with_serial(position + 1),
    ),
    highest_serial: finished.size,
    next_hide,
    next_piece,
  }
}

fn FinishedV1.with_serial(self, serial: Int) -> Finished {
  Finished { serial, bag: @bag, number: @number, order: @order, customer: @customer, date: @date }
}
