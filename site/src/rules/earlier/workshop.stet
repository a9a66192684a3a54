// The workshop as earlier versions saved it, with the rules that they read it by. Old backups
// depend on it, so it doesn't follow later changes.
part of workshop

data FinishedV1 { bag: Bag, number: Int, order: Int, customer: Text, date: time.Date }

type WorkshopV1 {
  hides: Map<Int, Hide>,
  styles: List<Style>,
  order: Order,
  pieces: Map<Int, Piece>,
  cut_for: Map<Int, Int>,
  finished: List<FinishedV1>,
  next_hide: Int,
  next_piece: Int,
}
  claim @next_hide >= 1 and every number, _ in @hides { 1 <= number < @next_hide }
  claim @next_piece >= 1
    and every id, piece in @pieces { 1 <= id < @next_piece and @hides.has(piece.hide) }
  // allow(slow-guard): Styles are typed in by hand, so there are hundreds at most.
  claim every i, a in @styles {
    every j, b in @styles { i == j or a.id != b.id }
  }
  claim every id, position in @cut_for {
    @pieces.has(id) and 0 <= position < @finished.size and holds(@finished[position].bag, id)
  }
  claim every record in @finished {
    lists_each_once(record.bag) and record.order <= @order.number
  }
  claim every position, record in @finished {
    record.bag.is_complete() and every it in record.bag.pieces {
      @cut_for.get(it.id) == position
        and @pieces.get(it.id) == it.piece
        and @hides.get(it.piece.hide)?.shade == it.shade
    }
  }

pub WorkshopV1 is Json

// A bag's serial was its place among the records.
fn with_serials(take earlier: WorkshopV1) -> WorkshopV2 {
  claim result.highest_serial == earlier.finished.size == result.finished.size
  claim every position, record in result.finished {
    record.serial == position + 1 and record.bag == earlier.finished[position].bag
  }

  WorkshopV1 { hides, styles, order, pieces, cut_for, finished, next_hide, next_piece } =
    take earlier
  WorkshopV2 {
    hides,
    styles,
    order,
    pieces,
    cut_for,
    finished: List.filled_by(
      finished.size,
      position => finished[position].with_serial(position + 1),
    ),
    highest_serial: finished.size,
    next_hide,
    next_piece,
  }
}

fn FinishedV1.with_serial(self, serial: Int) -> FinishedV2 {
  FinishedV2 { serial, bag: @bag, number: @number, order: @order, customer: @customer, date: @date }
}

data FinishedV2 { serial: Int, bag: Bag, number: Int, order: Int, customer: Text, date: time.Date }

type WorkshopV2 {
  hides: Map<Int, Hide>,
  styles: List<Style>,
  order: Order,
  pieces: Map<Int, Piece>,
  cut_for: Map<Int, Int>,
  finished: List<FinishedV2>,
  highest_serial: Int,
  next_hide: Int,
  next_piece: Int,
}
  claim @next_hide >= 1 and every number, _ in @hides { 1 <= number < @next_hide }
  claim @next_piece >= 1
    and every id, piece in @pieces { 1 <= id < @next_piece and @hides.has(piece.hide) }
  // allow(slow-guard): Styles are typed in by hand, so there are hundreds at most.
  claim every i, a in @styles {
    every j, b in @styles { i == j or a.id != b.id }
  }
  claim every id, position in @cut_for {
    @pieces.has(id) and 0 <= position < @finished.size and holds(@finished[position].bag, id)
  }
  claim every record in @finished {
    lists_each_once(record.bag) and record.order <= @order.number
  }
  claim every position, record in @finished {
    record.bag.is_complete() and every it in record.bag.pieces {
      @cut_for.get(it.id) == position
        and @pieces.get(it.id) == it.piece
        and @hides.get(it.piece.hide)?.shade == it.shade
    }
  }
  claim every i in 1..@finished.size { @finished[i - 1].serial < @finished[i].serial }
  claim @highest_serial >= 0 and every record in @finished { 1 <= record.serial <= @highest_serial }

pub WorkshopV2 is Json {
  version = 2
  fn upgrade(take old: WorkshopV1) -> WorkshopV2 { with_serials(old) }
}

// Only whole bags were cut, so each is finished, and its pieces have its date.
fn with_dated_pieces(take earlier: WorkshopV2) -> Workshop {
  claim result.highest_serial == earlier.highest_serial
  claim result.records.size == earlier.finished.size
  claim every position, record in result.records {
    before = earlier.finished[position]
    record.serial == before.serial
      and record.status is :finished
      and record.cuts == before.bag.pieces.map(it => Cut.of(it, before.date))
  }

  WorkshopV2 {
    hides,
    styles,
    order,
    pieces,
    cut_for,
    finished,
    highest_serial,
    next_hide,
    next_piece,
  } = take earlier

  Workshop {
    hides,
    styles,
    order,
    pieces,
    cut_for,
    records: finished.map(
      it => Record(it.serial, it.bag, it.number, it.order, it.customer, it.date)
    ),
    highest_serial,
    next_hide,
    next_piece,
  }
}
