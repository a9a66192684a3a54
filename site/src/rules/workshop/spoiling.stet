// Spoiling a cut piece, and giving up an open bag.
part of workshop

// The piece stays in its bag's record, and its leather stays used.
pub fn Workshop.spoil(edit self, id: Int, date: time.Date) {
  claim if fails { identical(self, old self) } else { sheets_stay_true(old self, self) }
  claim succeeds == any record in old @records {
    any cut in record.cuts { cut.id == id and not cut.is_spoiled() }
  }

  claim identical(@cut_for, old @cut_for) and @highest_serial == old @highest_serial

  // That piece is spoiled on this date, and its bag is open. Nothing else on record changes.
  claim if succeeds {
    every position, record in @records {
      before = (old @records)[position]
      record.status == (if before.holds(id) { :open } else { before.status })
        and record.cuts.size == before.cuts.size
        and every i, cut in before.cuts {
          record.cuts[i] == if cut.id == id { Cut { ..cut, spoiled_on: date } } else { cut }
        }
    }
  }

  position = @cut_for.get(id) else fail Refusal.gone
  at = @records[position].cuts.find_where(cut => cut.id == id) else panic("it's in its bag")
  if @records[position].cuts[at].is_spoiled() { fail Refusal.already_spoiled }
  proof listed_once(@records[position].cuts, at)
  before = plan.of(self)
  @let_stay_off_shade(position)
  @records[position].spoil(at, date)
  @leave_pieces_in_their_bags(before)
}

// Frees an open bag's uncut pieces, and spoils its cut ones.
pub fn Workshop.give_up(edit self, position: Int, date: time.Date) {
  claim succeeds == ((old @records).get(position)?.status == :open)
  claim if fails { identical(self, old self) } else { @records[position].status is :given_up }
  claim every other, record in old @records { other == position or @records[other] == record }

  if @records.get(position)?.status != :open { fail Refusal.not_open }
  @keep_nothing_for(position)
  @records[position].give_up(date)
}
