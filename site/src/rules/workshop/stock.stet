// The hides that the workshop has.
part of workshop

// The numbers of the hides that can be cut from.
pub fn Workshop.in_stock(self) -> List<Int> {
  @hides.keys().filter(number => not @hides[number].is_put_away)
}

pub fn Workshop.has_been_cut_from(self, number: Int) -> Bool {
  @pieces.any((id, piece) => piece.hide == number and @cut_for.has(id))
}

pub fn Workshop.add_hide(edit self, take hide: Hide) -> Int {
  claim fails == hide.source.is_blank()
  claim if fails { identical(self, old self) } else { @hides.get(result) == hide }

  if hide.source.is_blank() { fail Refusal.no_source }
  number = @next_hide
  @hides[number] = hide
  @next_hide += 1
  number
}

// What a bag's record says about a hide can't be changed afterward, though its marks can, and a
// blank source can be filled in.
pub fn Workshop.replace_hide(edit self, number: Int, take hide: Hide) {
  claim if fails { identical(self, old self) } else { @hides.get(number) == old hide }

  before = @hides.get(number) else fail Refusal.gone
  if hide.source != before.source and hide.source.is_blank() { fail Refusal.no_source }
  keeps_record = (hide.source == before.source or before.source.is_blank())
    and hide.shade == before.shade
    and hide.outline == before.outline
  if not keeps_record and @has_been_cut_from(number) { fail Refusal.hide_in_record }
  @hides[number] = hide
}

// Its uncut pieces go too. A hide that a bag traces back to is only put away.
pub fn Workshop.remove_hide(edit self, number: Int) {
  if not @hides.has(number) { fail Refusal.gone }
  if @has_been_cut_from(number) {
    @hides[number].is_put_away = true
    @clear_hide(number)
  } else {
    // So no record loses its hide.
    prove every record in @records {
      every cut in record.cuts { cut.piece.hide != number }
    }

    @pieces.retain((_, piece) => piece.hide != number)
    @hides.retain((other, _) => other != number)
  }
}
