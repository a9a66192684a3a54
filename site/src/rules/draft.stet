// A style as it's being typed in, when its fields may still be blank.
import ./leather { Grade }
import ./pattern { Count, Length, Look, Margin, Part, Shape, Stretch, Style, as_read }
import ./workshop { Workshop }

// `row` tells the form's rows apart, and `id` is none for a part that's new.
pub data PartDraft {
  key row: Int,
  id: Int? = none,
  name: Text = "",
  shape: Shape = :rectangle,
  length: Length? = 200,
  width: Length? = 150,
  margin: Margin? = 10,
  grade: Grade = :b,
  stretch: Stretch = :either,
  is_visible: Bool = true,
  count: Count? = 1,
}

pub data StyleDraft {
  id: Int? = none,
  name: Text = "",
  look: Look = :tote,
  parts: List<PartDraft> = [PartDraft { row: 0 }],
}

pub fn StyleDraft.of(style: Style) -> StyleDraft {
  parts = List.filled_by(style.parts.size, row => {
    Part { id, name, shape, length, width, margin, grade, stretch, is_visible, count } =
      style.parts[row]
    PartDraft { row, id, name, shape, length, width, margin, grade, stretch, is_visible, count }
  })

  StyleDraft { id: style.id, name: style.name, look: style.look, parts }
}

pub fn StyleDraft.add_part(edit self) {
  @parts.push(PartDraft { row: (@parts.map(part => part.row).max() else 0) + 1 })
}

// It's none while a number is blank. `new_id` is only used if the part has no id yet.
pub fn PartDraft.part(self, new_id: Int) -> Part? {
  Part {
    id: @id else new_id,
    name: @name.trim(),
    shape: @shape,
    length: try @length,
    width: try @width,
    margin: try @margin,
    grade: @grade,
    stretch: @stretch,
    is_visible: @is_visible,
    count: try @count,
  }
}

// What has to be put right before the style can be saved.
pub fn StyleDraft.problem(self, styles: [Style]) -> Text? {
  if @name.is_blank() { return "Give the style a name." }

  // On the sheet, only its style's name and a number tell one bag from another.
  for other in styles {
    if other.id != @id and as_read(other.name) == as_read(@name) {
      return "Another style is called {other.name}."
    }
  }

  if @parts.is_empty() { return "A bag needs at least one piece." }
  for part in @parts {
    if part.name.is_blank() { return "Give each piece a name." }
    if part.part(0) is none { return "Fill in all the numbers for {part.name.trim()}." }
  }

  none
}

// New ids are higher than any in the workshop, so nothing is mistaken for an earlier style or part.
pub fn StyleDraft.style(self, shop: Workshop) -> Style {
  require @problem(shop.styles) is none

  known = shop.styles + shop.records.map(record => record.style)
  last_style = known.map(style => style.id).max() else 0
  part_ids =
    known.flat_map(style => style.parts.map(part => part.id)) + @parts.filter_map(part => part.id)
  last_part = part_ids.max() else 0
  parts = @parts.filter_map(part => part.part(last_part + 1 + part.row))
  Style { id: @id else (last_style + 1), name: @name.trim(), look: @look, parts }
}
