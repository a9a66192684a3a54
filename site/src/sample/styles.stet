// The three bags that the sample workshop makes.
import ../rules/leather { Grade }
import ../rules/pattern { Count, Length, Look, Margin, Part, Shape, Stretch, Style }

table Row | of: Look | title: Str | count: Count | shape: Shape | length: Length | width: Length
    | margin: Margin | grade: Grade | stretch: Stretch {
  body     | :tote    | "Body"         | 2 | :tapered   | 380  | 300 | 12 | :a | :firm
  base     | :tote    | "Base"         | 1 | :rounded   | 310  | 120 | 12 | :b | :either
  handle   | :tote    | "Handle"       | 2 | :pointed   | 560  | 30  | 0  | :b | :firm
  pocket   | :tote    | "Inner pocket" | 1 | :pocket    | 200  | 140 | 8  | :c | :either
  flap     | :satchel | "Flap"         | 1 | :pocket    | 260  | 190 | 8  | :a | :either
  panel    | :satchel | "Panel"        | 2 | :pocket    | 260  | 200 | 10 | :b | :either
  gusset   | :satchel | "Gusset"       | 1 | :rectangle | 580  | 70  | 10 | :b | :giving
  strap    | :satchel | "Strap"        | 1 | :pointed   | 1000 | 30  | 0  | :b | :firm
  divider  | :satchel | "Divider"      | 1 | :pocket    | 240  | 170 | 8  | :c | :either
  side     | :pouch   | "Side"         | 2 | :rounded   | 190  | 120 | 8  | :b | :either
  wristlet | :pouch   | "Wrist loop"   | 1 | :rectangle | 300  | 20  | 0  | :b | :firm
  slip     | :pouch   | "Card slip"    | 1 | :rectangle | 100  | 70  | 6  | :c | :either
}

pub const tote = style(1, "Padma tote", :tote)
pub const satchel = style(2, "Meghna satchel", :satchel)
pub const pouch = style(3, "Teesta pouch", :pouch)

fn style(id: Int, name: Str, look: Look) -> Style {
  Style { id, name, look, parts: Row.all.filter(row => row.of == look).map(part_of) }
}

// In these bags, the pieces of utility leather are the ones inside.
fn part_of(row: Row) -> Part {
  Part {
    id: Int(row) + 1,
    name: row.title,
    shape: row.shape,
    length: row.length,
    width: row.width,
    margin: row.margin,
    grade: row.grade,
    stretch: row.stretch,
    is_visible: row.grade != :c,
    count: row.count,
  }
}
