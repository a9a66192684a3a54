// The record of every piece that's been cut, as rows for a table or a spreadsheet.
import csv
import fields
import ./leather { hide_tag }
import ./record { Cut, bag_tag }
import ./workshop { Workshop }

// `position` is the bag's among the records.
pub data Entry {
  id: Int,
  position: Int,
  bag: Text,
  style: Text,
  piece: Text,
  hide: Text,
  shade: Text,
  source: Text,
  order: Int,
  customer: Text,
  date: Text,
  spoiled_on: Text,
}

pub Entry is fields.Fields

// The one list of the records' columns, each named as its field of an Entry. The CSV has them all.
// A spreadsheet would make a number of the lot 007, and a date of 3-4, unless they're words.
pub table Column | heading: Str | format: csv.ColumnFormat | is_shown: Bool | has_filter: Bool {
  bag            | "Bag"        | :general                 | true           | false
  style          | "Style"      | :words                   | true           | false
  piece          | "Piece"      | :words                   | true           | false
  hide           | "Hide"       | :general                 | true           | true
  shade          | "Shade"      | :general                 | true           | false
  source         | "Source"     | :words                   | true           | false
  order          | "Order"      | :general                 | false          | false
  customer       | "Customer"   | :words                   | true           | true
  date           | "Cut on"     | :general                 | true           | false
  spoiled_on     | "Spoiled on" | :general                 | true           | false
}

// The page's table has these, and a search reads them.
pub const shown_columns = Column.all.filter(column => column.is_shown)

pub fn Entry.cell(self, column: Column) -> Text {
  match column {
    :bag => @bag
    :style => @style
    :piece => @piece
    :hide => @hide
    :shade => @shade
    :source => @source
    :order => "{@order}"
    :customer => @customer
    :date => @date
    :spoiled_on => @spoiled_on
  }
}

// The row is about a cut piece, and names the bag that has it and the hide that it was cut from.
// This starts from the piece's number, where `entries` starts from the bags.
spec fn traces_its_piece(shop: Workshop, row: Entry) -> Bool {
  shop.cut_for.get(row.id) == row.position
    and shop.records.get(row.position) is some(record)
    and (any cut in record.cuts { cut.id == row.id and has_its_dates(row, cut) })
    and row.bag == bag_tag(record.serial)
    and row.style == record.style.name
    and row.order == record.order
    and row.customer == record.customer
    and shop.pieces.get(row.id) is some(piece)
    and row.piece == piece.part.name
    and row.hide == hide_tag(piece.hide)
    and shop.hides.get(piece.hide) is some(hide)
    and row.shade == hide.shade.title
    and row.source == hide.source
}

spec fn has_its_dates(row: Entry, cut: Cut) -> Bool {
  row.date == "{cut.date}"
    and if cut.spoiled_on is some(day) { row.spoiled_on == "{day}" } else { row.spoiled_on == "" }
}

spec fn was_cut_before(shop: Workshop, id: Int, position: Int) -> Bool {
  shop.cut_for.get(id) is some(own) and own < position
}

pub fn entries(shop: Workshop) -> List<Entry> {
  // Each cut piece has one row, and no other piece has any.
  claim every id: Int { result.count(row => row.id == id) == Int(shop.is_cut(id)) }
  claim every row in result { traces_its_piece(shop, row) }

  var rows = List<Entry>()
  for position, record in shop.records {
    invariant every id: Int {
      rows.count(row => row.id == id) == Int(was_cut_before(shop, id, position))
    }

    for at, it in record.cuts {
      invariant every row in rows { traces_its_piece(shop, row) }
      invariant every id: Int {
        rows.count(row => row.id == id)
          == Int(was_cut_before(shop, id, position)) + record.cuts[..at].count(cut => cut.id == id)
      }

      rows.push(Entry {
        id: it.id,
        position,
        bag: bag_tag(record.serial),
        style: record.style.name,
        piece: it.piece.part.name,
        hide: hide_tag(it.piece.hide),
        shade: it.shade.title,
        source: shop.hides[it.piece.hide].source,
        order: record.order,
        customer: record.customer,
        date: "{it.date}",
        spoiled_on: if it.spoiled_on is some(day) { "{day}" } else { "" },
      })
    }
  }

  rows
}

// What a line of the CSV has to say. It's written out apart from `Column`, which it checks.
spec fn cells_of(row: Entry) -> List<Text> {
  [
    row.bag,
    row.style,
    row.piece,
    row.hide,
    row.shade,
    row.source,
    "{row.order}",
    row.customer,
    row.date,
    row.spoiled_on,
  ]
}

const headings = Column.all.map(column => Text(column.heading))

// Without this, Excel garbles a name that's written in Bengali.
const byte_order_mark = "\u{feff}"

pub fn as_csv(rows: [Entry]) -> Text {
  // It has the headings and then a line for each row, which reads back as that row's cells.
  claim result.bytes.strip_prefix(byte_order_mark) is some(text)
    and csv.is_written_table(text, [headings] + rows.map(cells_of), ',', true)

  var out = csv.Writer.for_people(',', columns: Column.all.map(column => column.format))
  spec lines = [headings] + rows.map(cells_of)
  out.write_row(headings)
  proof csv.written_table_grows(out.pending_text(), "", lines, 0, out)
  for at, it in rows {
    invariant out.escapes_formulas() and out.separator_byte() == ','
    invariant csv.is_written_table(out.pending_text(), lines[..at + 1], ',', true)

    spec before = out.pending_text()
    out.write_row(Column.all.map(column => it.cell(column)))
    proof csv.written_table_grows(out.pending_text(), before, lines, at + 1, out)
  }

  byte_order_mark + out.take_text()
}

// So a row's bag and hide can't be mistaken for another.
pub proof fn names_are_unique(a: Size, b: Size) {
  claim (bag_tag(a) == bag_tag(b)) == (a == b)
  claim (hide_tag(a) == hide_tag(b)) == (a == b)
}
