// The record of every piece that's been cut, as rows for a table or a spreadsheet.
import csv
import fields
import ./leather { hide_tag }
import ./workshop { Workshop, serial }

// `position` is the bag's among the finished ones.
pub data Entry {
  id: Int,
  position: Int,
  bag: Text,
  style: Text,
  piece: Text,
  hide: Text,
  shade: Text,
  source: Text,
  order: Int,
  customer: Text,
  date: Text,
}

pub Entry is fields.Fields

pub fn entries(shop: Workshop) -> List<Entry> {
  var rows = List<Entry>()
  for position, record in shop.finished {
    for it in record.bag.pieces {
      rows.push(Entry {
        id: it.id,
        position,
        bag: serial(position),
        style: record.bag.style.name,
        piece: it.piece.part.name,
        hide: hide_tag(it.piece.hide),
        shade: it.shade.title,
        source: shop.hides[it.piece.hide].source,
        order: record.order,
        customer: record.customer,
        date: "{record.date}",
      })
    }
  }

  rows
}

pub fn as_csv(rows: [Entry]) -> Text {
  var out = csv.Writer.for_people(',')
  out.write_row(["Bag", "Style", "Piece", "Hide", "Shade", "Source", "Order", "Customer", "Cut on"])
  for it in rows {
    out.write_row([
      it.bag,
      it.style,
      it.piece,
      it.hide,
      it.shade,
      it.source,
      "{it.order}",
      it.customer,
      it.date,
    ])
  }

  out.take_text()
}
