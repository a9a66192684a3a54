import json
import ./fixtures {
  january, lay_sleeve, sample_cut, sample_cut_csv, small_workshop, today, with_one_cut,
}
import ./plan

// One sleeve is cut, and `name` is both its panels' source and its customer.
fn csv_with(name: Str) -> List<List<Text>> {
  var shop = small_workshop()

  // Only a saved hide can have a blank source.
  shop = json.decode<Workshop>(json.encode(shop).replace(`"Savar lot 1"`, json.quote(name)))
  shop.set_customer(name)
  lay_sleeve(edit shop, 200)
  shop.finish([plan.of(shop).bags[0]], today)
  csv.rows(as_csv(entries(shop)), ',')
}

test "a source stays in its own cell of the CSV, whatever is in it" {
  name = each("Savar, lot 4", `The "good" lot`, "Two\nlines", "সাভার ট্যানারি", "")
  rows = csv_with(name)
  expect rows.size == 4
  expect rows[1] == ["B-0001", "Sleeve", "Panel", "H-01", "Tan", name, "1", name, "2027-01-08", ""]
}

test "a spreadsheet can't take a lot for a number, a date or a formula" {
  name = each("007", "3-4", "1E5", "=A1")
  row = csv_with(name)[1]
  expect row[5] == "'{name}" and row[7] == "'{name}"
}

test "ten bags that an earlier version cut are ten finished bags, with the same CSV and a new column" {
  shop = json.decode<Workshop>(sample_cut)
  expect shop.records.map(record => record.status.title) == List.filled(10, "Finished")
  expect as_csv(entries(shop))
    == byte_order_mark
      + sample_cut_csv.replace("\r\n", ",\r\n").replace("Cut on,", "Cut on,Spoiled on")
}

test "a spoiled piece keeps its row, with the day that it was spoiled" {
  var shop = json.decode<Workshop>(sample_cut)
  shop.spoil(2, january(9))
  rows = csv.rows(as_csv(entries(shop)), ',')
  expect rows.size == 55 and rows[2][8..] == ["2027-01-07", "2027-01-09"]
  expect rows[1..].count(row => row[9] != "") == 1
}

// The page's table draws, sorts and filters a column by its name, and a search goes by `cell`.
test "each column's cell is the field that has its name" {
  var shop = with_one_cut()
  shop.spoil(1, january(9))
  row = entries(shop)[0]
  column = each(Column.all)
  expect fields.values(row).first_where(it => it.name == column.name)?.text == row.cell(column)
}
