// The table of every cut piece, in Records.
import browser
import fields
import icons { Icon }
import extra/data_table { DataTable, Query }
import ../rules/ledger { Column, Entry, shown_columns }
import ../rules/search { SearchText }
import ../state/store

// data_table has the search box, but its own rule would take each typed word by itself, from any
// cell, and it can't be given another. So it's handed the answer:
//
// 1. rules/search decides whether a piece matches what was typed.
// 2. If it does, its `echo` is a copy of what was typed, and otherwise that's empty.
// 3. data_table searches only `echo`, so it lists just the pieces that match.
data Row { entry: Entry, echo: Text }

Row is fields.Fields

fn Row.of(entry: Entry, typed: Str, is_match: Bool) -> Row {
  Row { entry, echo: if is_match { typed } else { "" } }
}

fn field_of(column: Column) -> Text { "entry.{column.name}" }

// `also_shows` is how data_table is told to search a field that has no column. Each column says it,
// since any of them may be hidden.
fn searched_by_echo(column: Column) -> data_table.Column {
  data_table.column(
    field_of(column),
    column.heading,
    filter: column.has_filter,
    searchable: false,
    also_shows: ["echo"],
  )
}

pub view PieceTable(on.open: Int) {
  var query = Query {}
  live entries = ledger.entries(store.shop)
  live searchable = @entries.map(SearchText.of_row)
  live typed = @query.search
  live wanted = SearchText.of(@typed)
  live rows = List.filled_by(@entries.size, at => {
    Row.of(@entries[at], @typed, is_match: @typed != "" and @searchable[at].has(@wanted))
  })

  live columns = shown_columns.map(searched_by_echo)
  live table =
    data_table.table(@rows, row => "{row.entry.id}", @columns, @query, on.query: @query = value)

  <header>
    <h2>"Every piece, and its hide"</h2>
    <button on.click={Files.download(File([ledger.as_csv(@entries)], "cut-pieces.csv"))}>
      <Icon name={icons.download}/>"Download CSV"
    </button>
  </header>
  <DataTable table={@table} label="Cut pieces">
    view cell(row, field) {
      if field == field_of(:bag) {
        <button class="link" on.click={on.open(row.entry.position)}>{row.entry.bag}</button>
      } else {
        "{@table.cell_text(row, field)}"
      }
    }
  </DataTable>
}
