// The screen with the finished bags, and the source of every piece.
import browser
import icons { Icon }
import extra/data_table { DataTable }
import ../rules/ledger
import ../rules/record { Record, bag_tag }
import ../state/progress
import ../state/screen
import ../state/store
import ./bag_picture { BagPicture }
import ./passport { Passport }

// Earlier bags are found in the table.
const most_tags = 12

pub view RecordsScreen() {
  var opened: Int? = none
  live count = store.shop.records.size

  <div class="sheet">
    <header>
      <h2>
        if @count > most_tags { "The latest {most_tags} of {@count} bags" } else { "Finished bags" }
      </h2>
    </header>
    if @count == 0 {
      <div class="empty">
        <p>
          "No bag has been cut yet. Each one that you cut gets a number, and a record of its hides."
        </p>
        <button on.click={screen.go_to(:layout)}>"Go to the layout"</button>
      </div>
    } else {
      <div class="tags">
        for position in reverse max(0, @count - most_tags)..@count {
          <Tag record={store.shop.records[position]} on.open={@opened = position}/>
        }
      </div>
      <Ledger on.open={@opened = value}/>
    }
  </div>
  if @opened is some(position) and store.shop.records.get(position) is some(record) {
    <Passport record={record} on.close={@opened = none}/>
  }
}

view Tag(record: Record, on.open) {
  <button class="plain tag" aria-label="Passport of {bag_tag(record.serial)}" on.click={on.open()}>
    <BagPicture look={record.style.look} shade={record.bag().shade()}/>
    <span>
      <b>{bag_tag(record.serial)}</b>
      <span>{record.style.name}</span>
      <small>"From {progress.hide_tags(record.bag())}"</small>
    </span>
  </button>
}

view Ledger(on.open: Int) {
  live rows = ledger.entries(store.shop)
  live columns = [
    data_table.column("bag", "Bag"),
    data_table.column("style", "Style"),
    data_table.column("piece", "Piece"),
    data_table.column("hide", "Hide", filter: true),
    data_table.column("shade", "Shade"),
    data_table.column("source", "Source"),
    data_table.column("customer", "Customer", filter: true),
    data_table.column("date", "Cut on"),
    data_table.column("spoiled_on", "Spoiled on"),
  ]
  live table = data_table.table(@rows, row => "{row.id}", @columns)

  <header>
    <h2>"Every piece, and its hide"</h2>
    <button on.click={Files.download(File([ledger.as_csv(@rows)], "cut-pieces.csv"))}>
      <Icon name={icons.download}/>"Download CSV"
    </button>
  </header>
  <DataTable table={@table} label="Cut pieces">
    view cell(row, field) {
      match field {
        "bag" => <button class="link" on.click={on.open(row.position)}>{row.bag}</button>
        else => "{@table.cell_text(row, field)}"
      }
    }
  </DataTable>
}
