// The screen with the bags that are on record, and the source of every piece.
import browser
import icons { Icon }
import extra/data_table { DataTable }
import ../rules/ledger
import ../rules/record { Record, Status, bag_tag }
import ../state/progress
import ../state/screen
import ../state/store
import ./bag_picture { BagPicture }
import ./passport { Passport }

// Earlier bags are found in the table, though every open one has a tag.
const most_tags = 12

pub view RecordsScreen() {
  var opened: Int? = none
  live open = positions_of(store.shop.records, :open)
  live finished = positions_of(store.shop.records, :finished)
  live given_up = positions_of(store.shop.records, :given_up)

  <div class="sheet">
    if not @open.is_empty() {
      <header><h2>"Open bags"</h2></header>
      <Tags positions={@open} on.open={@opened = value}/>
    }
    <header>
      <h2>
        if @finished.size > most_tags {
          "The latest {most_tags} of {@finished.size} finished bags"
        } else {
          "Finished bags"
        }
      </h2>
      if not store.shop.records.is_empty() {
        <span class="muted counts">
          "{@finished.size} finished · {@open.size} open · {@given_up.size} given up"
        </span>
      }
    </header>
    if store.shop.records.is_empty() {
      <div class="empty">
        <p>
          "No bag has been cut yet. Each one that you cut gets a number, and a record of its hides."
        </p>
        <button on.click={screen.go_to(:layout)}>"Go to the layout"</button>
      </div>
    } else {
      if @finished.is_empty() { <p class="muted">"No bag is finished."</p> }
      <Tags positions={latest(@finished)} on.open={@opened = value}/>
      if not @given_up.is_empty() {
        <header><h2>"Given up"</h2></header>
        <Tags positions={latest(@given_up)} on.open={@opened = value}/>
      }
      <Ledger on.open={@opened = value}/>
    }
  </div>
  if @opened is some(position) and store.shop.records.get(position) is some(record) {
    <Passport position={position} record={record} on.close={@opened = none}/>
  }
}

fn positions_of(records: [Record], status: Status) -> List<Int> {
  var positions = List<Int>()
  for position, record in records {
    if record.status == status { positions.push(position) }
  }

  positions
}

fn latest(positions: [Int]) -> List<Int> { positions[max(0, positions.size - most_tags)..] }

view Tags(positions: List<Int>, on.open: Int) {
  <div class="tags">
    for position in positions.reversed() {
      record = store.shop.records.get(position) else continue
      <Tag record={record} on.open={on.open(position)}/>
    }
  </div>
}

view Tag(record: Record, on.open) {
  live bag = record.bag()

  <button
    class="plain tag is-{record.status.name}"
    aria-label="Passport of {bag_tag(record.serial)}"
    on.click={on.open()}
  >
    <BagPicture look={@bag.style.look} shade={@bag.shade()} is_whole={record.status is :finished}/>
    <span>
      <b>{bag_tag(record.serial)}</b>
      <span>{@bag.style.name}</span>
      <small>
        match record.status {
          :finished => "From {progress.hide_tags(@bag)}"
          :open => "Open, with {@bag.pieces.size} of {@bag.style.piece_count()} cut"
          :given_up => "Given up"
        }
      </small>
    </span>
  </button>
}

view Ledger(on.open: Int) {
  live rows = ledger.entries(store.shop)
  live columns = [
    data_table.column("bag", "Bag"),
    data_table.column("style", "Style"),
    data_table.column("piece", "Piece"),
    data_table.column("hide", "Hide", filter: true),
    data_table.column("shade", "Shade"),
    data_table.column("source", "Source"),
    data_table.column("customer", "Customer", filter: true),
    data_table.column("date", "Cut on"),
    data_table.column("spoiled_on", "Spoiled on"),
  ]
  live table = data_table.table(@rows, row => "{row.id}", @columns)

  <header>
    <h2>"Every piece, and its hide"</h2>
    <button on.click={Files.download(File([ledger.as_csv(@rows)], "cut-pieces.csv"))}>
      <Icon name={icons.download}/>"Download CSV"
    </button>
  </header>
  <DataTable table={@table} label="Cut pieces">
    view cell(row, field) {
      match field {
        "bag" => <button class="link" on.click={on.open(row.position)}>{row.bag}</button>
        else => "{@table.cell_text(row, field)}"
      }
    }
  </DataTable>
}
