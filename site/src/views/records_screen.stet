// The screen with the bags that are on record, and the source of every piece.
import ../rules/record { Record, Status, bag_tag }
import ../state/screen
import ../state/store
import ./bag_picture { BagPicture }
import ./part_lists { hide_tags }
import ./passport { Passport }
import ./piece_table { PieceTable }

// Earlier bags are found in the table, though every open one has a tag.
const most_tags = 12

pub view RecordsScreen() {
  var opened: Int? = none
  live open = positions_of(store.shop.records, :open)
  live finished = positions_of(store.shop.records, :finished)
  live given_up = positions_of(store.shop.records, :given_up)

  <div class="sheet">
    if not @open.is_empty() {
      <header><h2>"Open bags"</h2></header>
      <Tags positions={@open} on.open={@opened = value}/>
    }
    <header>
      <h2>
        if @finished.size > most_tags {
          "The latest {most_tags} of {@finished.size} finished bags"
        } else {
          "Finished bags"
        }
      </h2>
      if not store.shop.records.is_empty() {
        <span class="muted counts">
          "{@finished.size} finished · {@open.size} open · {@given_up.size} given up"
        </span>
      }
    </header>
    if store.shop.records.is_empty() {
      <div class="empty">
        <p>
          "No bag has been cut yet. Each one that you cut gets a number, and a record of its hides."
        </p>
        <button on.click={screen.go_to(:layout)}>"Go to the layout"</button>
      </div>
    } else {
      if @finished.is_empty() { <p class="muted">"No bag is finished."</p> }
      <Tags positions={latest(@finished)} on.open={@opened = value}/>
      if not @given_up.is_empty() {
        <header><h2>"Given up"</h2></header>
        <Tags positions={latest(@given_up)} on.open={@opened = value}/>
      }
      <PieceTable on.open={@opened = value}/>
    }
  </div>
  if @opened is some(position) and store.shop.records.get(position) is some(record) {
    <Passport position={position} record={record} on.close={@opened = none}/>
  }
}

fn positions_of(records: [Record], status: Status) -> List<Int> {
  var positions = List<Int>()
  for position, record in records {
    if record.status == status { positions.push(position) }
  }

  positions
}

fn latest(positions: [Int]) -> List<Int> { positions[max(0, positions.size - most_tags)..] }

view Tags(positions: List<Int>, on.open: Int) {
  <div class="tags">
    for position in positions.reversed() {
      record = store.shop.records.get(position) else continue
      <Tag record={record} on.open={on.open(position)}/>
    }
  </div>
}

view Tag(record: Record, on.open) {
  live bag = record.bag()

  <button
    class="plain tag is-{record.status.name}"
    aria-label="Passport of {bag_tag(record.serial)}"
    on.click={on.open()}
  >
    <BagPicture look={@bag.style.look} shade={@bag.shade()} is_whole={record.status is :finished}/>
    <span>
      <b>{bag_tag(record.serial)}</b>
      <span>{@bag.style.name}</span>
      <small>
        match record.status {
          :finished => "From {hide_tags(@bag)}"
          :open => "Open, with {@bag.pieces.size} of {@bag.style.piece_count()} cut"
          :given_up => "Given up"
        }
      </small>
    </span>
  </button>
}
