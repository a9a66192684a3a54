// A bag's record, with a map of where each piece lay on its hide.
import icons { Icon }
import locale
import widgets/dialog
import ../rules/figures { Vec }
import ../rules/leather { hide_tag }
import ../rules/pattern { Piece }
import ../rules/record { Cut, Record, bag_tag }
import ../state/recording
import ../state/store
import ./bag_picture { BagPicture }
import ./part_lists { missing_from, parts_of }
import ./svg { points, view_box }

pub view Passport(position: Int, record: Record, on.close) {
  live spoiled = record.cuts.filter(cut => cut.is_spoiled())

  <dialog.Dialog class="passport" aria-label="Passport" on.close={on.close()}>
    <header>
      <BagPicture
        look={record.style.look}
        shade={record.bag().shade()}
        is_whole={record.status is :finished}
      />
      <hgroup>
        <h2>"{bag_tag(record.serial)} {record.style.name}"</h2>
        <p>{summary(record)}</p>
      </hgroup>
      <span class="badge" class.success={record.status is :finished}>{record.status.title}</span>
    </header>
    <Waiting position={position}/>
    <div class="origins made-of">
      <Origins cuts={record.cuts.filter(cut => not cut.is_spoiled())}/>
    </div>
    if not @spoiled.is_empty() {
      <section class="origins spoiled" aria-label="Spoiled pieces">
        <h3>"Spoiled, and not in the bag"</h3>
        <Origins cuts={@spoiled}/>
      </section>
    }
    <footer>
      if record.status is :open {
        <button on.click={recording.give_up(position)}>"Give up"</button>
      }
      <button on.click={Window.print()}><Icon name={icons.printer}/>"Print"</button>
      <button autofocus on.click={on.close()}>"Close"</button>
    </footer>
  </dialog.Dialog>
}

fn summary(record: Record) -> Text {
  shade = if record.bag().shade() is some(it) { "{it.title}. " } else { "" }
  customer = if record.customer.is_empty() { "" } else { ", {record.customer}" }
  "{shade}{when_cut(record)} for order {record.order}{customer}."
}

fn when_cut(record: Record) -> Text {
  if record.status is not :finished { return "Begun on {locale.date(record.cuts[0].date)}" }
  dates = record.cuts.filter(cut => not cut.is_spoiled()).map(cut => cut.date)
  (some(first), some(last)) = (dates.min(), dates.max()) else panic("a finished bag has pieces")
  if first == last {
    "Cut on {locale.date(first)}"
  } else {
    "Cut from {locale.date(first)} to {locale.date(last)}"
  }
}

// Only an open bag is in the plan.
view Waiting(position: Int) {
  planned = store.current.bags.first_where(it => it.position == position) else return
  laid = store.shop.laid_for(planned)

  <ul class="waiting-for">
    for number in planned.bag.hides() {
      here = laid.filter(it => it.piece.hide == number)
      if not here.is_empty() {
        <li>"Waiting for {parts_of(here)} to be cut from {hide_tag(number)}"</li>
      }
    }
    if not planned.bag.is_complete() {
      <li>"Waiting for {missing_from(planned.bag)} to be laid"</li>
    }
  </ul>
}

view Origins(cuts: List<Cut>) {
  for number in Set.of(cuts.map(cut => cut.piece.hide)).keys().sorted() {
    <Origin number={number} pieces={cuts.filter(cut => cut.piece.hide == number)}/>
  }
}

view Origin(number: Int, pieces: List<Cut>) {
  hide = store.shop.hides.get(number) else return

  <figure>
    <svg
      viewBox={view_box(hide.outline.bounds, room: 30)}
      role="img"
      aria-label="Where the pieces lay on {hide_tag(number)}"
    >
      <polygon class="small-skin" points={points(hide.outline)} fill={hide.shade.color}/>
      for it in pieces key it.id {
        <polygon class="from-here" points={points(it.piece.footprint().cut)}/>
      }
      for i, it in pieces key it.id {
        at = number_spot(it.piece, i)
        <text x={at.x} y={at.y} font-size={hide.outline.bounds.width() / 28}>"{i + 1}"</text>
      }
    </svg>
    <figcaption>
      <h3>"{hide_tag(number)} {hide.shade.title}"</h3>
      <p class="muted">
        if hide.source.is_blank() { "No source was noted." } else { {hide.source} }
      </p>
      <ol>
        for it in pieces { <CutPiece cut={it}/> }
      </ol>
    </figcaption>
  </figure>
}

view CutPiece(cut: Cut) {
  <li>
    <span>{cut.piece.part.name}</span>
    if cut.spoiled_on is some(day) {
      <small>"Cut on {locale.date(cut.date)}, spoiled on {locale.date(day)}"</small>
    } else {
      <button
        class="small"
        aria-label="Spoiled: {cut.piece.part.name}, piece {cut.id}"
        on.click={recording.spoil(cut)}
      >
        "Spoiled…"
      </button>
      <small>"Cut on {locale.date(cut.date)}"</small>
    }
  </li>
}

// Straps lie side by side, so their numbers are staggered.
fn number_spot(piece: Piece, index: Int) -> Vec {
  shift = if piece.part.width < 70 { F64(piece.part.length * (index % 3 - 1)) / 4.0 } else { 0.0 }
  Vec.at(piece.pose.at) + Vec.toward(F64(piece.pose.angle)) * shift
}
