// A finished bag's record, with a map of where each piece lay on its hide.
import icons { Icon }
import locale
import widgets/dialog
import ../rules/bags { Accepted }
import ../rules/figures { Vec }
import ../rules/leather { hide_tag }
import ../rules/pattern { Piece }
import ../rules/record { Record, bag_tag }
import ../state/store
import ./bag_picture { BagPicture }
import ./svg { points, view_box }

pub view Passport(record: Record, on.close) {
  live bag = record.bag()

  <dialog.Dialog class="passport" aria-label="Passport" on.close={on.close()}>
    <header>
      <BagPicture look={@bag.style.look} shade={@bag.shade()}/>
      <hgroup>
        <h2>"{bag_tag(record.serial)} {@bag.style.name}"</h2>
        <p>{summary(record)}</p>
      </hgroup>
    </header>
    <div class="origins">
      for number in @bag.hides() {
        <Origin number={number} pieces={@bag.pieces.filter(it => it.piece.hide == number)}/>
      }
    </div>
    <footer>
      <button on.click={Window.print()}><Icon name={icons.printer}/>"Print"</button>
      <button autofocus on.click={on.close()}>"Close"</button>
    </footer>
  </dialog.Dialog>
}

fn summary(record: Record) -> Text {
  shade = if record.bag().shade() is some(it) { "{it.title}. " } else { "" }
  customer = if record.customer.is_empty() { "" } else { ", {record.customer}" }
  "{shade}Cut on {locale.date(record.cuts[0].date)} for order {record.order}{customer}."
}

view Origin(number: Int, pieces: List<Accepted>) {
  hide = store.shop.hides.get(number) else return

  <figure>
    <svg
      viewBox={view_box(hide.outline.bounds, room: 30)}
      role="img"
      aria-label="Where the pieces lay on {hide_tag(number)}"
    >
      <polygon class="small-skin" points={points(hide.outline)} fill={hide.shade.color}/>
      for it in pieces key it.id {
        <polygon class="from-here" points={points(it.piece.footprint().cut)}/>
      }
      for i, it in pieces key it.id {
        at = number_spot(it.piece, i)
        <text x={at.x} y={at.y} font-size={hide.outline.bounds.width() / 28}>"{i + 1}"</text>
      }
    </svg>
    <figcaption>
      <h3>"{hide_tag(number)} {hide.shade.title}"</h3>
      <p class="muted">
        if hide.source.is_blank() { "No source was noted." } else { {hide.source} }
      </p>
      <ol>
        for it in pieces key it.id { <li>{it.piece.part.name}</li> }
      </ol>
    </figcaption>
  </figure>
}

// Straps lie side by side, so their numbers are staggered.
fn number_spot(piece: Piece, index: Int) -> Vec {
  shift = if piece.part.width < 70 { F64(piece.part.length * (index % 3 - 1)) / 4.0 } else { 0.0 }
  Vec.at(piece.pose.at) + Vec.toward(F64(piece.pose.angle)) * shift
}
