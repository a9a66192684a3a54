// The hides in stock, from which one is chosen for the table.
import icons { Icon }
import ../rules/leather { Hide, hide_tag, square_feet }
import ../rules/pattern { Piece }
import ../state/rack
import ../state/screen
import ../state/store
import ../state/tracing
import ./svg { points, view_box }

pub view Rack() {
  <section class="rack" aria-label="Hides">
    for number in rack.stock {
      <RackedHide number={number} hide={store.shop.hides[number]}/>
    }
    <button
      class="plain racked new"
      aria-pressed={tracing.target == :new_hide}
      on.click={screen.trace_a_hide()}
    >
      <Icon name={icons.pencil_line}/>"Trace a hide"
    </button>
  </section>
}

view RackedHide(number: Int, hide: Hide) {
  live area = hide.outline.area()

  <button
    class="plain racked"
    aria-label="Hide {hide_tag(number)}"
    aria-pressed={rack.number == number and tracing.target != :new_hide}
    on.click={screen.show_hide(number)}
  >
    <svg viewBox={view_box(hide.outline.bounds, room: 20)} aria-hidden="true">
      <polygon class="small-skin" points={points(hide.outline)} fill={hide.shade.color}/>
      for id, piece in store.shop.pieces if piece.hide == number key id {
        <SmallPiece piece={piece} is_cut={store.shop.is_cut(id)}/>
      }
    </svg>
    <span><b>{hide_tag(number)}</b>" {hide.shade.title}"</span>
    <small>{square_feet(@area)}</small>
  </button>
}

view SmallPiece(piece: Piece, is_cut: Bool) {
  <polygon class="small-piece" class.is-cut={is_cut} points={points(piece.footprint().face)}/>
}

// Takes the table's place while the rack is empty.
pub view NoHides() {
  <div class="no-hides">
    <h2>"The table is empty"</h2>
    <p>"Trace a hide, mark its zones and scars, and then lay your pieces on it."</p>
    <button class="primary" on.click={screen.trace_a_hide()}>"Trace your first hide"</button>
  </div>
}
