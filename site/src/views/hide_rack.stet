// The hides in stock, from which one is chosen for the table.
import ../rules/leather { Hide, hide_tag, square_feet }
import ../state/rack
import ../state/screen
import ../state/store
import ./svg { points, view_box }

pub view Rack(children: view()) {
  <section class="rack" aria-label="Hides">
    for number in rack.stock {
      <RackedHide number={number} hide={store.shop.hides[number]}/>
    }
    children()
  </section>
}

view RackedHide(number: Int, hide: Hide) {
  live area = hide.outline.area()

  <button
    class="plain racked"
    aria-label="Hide {hide_tag(number)}"
    aria-pressed={rack.number == number}
    on.click={screen.show_hide(number)}
  >
    <svg viewBox={view_box(hide.outline.bounds, room: 20)} aria-hidden="true">
      <polygon class="small-skin" points={points(hide.outline)} fill={hide.shade.color}/>
    </svg>
    <span><b>{hide_tag(number)}</b>" {hide.shade.title}"</span>
    <small>{square_feet(@area)}</small>
  </button>
}
