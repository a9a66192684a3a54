// Which hide is on the table.
import ../rules/leather { Hide }
import ./camera
import ./store

var chosen: Int? = none

pub live stock = store.shop.in_stock()

// If the chosen hide has gone, as after Undo, the first takes its place.
pub live number: Int? = if @chosen is some(it) and @stock.has(it) { it } else { @stock.first() }

pub live hide: Hide? = store.shop.hides.get(@number else -1)

pub fn show(wanted: Int) {
  if @number != wanted { camera.reset() }
  @chosen = wanted
}
