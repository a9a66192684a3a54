// Which of the page's screens is showing.
import ./camera
import ./layout
import ./marking
import ./ordering
import ./progress
import ./rack
import ./tracing

pub table Screen | title: Str {
  order          | "Order"
  hides          | "Hides"
  layout         | "Layout"
  records        | "Records"
}

pub var current = Screen.layout

pub action go_to(next: Screen) {
  skip if running

  // A style's form would go with its screen.
  if ordering.editing is not none { return }
  if next == @current or (tracing.is_under_way and not await give_up_tracing()) { return }
  drop_everything()
  @current = next
}

pub action show_hide(number: Int) {
  skip if running

  if tracing.is_under_way and not await give_up_tracing() { return }
  if number != rack.number or tracing.target is not none { drop_everything() }
  rack.show(number)
}

pub action trace_a_hide() {
  skip if running

  if tracing.target == :new_hide { return }
  if tracing.is_under_way and not await give_up_tracing() { return }
  go_to(:hides)
  tracing.begin(:new_hide)
}

// Returns false if the cutter would rather go on with it.
pub fn give_up_tracing() -> Bool {
  agrees = await tracing.may_be_thrown_away()
  if agrees { tracing.cancel() }
  agrees
}

// For when the whole workshop is replaced.
pub fn start_afresh() {
  drop_everything()
  camera.reset()
}

// Whatever was chosen or half drawn is dropped, so that no key acts on something out of sight.
fn drop_everything() {
  layout.select(none)
  marking.cancel()
  tracing.cancel()
  progress.spotlight(none)
}
