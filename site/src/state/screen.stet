// Which of the page's screens is showing.
import ./camera
import ./layout
import ./marking
import ./ordering
import ./outlining
import ./progress
import ./rack

pub table Screen | title: Str {
  order          | "Order"
  hides          | "Hides"
  layout         | "Layout"
  records        | "Records"
}

pub var current = Screen.layout

pub action go_to(next: Screen) {
  skip if running

  // A style's form would go with its screen.
  if ordering.editing is not none { return }
  if next == @current or (outlining.is_under_way and not await give_up_tracing()) { return }
  drop_everything()
  @current = next
}

pub action show_hide(number: Int) {
  skip if running

  if outlining.is_under_way and not await give_up_tracing() { return }
  if number != rack.number or outlining.target is not none { drop_everything() }
  rack.show(number)
}

pub action trace_a_hide() {
  skip if running

  if outlining.target == :new_hide { return }
  if outlining.is_under_way and not await give_up_tracing() { return }
  go_to(:hides)
  outlining.begin(:new_hide)
}

// Returns false if the cutter would rather go on with it.
pub fn give_up_tracing() -> Bool {
  agrees = await outlining.may_be_thrown_away()
  if agrees { outlining.cancel() }
  agrees
}

// For when the whole workshop is replaced.
pub fn start_afresh() {
  drop_everything()
  camera.reset()
}

// Whatever was chosen or half drawn is dropped, so that no key acts on something out of sight.
fn drop_everything() {
  layout.select(none)
  marking.cancel()
  outlining.cancel()
  progress.spotlight(none)
}
