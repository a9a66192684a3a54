// Which of the page's screens is showing.
import ./camera
import ./layout
import ./marking
import ./outlining
import ./progress
import ./rack

pub table Screen | title: Str {
  order          | "Order"
  hides          | "Hides"
  layout         | "Layout"
  records        | "Records"
}

pub var current = Screen.layout

pub fn go_to(next: Screen) {
  if next != @current { drop_everything() }
  @current = next
}

pub fn show_hide(number: Int) {
  if number != rack.number or outlining.target is not none { drop_everything() }
  rack.show(number)
}

pub fn trace_a_hide() {
  if outlining.target == :new_hide { return }
  go_to(:hides)
  outlining.begin(:new_hide)
}

// For when the whole workshop is replaced.
pub fn start_afresh() {
  drop_everything()
  camera.reset()
}

// Whatever was chosen or half drawn is dropped, so that no key acts on something out of sight.
fn drop_everything() {
  layout.select(none)
  marking.cancel()
  outlining.cancel()
  progress.spotlight(none)
}
