// Which of the page's screens is showing.
import ./layout
import ./marking
import ./progress
import ./rack

pub table Screen | title: Str {
  hides          | "Hides"
  layout         | "Layout"
}

pub var current = Screen.layout

pub fn go_to(next: Screen) {
  if next != @current { drop_everything() }
  @current = next
}

pub fn show_hide(number: Int) {
  if number != rack.number { drop_everything() }
  rack.show(number)
}

// Whatever was chosen or half drawn is dropped, so that no key acts on something out of sight.
fn drop_everything() {
  layout.select(none)
  marking.cancel()
  progress.spotlight([])
}
