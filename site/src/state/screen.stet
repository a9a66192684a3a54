// Which of the page's screens is showing, and the moves between screens and hides.
import ./camera
import ./layout
import ./marking
import ./ordering
import ./rack
import ./spotlight
import ./tracing

pub table Screen | title: Str {
  order          | "Order"
  hides          | "Hides"
  layout         | "Layout"
  records        | "Records"
}

pub var current = Screen.layout

// A style's form would go with its screen.
live is_held_by_a_form = ordering.editing is not none

pub fn go_to(next: Screen) {
  if next != @current and not @is_held_by_a_form { leave_for(:screen(next)) }
}

pub fn show_hide(number: Int) { leave_for(:hide(number)) }

// While a style's form is open, this only puts the piece's hide on the table behind it.
pub fn show_piece(hide: Int, id: Int?) {
  if @is_held_by_a_form { show_hide(hide) } else { leave_for(:piece(hide, id)) }
}

pub fn trace_a_hide() {
  if tracing.target != :new_hide { leave_for(:new_tracing) }
}

type Destination = screen(Screen) | hide(Int) | piece(hide: Int, id: Int?) | new_tracing

// Every move away from a tracing comes through here, so none can lose it unasked.
action leave_for(destination: Destination) {
  skip if running

  if not await tracing.may_be_lost() { return }
  match destination {
    :screen(next) => switch_to(next)
    :hide(number) => put_on_the_table(number)
    :piece(hide, id) => {
      switch_to(:layout)
      put_on_the_table(hide)
      layout.select(id)
    }
    :new_tracing => {
      switch_to(:hides)
      tracing.begin(:new_hide)
    }
  }
}

fn switch_to(next: Screen) {
  if next != @current { drop_everything() }
  @current = next
}

fn put_on_the_table(number: Int) {
  if number != rack.number or tracing.target is not none { drop_everything() }
  rack.show(number)
}

// For when the whole workshop is replaced.
pub fn start_afresh() {
  drop_everything()
  camera.reset()
}

// Whatever was chosen or half drawn is dropped, so that no key acts on something out of sight.
fn drop_everything() {
  layout.select(none)
  marking.cancel()
  tracing.cancel()
  spotlight.point_at(none)
}
