// Which part of the table is in view, and where on it the pointer is.
import page
import extra/gestures { Motion, Placement }
import ../rules/figures { Vec }
import ../rules/outline { Bounds }

// The zoom and the pan, in the units of the drawing's viewBox.
pub var place = Placement {}

pub fn reset() { @place = Placement {} }

// The drawing's viewBox, and the size in pixels of the element that it's centred in.
pub data Frame { home: Bounds, width: F64, height: F64 }

// The viewBox shows `subject` with some table around it.
pub fn home_for(subject: Bounds) -> Bounds {
  room = max(subject.width(), subject.height()) / 25 + 20
  Bounds {
    left: subject.left - room,
    top: subject.top - room,
    right: subject.right + room,
    bottom: subject.bottom + room,
  }
}

fn Frame.units_per_pixel(self) -> F64 {
  max(F64(@home.width()) / max(@width, 1.0), F64(@home.height()) / max(@height, 1.0))
}

fn middle_of(home: Bounds) -> Vec {
  Vec { x: F64(home.left + home.right), y: F64(home.top + home.bottom) } / 2.0
}

fn Frame.in_view_box(self, x: F64, y: F64) -> Vec {
  middle_of(@home) + Vec { x: x - @width / 2.0, y: y - @height / 2.0 } * @units_per_pixel()
}

// The place on the table that's drawn at this pixel of the frame.
pub fn place_at(frame: Frame, x: F64, y: F64) -> Vec {
  seen = frame.in_view_box(x, y)
  (across, down) = @place.point_under(seen.x, seen.y)
  Vec { x: across, y: down }
}

// The same, for a pointer that's measured from the window. It's none if that's not over the table.
pub fn place_under(subject: Bounds, event: PointerEvent) -> Vec? {
  box = try page.rect("#table")
  (x, y) = (event.client_x - box.x, event.client_y - box.y)
  if not (0.0 <= x <= box.width and 0.0 <= y <= box.height) { return none }
  place_at(Frame { home: home_for(subject), width: box.width, height: box.height }, x, y)
}

// The table's size in pixels when it was last pressed, and whether that was by a finger.
var pressed = (900.0, 700.0, false)

pub fn note_press(event: PointerEvent) { @pressed = (event.width, event.height, event.touch) }

// How far a press may miss by, in millimetres at the present zoom.
pub fn reach(subject: Bounds) -> F64 {
  (width, height, is_finger) = @pressed
  pixels = if is_finger { 13.0 } else { 10.0 }
  pixels * Frame { home: home_for(subject), width, height }.units_per_pixel() / @place.scale
}

pub fn follow(frame: Frame, motion: Motion) {
  (at, unit) = (frame.in_view_box(motion.x, motion.y), frame.units_per_pixel())
  move(Motion { ..motion, x: at.x, y: at.y, dx: motion.dx * unit, dy: motion.dy * unit })
}

pub fn zoom(home: Bounds, scale: F64) {
  middle = middle_of(home)
  move(Motion { x: middle.x, y: middle.y, scale })
}

// Returns false if it isn't a key that pans or zooms.
pub fn follow_key(home: Bounds, event: KeyEvent) -> Bool {
  frame = Frame { home, width: F64(home.width()), height: F64(home.height()) }
  follow(frame, gestures.key(event, frame.width, frame.height) else return false)
  true
}

pub fn middle_in_view(home: Bounds) -> Vec {
  middle = middle_of(home)
  (x, y) = @place.point_under(middle.x, middle.y)
  Vec { x: x.round(), y: y.round() }
}

// Pans no further than it must.
pub fn bring_into_view(home: Bounds, at: Vec) {
  seen = at * @place.scale + Vec { x: @place.x, y: @place.y }
  @place.x += seen.x.clamp(F64(home.left), F64(home.right)) - seen.x
  @place.y += seen.y.clamp(F64(home.top), F64(home.bottom)) - seen.y
}

fn move(motion: Motion) { @place.follow(motion, min_scale: 0.5, max_scale: 16.0) }
