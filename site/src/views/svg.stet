// Text for SVG's attributes.
import ../rules/outline { Bounds, Outline }

pub fn points(outline: Outline) -> Text {
  outline.corners.map(corner => "{corner.x},{corner.y}").join(" ")
}

pub fn view_box(bounds: Bounds, room: Int = 0) -> Text {
  "{bounds.left - room} {bounds.top - room} {bounds.width() + 2 * room} {bounds.height() + 2 * room}"
}
