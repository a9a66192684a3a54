// Text for SVG's attributes.
import ../rules/outline { Bounds, Outline, Point }

pub fn points(outline: Outline) -> Text { listed(outline.corners) }

// For a path's `d`. Unlike a polygon, it draws an outline that has islands without its seams.
pub fn rings(outline: Outline) -> Text { outline.rings().map(ring => "M{listed(ring)}Z").join("") }

fn listed(corners: [Point]) -> Text { corners.map(corner => "{corner.x},{corner.y}").join(" ") }

pub fn view_box(bounds: Bounds, room: Int = 0) -> Text {
  "{bounds.left - room} {bounds.top - room} {bounds.width() + 2 * room} {bounds.height() + 2 * room}"
}
