// Figures are drawn with floats, and rounded to an Outline once they're in place.
import ./outline { Bounds, Outline, Point }

// In millimetres, with y running down the screen.
pub data Vec { x: F64, y: F64 }
pub Vec is vector

// Whole degrees, clockwise from the table's long side.
pub type Angle = Int where 0 <= it < 360

pub fn angle_of(degrees: Int) -> Angle { degrees.floor_mod(360) }

pub fn Vec.at(point: Point) -> Vec { Vec { x: F64(point.x), y: F64(point.y) } }

// One millimetre in the direction of `degrees`.
pub fn Vec.toward(degrees: F64) -> Vec {
  Vec { x: degrees.to_radians().cos(), y: degrees.to_radians().sin() }
}

pub fn Vec.length(self) -> F64 { @x.hypot(@y) }
pub fn Vec.degrees(self) -> F64 { @y.atan2(@x).to_degrees() }
pub fn Vec.dot(self, other: Vec) -> F64 { @x * other.x + @y * other.y }
pub fn Vec.cross(self, other: Vec) -> F64 { @x * other.y - @y * other.x }

// How far this place is from the nearest one on the line from `from` to `to`.
pub fn Vec.distance_to(self, from: Vec, to: Vec) -> F64 {
  (line, offset) = (to - from, self - from)
  along = if from == to { 0.0 } else { (offset.dot(line) / line.dot(line)).clamp(0.0, 1.0) }
  (offset - line * along).length()
}

// Turns the vector as far as `heading` is turned from the x axis.
pub fn Vec.turned(self, heading: Vec) -> Vec {
  Vec { x: @x * heading.x - @y * heading.y, y: @x * heading.y + @y * heading.x }
}

pub fn Vec.rounded(self) -> Point {
  Point {
    x: (@x + 0.5).floor().to_int_clamped(-30_000, 30_000),
    y: (@y + 0.5).floor().to_int_clamped(-30_000, 30_000),
  }
}

pub fn outline_of(corners: [Vec]) -> Outline { Outline(corners.map(corner => corner.rounded())) }

// The cutting table, which is large enough for a whole buffalo hide.
pub const table_top = Bounds { left: 0, top: 0, right: 3000, bottom: 2200 }

pub fn is_on_table(point: Point) -> Bool {
  0 <= point.x <= table_top.right and 0 <= point.y <= table_top.bottom
}

// The nearest place on the table.
pub fn on_table(at: Vec) -> Vec {
  Vec { x: at.x.clamp(0.0, F64(table_top.right)), y: at.y.clamp(0.0, F64(table_top.bottom)) }
}

// A quarter of a circle, clockwise from the angle `from`.
pub fn quarter(middle: Vec, radius: F64, from: F64) -> List<Vec> {
  List.filled_by(7, step => middle + Vec.toward(from + 15.0 * F64(step)) * radius)
}

// Moves each side of a convex, clockwise figure out by `distance`. At a corner of under 60° the
// sides would meet more than twice that far out, so the point is cut off square.
pub fn widened(corners: [Vec], distance: F64) -> List<Vec> {
  var wider = List<Vec>()
  for i, corner in corners {
    before = outward(corners[(i + corners.size - 1) % corners.size], corner)
    after = outward(corner, corners[(i + 1) % corners.size])
    if before.dot(after) >= -0.5 or distance == 0.0 {
      wider.push(corner + meeting(before, after, distance))
    } else {
      tip = (before + after) / (before + after).length()
      wider.push(corner + meeting(before, tip, distance))
      wider.push(corner + meeting(tip, after, distance))
    }
  }

  wider
}

// Where two lines through the origin meet, once each has moved `distance` the way that it faces.
fn meeting(one: Vec, other: Vec, distance: F64) -> Vec {
  (one + other) * (distance / (1.0 + one.dot(other)))
}

fn outward(from: Vec, to: Vec) -> Vec {
  side = to - from
  Vec { x: side.y, y: -side.x } / side.length()
}
