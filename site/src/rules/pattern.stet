// The patterns of a bag, and the pieces that are laid on a hide from them.
import json { Json }
import unicode
import ./figures { Angle, Vec, is_on_table, outline_of, quarter, widened }
import ./leather { Grade }
import ./outline { Outline, Point }

pub table Shape | title: Str {
  rectangle     | "Rectangle"
  rounded       | "Rounded corners"
  pocket        | "Rounded at the bottom"
  tapered       | "Tapered"
  pointed       | "Pointed ends"
  oval          | "Oval"
}

// A strap that stretched along its length would sag, and a gusset has to give to go round a curve.
pub table Stretch | title: Str {
  either          | "Any direction"
  firm            | "Firm along its length"
  giving          | "Gives along its length"
}

pub type Length = Int where 10 <= it <= 2000, "A side is from 10 to 2,000 mm."
pub type Margin = Int where it == 0 or 3 <= it <= 40, "A margin is 0, or from 3 to 40 mm."
pub type Count = Int where 1 <= it <= 12, "A bag takes from 1 to 12 of a piece."

// `length` and `width` measure the face. The margin is added all round it, and is hidden in a seam.
// A part that isn't visible is inside the bag, and may be of any shade.
pub data Part {
  id: Int,
  name: Text,
  shape: Shape,
  length: Length,
  width: Length,
  margin: Margin,
  grade: Grade,
  stretch: Stretch = :either,
  is_visible: Bool = true,
  count: Count = 1,
}

// Which picture stands for a style.
pub table Look | title: Str {
  tote         | "Tote"
  satchel      | "Satchel"
  pouch        | "Pouch"
}

pub data Style is Json { id: Int, name: Text, look: Look, parts: List<Part> }
  where Set.of(parts.map(part => part.id)).size == parts.size

// Two names are one to a cutter, whatever their capitals and spaces.
pub fn as_read(name: Str) -> Text { unicode.name_key(name).words().list().join(" ") }

pub fn Style.piece_count(self) -> Int { @parts.sum(part => Int(part.count)) }

// The leather in one bag, with its margins, in square millimetres.
pub fn Style.area(self) -> Int { @parts.sum(part => part.flat().cut.area() * part.count) }

// Where a piece's middle is, and which way its length runs.
pub data Pose { at: Point, angle: Angle } where is_on_table(at)

// `hide` is the number of the hide that it lies on.
pub data Piece is Json { part: Part, hide: Int, pose: Pose }

// The piece's cutting line, and the face inside its margin.
pub data Footprint { cut: Outline, face: Outline }

pub fn Part.footprint(self, pose: Pose) -> Footprint {
  face = @face_corners()
  Footprint { cut: laid(widened(face, F64(@margin)), pose), face: laid(face, pose) }
}

pub fn Piece.footprint(self) -> Footprint { @part.footprint(@pose) }

// The part as it's drawn in a pattern book, lying level around the origin.
pub fn Part.flat(self) -> Footprint { @footprint(Pose { at: Point { x: 0, y: 0 }, angle: 0 }) }

fn laid(corners: [Vec], pose: Pose) -> Outline {
  heading = Vec.toward(F64(pose.angle))
  outline_of(corners.map(corner => Vec.at(pose.at) + corner.turned(heading)))
}

// Every shape is convex, and its corners go clockwise.
fn Part.face_corners(self) -> List<Vec> {
  (x, y) = (F64(@length) / 2.0, F64(@width) / 2.0)
  match @shape {
    :rectangle => corners([(-x, -y), (x, -y), (x, y), (-x, y)])
    :tapered => corners([(-x, -y), (x, -y), (0.82 * x, y), (-0.82 * x, y)])
    :pointed => {
      shoulder = x - min(y, x / 2.0)
      corners([(-x, 0.0), (-shoulder, -y), (shoulder, -y), (x, 0.0), (shoulder, y), (-shoulder, y)])
    }
    :rounded => with_round_corners(x, y, min(x, y) * 0.3, [0, 1, 2, 3])
    :pocket => corners([(-x, -y), (x, -y)]) + with_round_corners(x, y, min(x, y) * 0.7, [0, 1])
    :oval => List.filled_by(32, step => {
      heading = Vec.toward(11.25 * F64(step))
      Vec { x: heading.x * x, y: heading.y * y }
    })
  }
}

fn corners(pairs: [(F64, F64)]) -> List<Vec> { pairs.map(((x, y)) => Vec { x, y }) }

// The quarters are numbered clockwise, from 0 at the bottom right.
fn with_round_corners(x: F64, y: F64, radius: F64, quarters: [Int]) -> List<Vec> {
  quarters.flat_map(number => {
    across = if number is 0 | 3 { x - radius } else { radius - x }
    down = if number is 0 | 1 { y - radius } else { radius - y }
    quarter(Vec { x: across, y: down }, radius, 90.0 * F64(number))
  })
}
