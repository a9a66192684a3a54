// Finds the best place for one piece on one hide.
import ../rules/figures { Angle, angle_of }
import ../rules/inspection { Laid, inspect, stretch_suits }
import ../rules/leather { Grade, Hide }
import ../rules/outline { Bounds, Outline, Point }
import ../rules/pattern { Part, Pose }
import ./room { Profile, Room, band_count, band_height }

// The leather that's left between two pieces, for the knife, in millimetres.
const knife_gap = 2

// A hide that pieces are being fitted on. `for_faces` goes by grade, and ignores the other pieces.
// `beside_patches` has each stretchy patch's line and the room outside it. `known_spots` remembers
// the best place for each part.
pub type Sheet {
  pub readonly number: Int,
  pub readonly hide: Hide,
  taken: List<Outline>,
  for_cuts: Room,
  for_faces: List<Room>,
  beside_patches: List<(Angle, Room)>,
  known_spots: Map<Part, Spot?> = Map(),
}

// `taken` has the cutting lines of the pieces that are on it already.
pub fn Sheet.new(number: Int, hide: Hide, taken: [Outline]) -> Sheet {
  skin = Room.inside(hide.outline)
  var for_cuts = copy skin, beside_patches = List<(Angle, Room)>()
  for mark in hide.marks {
    if mark.kind is :hole { for_cuts.keep_out(mark.area, gap: knife_gap) }
    if mark.kind is :stretchy(line) {
      var beside = copy skin
      beside.keep_out(mark.area)
      beside_patches.push((line, beside))
    }
  }

  for_faces = Grade.all.map(grade => room_for_faces(hide, grade, skin))
  var sheet = Sheet { number, hide, taken: [], for_cuts, for_faces, beside_patches }
  for outline in taken { sheet.occupy(outline) }
  sheet
}

fn room_for_faces(hide: Hide, needed: Grade, take room: Room) -> Room {
  if hide.grade.rank < needed.rank { room.keep_out(hide.outline) }
  for mark in hide.marks {
    is_poorer = mark.kind is :zone(grade) and grade.rank < needed.rank
    if is_poorer or mark.kind is :blemish { room.keep_out(mark.area) }
  }

  room
}

pub fn Sheet.occupy(edit self, cut: Outline) {
  @for_cuts.keep_out(cut, gap: knife_gap)
  @taken.push(cut)

  // A part that had no place has none now either.
  @known_spots.retain((_, spot) => spot is none)
}

// The lower the cost, the better the place.
pub data Spot { pose: Pose, cost: Int }

// Pieces lie square to the backbone if they can, and are only slanted if they must be.
pub fn Sheet.best_spot(edit self, part: Part) -> Spot? {
  if @known_spots.get(part) is some(known) { return known }
  square: List<Int> = if part.shape is :pocket | :tapered { [0, 90, 180, 270] } else { [0, 90] }
  spot = @best_among(part, square) else @best_among(part, slants)
  @known_spots[part] = spot
  spot
}

const slants: List<Int> = [7, 14, 30, 45, 60, 76, 83, 97, 104, 120, 135, 150, 166, 173]

fn Sheet.best_among(self, part: Part, turns: [Int]) -> Spot? {
  angles = turns
    .map(turn => angle_of(@hide.stretch + 270 + turn))
    .filter(angle => stretch_suits(part.stretch, angle, @hide.stretch))
  spots = angles.flat_map(angle => @spots_at(part, angle)).sorted_by(spot => spot.cost)
  spots.first_where(spot => @passes(part, spot.pose))
}

fn Sheet.passes(self, part: Part, pose: Pose) -> Bool {
  inspect(@hide, Laid { part, angle: pose.angle, footprint: part.footprint(pose) }, @taken)
    .is_empty()
}

// The places where the piece fits at this angle, pushed against something on its left or right.
fn Sheet.spots_at(self, part: Part, angle: Angle) -> List<Spot> {
  footprint = part.footprint(Pose { at: Point { x: 0, y: 0 }, angle })
  (cut, face) = (Profile.of(footprint.cut), Profile.of(footprint.face))
  var spots = List<Spot>()
  for band in 0..band_count {
    var places = @for_faces[Int(part.grade)].fit(face, band, places: @for_cuts.fit(cut, band))
    for (line, beside) in @beside_patches {
      if not stretch_suits(part.stretch, angle, line) {
        places = beside.fit(cut, band, places: places)
      }
    }

    for x in places.flat_map(((from, to)) => [from, to - 1]) {
      pose = Pose { at: Point { x, y: band * band_height }, angle }
      spots.push(Spot { pose, cost: @cost(part, pose.at, footprint.cut.bounds) })
    }
  }

  spots
}

// These weigh a place, against how many millimetres the piece reaches to the right.
const cost_of_fine_leather = 250
const cost_of_a_new_hide = 2500

// Spending better leather than the piece needs costs most. After that, pieces pack toward the neck,
// so that what's left is in one piece.
fn Sheet.cost(self, part: Part, at: Point, reach: Bounds) -> Int {
  var cost = Int(at.x) + reach.right + (Int(at.y) + reach.bottom) / 4
  if @taken.is_empty() { cost += cost_of_a_new_hide }
  for grade in Grade.all {
    if grade.rank <= part.grade.rank { continue }
    samples = @samples_in(grade, at, reach)
    cost += samples * cost_of_fine_leather
  }

  cost
}

// How many of nine points across the piece are on leather of this grade or better.
fn Sheet.samples_in(self, grade: Grade, at: Point, reach: Bounds) -> Int {
  var count = 0
  for across in -1..=1 {
    for down in -1..=1 {
      point = Point { x: at.x + across * reach.width() / 3, y: at.y + down * reach.height() / 3 }
      if @for_faces[Int(grade)].has(point) { count += 1 }
    }
  }

  count
}
