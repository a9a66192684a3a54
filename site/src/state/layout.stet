// The pieces on the hide that's on the table, and what the cutter is doing with them.
import widgets/toasts
import ../nesting/nesting
import ../rules/figures { Vec, angle_of, on_table }
import ../rules/inspection { Finding, inspect }
import ../rules/leather { hide_tag }
import ../rules/pattern { Footprint, Part, Piece, Pose }
import ../rules/plan { Placed }
import ./rack
import ./screen
import ./store
import ./tracing

// A piece with its verdict. `cut_for` is its bag's serial, once it's been cut.
pub data Shown {
  key id: Int,
  piece: Piece,
  footprint: Footprint,
  findings: List<Finding>,
  cut_for: Int? = none,
}

// Where the piece was taken hold of: so far from its middle, or by its handle.
type Grip = slide(Vec) | turn

// A piece in the hand isn't saved until it's let go, so an interrupted drag leaves no trace.
data Held { id: Int, piece: Piece, grip: Grip }

// The number of a piece that's being dragged from the tray.
const not_laid = 0

var chosen: Int? = none
var held: Held? = none

live placed = if rack.number is some(number) { plan.placed_on(store.shop, number) } else { [] }

live resting = @placed.map(it => Shown {
  id: it.id,
  piece: it.piece,
  footprint: it.footprint,
  findings: store.current.findings.get(it.id) else [],
  cut_for: store.shop.cut_for.get(it.id).map(position => store.shop.records[position].serial),
})

pub live covered = @placed.map(it => it.footprint.cut.bounds)

// Counts the pieces that are cut or accepted, in square millimetres.
pub live area_used =
  @resting.filter(it => it.findings.is_empty()).sum(it => it.footprint.cut.area())

pub live in_hand: Shown? = if @held is some(it) and rack.hide is some(hide) {
  moved = Placed { id: it.id, piece: it.piece, footprint: it.piece.footprint() }
  findings = inspect(hide, moved.laid(), plan.neighbours(@placed, it.id))
  Shown { id: it.id, piece: it.piece, footprint: moved.footprint, findings }
} else {
  none
}

// Each piece keeps its place in the list while it's moved, and so keeps the focus.
pub live on_hide: List<Shown> = match @in_hand {
  some(moved) if moved.id == not_laid => @resting + [moved]
  some(moved) => @resting.map(it => if it.id == moved.id { moved } else { it })
  none => @resting
}

pub live selected: Shown? =
  @in_hand else @resting.first_where(it => it.id == @chosen and it.cut_for is none)

// The gap that a cut piece has left can be chosen too, though it can't be moved.
pub live chosen_gap: Shown? =
  @resting.first_where(it => it.id == @chosen and it.cut_for is not none)

pub fn select(id: Int?) { (@chosen, @held) = (id, none) }

// A press moves the focus too, and has already chosen its own piece.
pub fn focus(id: Int) {
  if @held is none { @chosen = id }
}

// The piece is turned by a knob that stands off one of its ends.
pub fn knob_of(piece: Piece, reach: F64) -> Vec {
  distance = F64(piece.part.length) / 2.0 + F64(piece.part.margin) + 2.5 * reach
  Vec.at(piece.pose.at) + Vec.toward(F64(piece.pose.angle)) * distance
}

// `reach` is how many millimetres a press may miss by.
pub fn grab(at: Vec, reach: F64) {
  if @selected is some(it) and (knob_of(it.piece, reach) - at).length() <= 1.5 * reach {
    @held = Held { id: it.id, piece: it.piece, grip: :turn }
  } else if (piece_at(at) else piece_near(at, reach)) is some(it) {
    select(it.id)
    if it.cut_for is none {
      @held = Held { id: it.id, piece: it.piece, grip: :slide(at - Vec.at(it.piece.pose.at)) }
    }
  } else {
    select(none)
  }
}

// In a pile, the chosen piece comes first, then the one on top, and then a gap.
fn piece_at(at: Vec) -> Shown? {
  under = @resting.filter(it => it.footprint.cut.has(at.rounded()))
  uncut = under.filter(it => it.cut_for is none)
  uncut.first_where(it => it.id == @chosen) else uncut.last() else under.last()
}

// A strap is thinner than a fingertip. An uncut piece comes before a gap.
fn piece_near(at: Vec, reach: F64) -> Shown? {
  var near = List<Shown>()
  for degrees in 0..360 by 45 {
    if piece_at(at + Vec.toward(F64(degrees)) * reach * 0.8) is some(it) { near.push(it) }
  }

  near.first_where(it => it.cut_for is none) else near.first()
}

// Takes a new piece from the tray, turned the way that this hide needs it.
pub fn carry(part: Part, at: Vec) {
  (some(number), some(hide)) = (rack.number, rack.hide) else return
  angle = if part.stretch is :giving { hide.stretch } else { angle_of(hide.stretch - 90) }
  piece = Piece { part, hide: number, pose: Pose { at: on_table(at).rounded(), angle } }
  @held = Held { id: not_laid, piece, grip: :slide(Vec { x: 0.0, y: 0.0 }) }
}

pub fn drag(to: Vec) {
  if edit @held is some(it) {
    match it.grip {
      :slide(offset) => it.piece.pose.at = on_table(to - offset).rounded()
      :turn => {
        fifths = ((to - Vec.at(it.piece.pose.at)).degrees() / 5.0).round()
        it.piece.pose.angle = angle_of(5 * fifths.to_int_clamped(-36, 36))
      }
    }
  }
}

pub fn drop() {
  Held { id, piece, .. } = @held.take() else return
  if id == not_laid { lay(piece) } else { store.change(shop => shop.move(id, piece.pose)) }
}

pub fn let_go() { @held = none }

// Escape first puts back what's in the hand, and then clears the choice.
pub fn escape() {
  if @held is none { select(none) } else { let_go() }
}

fn lay(piece: Piece) { select(store.change(shop => shop.lay(piece))) }

pub action lay_somewhere(part: Part) {
  overlap if running

  (some(number), some(hide)) = (rack.number, rack.hide) else return
  if nesting.spot_on(store.shop, number, part) is some(pose) {
    lay(Piece { part, hide: number, pose })
    return
  }

  middle = Pose { at: hide.outline.bounds.middle(), angle: 0 }
  if await toasts.show_with_button(no_room(part, number), "Lay it anyway", kind: :warning) {
    await lay_anyway(Piece { part, hide: number, pose: middle })
  }
}

// The notice can be pressed on any screen, and the pattern may have been changed meanwhile.
fn lay_anyway(piece: Piece) {
  // A tracing is always kept, and nothing is laid. This began on the Layout screen, and Stet's
  // dialog declines a question from a screen that's been left, with a notice of its own.
  if not await tracing.may_be_lost() { return }

  styles = store.shop.styles + store.current.bags.map(it => it.bag.style)
  if styles.any(style => style.parts.has(piece.part)) {
    screen.show_piece(piece.hide, store.change(shop => shop.lay(piece)))
  }
}

fn no_room(part: Part, number: Int) -> Text {
  "No place was found for the {part.name} on {hide_tag(number)}."
}

// Each of these acts on the chosen piece, and first ends any drag.
fn take_chosen() -> Shown? {
  let_go()
  @selected
}

fn move_to(id: Int, pose: Pose) { store.change(shop => shop.move(id, pose)) }

pub fn nudge(across: Int, down: Int) {
  it = take_chosen() else return
  at = on_table(Vec.at(it.piece.pose.at) + Vec { x: F64(across), y: F64(down) }).rounded()
  move_to(it.id, Pose { ..it.piece.pose, at })
}

pub fn turn(degrees: Int) {
  it = take_chosen() else return
  move_to(it.id, Pose { ..it.piece.pose, angle: angle_of(it.piece.pose.angle + degrees) })
}

pub fn find_a_place() {
  it = take_chosen() else return
  match nesting.spot_on(store.shop, it.piece.hide, it.piece.part, moving: it.id) {
    some(pose) => move_to(it.id, pose)
    none => toasts.show(no_room(it.piece.part, it.piece.hide), kind: :warning)
  }
}

pub fn lift() {
  id = take_chosen()?.id else return
  store.change(shop => shop.lift([id]))
  select(none)
}

pub fn clear_hide(number: Int) { store.change(shop => shop.clear_hide(number)) }
