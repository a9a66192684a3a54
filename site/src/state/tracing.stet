// Traces the outline of a new hide, or of one that was traced badly.
import widgets/dialog
import widgets/toasts
import ../rules/drawn_line { DrawnLine }
import ../rules/figures { Vec, outline_of }
import ../rules/leather { Hide, Shade, hide_tag }
import ../rules/outline { Outline }
import ../rules/typical_hides { Animal }
import ../rules/workshop { Workshop }
import ./camera
import ./marking
import ./photos
import ./rack
import ./store

// `again` is for the hide with this number.
pub type Target = new_hide | again(Int)

// What the cutter has to answer before an outline is saved. The line is kept until then.
pub type Question = source_and_shade(Outline) | marks(Outline, as_asked: Workshop)

// Anything under a hand's breadth square is a slip of the pointer.
const least_area = 100 * 100

pub var target: Target? = none
pub var line = DrawnLine()
pub var question: Question? = none
pub live is_under_way = not @line.points.is_empty()

// The hide that's being traced again, as long as it's there.
pub live original: Hide? = if @target is some(:again(number)) and number == rack.number {
  rack.hide
} else {
  none
}

pub fn begin(next: Target) {
  marking.use(:pick)
  camera.reset()
  photos.discard()
  if next is :again(number) and rack.hide is some(hide) {
    // It may only have been on the table for being first, and an earlier hide could come back.
    rack.show(number)
    photos.take_from(number, hide.outline)
  }

  (@target, @line) = (next, DrawnLine())
}

pub fn cancel() {
  if @target is not none { camera.reset() }
  (@target, @line) = (none, DrawnLine())
  go_back()
}

// Whatever would lose a tracing asks this first. It's true at once if there's none to lose.
pub fn may_be_lost() -> Bool {
  not @is_under_way
    or await dialog.confirm(
      "Throw away this tracing?",
      accept: "Throw it away",
      decline: "Keep working",
      is_destructive: true,
    )
}

// A step that has a question of its own adds this to it, and doesn't ask twice.
pub live warning = if @is_under_way { " Your tracing will be thrown away too." } else { "" }

pub fn go_back() { @question = none }

pub fn press(at: Vec) { @line.press(at) }
pub fn drag(to: Vec, reach: F64) { @line.drag(to, reach) }
pub fn interrupt() { @line.interrupt() }
pub fn take_back_a_point() { @line.take_back_a_point() }

// A hide takes several strokes, so only coming back to the start ends it.
pub fn release(reach: F64) {
  if @line.release(reach) is :closed { finish() }
}

pub fn finish() {
  outline = outline_of(@line.points)
  if outline.area() < least_area {
    toasts.show("That's too small to be a hide. Go on tracing, or cancel.", kind: :warning)
    return
  }

  match @original {
    // If a hide has gone while it was traced again, its tracing is kept as a new one.
    none => @question = :source_and_shade(outline)
    some(hide) if hide.marks.is_empty() => replace_outline(outline, keeps_marks: true)
    some(_) => @question = :marks(outline, copy store.shop)
  }
}

pub fn answer_for_marks(keeps_marks: Bool) {
  some(:marks(outline, as_asked)) = @question.take() else return
  if store.is_unchanged_since(as_asked) { replace_outline(outline, keeps_marks) }
}

fn replace_outline(outline: Outline, keeps_marks: Bool) {
  number = rack.number else return
  is_replaced = marking.change_hide(it => {
    it.outline = copy outline
    if not keeps_marks { it.marks.clear() }
  })

  if not is_replaced { return }
  photos.give_to(number, outline)
  cancel()
}

// Any tracing only goes once the typical hide is in stock.
pub action choose_typical(animal: Animal) {
  skip if running

  if not await may_be_lost() { return }
  @question = :source_and_shade(animal.outline(u64.wrap(Random.below(1_000_000))))
}

pub fn add(source: Text, shade: Shade) {
  some(:source_and_shade(outline)) = copy @question else return
  hide = Hide { source, shade, grade: :a, stretch: 90, outline, marks: [] }
  number = store.change(shop => shop.add_hide(copy hide)) else return
  photos.give_to(number, outline)
  rack.show(number)
  cancel()
  toasts.show("{hide_tag(number)} is in stock. Now mark it.", kind: :success)
}
