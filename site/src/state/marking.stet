// Marks the zones and flaws of the hide that's on the table.
import widgets/toasts
import ../rules/chalk { patch_round }
import ../rules/drawn_line { DrawnLine }
import ../rules/figures { Angle, Vec, angle_of, outline_of }
import ../rules/leather { Hide, Mark, MarkKind }
import ../rules/outline { Outline }
import ../rules/workshop { Refusal }
import ./camera
import ./rack
import ./store

pub table Tool | title: Str | hint: Str {
  pick         | "Select"   | "Click a mark to choose it, and drag to move the table. Choose a tool to add a mark."
  good         | "Grade B"  | "Draw round the zone, or click its corners. It may run past the hide's edge."
  utility      | "Grade C"  | "Draw round the zone, or click its corners. It may run past the hide's edge."
  stretchy     | "Stretchy" | "Draw round the loose leather, and then set the way that it gives."
  blemish      | "Blemish"  | "Click on a bite, drag along a scar, or draw round a brand."
  hole         | "Hole"     | "Click on a pinhole, drag along a cut, or draw round a hole."
}

pub var tool = Tool.pick
pub var line = DrawnLine()
pub live is_marking_a_flaw = @tool is :blemish | :hole

// The mark itself is kept, since Undo or another tab may change its place in the list.
var chosen: Mark? = none

pub live selected: Mark? = if @chosen is some(mark)
    and rack.hide is some(hide)
    and hide.marks.has(mark) {
  mark
} else {
  none
}

// Redo or another tab can take the hide away, and its line mustn't end up on the next one.
task drop_the_line {
  restart on rack.number

  @line = DrawnLine()
}

pub fn use(next: Tool) {
  cancel()
  @tool = next
}

pub fn select(mark: Mark?) { @chosen = mark }

pub fn cancel() { (@line, @chosen) = (DrawnLine(), none) }

pub fn press(at: Vec, reach: F64) {
  if @tool is :pick {
    select(mark_at(at, reach))
  } else if @is_marking_a_flaw {
    @line = DrawnLine.exactly_from(at)
  } else {
    @line.press(at)
  }
}

// Small marks lie inside large ones, so the smallest wins. A press may miss any part of a flaw by a
// little, or the middle of another mark.
fn mark_at(at: Vec, reach: F64) -> Mark? {
  // Zoomed right in, a fingertip still has to cover a square.
  radius = max(reach, 2.0)
  fingertip = outline_of(List.filled_by(12, step => at + Vec.toward(30.0 * F64(step)) * radius))
  under = (try rack.hide).marks.filter(mark => {
    if mark.kind is :blemish | :hole { return fingertip.spot_on(mark.area) is not none }
    mark.area.has(at.rounded()) or (Vec.at(mark.area.bounds.middle()) - at).length() <= reach
  })

  under.min_by(mark => mark.area.area())
}

pub fn drag(to: Vec, reach: F64) {
  if @is_marking_a_flaw { @line.drag_exactly(to) } else { @line.drag(to, reach) }
}

pub fn interrupt() { @line.interrupt() }
pub fn take_back_a_point() { @line.take_back_a_point() }

pub fn release(reach: F64) {
  if not @line.is_pressed() { return }
  if @line.release(reach) is not :open or @is_marking_a_flaw { finish() }
}

pub fn finish() {
  points = replace(edit @line, DrawnLine()).points
  hide = rack.hide else return
  area = if @is_marking_a_flaw { patch_round(points) } else { outline_of(points) }
  if area.spot_on(hide.outline) is none {
    toasts.show("That doesn't take in any of the hide, so nothing was marked.", kind: :warning)
    return
  }

  mark = Mark { kind: kind_for(@tool, hide, area) else return, area }
  change_hide(it => it.marks.push(copy mark))
  select(mark)
}

fn kind_for(drawn_with: Tool, hide: Hide, area: Outline) -> MarkKind? {
  match drawn_with {
    :pick => none
    :good => MarkKind.zone(:b)
    :utility => MarkKind.zone(:c)
    :stretchy => MarkKind.stretchy(outward(hide, area))
    :blemish => MarkKind.blemish
    :hole => MarkKind.hole
  }
}

// A loose edge mostly gives away from the middle of the hide, which makes a fair first guess.
fn outward(hide: Hide, area: Outline) -> Angle {
  degrees = (Vec.at(area.bounds.middle()) - Vec.at(hide.outline.bounds.middle())).degrees()
  angle_of(5 * (degrees / 5.0).round().to_int_clamped(-36, 36)) % 180
}

pub fn remove_selected() {
  mark = copy @selected else return
  change_hide(it => it.marks.retain(other => other != mark))
}

pub fn turn_selected(degrees: Int) {
  before = copy @selected else return
  after = Mark { kind: :stretchy(angle_of(degrees)), area: before.area }
  change_hide(it => if it.marks.find(before) is some(position) { it.marks[position] = copy after })
  select(after)
}

// Changes the hide that's on the table, or returns false if that's refused.
pub fn change_hide(make_change: pure fn(edit Hide)) -> ignorable Bool {
  number = rack.number else return false
  store.change(shop => {
    var hide = copy shop.hides.get(number) else fail Refusal.gone
    make_change(edit hide)
    shop.replace_hide(number, hide)
  }) is not none
}

pub fn remove_hide() {
  number = rack.number else return
  store.change(shop => shop.remove_hide(number))
  cancel()
  camera.reset()
}

pub fn bring_back(number: Int) {
  store.change(shop => shop.replace_hide(number, Hide {
    ..copy shop.hides[number],
    is_put_away: false,
  }))

  cancel()
  rack.show(number)
}
