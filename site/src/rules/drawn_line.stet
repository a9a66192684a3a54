// A line that the cutter is still drawing, by dragging, by clicking its corners, or by both.
import ./figures { Vec, on_table }

// `stroke_start` is how many points there were before the present press, if there is one.
pub type DrawnLine { pub readonly points: List<Vec> = [], stroke_start: Size? = none }

pub fn DrawnLine.new() -> DrawnLine { DrawnLine {} }

pub fn DrawnLine.is_pressed(self) -> Bool { @stroke_start is not none }

pub fn DrawnLine.press(edit self, at: Vec) {
  @stroke_start = @points.size
  @points.push(on_table(at))
}

// `reach` is a fingertip's radius. A finer line than half of that would only record a shaky hand.
pub fn DrawnLine.drag(edit self, to: Vec, reach: F64) {
  last = @points.last() else return
  if @is_pressed() and (on_table(to) - last).length() >= reach / 2.0 { @points.push(on_table(to)) }
}

// A flaw is just where the pointer went, so these two leave out no place and move none.
pub fn DrawnLine.exactly_from(at: Vec) -> DrawnLine { DrawnLine { points: [at], stroke_start: 0 } }

pub fn DrawnLine.drag_exactly(edit self, to: Vec) {
  if @is_pressed() { @points.push(to) }
}

// How the line stands when a press ends. A lasso is a single drag, however far apart its ends are.
pub type Ending = open | lasso | closed

pub fn DrawnLine.release(edit self, reach: F64) -> Ending {
  start = @stroke_start.take() else return :open
  ([first, ..], [.., last]) = (@points, @points) else return :open
  has_gone_round = @points.any(point => (point - first).length() > 3.0 * reach)
  if @points.size > 3 and has_gone_round and (last - first).length() <= 1.5 * reach {
    // A click on the first point closes the line, and isn't a corner of its own.
    if start == @points.size - 1 { @points.pop() }
    return :closed
  }

  if start == 0 and @points.size >= 3 { :lasso } else { :open }
}

// Forgets the present stroke, and keeps the earlier ones.
pub fn DrawnLine.interrupt(edit self) {
  if @stroke_start.take() is some(start) { @points.truncate(start) }
}

pub fn DrawnLine.take_back_a_point(edit self) {
  @interrupt()
  @points.pop()
}

fn at(x: F64, y: F64) -> Vec { Vec { x, y } }

test "clicks add corners until one lands on the first" {
  var line = DrawnLine()
  for corner in [at(100.0, 100.0), at(900.0, 100.0), at(900.0, 700.0)] {
    line.press(corner)
    expect line.release(20.0) == :open
  }

  line.press(at(110.0, 95.0))
  expect line.release(20.0) == :closed and line.points.size == 3
}

test "an interrupted stroke is forgotten, and the line stays on the table" {
  var line = DrawnLine()
  line.press(at(-50.0, 100.0))
  _ = line.release(20.0)
  line.press(at(300.0, 100.0))
  line.drag(at(400.0, 100.0), 20.0)
  line.interrupt()
  line.drag(at(500.0, 100.0), 20.0)
  expect line.points == [at(0.0, 100.0)]
}
