// The cutting table: a mat that can be panned and zoomed, with a drawing on it.
import icons { Icon }
import extra/gestures
import ../rules/figures { Vec, on_table }
import ../rules/outline { Bounds }
import ../state/camera { Frame }
import ./svg { view_box }

// A drag pans the table, unless the caller says that it `is_held` by a gesture of its own. A second
// finger interrupts that gesture, and pinches. A press may slip a little before it's a drag, unless
// the gesture `is_exact`. The arrows move a pen if the caller `is_drawing`, and otherwise they pan,
// unless it `takes_arrows` for itself.
pub view Table(
  label: Str,
  subject: Bounds,
  is_held: Bool,
  is_drawing: Bool = false,
  is_exact: Bool = false,
  takes_arrows: Bool = false,
  children: view(),
  on.press: Vec,
  on.drag: Vec,
  on.hover: Vec,
  on.release,
  on.interrupt,
) {
  var pointers = gestures.Pointers.new()
  var pressing: Int? = none
  var pen: Vec? = none
  live home = camera.home_for(subject)

  fn frame(event: PointerEvent) -> Frame {
    Frame { home: @home, width: event.width, height: event.height }
  }

  fn press(event: PointerEvent) {
    @pointers.press(event)
    camera.note_press(event)
    @pen = none
    if @pointers.count() > 1 {
      on.interrupt()
    } else if event.button == 0 {
      @pressing = event.id
      on.press(camera.place_at(frame(event), event.x, event.y))
    }
  }

  fn move(event: PointerEvent) {
    at = camera.place_at(frame(event), event.x, event.y)
    match @pointers.move(event) {
      some(_) if is_held => on.drag(at)
      some(motion) => camera.follow(frame(event), motion)
      none if is_followed(event) => on.drag(at)
      none => on.hover(at)
    }
  }

  fn lift(event: PointerEvent) {
    @pointers.lift(event)
    if is_followed(event) { on.drag(camera.place_at(frame(event), event.x, event.y)) }
    on.release()
  }

  fn is_followed(event: PointerEvent) -> Bool { is_exact and is_held and @pressing == event.id }

  fn key(event: KeyEvent) {
    if not event.target_is_self or event.ctrl or event.alt or event.meta { return }
    if is_drawing and (heading(event.key) is not none or event.key is "Enter" | " ") {
      event.prevent_default()
      use_pen(event)
    } else if not takes_arrows and camera.follow_key(@home, event) {
      event.prevent_default()
    }
  }

  // Enter is a click, and Space presses or lets go. Neither does more than show a pen that's
  // hidden.
  fn use_pen(event: KeyEvent) {
    was_shown = @pen is not none
    var at = @pen else camera.middle_in_view(@home)
    if heading(event.key) is some(way) {
      at = on_table(at + way * (if event.shift { 1.0 } else { 10.0 }))
      if is_held { on.drag(at) } else { on.hover(at) }
    } else if was_shown and not event.repeat {
      lets_go = is_held or event.key == "Enter"
      if not is_held { on.press(at) }
      if lets_go { on.release() }
    }

    (@pen, @pressing) = (at, none)
    camera.bring_into_view(@home, at)
  }

  <div class="table" class.drawing={is_drawing}>
    <svg
      id="table"
      role="group"
      aria-label={label}
      tabindex="0"
      viewBox={view_box(@home)}
      on.keydown={key(event)}
      on.pointerdown={press(event)}
      on.pointermove={move(event)}
      on.pointerup={lift(event)}
      on.pointercancel={
        @pointers.cancel(event)
        on.interrupt()
      }
      on.wheel.prevent={camera.follow(frame(event), gestures.wheel(event, always_zooms: true))}
    >
      <g transform="translate({camera.place.x} {camera.place.y}) scale({camera.place.scale})">
        <Mat/>
        children()
        if is_drawing and @pen is some(at) { <Pen at={at} size={camera.reach(subject)}/> }
      </g>
    </svg>
    <div class="zoom">
      <button class="icon small" aria-label="Zoom in" on.click={camera.zoom(@home, 1.5)}>
        <Icon name={icons.plus}/>
      </button>
      <button class="icon small" aria-label="Zoom out" on.click={camera.zoom(@home, 1.0 / 1.5)}>
        <Icon name={icons.minus}/>
      </button>
      <button class="icon small" aria-label="Show the whole hide" on.click={camera.reset()}>
        <Icon name={icons.maximize}/>
      </button>
    </div>
  </div>
}

fn heading(key: Str) -> Vec? {
  match key {
    "ArrowLeft" => Vec { x: -1.0, y: 0.0 }
    "ArrowRight" => Vec { x: 1.0, y: 0.0 }
    "ArrowUp" => Vec { x: 0.0, y: -1.0 }
    "ArrowDown" => Vec { x: 0.0, y: 1.0 }
    else => none
  }
}

view Pen(at: Vec, size: F64) {
  <g class="pen" transform="translate({at.x} {at.y}) scale({size})">
    <path d="M-1 0H1M0 -1V1"/>
  </g>
}

// Its squares are 10 cm.
view Mat() {
  <pattern id="grid" width="100" height="100" patternUnits="userSpaceOnUse">
    <path class="grid" d="M0 0H100M0 0V100"/>
  </pattern>
  <rect x="-9000" y="-9000" width="21000" height="21000" fill="url(#grid)"/>
}
