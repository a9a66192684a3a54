// The cutting table: a mat that can be panned and zoomed, with a drawing on it.
import icons { Icon }
import extra/gestures
import ../rules/figures { Vec }
import ../rules/outline { Bounds }
import ../state/camera { Frame }
import ./svg { view_box }

// A drag pans the table, unless the caller says that it `is_held` by a gesture of its own. A second
// finger interrupts that gesture, and pinches.
pub view Table(
  label: Str,
  subject: Bounds,
  is_held: Bool,
  is_drawing: Bool = false,
  children: view(),
  on.press: Vec,
  on.drag: Vec,
  on.hover: Vec,
  on.release,
  on.interrupt,
) {
  var pointers = gestures.Pointers.new()
  live home = camera.home_for(subject)

  fn frame(event: PointerEvent) -> Frame {
    Frame { home: @home, width: event.width, height: event.height }
  }

  fn press(event: PointerEvent) {
    @pointers.press(event)
    camera.note_press(event)
    if @pointers.count() > 1 {
      on.interrupt()
    } else if event.button == 0 {
      on.press(camera.place_at(frame(event), event.x, event.y))
    }
  }

  fn move(event: PointerEvent) {
    at = camera.place_at(frame(event), event.x, event.y)
    match @pointers.move(event) {
      some(_) if is_held => on.drag(at)
      some(motion) => camera.follow(frame(event), motion)
      none => on.hover(at)
    }
  }

  <div class="table" class.drawing={is_drawing}>
    <svg
      id="table"
      role="group"
      aria-label={label}
      tabindex="-1"
      viewBox={view_box(@home)}
      on.pointerdown={press(event)}
      on.pointermove={move(event)}
      on.pointerup={
        @pointers.lift(event)
        on.release()
      }
      on.pointercancel={
        @pointers.cancel(event)
        on.interrupt()
      }
      on.wheel.prevent={camera.follow(frame(event), gestures.wheel(event, always_zooms: true))}
    >
      <g transform="translate({camera.place.x} {camera.place.y}) scale({camera.place.scale})">
        <Mat/>
        children()
      </g>
    </svg>
    <div class="zoom">
      <button class="icon small" aria-label="Zoom in" on.click={camera.zoom(@home, 1.5)}>
        <Icon name={icons.plus}/>
      </button>
      <button class="icon small" aria-label="Zoom out" on.click={camera.zoom(@home, 1.0 / 1.5)}>
        <Icon name={icons.minus}/>
      </button>
      <button class="icon small" aria-label="Show the whole hide" on.click={camera.reset()}>
        <Icon name={icons.maximize}/>
      </button>
    </div>
  </div>
}

// Its squares are 10 cm.
view Mat() {
  <pattern id="grid" width="100" height="100" patternUnits="userSpaceOnUse">
    <path class="grid" d="M0 0H100M0 0V100"/>
  </pattern>
  <rect x="-9000" y="-9000" width="21000" height="21000" fill="url(#grid)"/>
}
