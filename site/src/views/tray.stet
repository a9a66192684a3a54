// A style's patterns, from which pieces are laid.
import ../rules/bags { Shortage }
import ../rules/pattern { Part, Style }
import ../state/camera
import ../state/layout
import ../state/rack
import ./piece_drawing { PatternIcon }

// `missing` is what all of the style's bags lack.
pub view Tray(style: Style, name: Str, missing: List<Shortage>) {
  <div class="tray">
    for part in style.parts key part.id {
      needed = missing.filter(it => it.part == part).sum(it => it.count)
      <TrayPart part={part} style_name={name} needed={needed}/>
    }
  </div>
}

// A click lays the piece in the best place, and a drag lets the cutter choose.
view TrayPart(part: Part, style_name: Str, needed: Int) {
  var is_pressed = false
  var was_carried = false

  fn carry(event: PointerEvent) {
    if not @is_pressed { return }
    match camera.place_under(rack.hide?.outline.bounds else return, event) {
      some(at) if layout.in_hand is not none => layout.drag(at)
      some(at) if not @was_carried => {
        @was_carried = true
        layout.carry(part, at)
      }
      else => {}
    }
  }

  fn release(event: PointerEvent) {
    @is_pressed = false
    is_over_table =
      rack.hide is some(hide) and camera.place_under(hide.outline.bounds, event) is not none
    if is_over_table { layout.drop() } else { layout.let_go() }
  }

  // A drag ends with a click on the button too. A key's click has no count.
  fn click(event: PointerEvent) {
    is_on_button = 0.0 <= event.x <= event.width and 0.0 <= event.y <= event.height
    if event.click_count == 0 or (is_on_button and not @was_carried) { layout.lay_somewhere(part) }
  }

  <button
    class="plain tray-part"
    aria-label="Lay {part.name} of {style_name}"
    disabled={rack.hide is none}
    on.pointerdown={(@is_pressed, @was_carried) = (event.button == 0, false)}
    on.pointermove={carry(event)}
    on.pointerup={release(event)}
    on.pointercancel={
      @is_pressed = false
      layout.let_go()
    }
    on.click={click(event)}
  >
    <PatternIcon part={part}/>
    <span>{part.name}</span>
    <b class="grade">{part.grade.letter}</b>
    if needed > 0 {
      <b class="needed" data-tip="{needed} still to lay">"{needed}"</b>
    }
  </button>
}
