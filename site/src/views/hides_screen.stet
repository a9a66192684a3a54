// The screen where hides are traced and marked.
import ../rules/chalk { is_loop }
import ../rules/figures { Vec }
import ../rules/leather { Hide, hide_tag }
import ../state/camera
import ../state/layout
import ../state/marking
import ../state/photos
import ../state/rack
import ../state/tracing
import ./caption { Caption }
import ./hide_drawing { HideDrawing }
import ./hide_panel { HidePanel, PutAway }
import ./hide_rack { NoHides, Rack }
import ./legend { Legend }
import ./line_drawing { LineDrawing }
import ./outline_questions { MarksQuestion, NewHideForm }
import ./svg { points, rings }
import ./table { Table }
import ./tracing_stage { Backdrop, TracingPanel, TracingStage }

pub view HidesScreen() {
  <div class="bench">
    <Rack/>
    // A tap that closes an outline mustn't go on to press what has opened under the finger.
    <div class="stage" on.touchend={if tracing.question is not none { event.prevent_default() }}>
      if tracing.target is some(target) {
        <TracingStage target={target}/>
      } else if rack.number is some(number) and rack.hide is some(hide) {
        <Caption number={number} hide={hide}/>
        <MarkingTable number={number} hide={hide}/>
        <MarkingStrip/>
      } else {
        <NoHides/>
      }
    </div>
    <aside class="side">
      if tracing.target is some(target) {
        <TracingPanel target={target}/>
      } else {
        if rack.number is some(number) and rack.hide is some(hide) {
          <HidePanel key={number} number={number} hide={hide}/>
        }
        <PutAway/>
      }
    </aside>
  </div>
  if tracing.question is some(:source_and_shade(_)) { <NewHideForm/> }
  if tracing.question is some(:marks(_, _)) { <MarksQuestion/> }
}

view MarkingStrip() {
  <div class="strip">
    <div class="row">
      <p>{marking.tool.hint}</p>
      if not marking.line.points.is_empty() and not marking.line.is_pressed() {
        <button
          class="small primary"
          disabled={marking.line.points.size < 3}
          on.click={marking.finish()}
        >
          "Close the zone"
        </button>
        <button class="small" on.click={marking.cancel()}>"Cancel"</button>
      }
    </div>
    <Legend/>
  </div>
}

view MarkingTable(number: Int, hide: Hide) {
  var pointer: Vec? = none
  live reach = camera.reach(hide.outline.bounds)

  <Table
    label="Hide {hide_tag(number)} on the table"
    subject={hide.outline.bounds}
    is_held={marking.line.is_pressed()}
    is_drawing={marking.tool is not :pick}
    is_exact={marking.is_marking_a_flaw}
    on.press={
      marking.press(value, @reach)
      @pointer = none
    }
    on.drag={marking.drag(value, @reach)}
    on.hover={@pointer = value}
    on.release={marking.release(@reach)}
    on.interrupt={marking.interrupt()}
  >
    if photos.of(number, hide.outline) is some(photo) {
      <Backdrop photo={photo}/>
      <g class="over-photo"><HideDrawing hide={hide}/></g>
    } else {
      <HideDrawing hide={hide}/>
    }
    for shown in layout.on_hide {
      <polygon
        class="trace-of-piece"
        class.refused={not shown.findings.is_empty()}
        class.is-cut={shown.cut_for is not none}
        points={points(shown.footprint.cut)}
      />
    }
    if marking.selected is some(mark) { <path class="chosen-mark" d={rings(mark.area)}/> }
    <LineDrawing
      points={marking.line.points}
      pointer={@pointer}
      reach={@reach}
      is_filled={not marking.is_marking_a_flaw or is_loop(marking.line.points)}
    />
  </Table>
}
