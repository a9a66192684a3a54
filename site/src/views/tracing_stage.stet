// The empty table on which an outline is traced, and the panel that goes with it.
import icons { Icon }
import uploads
import ../rules/figures { Vec, outline_of, table_top }
import ../rules/leather { hide_tag }
import ../rules/typical_hides { Animal }
import ../state/camera
import ../state/photos { Photo }
import ../state/tracing { Target }
import ./hide_drawing { LooseMarks }
import ./keep_open { KeepOpen }
import ./line_drawing { LineDrawing }
import ./svg { points, view_box }
import ./table { Table }

pub view TracingStage(target: Target) {
  var pointer: Vec? = none
  live reach = camera.reach(table_top)
  live size = outline_of(tracing.line.points).bounds

  if tracing.is_under_way { <KeepOpen/> }
  <header class="caption">
    <h2>
      if target is :again(number) {
        "Tracing {hide_tag(number)} again"
      } else {
        "Tracing a new hide"
      }
    </h2>
    <span class="extent">"{@size.width() / 10} × {@size.height() / 10} cm so far"</span>
  </header>
  <Table
    label="The tracing table"
    subject={table_top}
    is_held={tracing.line.is_pressed()}
    is_drawing={true}
    on.press={
      tracing.press(value)
      @pointer = none
    }
    on.drag={tracing.drag(value, @reach)}
    on.hover={@pointer = value}
    on.release={tracing.release(@reach)}
    on.interrupt={tracing.interrupt()}
  >
    if photos.waiting is some(photo) { <Backdrop photo={photo}/> }
    <rect class="table-edge" width={table_top.right} height={table_top.bottom}/>
    if tracing.original is some(hide) {
      <polygon class="trace-of-piece" points={points(hide.outline)}/>
      <LooseMarks hide={hide}/>
    }
    <LineDrawing points={tracing.line.points} pointer={@pointer} reach={@reach}/>
  </Table>
  <div class="strip">
    <p>
      "Drag along the hide's edge, or click its corners, and come back to the ring. Each square is 10 cm."
    </p>
    <div class="row">
      <button
        class="small primary"
        disabled={tracing.line.points.size < 3}
        on.click={tracing.finish()}
      >
        "Close the outline"
      </button>
      <button
        class="small"
        disabled={tracing.line.points.is_empty()}
        on.click={tracing.take_back_a_point()}
      >
        "Take back a point"
      </button>
      <button class="small" on.click={tracing.cancel()}>"Cancel"</button>
    </div>
  </div>
}

pub view Backdrop(photo: Photo) {
  <foreignObject class="backdrop" width={photo.width * 10} height={table_top.bottom}>
    <img
      file={photo.file}
      alt="Your photo of the hide"
      draggable="false"
      on.error={photos.reject()}
    />
  </foreignObject>
  <rect width={table_top.right} height={table_top.bottom} fill="url(#grid)"/>
}

pub view TracingPanel(target: Target) {
  <section class="stack">
    <h2>"Trace over a photo"</h2>
    <p class="muted">
      "Take it from straight above, with a tape across it. The photo stays on this device, until the page is closed."
    </p>
    <div class="row">
      <uploads.FileButton
        accept="image/*"
        multiple={false}
        on.files={for file in value { photos.choose(file) }}
      >
        <Icon name={icons.camera}/>"Choose a photo"
      </uploads.FileButton>
      if photos.waiting is not none {
        <button on.click={photos.discard()}>"Remove photo"</button>
      }
    </div>
    if photos.waiting is some(photo) {
      <label>
        "The photo's width, in cm"
        <input inputmode="numeric" value={photo.width} on.change={photos.set_width(value)}/>
        <small>"Set this before you trace, so that the tape matches the squares."</small>
      </label>
    }
  </section>
  if target is :new_hide {
    <section class="stack">
      <h2>"Or try a typical hide"</h2>
      <div class="typical">
        for animal in Animal.all {
          <button class="plain racked" on.click={tracing.choose_typical(animal)}>
            <svg viewBox={view_box(table_top, room: -150)} aria-hidden="true">
              <polygon class="small-skin" points={points(animal.outline(1))} fill="#dcb88c"/>
            </svg>
            {animal.title}
          </button>
        }
      </div>
    </section>
  }
}
