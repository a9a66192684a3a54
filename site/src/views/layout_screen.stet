// The screen where pieces are laid on the hides.
import icons { Icon }
import ../rules/leather { Hide, hide_tag }
import ../state/camera
import ../state/layout
import ../state/rack
import ../state/recording
import ../state/store
import ./caption { Caption }
import ./hide_drawing { HideDrawing }
import ./hide_rack { NoHides, Rack }
import ./inspector { GapInspector, Inspector }
import ./legend { Legend }
import ./order_panel { OrderPanel }
import ./piece_drawing { PieceDrawing, Selection }
import ./piece_numbers { PieceList, PieceNumbers, number_size }
import ./table { Table }

pub view LayoutScreen() {
  <div class="bench">
    <Rack/>
    <div class="stage">
      if rack.number is some(number) and rack.hide is some(hide) {
        <Caption number={number} hide={hide}><HideButtons number={number}/></Caption>
        <LayoutTable number={number} hide={hide}/>
        if layout.selected is some(shown) {
          <Inspector shown={shown}/>
        } else if layout.chosen_gap is some(shown) {
          <GapInspector shown={shown}/>
        }
        <Hint/>
      } else {
        <NoHides/>
      }
    </div>
    if rack.number is some(number) and rack.hide is some(hide) {
      <PieceList number={number} hide={hide}/>
    }
    <aside class="side"><OrderPanel/></aside>
  </div>
}

view HideButtons(number: Int) {
  live is_clear = layout.on_hide.all(it => it.cut_for is not none)

  <button
    class="small"
    disabled={recording.to_cut.is_empty()}
    on.click={recording.cut_hide(number)}
  >
    <Icon name={icons.scissors}/>"Cut this hide"
  </button>
  <button class="small" disabled={@is_clear} on.click={layout.clear_hide(number)}>
    "Clear hide"
  </button>
  <button class="small" on.click={Window.print()}><Icon name={icons.printer}/>"Print"</button>
}

// On the screen, the inspector takes its place. On paper it stays, for its legend.
view Hint() {
  <div class="strip">
    <p>
      if store.is_untouched {
        <b>"This is a sample to play with. "</b>
        "Drag the red flap off its scar, or press Lay out the rest."
      } else {
        "Click a pattern to lay it, or drag it onto the hide. Drag a piece to move it, and its knob to turn it. Click a gap if its piece is spoiled."
      }
    </p>
    <Legend/>
  </div>
}

view LayoutTable(number: Int, hide: Hide) {
  live reach = camera.reach(hide.outline.bounds)
  live size = number_size(hide)

  <Table
    label="Hide {hide_tag(number)} on the table"
    subject={hide.outline.bounds}
    is_held={layout.in_hand is not none}
    takes_arrows={layout.selected is not none}
    on.press={layout.grab(value, @reach)}
    on.drag={layout.drag(value)}
    on.release={layout.drop()}
    on.interrupt={layout.let_go()}
  >
    <HideDrawing hide={hide}/>
    for shown in layout.on_hide { <PieceDrawing shown={shown} number_size={@size}/> }
    <PieceNumbers hide={hide} size={@size}/>
    if layout.selected is some(shown) { <Selection shown={shown} reach={@reach}/> }
  </Table>
}
