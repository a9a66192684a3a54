// The screen where pieces are laid on the hides.
import ../rules/leather { hide_tag }
import ../state/rack
import ./hide_drawing { HideDrawing }
import ./hide_rack { Rack }
import ./table { Table }

pub view LayoutScreen() {
  <div class="bench">
    <Rack/>
    <div class="stage">
      if rack.number is some(number) and rack.hide is some(hide) {
        <Table
          label="Hide {hide_tag(number)} on the table"
          subject={hide.outline.bounds}
          is_held={false}
        >
          <HideDrawing hide={hide}/>
        </Table>
      }
    </div>
    <aside class="side"></aside>
  </div>
}
