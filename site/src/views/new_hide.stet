// Asks for the source and the shade that a new hide needs before it goes into stock.
import widgets/dialog
import ../rules/leather { Shade }
import ../state/outlining
import ./hide_panel { ShadePicker }
import ./keep_open { KeepOpen }

pub view NewHideForm() {
  var source = ""
  var shade: Shade? = none
  var has_tried = false

  fn add() {
    @has_tried = true
    if not @source.is_blank() and @shade is some(shade) { outlining.add(@source.trim(), shade) }
  }

  <KeepOpen/>
  <dialog.AlertDialog aria-label="New hide" on.close={outlining.go_back()}>
    <form on.submit={add()}>
      <h2>"Which hide is this?"</h2>
      <p class="muted">"Each bag that's cut from it will trace back to this source and shade."</p>
      <label>
        "Source" <input value={edit @source} placeholder="Tannery and lot" maxlength="80"/>
      </label>
      <ShadePicker chosen={@shade} on.choose={@shade = value}/>
      if @has_tried and @source.is_blank() {
        <p class="alert danger" role="alert">"Give the hide's source."</p>
      }
      if @has_tried and @shade is none {
        <p class="alert danger" role="alert">"Choose the hide's shade."</p>
      }
      <footer>
        <button type="button" on.click={outlining.go_back()}>"Back to tracing"</button>
        <button class="primary">"Add to stock"</button>
      </footer>
    </form>
  </dialog.AlertDialog>
}
