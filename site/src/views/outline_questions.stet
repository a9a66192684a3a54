// What's asked once an outline is closed: a new hide's source and shade, or an old one's marks.
import widgets/dialog
import ../rules/leather { Shade }
import ../state/tracing
import ./hide_panel { ShadePicker }
import ./keep_open { KeepOpen }

pub view NewHideForm() {
  var source = ""
  var shade: Shade? = none
  var has_tried = false

  fn add() {
    @has_tried = true
    if not @source.is_blank() and @shade is some(shade) { tracing.add(@source.trim(), shade) }
  }

  <KeepOpen/>
  <dialog.AlertDialog aria-label="New hide" on.close={tracing.go_back()}>
    <form on.submit={add()}>
      <h2>"Which hide is this?"</h2>
      <p class="muted">"Each bag that's cut from it will trace back to this source and shade."</p>
      <label>
        "Source" <input value={edit @source} placeholder="Tannery and lot" maxlength="80"/>
      </label>
      <ShadePicker chosen={@shade} on.choose={@shade = value}/>
      if @has_tried and @source.is_blank() {
        <p class="alert danger" role="alert">"Give the hide's source."</p>
      }
      if @has_tried and @shade is none {
        <p class="alert danger" role="alert">"Choose the hide's shade."</p>
      }
      <footer>
        <button type="button" on.click={tracing.go_back()}>"Back to tracing"</button>
        <button class="primary">"Add to stock"</button>
      </footer>
    </form>
  </dialog.AlertDialog>
}

// The focus starts on going back, since the key that closed the outline may still be down.
pub view MarksQuestion() {
  <dialog.AlertDialog class="marks-question" aria-label="Its marks" on.close={tracing.go_back()}>
    <h2>"Keep this hide's marks?"</h2>
    <p>
      "They stay where they are on the table, and don't move with the outline. If they no longer lie on the real scars and zones, clear them all, and mark the hide again."
    </p>
    <footer>
      <button autofocus on.click={tracing.go_back()}>"Back to tracing"</button>
      <button on.click={tracing.answer_for_marks(keeps_marks: false)}>"Clear the marks"</button>
      <button on.click={tracing.answer_for_marks(keeps_marks: true)}>"Keep the marks"</button>
    </footer>
  </dialog.AlertDialog>
}
