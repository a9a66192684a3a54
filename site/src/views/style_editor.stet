// The form for a style and its patterns. Nothing changes until it's saved.
import icons { Icon }
import widgets/dialog
import widgets/toasts
import ../rules/draft { PartDraft, StyleDraft }
import ../rules/leather { Grade }
import ../rules/pattern { Look, Shape, Stretch }
import ../state/ordering
import ../state/store
import ./keep_open { KeepOpen }
import ./piece_drawing { PatternIcon }

pub view StyleEditor(first: StyleDraft, on.close) {
  var draft = first
  var has_tried = false
  live problem = @draft.problem(store.shop.styles)

  action save() {
    skip if running

    @has_tried = true
    if @problem is not none { return }
    if await ordering.save_style(copy @draft, first) { await on.close() }
  }

  fn escape() {
    if @draft == first {
      on.close()
    } else {
      toasts.show("Press Save style to keep your changes, or Cancel to throw them away.")
    }
  }

  if @draft != first { <KeepOpen/> }

  // A stray click outside mustn't throw the form away, so this is an AlertDialog.
  <dialog.AlertDialog class="style-editor" aria-label="Style" on.close={escape()}>
    <form on.submit={save()}>
      <h2>
        if first.id is none { "New style" } else { "Edit {first.name}" }
      </h2>
      <div class="naming">
        <label>"Style name" <input value={edit @draft.name} maxlength="40"/></label>
        <label>
          "Picture"
          <select value={edit @draft.look}>
            for look in Look.all { <option value={look.name}>{look.title}</option> }
          </select>
        </label>
      </div>
      <p class="muted">
        "Sizes are in millimetres, and measure the face. The margin is added all round, and is hidden in a seam."
      </p>
      for i, part in @draft.parts {
        <PartFields
          part={edit @draft.parts[i]}
          number={i + 1}
          on.remove={@draft.parts.retain(other => other.row != part.row)}
        />
      }
      if @has_tried and @problem is some(problem) {
        <p class="alert danger" role="alert">{problem}</p>
      }
      <footer>
        <button type="button" class="add" on.click={@draft.add_part()}>
          <Icon name={icons.plus}/>"Add a piece"
        </button>
        <button type="button" on.click={on.close()}>"Cancel"</button>
        <button class="primary">"Save style"</button>
      </footer>
    </form>
  </dialog.AlertDialog>
}

view PartFields(edit part: PartDraft, number: Int, on.remove) {
  <div class="part-fields" role="group" aria-label="Piece {number}">
    <div class="preview">
      if @part.part(0) is some(whole) { <PatternIcon part={whole}/> }
    </div>
    <label class="double">"Name" <input name="name" value={edit @part.name} maxlength="24"/></label>
    <label>"Length" <input name="length" inputmode="numeric" value={edit @part.length}/></label>
    <label>"Width" <input name="width" inputmode="numeric" value={edit @part.width}/></label>
    <label>"Margin" <input name="margin" inputmode="numeric" value={edit @part.margin}/></label>
    <label>"Per bag" <input name="count" inputmode="numeric" value={edit @part.count}/></label>
    <button
      type="button"
      class="ghost icon"
      aria-label="Remove piece {number}"
      on.click={on.remove()}
    >
      <Icon name={icons.trash_2}/>
    </button>
    <label class="double">
      "Shape"
      <select name="shape" value={edit @part.shape}>
        for shape in Shape.all { <option value={shape.name}>{shape.title}</option> }
      </select>
    </label>
    <label class="double">
      "Stretch"
      <select name="stretch" value={edit @part.stretch}>
        for stretch in Stretch.all { <option value={stretch.name}>{stretch.title}</option> }
      </select>
    </label>
    <label>
      "Grade"
      <select name="grade" value={edit @part.grade}>
        for grade in Grade.all { <option value={grade.name}>{grade.letter}</option> }
      </select>
    </label>
    <label class="tick">
      <input name="visible" type="checkbox" checked={edit @part.is_visible}/>"Visible"
    </label>
  </div>
}
