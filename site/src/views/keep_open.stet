// Guards work that would go with the page.
import router

// While this is drawn, the browser asks before the page is closed or reloaded.
pub view KeepOpen() {
  task ask { await router.ask_before_leaving("Leave without saving?") }
}

// A field that's only saved at Enter or when it's left, so that its text is one step of Undo.
pub view SavedWhenLeft(text: Str, on.save: Text, ...input) {
  var typed: Text? = none

  <input
    ...
    value={@typed else text}
    on.input={@typed = value}
    on.change={
      on.save(value)
      @typed = none
    }
    on.blur={@typed = none}
  />
  if @typed is not none { <KeepOpen/> }
}
