// The workshop as it's saved in the browser, with its Undo. Every change goes through here.
import json
import page
import storage
import extra/undo
import widgets/toasts
import ../rules/plan
import ../rules/workshop { Refusal, Workshop }
import ../sample/sample

const key = "workshop"

var history = undo.History<Workshop>.new(max_steps: 100)

// After another tab's change, Undo here would erase that tab's work.
live slot = storage.slot(key, sample.first_visit, on.outside_change: @history.clear())

pub live shop = @slot.value
pub live current = plan.of(@shop)
pub live is_untouched = @slot.found is none
pub live is_unreadable = @slot.is_unreadable
pub live can_undo = @history.can_undo()
pub live can_redo = @history.can_redo()

// Makes one step that can be undone. If the workshop refuses it, this says why and returns none.
pub fn change<R: Owned>(make_change: pure fn(edit Workshop) -> R fails Refusal) -> ignorable R? {
  if @is_unreadable { return none }
  before = copy @shop
  answer = @slot.change(make_change) catch refusal {
    toasts.show(explain(refusal), kind: :error)
    return none
  }

  if @shop != before { @history.record(before) }
  answer
}

// Only this can save over a workshop that couldn't be read.
pub fn replace_all(next: Workshop) {
  if @is_unreadable { @slot.set(next) } else { change(it => it = copy next) }
}

// A workshop that can't be read is given just as it was saved, so that someone can mend it.
pub fn as_text() -> Text {
  if @is_unreadable { Storage.get(:local, key) else "" } else { json.encode(@shop) }
}

table explain(refusal: Refusal) -> Str {
  :gone           => "That's no longer there."
  :already_cut    => "That piece has been cut, so it stays where it is."
  :hide_in_record => "A finished bag traces back to this hide, so its record has to stay."
  :not_complete   => "That bag isn't complete any more."
}

pub fn step_back() {
  var restored = copy @shop
  if @history.undo(edit restored) { @slot.set(restored) }
}

pub fn step_forward() {
  var restored = copy @shop
  if @history.redo(edit restored) { @slot.set(restored) }
}
