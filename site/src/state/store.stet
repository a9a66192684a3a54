// The workshop as it's saved in the browser, with its Undo. Every change goes through here.
import json
import storage
import extra/undo
import widgets/dialog
import widgets/toasts
import ../rules/plan
import ../rules/workshop { Refusal, Workshop }
import ../sample/sample

const name = "workshop"
const key = "all"

var history = undo.History<Workshop>.new(max_steps: 100)

// It's one record, since a slot has only 5 MB, and can lose a minute's work in a power cut. After
// another tab's change, Undo here would erase that tab's work.
live disk =
  storage.records<Workshop>(name, shows_notice: false, on.outside_change: @history.clear())

// Earlier versions of the page saved it here. It stands in until the first change.
live slot = storage.slot(name, sample.first_visit)

// If the browser won't say what's on the disk, changes are held here so as not to save over it.
var held_back: Workshop? = none

// A workshop is saved with its highest serial. This copy is for when that workshop is damaged, or
// the browser won't open it.
live noted_serial =
  storage.slot("highest-serial", sample.first_visit.highest_serial, shows_notice: false)

live latest = @held_back else @disk.all.get(key) else @slot.value

// The highest that has ever been on record in this browser. Every workshop that's shown or saved
// counts on from it, wherever that workshop came from.
live highest_serial =
  max(@latest.highest_serial, max(@slot.value.highest_serial, @noted_serial.value))

task note_the_highest_serial {
  restart on @highest_serial

  highest = @highest_serial
  if highest > @noted_serial.value { @noted_serial.change(it => it = max(it, highest)) }
}

pub live shop = @latest.counting_on_from(@highest_serial)
pub live current = plan.of(@shop)
live is_from_slot = @held_back is none and not @disk.all.has(key)
pub live is_loading = @disk.is_loading
pub live is_unavailable = @disk.is_unavailable
pub live is_untouched = @is_from_slot and @slot.found is none
pub live is_unreadable = @disk.unreadable.has(key) or (@is_from_slot and @slot.is_unreadable)
pub live is_unsaved = @disk.has_failed or @held_back is not none
pub live can_undo = @history.can_undo()
pub live can_redo = @history.can_redo()

fn save(take changed: Workshop) {
  next = changed.counting_on_from(@highest_serial)
  if @disk.is_unavailable or @held_back is not none {
    @held_back = next
  } else {
    @disk.set(key, next)
  }
}

// Makes one step that can be undone. If the workshop refuses it, this says why and returns none.
pub fn change<R: Owned>(make_change: pure fn(edit Workshop) -> R fails Refusal) -> ignorable R? {
  if @is_loading or @is_unreadable { return none }
  (edited, answer) = @shop.edited(@current, make_change) catch refusal {
    toasts.show(explain(refusal), kind: :error)
    return none
  }

  if take edited is some(next) {
    @history.record(copy @shop)
    save(next)
  }

  answer
}

// Only this can save over a workshop that couldn't be read.
pub fn replace_all(next: Workshop) {
  if @is_unreadable {
    save(next)
  } else {
    change(it => it = next.counting_on_from(it.highest_serial))
  }
}

// A workshop that can't be read is given just as it was saved, so that someone can mend it.
pub fn as_text() -> Text? {
  if not @is_unreadable { return json.encode(@shop) }
  if not @disk.unreadable.has(key) { return Storage.get(:local, name) }
  :found(file) = await Storage.get_file("{name}/{key}") else return none
  await Files.read_text(file)
}

table explain(refusal: Refusal) -> Str {
  :gone            => "That's no longer there."
  :already_cut     => "That piece has been cut, so it stays where it is."
  :hide_in_record  => "A bag traces back to this hide, so its record has to stay."
  :no_source       => "A hide needs a source, so that its bags can be traced."
  :not_complete    => "That bag isn't complete any more."
  :already_spoiled => "That piece is spoiled already."
  :not_open        => "That bag isn't open any more."
}

// Asks before a change that takes something away. A yes only counts for the workshop as it was when
// the question was put, and not for what another tab has done since.
pub fn confirm(question: Str, detail: Str, accept: Str, is_destructive: Bool = true) -> Bool {
  before = copy @shop
  if not await dialog.confirm(
    question,
    detail: detail,
    accept: accept,
    is_destructive: is_destructive,
  ) {
    return false
  }

  is_unchanged_since(before)
}

// If it has changed, this says so.
pub fn is_unchanged_since(before: Workshop) -> Bool {
  if @shop == before { return true }
  toasts.show("The workshop has changed meanwhile, so nothing was done.", kind: :warning)
  false
}

pub type Way = back | forward

// Undo and Redo put back a whole workshop, so nothing but this question keeps its records.
pub action step(way: Way) {
  skip if running

  var restored = copy @shop
  if not travel(way, edit restored) { return }
  if what_is_lost(@shop, restored) is some(lost) {
    // The history stays where it was until there's an answer.
    _ = travel(if way is :back { :forward } else { :back }, edit restored)
    question = "Take {lost} off the record?"
    detail =
      "The leather will count as uncut, and any serial number that goes will stay out of use."
    if not await confirm(question, detail, "Take off the record") { return }
    if not travel(way, edit restored) { return }
  }

  save(restored)
}

// Counts the cut pieces that `restored` doesn't have, as bags if they're all of finished ones.
fn what_is_lost(now: Workshop, restored: Workshop) -> Text? {
  var pieces = 0, bags = 0, are_all_whole = true
  for position, record in now.records {
    lost = record.cuts_missing_from(restored.records.get(position))
    if lost == 0 { continue }
    (pieces, bags) = (pieces + lost, bags + 1)
    are_all_whole = are_all_whole and lost == record.cuts.size and record.status is :finished
  }

  if pieces == 0 { return none }
  if are_all_whole {
    bags.with_noun("cut bag", "cut bags")
  } else {
    pieces.with_noun("cut piece", "cut pieces")
  }
}

fn travel(way: Way, edit value: Workshop) -> Bool {
  if way is :back { @history.undo(edit value) } else { @history.redo(edit value) }
}
