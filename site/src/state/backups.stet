// Keeps the whole workshop in a file, and replaces it from one.
import browser
import json
import widgets/toasts
import ../rules/plan
import ../rules/workshop { Workshop }
import ../sample/sample
import ./screen
import ./store
import ./tracing

pub action download() {
  skip if running

  match await store.as_text() {
    some(text) => Files.download(File([text], "hide-planner.json"))
    none => toasts.show("The browser wouldn't hand over what's saved.", kind: :error)
  }
}

// Reading a workshop tests its claims, so a file that has a piece in two bags isn't opened.
pub action open(file: File) {
  queue if running

  text = await Files.read_text(file) else ""
  match json.try_decode<Workshop>(text) {
    some(shop) if not plan.has_leather_cut_twice(shop) =>
      await replace_with(shop, "Open this backup?")
    else => toasts.show("That isn't a backup from this page, or it's been damaged.", kind: :error)
  }
}

pub action start_empty() {
  skip if running

  await replace_with(sample.patterns_only(), "Start an empty workshop?")
}

pub action restore_sample() {
  skip if running

  await replace_with(sample.first_visit, "Bring back the sample?")
}

fn replace_with(next: Workshop, question: Str) {
  detail = "It replaces all the hides, styles and records that are here now.{tracing.warning}"
  if not await store.confirm(question, detail, "Replace") { return }
  screen.start_afresh()
  store.replace_all(next)
}
