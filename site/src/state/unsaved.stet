// Work that isn't in the workshop yet, and so is beyond Undo.
import widgets/dialog

pub fn agrees_to_lose(what: Str) -> Bool {
  await dialog.confirm(
    "Throw away {what}?",
    accept: "Throw it away",
    decline: "Keep working",
    is_destructive: true,
  )
}
