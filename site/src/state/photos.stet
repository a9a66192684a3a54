// A photo to trace over. It's only kept until the page is closed, since it would fill the storage.
import widgets/toasts
import ../rules/outline { Outline }

pub type Width = Int where 20 <= it <= 300, "The photo is from 20 to 300 cm wide."

// Its top left corner is the table's. `width` is the centimetres that it shows from side to side.
pub data Photo { file: File, width: Width }

// The photo for the hide that's being traced.
pub var waiting: Photo? = none

// The photo that each hide was traced from, by its number. Undo can give a number to another hide,
// so the outline is kept too.
var traced = Map<Int, (Outline, Photo)>()

pub fn choose(file: File) { @waiting = Photo { file, width: @waiting?.width else 250 } }
pub fn discard() { @waiting = none }

pub fn reject() {
  discard()
  toasts.show("That file couldn't be shown as a photo.", kind: :error)
}

pub fn set_width(width: Width) {
  if edit @waiting is some(photo) { photo.width = width }
}

pub fn give_to(number: Int, outline: Outline) {
  if @waiting.take() is some(photo) { @traced[number] = (outline, photo) }
}

pub fn take_from(number: Int, outline: Outline) { @waiting = of(number, outline) }

pub fn of(number: Int, outline: Outline) -> Photo? {
  (traced_as, photo) = try @traced.get(number)
  if traced_as == outline { photo } else { none }
}
