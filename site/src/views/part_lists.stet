// Puts some of a bag's pieces into words, as in "Body ×2, Base ×1".
import ../rules/bags { Accepted, Bag }
import ../rules/leather { hide_tag }
import ../rules/pattern { Part }

pub fn parts_of(pieces: [Accepted]) -> Text {
  var counts = Map<Part, Int>()
  for it in pieces { counts.get_or_insert(it.piece.part, 0) += 1 }
  if counts.is_empty() {
    "nothing"
  } else {
    counts.map((part, count) => times(part, count)).join(", ")
  }
}

pub fn missing_from(bag: Bag) -> Text {
  bag.missing().map(it => times(it.part, it.count)).join(", ")
}

fn times(part: Part, count: Int) -> Text { "{part.name} ×{count}" }

// As in "H-01, H-03".
pub fn hide_tags(bag: Bag) -> Text { bag.hides().map(hide_tag).join(", ") }
