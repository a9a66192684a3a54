// Picks out the pieces of the bag that's being pointed at.
import ../rules/bags { Bag }
import ./store

var pointed_at: Bag? = none

// The bag's row may go without the pointer ever leaving.
pub live pieces: List<Int> = if @pointed_at is some(bag)
    and store.current.bags.any(it => it.bag == bag) {
  bag.pieces.map(it => it.id)
} else {
  []
}

pub fn point_at(bag: Bag?) { @pointed_at = bag }
