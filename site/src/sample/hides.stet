// The sample workshop's four hides, as a cutter would have marked them.
import ../rules/chalk { patch_round }
import ../rules/figures { Vec, outline_of }
import ../rules/leather { Hide, Mark, MarkKind, Shade }
import ../rules/typical_hides { Animal, smoothed }

// Hundredths along the backbone and across it, as `Animal.place` takes them.
type Places = List<(Int, Int)>

const shoulder: Places = [(8, -40), (30, -34), (33, -8), (29, 12), (32, 34), (8, 40)]
const neck: Places = [(-8, -26), (10, -24), (14, 0), (11, 24), (-8, 26)]

// These four are on both sides of the backbone.
const side: Places = [(14, 18), (40, 23), (70, 22), (108, 24), (104, 46), (14, 44)]
const belly: Places = [(2, 27), (30, 29), (55, 31), (80, 30), (106, 33), (100, 58), (2, 58)]
const foreleg: Places = [(6, 32), (20, 27), (32, 33), (24, 54), (4, 52)]
const hindleg: Places = [(68, 33), (84, 31), (99, 36), (98, 54), (76, 54)]

pub fn all() -> List<Hide> {
  [
    hide(:cow, 1, :cognac, "Savar tannery, lot 41", [
      (:blemish, [(60, 10), (66, 14)]),
      (:blemish, [(89, -14), (90, -16), (92, -16), (93, -13), (92, -11), (90, -11), (89, -14)]),
      (:blemish, [(42, 13)]),
      (:blemish, [(44, 16)]),
      (:hole, [(55, 33), (56, 34), (58, 33), (57, 32), (55, 33)]),
    ]),
    hide(:cow, 2, :cognac, "Savar tannery, lot 41", [
      (:blemish, [(48, -18), (52, -9)]),
      (:blemish, [(88, 12)]),
      (:hole, [(20, 6), (22, 7)]),
    ]),
    hide(:cow, 3, :honey, "Savar tannery, lot 38", [
      (:blemish, [(70, 16), (78, 18)]),
      (:blemish, [(36, -6)]),
      (:hole, [(48, -32), (50, -31)]),
    ]),
    hide(:goat, 4, :olive, "Kushtia goat, lot 7", [(:blemish, [(78, 16), (82, 12)])]),
  ]
}

// The back is prime, the shoulder and sides are good, and the neck and bellies are poor and loose.
fn hide(animal: Animal, seed: u64, shade: Shade, source: Str, flaws: [(MarkKind, Places)]) -> Hide {
  var marks: List<Mark> = [zone(animal, :zone(:b), shoulder), zone(animal, :zone(:c), neck)]
  for flip in [-1, 1] {
    marks.push(zone(animal, :zone(:b), side, flip: flip))
    marks.push(zone(animal, :zone(:c), belly, flip: flip))
    marks.push(zone(animal, :stretchy(90 + 40 * flip), foreleg, flip: flip))
    marks.push(zone(animal, :stretchy(90 - 40 * flip), hindleg, flip: flip))
  }

  for (kind, places) in flaws {
    marks.push(Mark { kind, area: patch_round(on(animal, places, 1)) })
  }

  Hide { source, shade, grade: :a, stretch: 90, outline: animal.outline(seed), marks }
}

fn zone(animal: Animal, kind: MarkKind, places: Places, flip: Int = 1) -> Mark {
  Mark { kind, area: outline_of(smoothed(smoothed(on(animal, places, flip)))) }
}

fn on(animal: Animal, places: Places, flip: Int) -> List<Vec> {
  places.map(((along, across)) => animal.place(F64(along), F64(across * flip)))
}

test "the brand and the large hole are solid, like every other flaw here" {
  for mark in all().flat_map(it => it.marks) {
    if mark.kind is :blemish | :hole { expect mark.area.has(mark.area.bounds.middle()) }
  }
}
