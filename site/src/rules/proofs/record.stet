part of record

// With a piece spoiled, the rest still fit together, and are short of that part.
proof fn one_fewer(style: Style, before: [Cut], after: [Cut], at: Int) {
  require 0 <= at < before.size == after.size and fit_together(style, unspoiled(before))
  require not before[at].is_spoiled() and after[at].is_spoiled()
  require after[..at] == before[..at] and after[at + 1..] == before[at + 1..]
  claim fit_together(style, unspoiled(after)) and not is_whole(style, unspoiled(after))

  (head, lost, tail) = (unspoiled(before[..at]), before[at].accepted(), unspoiled(before[at + 1..]))
  prove before == before[..at] + [before[at]] + before[at + 1..]
  prove after == before[..at] + [after[at]] + before[at + 1..]
  prove unspoiled(before) == head + [lost] + tail
  prove unspoiled(after) == head + tail
  prove every it in unspoiled(after) { unspoiled(before).has(it) }
  prove every part: Part {
    unspoiled(after).count(it => it.piece.part == part) + Int(lost.piece.part == part)
      == unspoiled(before).count(it => it.piece.part == part)
  }

  prove unspoiled(before).has(lost)
}
