part of repair

proof fn a_fixed_part_is_right(before: Pair, after: Pair, part: Size) {
  require part < before.tree.size() and is_only_arabic_changed(before, after)
  require after.fit(part) == before.fit(part)
  require part == root
    or after.arabic[after.tree.parent(part)] == before.arabic[before.tree.parent(part)]
  require before.expected(part) returns _ and after.arabic[part] == before.expected(part)
  claim after.passes(part)

  if before.slot(part) returns some(slot) {
    the_expected_frame_is_right(slot, before.arabic[part] else slot.mirrored)
  }
}

// Once its fit is known, a verdict depends on no frame but the part's own and its parent's.
pub proof fn a_verdict_is_local(before: Pair, after: Pair, part: Size) {
  require part < before.tree.size() and is_only_arabic_changed(before, after)
  require after.fit(part) == before.fit(part)
  require after.arabic[part] == before.arabic[part]
  require part == root
    or after.arabic[after.tree.parent(part)] == before.arabic[before.tree.parent(part)]
  claim if before.differs(part) returns verdict {
    after.differs(part) returns _ and after.differs(part) == verdict
  }
}

proof fn a_parents_place_has_no_say(first: Slot, second: Slot, actual: Frame) {
  require second == Slot { ..first, arabic_parent: second.arabic_parent }
  require first.arabic_parent.width == second.arabic_parent.width
  require first.arabic_parent.height == second.arabic_parent.height
  claim if second.expected(actual) returns right {
    first.expected(actual) returns _ and first.expected(actual) == right
  }
}

// In a container that has kept its size, a part that's right stays so, and so does a fixed one.
proof fn the_page_was_right(before: Pair, after: Pair, part: Size) {
  require part < before.tree.size() and is_only_arabic_changed(before, after)
  require after.fit(part) == before.fit(part)
  require keeps_room(before, after, part) and before.expected(part) returns _
  require after.arabic[part] == before.arabic[part] or after.arabic[part] == before.expected(part)
  claim if after.expected(part) returns right { right == before.expected(part) }

  if before.slot(part) returns some(first) and after.slot(part) returns some(second) {
    the_expected_frame_is_right(first, before.arabic[part] else first.mirrored)
    a_parents_place_has_no_say(first, second, after.arabic[part] else first.mirrored)
  }
}
