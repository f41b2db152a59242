part of repair

proof fn a_fixed_part_is_right(before: Pair, after: Pair, part: Size) {
  require part < before.tree.size() and is_only_arabic_changed(before, after)
  require part == root or after.arabic[after.tree.parent(part)] == before.arabic[before.tree.parent(part)]
  require before.expected(part) returns _ and after.arabic[part] == before.expected(part)
  claim after.passes(part)

  if before.slot(part) returns some(slot) {
    the_expected_frame_is_right(slot, before.arabic[part] else slot.mirrored)
    prove after.slot(part) == slot
  }

  prove if after.expected(part) returns again { again == after.arabic[part] }
}

// A verdict depends on no frame but the part's own and its parent's.
pub proof fn a_verdict_is_local(before: Pair, after: Pair, part: Size) {
  require part < before.tree.size() and is_only_arabic_changed(before, after)
  require after.arabic[part] == before.arabic[part]
  require part == root or after.arabic[after.tree.parent(part)] == before.arabic[before.tree.parent(part)]
  claim if before.differs(part) returns verdict { after.differs(part) returns _ and after.differs(part) == verdict }
}
