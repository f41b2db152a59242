part of pair

pub spec fn is_slot_for(it: Placement, slot: Slot) -> Bool {
  right_gap = it.around_before.width - it.before.x - it.before.width
  slot.mirrored.x == (if it.is_protected { it.before.x } else { right_gap })
    and slot.mirrored.y == it.before.y
    and slot.mirrored.width == it.before.width
    and slot.mirrored.height == it.before.height
    and slot.source_parent == it.around_before
    and slot.arabic_parent == it.around_after
    and slot.is_text == it.is_text
    and slot.is_protected == it.is_protected
}

// The claim on misplaced parts is too long a search, unless it's proved for one axis at a time.
proof fn misplaced_across_is_apart(pair: Pair, it: Placement, slot: Slot) {
  require is_slot_for(it, slot)
  claim if slot.expected(it.after) returns right
      and slot.fit.across is none
      and it.across().is_misplaced(pair.tolerance, slot.has_fractions) {
    pair.is_apart(it.after.x, right.x) or pair.is_apart(it.after.width, right.width)
  }
}

proof fn misplaced_down_is_apart(pair: Pair, it: Placement, slot: Slot) {
  require is_slot_for(it, slot)
  claim if slot.expected(it.after) returns right
      and slot.fit.down is none
      and it.down().is_misplaced(pair.tolerance, slot.has_fractions) {
    pair.is_apart(it.after.y, right.y) or pair.is_apart(it.after.height, right.height)
  }
}
