part of causes

// It has those of a parent's children that come before `end`, and that both editions have.
pub spec fn is_family(pair: Pair, parent: Int, family: [Child], end: Size) -> Bool {
  require end <= pair.tree.size()

  (every child in family {
    root < child.part < end and pair.tree.parent(child.part) == parent and is_child(pair, child)
  })
    and every part in 0..end {
      if pair.placement(part) is not none and pair.tree.parent(part) == parent {
        family.any(child => child.part == part)
      }
    }
}

spec fn is_child(pair: Pair, child: Child) -> Bool {
  opaque

  child.part < pair.tree.size()
    and pair.placement(child.part) is some(it)
    and is_slot_for(it, child.slot)
    and child.slot.fit == pair.fit(child.part)
    and child.actual == it.after
    and is_expected(pair, child.part, child.fixed)
    and (if pair.stands_alone(child.part) {
      is_fixed_as(pair, child, it) and is_placed_as(pair, child, it)
    })
    and if child.fixed.width == child.actual.width
        and child.fixed.height == child.actual.height
        and pair.has_verdict(child.part, true) {
          is_out(pair, child.actual.x, child.place.x) or is_out(pair, child.actual.y, child.place.y)
        }
}

// If a part is right along an axis, it's half a pixel or less from its `place` there.
spec fn is_placed_as(pair: Pair, child: Child, it: Placement) -> Bool {
  (if it.across().is_right() { -0.5 <= child.actual.x - child.place.x <= 0.5 })
    and (if it.down().is_right() { -0.5 <= child.actual.y - child.place.y <= 0.5 })
    and if it.across().is_plainly_misplaced(pair.tolerance, pair.has_fractions) {
      is_out(pair, child.actual.x, child.place.x)
    }
}

// `fixed` is what the part's fix gives, which keeps an allowed width and changes a wrong size.
spec fn is_fixed_as(pair: Pair, child: Child, it: Placement) -> Bool {
  require child.part < pair.tree.size()

  Child { part, actual, fixed, .. } = child
  (if pair.keeps_size(part) {
    fixed.width == actual.width and fixed.height == actual.height
  })
    and (if it.across().is_plainly_misplaced(pair.tolerance, pair.has_fractions) {
      fixed.width == actual.width and is_out(pair, actual.x, fixed.x)
    })
    and if pair.has_wrong_size(part) {
      is_out(pair, actual.width, fixed.width) or is_out(pair, actual.height, fixed.height)
    }
}

spec fn is_lone_slot_for(pair: Pair, it: Placement, slot: Slot) -> Bool {
  is_slot_for(it, slot)
    and slot.fit.across is none
    and slot.fit.down is none
    and slot.tolerance == pair.tolerance
    and slot.has_fractions == pair.has_fractions
}

// Those two are too long a search, unless they're proved of a slot, and a little at a time.
proof fn right_parts_are_in_place(pair: Pair, it: Placement, slot: Slot) {
  require is_lone_slot_for(pair, it, slot)
  claim if slot.place(it.after) returns place and it.across().is_right() {
    -0.5 <= it.after.x - place.x <= 0.5
  }

  claim if slot.place(it.after) returns place and it.down().is_right() {
    -0.5 <= it.after.y - place.y <= 0.5
  }
}

proof fn misplaced_parts_are_out(pair: Pair, it: Placement, slot: Slot) {
  require is_lone_slot_for(pair, it, slot)

  spec is_misplaced = it.across().is_plainly_misplaced(pair.tolerance, pair.has_fractions)
  claim if slot.place(it.after) returns place and is_misplaced { is_out(pair, it.after.x, place.x) }
  claim if slot.expected(it.after) returns fixed and is_misplaced {
    fixed.width == it.after.width and is_out(pair, it.after.x, fixed.x)
  }
}

proof fn wrong_lengths_are_changed(pair: Pair, it: Placement, slot: Slot) {
  require is_lone_slot_for(pair, it, slot)
  claim if slot.expected(it.after) returns fixed and it.across().has_wrong_length(pair.tolerance) {
    is_out(pair, it.after.width, fixed.width)
  }

  claim if slot.expected(it.after) returns fixed and it.down().has_wrong_length(pair.tolerance) {
    is_out(pair, it.after.height, fixed.height)
  }
}

spec fn is_out(pair: Pair, a: Pixels, b: Pixels) -> Bool {
  max(a.units - b.units, b.units - a.units) >= max(pair.tolerance * 10_000, 5_000) + 50
}

spec fn is_among(pair: Pair, child: Child, family: [Child]) -> Bool {
  root < child.part < pair.tree.size()
    and is_child(pair, child)
    and is_family(pair, pair.tree.parent(child.part), family, pair.tree.size())
}

proof fn crossing_is_changing_places(pair: Pair, child: Child, family: [Child]) {
  require is_among(pair, child, family)
  claim every other in family {
    if child.has_crossed(other) returns has_crossed {
      has_crossed == are_swapped(pair, child.part, other.part)
    }
  }
}

pub spec fn are_interchangeable(first: Reason, second: Reason) -> Bool {
  first == second or (first is :shifted(_, _) and second is :shifted(_, _))
}

pub proof fn like_reasons_are_as_evident(first: Reason, second: Reason, pair: Pair, part: Size) {
  require part < pair.tree.size() and are_interchangeable(first, second)
  claim is_evident(first, pair, part) == is_evident(second, pair, part)
}
