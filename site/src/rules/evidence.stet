// What has to be true of a part, for a cause to be named. Claims judge causes.stet by this, so it
// reads the layouts for itself.
import ./causes { Reason, Side }
import ./frame { Frame }
import ./pair { Pair }
import ./pixels { Pixels }
import ./repair { is_expected }
import ./tree { root }

pub spec fn is_evident(reason: Reason, pair: Pair, part: Size) -> Bool {
  opaque

  require part < pair.tree.size()

  if pair.arabic[part] is none { return reason == :missing(part) }
  if pair.source[part] is none { return reason == :extra(part) }
  if reason == :resized(part) {
    return part == root or not pair.keeps_size(part) or is_resized_by_fix(pair, part)
  }

  it = pair.placement(part) else return false
  (across, down) = (it.across(), it.down())

  // A part that may have to flow can be out of place where it would be right by itself.
  is_out_across = not pair.stands_alone(part) or not across.is_right()
  is_out_down = not pair.stands_alone(part) or not down.is_right()
  match reason {
    :wrong_order => is_out_across and has_changed_places(pair, part)
    :wrong_padding(side, found, expected) => found != expected
      and (if side == :top { is_out_down } else { is_out_across })
      and any sibling in 1..pair.tree.size() {
        are_siblings(pair, part, sibling) and has_gaps(pair, sibling, side, found, expected)
      }
    :off_center => is_out_across and across.is_centered()
    :wrong_side | :out_of_line(_) => is_out_across and not across.is_centered()
    :wrongly_centered => is_out_across and not across.is_centered() and it.is_centered_now()
    :off_middle => is_out_down and down.is_centered()
    :shifted(_, _) => is_out_across or is_out_down
    :crowds(pusher) =>
      pair.fit(part).across?.pusher == pusher or pair.fit(part).down?.pusher == pusher
    :resized(_) | :missing(_) | :extra(_) | :wrong_way(_) => false
  }
}

// A container that has to hug has the wrong size, though it's the original's.
spec fn is_resized_by_fix(pair: Pair, part: Size) -> Bool {
  require part < pair.tree.size()

  actual = pair.arabic[part] else return false
  not pair.stands_alone(part) and any fixed: Frame {
    is_expected(pair, part, fixed)
      and (fixed.width != actual.width or fixed.height != actual.height)
  }
}

// A part of an allowed width that's out of place because of that has to be traced to order.
pub spec fn is_out_of_order(pair: Pair, part: Size) -> Bool {
  opaque

  require part < pair.tree.size()

  pair.stands_alone(part)
    and pair.placement(part) is some(it)
    and it.across().is_plainly_misplaced(pair.tolerance, pair.has_fractions)
    and has_changed_places(pair, part)
}

// A part has to be called a different size if it is, and it's in place both across and down.
pub spec fn is_only_resized(pair: Pair, part: Size) -> Bool {
  opaque

  require part < pair.tree.size()

  it = pair.placement(part) else return false
  pair.stands_alone(part) and pair.has_wrong_size(part) and every fixed: Frame {
    if is_expected(pair, part, fixed) {
      shares_a_line(it.after.x, it.after.width, fixed.x, fixed.width)
        and shares_a_line(it.after.y, it.after.height, fixed.y, fixed.height)
    }
  }
}

// Whether two lengths have their starts, their middles or their ends within half a pixel.
spec fn shares_a_line(start: Pixels, length: Pixels, other: Pixels, other_length: Pixels) -> Bool {
  (shift, growth) = (start.units - other.units, length.units - other_length.units)
  any halves in 0..=2 { -10_000 <= shift * 2 + growth * halves <= 10_000 }
}

// Whether a part is on the wrong side of a sibling that was in the same row.
pub spec fn has_changed_places(pair: Pair, part: Size) -> Bool {
  require part < pair.tree.size()

  any sibling in 1..pair.tree.size() {
    are_siblings(pair, part, sibling) and are_swapped(pair, part, sibling)
  }
}

pub spec fn are_siblings(pair: Pair, part: Size, other: Size) -> Bool {
  part < pair.tree.size()
    and root < other < pair.tree.size()
    and pair.tree.parent(part) == pair.tree.parent(other)
}

// The two were side by side, and their middles are now the wrong way round.
pub spec fn are_swapped(pair: Pair, part: Size, other: Size) -> Bool {
  require part < pair.tree.size() and other < pair.tree.size()

  (some(own), some(theirs)) = (pair.source[part], pair.source[other]) else return false
  (some(own_now), some(theirs_now)) = (pair.arabic[part], pair.arabic[other]) else return false
  is_level = overlaps(own.y.units, own.height.units, theirs.y.units)
    and overlaps(theirs.y.units, theirs.height.units, own.y.units)
  came_first = not overlaps(own.x.units, own.width.units, theirs.x.units)
  came_second = not overlaps(theirs.x.units, theirs.width.units, own.x.units)
  to_the_right = middle(own_now) - middle(theirs_now)
  ahead = if pair.tree.is_protected(part) { -to_the_right } else { to_the_right }
  is_level and came_first != came_second and if came_first { ahead < 0 } else { ahead > 0 }
}

// Whether a length reaches past a point, by more than half a pixel.
spec fn overlaps(start: Int, length: Int, point: Int) -> Bool { start + length - point >= 5_050 }

spec fn middle(frame: Frame) -> Int { frame.x.units * 2 + frame.width.units }

// A part that differs has one gap now, and its fix leaves the other.
pub spec fn has_gaps(pair: Pair, part: Size, side: Side, found: Pixels, left: Pixels) -> Bool {
  require part < pair.tree.size()

  it = pair.placement(part) else return false
  pair.has_verdict(part, true)
    and gap(it.after, it.around_after, side) == found.units
    and any fixed: Frame {
      is_expected(pair, part, fixed) and gap(fixed, it.around_after, side) == left.units
    }
}

spec fn gap(frame: Frame, around: Frame, side: Side) -> Int {
  match side {
    :right => around.width.units - frame.x.units - frame.width.units
    :left => frame.x.units
    :top => frame.y.units
  }
}
