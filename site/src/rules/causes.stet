// Traces a difference to what its parent most likely got wrong. Layouts hold only rectangles, so
// this is an inference from how the part and its siblings have slipped.
import ./evidence {
  are_siblings, are_swapped, has_changed_places, has_gaps, is_evident, is_only_resized,
  is_out_of_order,
}
import ./fit { Axis, Fit }
import ./frame { Frame }
import ./pair { Pair, is_slot_for }
import ./pixels { Pixels, is_near, is_past }
import ./placement { Placement }
import ./repair { is_expected }
import ./slot { Slot }
import ./tree { Direction, root }

part proofs/causes

pub table Cause  | title: Str {
  order          | "Order"
  padding        | "Padding"
  alignment      | "Alignment"
  spacing        | "Spacing"
  overlap        | "Overlap"
  direction      | "Direction"
  size           | "Size"
  missing        | "Missing"
  extra          | "Extra"
  // Only the correction list has these two, for a part that came right.
  by_hand        | "By hand"
  earlier_change | "Earlier change"
}

pub type Side = right | left | top

// Siblings with like reasons are reported together, so one that stands alone names its part.
pub type Reason =
  | wrong_order
  | wrong_padding(side: Side, found: Pixels, expected: Pixels)
  | wrong_side
  | off_center
  | wrongly_centered
  | off_middle
  | out_of_line(sibling: Size)
  | shifted(dx: Pixels, dy: Pixels)
  | crowds(pusher: Size)
  | resized(part: Size)
  | missing(part: Size)
  | extra(part: Size)
  | wrong_way(right_way: Direction)

pub fn Reason.is_like(self, other: Reason) -> Bool {
  claim if result { are_interchangeable(self, other) }

  (:shifted(dx, dy), :shifted(other_dx, other_dy)) = (self, other) else return self == other
  is_near(dx, other_dx) and is_near(dy, other_dy)
}

pub fn Reason.cause(self) -> Cause {
  match self {
    :wrong_order => :order
    :wrong_padding(_, _, _) => :padding
    :wrong_side | :off_center | :wrongly_centered | :off_middle | :out_of_line(_) => :alignment
    :shifted(_, _) => :spacing
    :crowds(_) => :overlap
    :resized(_) => :size
    :missing(_) => :missing
    :extra(_) => :extra
    :wrong_way(_) => :direction
  }
}

// A part that both editions have, with where it is, where a box of its size belongs, and what a fix
// would make of it.
pub type Child { part: Size, slot: Slot, actual: Frame, place: Frame, fixed: Frame }

// Lists the children of each part.
pub fn families(pair: Pair) -> List<List<Child>> {
  claim result.size == pair.tree.size()
  claim every parent, family in result { is_family(pair, parent, family, pair.tree.size()) }

  var found = List.filled(pair.tree.size(), List<Child>())
  for part in 0..pair.tree.size() {
    invariant every parent, family in found { is_family(pair, parent, family, part) }

    if child_for(pair, part) is some(child) { found[pair.tree.parent(part)].push(child) }
  }

  found
}

fn child_for(pair: Pair, part: Size) -> Child? {
  require part < pair.tree.size()
  claim (result is none) == (pair.placement(part) is none)
  claim if result is some(child) { child.part == part and is_child(pair, child) }

  (slot, actual) = (try pair.slot(part), try pair.arabic[part])
  child = Child { part, slot, actual, place: slot.place(actual), fixed: slot.expected(actual) }
  prove is_expected(pair, part, child.fixed)
  proof if pair.stands_alone(part) and pair.placement(part) is some(it) {
    right_parts_are_in_place(pair, it, slot)
    misplaced_parts_are_out(pair, it, slot)
    wrong_lengths_are_changed(pair, it, slot)
  }

  prove if pair.stands_alone(part) and pair.placement(part) is some(it) {
    is_placed_as(pair, child, it)
  }

  prove if pair.stands_alone(part) and pair.placement(part) is some(it) {
    is_fixed_as(pair, child, it)
  }

  child
}

// `family` is the children of the part's parent, and `finished` is the screen with every fix made.
// Without that, any gap that a fix leaves is taken to last.
pub fn reason_for(pair: Pair, finished: Pair?, part: Size, family: [Child]) -> Reason {
  require part < pair.tree.size()
  spec is_asked = pair.has_verdict(part, true)
    and is_family(pair, pair.tree.parent(part), family, pair.tree.size())
  claim if is_asked { is_evident(result, pair, part) }
  claim if is_asked and is_out_of_order(pair, part) { result == :wrong_order }
  claim if is_asked and is_only_resized(pair, part) { result == :resized(part) }

  if pair.arabic[part] is none { return :missing(part) }
  if pair.source[part] is none { return :extra(part) }
  child = family.first_where(it => it.part == part) else return :resized(part)
  if child.only_needs_resizing(pair) { return :resized(part) }
  if child.pusher(pair) is some(pusher) { return :crowds(pusher) }
  if pair.is_apart(child.dx(), 0) { return sideways_reason(pair, finished, child, family) }
  if not pair.is_apart(child.dy(), 0) { return :resized(part) }
  if child.slot.is_in_middle() and not child.has_to_flow(:down) { return :off_middle }
  padding_reason(pair, finished, child, family, :top) else :shifted(0, child.dy())
}

// The strongest evidence is tried first.
fn sideways_reason(pair: Pair, finished: Pair?, child: Child, family: [Child]) -> Reason {
  spec is_asked = is_among(pair, child, family) and is_out(pair, child.actual.x, child.place.x)
  claim if is_asked { is_evident(result, pair, child.part) }
  claim if is_asked and has_changed_places(pair, child.part) { result == :wrong_order }

  proof if is_asked { crossing_is_changing_places(pair, child, family) }
  if family.any(other => child.has_crossed(other)) { return :wrong_order }
  for side in [Side.right, Side.left] {
    if padding_reason(pair, finished, child, family, side) is some(reason) { return reason }
  }

  parent = child.slot.arabic_parent
  if child.slot.anchor() == :center {
    return if child.has_to_flow(:across) { :shifted(child.dx(), child.dy()) } else { :off_center }
  }

  if is_on_wrong_side(pair, child.part) { return :wrong_side }
  if (child.actual.x - child.actual.flipped_in(parent).x).abs() <= 1 { return :wrongly_centered }
  guide =
    family.first_where(other => child.lines_up_with(other) and not pair.is_apart(other.dx(), 0))
  if guide is some(sibling) { :out_of_line(sibling.part) } else { :shifted(child.dx(), child.dy()) }
}

// Those of a family that have changed places with each other, though neither is traced to order.
pub fn unblamed_swaps(pair: Pair, family: [Child]) -> List<Size> {
  var from_top = family.filter(child => not child.is_out_sideways(pair)), crossed = Set<Size>()
  from_top.sort_by(child => child.slot.mirrored.y)
  for at, child in from_top {
    for other in from_top[at + 1..] {
      // Only those in its row need trying, which matters in a long list.
      if other.slot.mirrored.y >= child.slot.mirrored.bottom() { break }
      if child.has_crossed(other) {
        crossed.add(child.part)
        crossed.add(other.part)
      }
    }
  }

  family.map(child => child.part).filter(part => crossed.has(part))
}

// Whether a part sits just opposite its place, as when nobody flipped it.
pub fn is_on_wrong_side(pair: Pair, part: Size) -> Bool {
  (some(slot), some(actual)) = (pair.slot(part), pair.arabic[part]) else return false
  place = slot.place_toward(actual, actual.flipped_in(slot.arabic_parent))
  not pair.is_apart(actual.x, place.flipped_in(slot.arabic_parent).x)
}

// Padding is to blame if everything along one side of the parent has slipped just as the child has,
// and the gap there is small enough to be padding.
fn padding_reason(
  pair: Pair,
  finished: Pair?,
  child: Child,
  family: [Child],
  side: Side,
) -> Reason? {
  claim if is_among(pair, child, family) and result is some(reason) {
    reason is :wrong_padding(named, found, expected)
      and named == side
      and found != expected
      and any sibling in 1..pair.tree.size() {
        are_siblings(pair, child.part, sibling) and has_gaps(pair, sibling, side, found, expected)
      }
  }

  nearest = try family.min_by(it => (it.spans_parent(), it.gap(it.fixed, side)))
  (found, expected) = (nearest.gap(nearest.actual, side), nearest.gap(nearest.fixed, side))
  parent = child.slot.arabic_parent
  most = (if side == :top { parent.height } else { parent.width }).div(4, :down)
  if [found, expected].any(gap => is_past(0, gap) or gap > most) { return none }
  if is_near(found, expected) or not nearest.leans_on(side) { return none }

  // An ignored slip gets no fix, and a fix of the parent's size may change the gap again.
  if not pair.differs(nearest.part) { return none }
  if finished is some(screen) {
    last = try child_for(screen, nearest.part)
    if not is_near(last.gap(last.actual, side), expected) { return none }
  }

  has_side_slipped = family.all(
    other => not is_near(other.gap(other.fixed, side), expected)
      or not pair.is_apart(other.slip(side), child.slip(side))
  )
  if has_side_slipped { :wrong_padding(side, found, expected) } else { none }
}

fn Child.dx(self) -> Pixels { @actual.x - @place.x }

fn Child.dy(self) -> Pixels { @actual.y - @place.y }

fn Child.is_out_sideways(self, pair: Pair) -> Bool {
  pair.is_apart(@dx(), 0) and not @only_needs_resizing(pair) and pair.differs(@part)
}

// Where it would belong at the size of `frame`, if it took no notice of its siblings.
fn Child.lone_place(self, frame: Frame) -> Frame { Slot { ..@slot, fit: Fit {} }.place(frame) }

// Whether its fix leaves it somewhere that it could only be by flowing.
fn Child.has_to_flow(self, axis: Axis) -> Bool {
  if @slot.fit.along(axis) is none { return false }
  Frame { x, y, .. } = @lone_place(@fixed).minus(@fixed)
  not is_near(if axis == :across { x } else { y }, 0)
}

// What needs the room, if all that's wrong with the child is that it has stayed where it was.
fn Child.pusher(self, pair: Pair) -> Size? {
  (slip, stay) = (@actual.minus(@fixed), @actual.minus(@lone_place(@actual)))
  (is_out_across, is_out_down) = (pair.is_apart(slip.x, 0), pair.is_apart(slip.y, 0))
  has_stayed = not (pair.is_apart(slip.width, 0) or pair.is_apart(slip.height, 0))
    and not (is_out_across and pair.is_apart(stay.x, 0))
    and not (is_out_down and pair.is_apart(stay.y, 0))
  if not has_stayed { return none }
  if is_out_across and @slot.fit.across?.pusher is some(pusher) { return pusher }
  if is_out_down { @slot.fit.down?.pusher } else { none }
}

// Whether its size is wrong, and either that's for want of room, or an edge or its middle is
// already in place, both across and down.
fn Child.only_needs_resizing(self, pair: Pair) -> Bool {
  Frame { x, y, width, height } = @actual.minus(@fixed)
  (pair.is_apart(width, 0) or pair.is_apart(height, 0))
    and (@slot.fit.shortage() is not none
      or (has_line_in_place(pair, x, width) and has_line_in_place(pair, y, height)))
}

fn has_line_in_place(pair: Pair, shift: Pixels, growth: Pixels) -> Bool {
  not pair.is_apart(shift, 0)
    or not pair.is_apart(shift + growth.div(2, :down), 0)
    or not pair.is_apart(shift + growth, 0)
}

fn Child.slip(self, side: Side) -> Pixels { @gap(@actual, side) - @gap(@fixed, side) }

fn Child.gap(self, frame: Frame, side: Side) -> Pixels {
  match side {
    :right => @slot.arabic_parent.width - frame.right()
    :left => frame.x
    :top => frame.y
  }
}

// A bar or a background that runs from edge to edge says nothing about padding.
fn Child.spans_parent(self) -> Bool { not is_past(@slot.source_parent.width, @slot.mirrored.width) }

// Whether the padding on that side would move the child.
fn Child.leans_on(self, side: Side) -> Bool {
  (side, @slot.anchor()) is not (:left, :right) | (:right, :left)
}

// Whether two children that belong side by side are the wrong way round.
fn Child.has_crossed(self, other: Child) -> Bool {
  (own, theirs) = (@slot.mirrored, other.slot.mirrored)
  lead = (@actual.x + @actual.right()) - (other.actual.x + other.actual.right())
  own.is_beside(theirs)
    and if lead < 0 {
      is_past(own.right(), theirs.x)
    } else {
      lead > 0 and is_past(theirs.right(), own.x)
    }
}

fn Child.lines_up_with(self, other: Child) -> Bool {
  if @slot.anchor() == :left {
    is_near(@place.x, other.place.x)
  } else {
    is_near(@place.right(), other.place.right())
  }
}
