// Traces a difference to what its parent most likely got wrong. Layouts hold only rectangles, so
// this is an inference from how the part and its siblings have slipped.
import ./frame { Frame }
import ./pair { Pair }
import ./pixels { Pixels, is_near, is_past }
import ./slot { Slot }

pub table Cause | title: Str {
  order         | "Order"
  padding       | "Padding"
  alignment     | "Alignment"
  spacing       | "Spacing"
  size          | "Size"
  missing       | "Missing"
  extra         | "Extra"
}

pub type Side = right | left | top

// Siblings with like reasons are reported together, so one that stands alone names its part.
pub type Reason =
  | wrong_order
  | wrong_padding(side: Side, found: Pixels, expected: Pixels)
  | wrong_side
  | off_center
  | wrongly_centered
  | off_middle
  | out_of_line(sibling: Size)
  | shifted(dx: Pixels, dy: Pixels)
  | resized(part: Size)
  | missing(part: Size)
  | extra(part: Size)

pub fn Reason.is_like(self, other: Reason) -> Bool {
  claim if result { @cause() == other.cause() }

  (:shifted(dx, dy), :shifted(other_dx, other_dy)) = (self, other) else return self == other
  is_near(dx, other_dx) and is_near(dy, other_dy)
}

pub fn Reason.cause(self) -> Cause {
  match self {
    :wrong_order => :order
    :wrong_padding(_, _, _) => :padding
    :wrong_side | :off_center | :wrongly_centered | :off_middle | :out_of_line(_) => :alignment
    :shifted(_, _) => :spacing
    :resized(_) => :size
    :missing(_) => :missing
    :extra(_) => :extra
  }
}

// A part that both editions have, with where it is and where a box of its size belongs.
pub type Child { part: Size, slot: Slot, actual: Frame, place: Frame }

// Lists the children of each part.
pub fn families(pair: Pair) -> List<List<Child>> {
  var found = List.filled(pair.tree.size(), List<Child>())
  for part in 0..pair.tree.size() {
    (some(slot), some(actual)) = (pair.slot(part), pair.arabic[part]) else continue
    found[pair.tree.parent(part)].push(Child { part, slot, actual, place: slot.place(actual) })
  }

  found
}

// `family` is the children of the part's parent.
pub fn reason_for(pair: Pair, part: Size, family: [Child]) -> Reason {
  if pair.arabic[part] is none { return :missing(part) }
  if pair.source[part] is none { return :extra(part) }
  child = family.first_where(it => it.part == part) else return :resized(part)
  if pair.is_apart(child.dx(), 0) { return sideways_reason(pair, child, family) }
  if not pair.is_apart(child.dy(), 0) { return :resized(part) }
  if child.slot.is_in_middle() { return :off_middle }
  padding_reason(pair, child, family, :top) else :shifted(0, child.dy())
}

// The strongest evidence is tried first.
fn sideways_reason(pair: Pair, child: Child, family: [Child]) -> Reason {
  if family.any(other => child.has_crossed(other)) { return :wrong_order }
  for side in [Side.right, Side.left] {
    if padding_reason(pair, child, family, side) is some(reason) { return reason }
  }

  parent = child.slot.arabic_parent
  if child.slot.anchor() == :center { return :off_center }
  if is_on_wrong_side(pair, child.part) { return :wrong_side }
  if (child.actual.x - child.actual.flipped_in(parent).x).abs() <= 1 { return :wrongly_centered }
  guide =
    family.first_where(other => child.lines_up_with(other) and not pair.is_apart(other.dx(), 0))
  if guide is some(sibling) { :out_of_line(sibling.part) } else { :shifted(child.dx(), child.dy()) }
}

// Whether a part sits just opposite its place, as when nobody flipped it.
pub fn is_on_wrong_side(pair: Pair, part: Size) -> Bool {
  (some(slot), some(actual)) = (pair.slot(part), pair.arabic[part]) else return false
  place = slot.place_toward(actual, actual.flipped_in(slot.arabic_parent))
  not pair.is_apart(actual.x, place.flipped_in(slot.arabic_parent).x)
}

// Padding is to blame if everything along one side of the parent has slipped just as the child has,
// and the gap there is small enough to be padding.
fn padding_reason(pair: Pair, child: Child, family: [Child], side: Side) -> Reason? {
  nearest = try family.min_by(it => (it.spans_parent(), it.gap(it.place, side)))
  (found, expected) = (nearest.gap(nearest.actual, side), nearest.gap(nearest.place, side))
  parent = child.slot.arabic_parent
  most = (if side == :top { parent.height } else { parent.width }).div(4, :down)
  if [found, expected].any(gap => is_past(0, gap) or gap > most) { return none }
  if is_near(found, expected) or not nearest.leans_on(side) { return none }

  has_side_slipped = family.all(
    other => not is_near(other.gap(other.place, side), expected)
      or not pair.is_apart(other.slip(side), child.slip(side))
  )
  if has_side_slipped { :wrong_padding(side, found, expected) } else { none }
}

fn Child.dx(self) -> Pixels { @actual.x - @place.x }

fn Child.dy(self) -> Pixels { @actual.y - @place.y }

fn Child.slip(self, side: Side) -> Pixels {
  if side == :top { @dy() } else { @dx() }
}

fn Child.gap(self, frame: Frame, side: Side) -> Pixels {
  match side {
    :right => @slot.arabic_parent.width - frame.right()
    :left => frame.x
    :top => frame.y
  }
}

// A bar or a background that runs from edge to edge says nothing about padding.
fn Child.spans_parent(self) -> Bool { not is_past(@slot.source_parent.width, @slot.mirrored.width) }

// Whether the padding on that side would move the child.
fn Child.leans_on(self, side: Side) -> Bool {
  (side, @slot.anchor()) is not (:left, :right) | (:right, :left)
}

// Whether two children that belong side by side are the wrong way round.
fn Child.has_crossed(self, other: Child) -> Bool {
  (own, theirs) = (@slot.mirrored, other.slot.mirrored)
  lead = (@actual.x + @actual.right()) - (other.actual.x + other.actual.right())
  own.is_beside(theirs) and if is_past(own.right(), theirs.x) { lead < 0 } else { lead > 0 }
}

fn Child.lines_up_with(self, other: Child) -> Bool {
  if @slot.anchor() == :left {
    is_near(@place.x, other.place.x)
  } else {
    is_near(@place.right(), other.place.right())
  }
}
