// Compares the two editions of a screen. Each part is judged inside its parent, wherever that
// parent is, which is why a misplaced container never puts its children in the wrong.
import json { Json }
import ./fit { Fit }
import ./frame { Frame }
import ./mirror { is_mirror, mirror_part }
import ./pixels { Pixels, is_ignored }
import ./placement { Placement, is_reportable }
import ./slot { Slot }
import ./tree { Layout, Tree, like_trees_protect_alike, root }

part proofs/pair

// A difference of `tolerance` pixels or fewer is ignored, and one of half a pixel always is.
// `has_fractions` is about the layouts as they were loaded, so no fix changes how a part is judged.
pub data Pair {
  tree: Tree,
  source: Layout,
  arabic: Layout,
  tolerance: Size = 0,
  has_fractions: Bool = false,
  // arranging/arrangement.stet works these out from the rest. There are none on a screen with no
  // growth, unless a container with a centered run has a new width.
  fits: List<Fit> = [],
} where source.size == tree.parts.size and arabic.size == tree.parts.size

pub Pair is Json { skip fits }

pub fn Pair.fit(self, part: Size) -> Fit { @fits.get(part) else Fit {} }

// Whether a part is judged without its siblings, as it is where there's no growth.
pub spec fn Pair.stands_alone(self, part: Size) -> Bool {
  @fit(part).across is none and @fit(part).down is none
}

// Returns none unless the original has the part, and both editions have its parent.
pub fn Pair.slot(self, part: Size) -> Slot? {
  if part == root { return none }
  @slot_in(part, try @arabic[@tree.parent(part)])
}

// The slot that a part would have, if its Arabic parent had that frame.
pub fn Pair.slot_in(self, part: Size, arabic_parent: Frame) -> Slot? {
  if part == root { return none }
  Slot {
    mirrored: try mirror_part(@tree, @source, part),
    source_parent: try @source[@tree.parent(part)],
    arabic_parent,
    is_text: @tree.parts[part].kind == :text,
    is_protected: @tree.is_protected(part),
    has_fractions: @has_fractions,
    tolerance: @tolerance,
    fit: @fit(part),
  }
}

// The frame that a part should have in the Arabic edition, or none if it shouldn't be there.
pub fn Pair.expected(self, part: Size) -> Frame? {
  if part == root {
    hugged = @fit(root).down else return @source[root]
    return @source[root]?.with_length(:down, hugged.length.base)
  }

  // What's inside a missing or an extra container is that container's business.
  if not @is_in_both(@tree.parent(part)) { return @arabic[part] }
  slot = try @slot(part)
  slot.expected(@arabic[part] else slot.mirrored)
}

// However the parts point, each should have the same frame, given its parent's arrangement.
pub proof fn pointing_moves_nothing(first: Pair, second: Pair, part: Size) {
  require identical(second, Pair { ..first, tree: second.tree })
  require first.tree.has_shape_of(second.tree) and part < first.tree.size()
  claim if first.expected(part) returns frame and second.expected(part) returns other {
    other == frame
  }

  like_trees_protect_alike(first.tree, second.tree, part)
}

// A part's frame less the expected one, or none if the part is missing or extra.
pub fn Pair.slip(self, part: Size) -> Frame? { @arabic[part]?.minus(try @expected(part)) }

pub fn Pair.is_in_both(self, part: Size) -> Bool {
  require part < @tree.size()

  @source[part] is not none and @arabic[part] is not none
}

pub fn Pair.differs(self, part: Size) -> Bool {
  require part < @tree.size()
  claim if @is_blameless(part) { not result }
  claim if @stands_alone(part) and @is_nearly_mirrored(part) { not result }
  claim if @stands_alone(part) and @is_near_true_place(part) { not result }
  claim if @stands_alone(part) and is_mirror(@tree, @source, @arabic) { not result }
  claim if @is_plainly_wrong(part) { result }
  claim if @stands_alone(part) and @has_wrong_size(part) { result }
  claim if @stands_alone(part) and @is_misplaced(part) { result }
  claim if @fit(part).across is none and @is_cut_off(part) { result }

  proof if @placement(part) is some(it) and @slot(part) is some(slot) {
    misplaced_across_is_apart(self, it, slot)
    misplaced_down_is_apart(self, it, slot)
  }

  @is_wrong(@arabic[part], @expected(part))
}

pub fn Pair.is_wrong(self, frame: Frame?, right_frame: Frame?) -> Bool {
  match (frame, right_frame) {
    (some(actual), some(expected)) => @is_apart(actual.x, expected.x)
      or @is_apart(actual.y, expected.y)
      or @is_apart(actual.width, expected.width)
      or @is_apart(actual.height, expected.height)
    (none, none) => false
    else => true
  }
}

pub fn Pair.is_apart(self, a: Pixels, b: Pixels) -> Bool { not is_ignored(a - b, @tolerance) }

// What `differs` answers. Proofs about lists use this, so as not to look into the geometry.
pub spec fn Pair.has_verdict(self, part: Int, differs: Bool) -> Bool {
  opaque

  0 <= part < @tree.size() and @differs(part) returns _ and @differs(part) == differs
}

// The same as `not differs`, but for numbers so large that it would panic.
pub spec fn Pair.passes(self, part: Size) -> Bool {
  require part < @tree.size()

  if @differs(part) returns verdict { not verdict }
}

// A part that must never be reported. It's as far from where its parent's reading starts as it was
// in the original, or that parent is missing or extra. The parent's place and size have no say.
pub spec fn Pair.is_blameless(self, part: Size) -> Bool {
  require part < @tree.size()

  if part == root {
    return @stands_alone(root) and @arabic[root] == @source[root]
  }

  parent = @tree.parent(part)
  if @source[parent] is none { return true }
  around = @arabic[parent] else return true
  before = @source[part] else return @arabic[part] is none
  after = @arabic[part] else return false
  gap = if @tree.is_protected(part) { after.x } else { around.width - after.x - after.width }
  @stands_alone(part) and gap == before.x and after.y == before.y and @keeps_size(part)
}

// Nor must a part be reported if its place, its size and its parent's size are each under half a
// pixel from the mirror image's.
pub spec fn Pair.is_nearly_mirrored(self, part: Size) -> Bool {
  require part < @tree.size()

  part != root
    and @nearly_keeps_size(part)
    and @nearly_keeps_size(@tree.parent(part))
    and @distance_from_mirror(part, @arabic[part]) is some(distance)
    and distance < 0.5
}

// Nor if it has an allowed size, and is half a pixel or less from its true place. That's level with
// the edge or the middle that it was held to, whatever `has_fractions` says.
pub spec fn Pair.is_near_true_place(self, part: Size) -> Bool {
  require part < @tree.size()

  @placement(part) is some(it) and it.across().is_right() and it.down().is_right()
}

// Returns none unless both editions have the part and its parent.
pub spec fn Pair.placement(self, part: Size) -> Placement? {
  require part < @tree.size()

  if part == root { return none }
  parent = @tree.parent(part)
  Placement {
    before: try @source[part],
    around_before: try @source[parent],
    after: try @arabic[part],
    around_after: try @arabic[parent],
    is_text: @tree.parts[part].kind == :text,
    is_protected: @tree.is_protected(part),
  }
}

// A part that must be reported. Only one edition has it, or it's too far from its mirrored place
// with no change of size to excuse that.
pub spec fn Pair.is_plainly_wrong(self, part: Size) -> Bool {
  require part < @tree.size()

  parent = @tree.parent(part)
  if part == root or @source[parent] is none or @arabic[parent] is none { return false }
  if @source[part] is none { return @arabic[part] is not none }
  distance = @distance_from_mirror(part, @arabic[part]) else return true
  @stands_alone(part)
    and @keeps_size(part)
    and @keeps_size(parent)
    and is_reportable(distance.units, @tolerance)
}

// So must one that has a size that it may not have. The screen has to keep its own.
pub spec fn Pair.has_wrong_size(self, part: Size) -> Bool {
  require part < @tree.size()

  if part == root and @source[root] is some(before) and @arabic[root] is some(after) {
    return is_reportable(after.width.units - before.width.units, @tolerance)
      or is_reportable(after.height.units - before.height.units, @tolerance)
  }

  it = @placement(part) else return false
  it.across().has_wrong_length(@tolerance) or it.down().has_wrong_length(@tolerance)
}

// And so must one that's too far from its true place, whatever its size and its parent's.
pub spec fn Pair.is_misplaced(self, part: Size) -> Bool {
  require part < @tree.size()

  it = @placement(part) else return false
  it.across().is_misplaced(@tolerance, @has_fractions)
    or it.down().is_misplaced(@tolerance, @has_fractions)
}

// Whatever the rules above allow, text mustn't be cut off by a parent of the right width.
pub spec fn Pair.is_cut_off(self, part: Size) -> Bool {
  require part < @tree.size()

  it = @placement(part) else return false
  span = it.across()
  it.is_text
    and @tolerance == 0
    and span.parent_growth == 0
    and (@has_fractions or span.is_whole())
    and span.sticks_out()
}

// How far a frame is from a part's mirrored place, across or down, whichever is more.
pub spec fn Pair.distance_from_mirror(self, part: Size, frame: Frame?) -> Pixels? {
  require root < part < @tree.size()

  (before, around, after) = (try @source[part], try @source[@tree.parent(part)], try frame)
  x = if @tree.is_protected(part) { before.x } else { around.width - before.x - before.width }
  max(max(after.x - x, x - after.x), max(after.y - before.y, before.y - after.y))
}

spec fn Pair.nearly_keeps_size(self, part: Size) -> Bool {
  require part < @tree.size()

  (some(before), some(after)) = (@source[part], @arabic[part]) else return false
  -0.5 < after.width - before.width < 0.5 and -0.5 < after.height - before.height < 0.5
}

pub spec fn Pair.keeps_size(self, part: Size) -> Bool {
  require part < @tree.size()

  (some(before), some(after)) = (@source[part], @arabic[part]) else return false
  after.width == before.width and after.height == before.height
}
