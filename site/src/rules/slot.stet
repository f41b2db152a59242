// Translation changes sizes, and then a plain reflection no longer says where a part belongs. A
// slot holds the part to the edge, or the middle, that it was held to in the original.
import ./arranging/extents { Extent }
import ./fit { Axis, Fit }
import ./frame { Frame }
import ./pixels { Pixels, is_ignored, is_near }

pub type Anchor = left | center | right

pub data Slot {
  // The part's exact mirror image, in a parent of the original size.
  mirrored: Frame,
  source_parent: Frame,
  arabic_parent: Frame,
  is_text: Bool = false,
  is_protected: Bool = false,
  has_fractions: Bool = false,
  tolerance: Size = 0,
  // What the part's siblings ask of it, if they're arranged or kept centered.
  fit: Fit = Fit {},
}

// How much wider, or taller, a part and its parent are than in the original.
pub data Growth { own: Pixels, parent: Pixels }

pub fn Growth.is_stretch(self) -> Bool {
  is_near(@own, @parent) and nearer(@own, @parent, 0) == @parent
}

fn Growth.is_allowed(self) -> Bool { is_near(@own, 0) or @is_stretch() }

// The room that a part has gained, if a size that's all but right is taken as right.
fn Growth.spare(self) -> Pixels {
  if @is_stretch() { 0 } else if is_near(@own, 0) { @parent } else { @parent - @own }
}

pub fn Slot.right_gap(self) -> Pixels { @source_parent.width - @mirrored.right() }

fn Slot.bottom_gap(self) -> Pixels { @source_parent.height - @mirrored.bottom() }

pub fn Slot.is_in_middle(self) -> Bool { (@mirrored.y - @bottom_gap()).abs() <= 1 }

// Layouts don't record their alignment, so it's inferred from the gaps. A part is held to the side
// where reading ends only if it also begins well away from the other, which a long title doesn't.
pub fn Slot.anchor(self) -> Anchor {
  (left, right) = (@mirrored.x, @right_gap())
  if (left - right).abs() <= 1 { return :center }
  third = @source_parent.width.div(3, :down)
  is_right = if @is_protected { left > max(right, third) } else { right <= max(left, third) }
  if is_right { :right } else { :left }
}

// How many halves of the room that a part gains come before it, if it's held as it was.
pub fn Slot.hold(self, axis: Axis) -> Int {
  if axis == :down {
    return if @is_in_middle() { 1 } else if @mirrored.y > @bottom_gap() { 2 } else { 0 }
  }

  anchor = @anchor()
  if anchor == :center { 1 } else if (anchor == :left) == @is_protected { 0 } else { 2 }
}

// How far a frame is from the top of the Arabic parent, or from where reading starts in it.
pub fn Slot.lead_of(self, frame: Frame, axis: Axis) -> Pixels {
  if axis == :down {
    frame.y
  } else if @is_protected {
    frame.x
  } else {
    @arabic_parent.width - frame.right()
  }
}

pub fn Slot.with_lead(self, frame: Frame, axis: Axis, lead: Pixels) -> Frame {
  if axis == :down { return Frame { ..frame, y: lead } }
  Frame { ..frame, x: if @is_protected { lead } else { @arabic_parent.width - lead - frame.width } }
}

// Where the part was in the original.
pub fn Slot.extent(self, axis: Axis) -> Extent {
  start = Slot { ..self, arabic_parent: @source_parent }.lead_of(@mirrored, axis)
  Extent { start, end: start + @mirrored.length(axis) }
}

fn Slot.parent_growth(self, axis: Axis) -> Pixels {
  @arabic_parent.length(axis) - @source_parent.length(axis)
}

// Where a part belongs, given the size that it has.
pub fn Slot.place(self, actual: Frame) -> Frame { @place_toward(actual, actual) }

// The same, but where two whole pixels are equally well centered, it's the one nearer `goal`. That
// has no say in whether the part is centered, which is judged by the usual pixel.
pub fn Slot.place_toward(self, actual: Frame, goal: Frame) -> Frame {
  Frame {
    ..actual,
    x: @flowed(actual, :across)?.x
      else @settled(actual.x, @growth_across(actual), spare => @left_for(actual, spare, goal)),
    y: @flowed(actual, :down)?.y
      else @settled(actual.y, @growth_down(actual), spare => @top_for(actual, spare, goal)),
  }
}

// Returns none unless the part goes with its siblings along that axis.
fn Slot.flowed(self, actual: Frame, axis: Axis) -> Frame? {
  track = try @fit.along(axis)
  if track.stays { return none }
  lead = track.settled(@lead_of(actual, axis), @parent_growth(axis), @has_fractions)
  @with_lead(actual, axis, lead)
}

// Takes a frame along its track, from a slot in a parent of another size to this one.
pub fn Slot.along_track(self, from: Slot, frame: Frame, axis: Axis) -> Frame? {
  track = try @fit.along(axis)
  (before, after) = (from.parent_growth(axis), @parent_growth(axis))
  lead = from.lead_of(frame, axis) + track.lead_at(after) - track.lead_at(before)
  @with_lead(frame.with_length(axis, track.length_at(after)), axis, lead)
}

// Of two such pixels, the usual one is nearer the mirrored place.
pub fn Slot.usual_place(self, actual: Frame) -> Frame { @place_toward(actual, @mirrored) }

// The frame that a part should have. It may stretch with its parent, and text may be any size that
// fits.
pub fn Slot.expected(self, actual: Frame) -> Frame {
  text_fits = @is_text and is_ignored(@overhang(actual), @tolerance)
  keeps_width = text_fits or @growth_across(actual).is_allowed()
  keeps_height = @is_text or @growth_down(actual).is_allowed()
  @place(Frame {
    ..actual,
    width: @fitted_length(:across) else (if keeps_width { actual.width } else { @mirrored.width }),
    height: @fitted_length(:down)
      else (if keeps_height { actual.height } else { @mirrored.height }),
  })
}

fn Slot.fitted_length(self, axis: Axis) -> Pixels? {
  @fit.along(axis)?.length_at(@parent_growth(axis))
}

// How much further than its original a part would stick out of either side of its parent, if it
// kept to its anchor. A parent that has shrunk is the one at fault, so that doesn't count.
fn Slot.overhang(self, actual: Frame) -> Pixels {
  Growth { own, parent } = @growth_across(actual)
  excess = own - max(parent, 0)
  (to_left, to_right) = match @anchor() {
    :left => (Pixels(0), excess)
    :center => (excess.div(2, :down), excess.div(2, :down))
    :right => (excess, Pixels(0))
  }

  max(max(to_left - max(@mirrored.x, 0), to_right - max(@right_gap(), 0)), 0)
}

// A part that's given its expected frame is then expected just there.
pub proof fn the_expected_frame_is_right(slot: Slot, actual: Frame) {
  claim if slot.expected(actual) returns right and slot.expected(right) returns again {
    again == right
  }
}

pub fn Slot.growth_across(self, actual: Frame) -> Growth {
  Growth {
    own: actual.width - @mirrored.width,
    parent: @arabic_parent.width - @source_parent.width,
  }
}

pub fn Slot.growth_down(self, actual: Frame) -> Growth {
  Growth {
    own: actual.height - @mirrored.height,
    parent: @arabic_parent.height - @source_parent.height,
  }
}

// Where a part that's `at` belongs along one axis. `place_for` gives that from the room it has
// gained. A part that's under half a pixel from its place stays where it is. A change of size that
// small needn't move it either, or fractions that don't count would add up to a slip that does.
fn Slot.settled(self, at: Pixels, growth: Growth, place_for: fn(Pixels) -> Pixels) -> Pixels {
  Growth { own, parent } = growth
  usual = place_for(if @is_text { parent - own } else { growth.spare() })
  has_same_room = is_slight(parent - own) or (is_slight(own) and is_slight(parent))
  may_stay = is_slight(at - usual)
    or (is_slight(own) and is_slight(at - place_for(parent)))
    or (has_same_room and is_slight(at - place_for(0)))
  if may_stay { at } else { usual }
}

fn is_slight(change: Pixels) -> Bool { change.abs() < 0.5 }

// The anchor is only a guess. So if the parent's width has changed, a part that has kept its
// distance from where reading starts is right too.
fn Slot.left_for(self, actual: Frame, spare_width: Pixels, goal: Frame) -> Pixels {
  held = @anchored_left(spare_width, goal)
  if is_near(@arabic_parent.width, @source_parent.width) { return held }
  from_start = if @is_protected { @mirrored.x } else { @mirrored.x + spare_width }
  usual = @anchored_left(spare_width, @mirrored)
  if nearer(actual.x, usual, from_start) == usual { held } else { from_start }
}

fn Slot.anchored_left(self, spare_width: Pixels, goal: Frame) -> Pixels {
  match @anchor() {
    :left => @mirrored.x
    :center => @centered(@mirrored.x, spare_width, goal.x)
    :right => @mirrored.x + spare_width
  }
}

// Content flows down from the top, so keeping that distance is always right. A part that was in the
// middle, or nearer the bottom, may stay there instead.
fn Slot.top_for(self, actual: Frame, spare_height: Pixels, goal: Frame) -> Pixels {
  usual = @anchored_top(spare_height, @mirrored)
  is_held = nearer(actual.y, @mirrored.y, usual) == usual
  if is_held { @anchored_top(spare_height, goal) } else { @mirrored.y }
}

fn Slot.anchored_top(self, spare_height: Pixels, goal: Frame) -> Pixels {
  (above, below) = (@mirrored.y, @bottom_gap())
  if @is_in_middle() { return @centered(above, spare_height, goal.y) }
  if above > below { above + spare_height } else { above }
}

// Shares spare room between a part's two sides. A screen that's drawn in whole pixels is centered
// in whole pixels, so an odd one may go to either side.
fn Slot.centered(self, from: Pixels, spare: Pixels, goal: Pixels) -> Pixels {
  exact = from + spare.div(2, :down)
  if @has_fractions or spare.abs() % 2 != 1 { return exact }
  nearer(goal, exact - 0.5, exact + 0.5)
}

fn nearer(to: Pixels, usual: Pixels, other: Pixels) -> Pixels {
  if (to - other).abs() < (to - usual).abs() { other } else { usual }
}
