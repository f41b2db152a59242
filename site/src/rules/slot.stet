// Translation changes sizes, and then a plain reflection no longer says where a part belongs. A
// slot holds the part to the edge, or the middle, that it was held to in the original.
import ./frame { Frame }
import ./pixels { Pixels }

pub type Anchor = left | center | right

pub data Slot {
  // The part's exact mirror image, in a parent of the original size.
  mirrored: Frame,
  source_parent: Frame,
  arabic_parent: Frame,
  is_text: Bool = false,
  is_protected: Bool = false,
}

pub fn Slot.right_gap(self) -> Pixels { @source_parent.width - @mirrored.right() }

fn Slot.bottom_gap(self) -> Pixels { @source_parent.height - @mirrored.bottom() }

pub fn Slot.is_in_middle(self) -> Bool { (@mirrored.y - @bottom_gap()).abs() <= 1 }

// Layouts don't record their alignment, so it's inferred from the gaps. A part is held to the side
// where reading ends only if it also begins well away from the other, which a long title doesn't.
pub fn Slot.anchor(self) -> Anchor {
  (left, right) = (@mirrored.x, @right_gap())
  if (left - right).abs() <= 1 { return :center }
  third = @source_parent.width.div(3, :down)
  is_right = if @is_protected { left > max(right, third) } else { right <= max(left, third) }
  if is_right { :right } else { :left }
}

// Where a part belongs, given the size that it has.
pub fn Slot.place(self, actual: Frame) -> Frame {
  Frame { ..actual, x: @left_for(actual), y: @top_for(actual) }
}

// The frame that a part should have. It may stretch with its parent, and text may be any size that
// isn't too wide for the parent.
pub fn Slot.expected(self, actual: Frame) -> Frame {
  text_fits = @is_text and actual.width <= @arabic_parent.width
  keeps_width = text_fits or actual.width == @stretched_width()
  keeps_height = @is_text or actual.height == @stretched_height()
  @place(Frame {
    ..actual,
    width: if keeps_width { actual.width } else { @mirrored.width },
    height: if keeps_height { actual.height } else { @mirrored.height },
  })
}

pub fn Slot.stretched_width(self) -> Pixels {
  @mirrored.width + @arabic_parent.width - @source_parent.width
}

pub fn Slot.stretched_height(self) -> Pixels {
  @mirrored.height + @arabic_parent.height - @source_parent.height
}

// The anchor is only a guess. So if the parent's width has changed, a part that has kept its
// distance from where reading starts is right too.
fn Slot.left_for(self, actual: Frame) -> Pixels {
  spare_width = @stretched_width() - actual.width
  held = match @anchor() {
    :left => @mirrored.x
    :center => @mirrored.x + half(spare_width)
    :right => @mirrored.x + spare_width
  }

  if @arabic_parent.width == @source_parent.width { return held }
  from_start = if @is_protected { @mirrored.x } else { @mirrored.x + spare_width }
  nearer(actual.x, held, from_start)
}

// Content flows down from the top, so keeping that distance is always right. A part that was in the
// middle, or nearer the bottom, may stay there instead.
fn Slot.top_for(self, actual: Frame) -> Pixels {
  (above, below) = (@mirrored.y, @bottom_gap())
  spare_height = @stretched_height() - actual.height
  held = if @is_in_middle() {
    above + half(spare_height)
  } else if above > below {
    above + spare_height
  } else {
    above
  }

  nearer(actual.y, above, held)
}

fn half(spare: Pixels) -> Pixels { (spare - spare % 2).div(2, :down) }

fn nearer(to: Pixels, usual: Pixels, other: Pixels) -> Pixels {
  if (to - other).abs() < (to - usual).abs() { other } else { usual }
}
