// README.md's rules for sizes and places, for claims to judge slot.stet by. They're worked out from
// the four frames alone, and in another way, so that no slip can be in both.
import ./frame { Frame }

// Lengths here are in the units that Pixels are counted in.
const pixel = 10_000
const half_pixel = 5_000
const hundredth = 100

// A part along one axis of its parent, measured from the top or from where reading starts.
pub spec data Span {
  is_across: Bool,
  // The gaps before and after it in the original, and the parent's length there.
  lead: Int,
  trail: Int,
  room: Int,
  // What the Arabic edition has added to the gap before it, to its length and to its parent's.
  shift: Int,
  growth: Int,
  parent_growth: Int,
  is_text: Bool,
}

// A part and its parent, in the original and then in the Arabic edition.
pub spec data Placement {
  before: Frame,
  around_before: Frame,
  after: Frame,
  around_after: Frame,
  is_text: Bool,
  is_protected: Bool,
}

pub spec fn Placement.across(self) -> Span {
  right_gap = @around_after.width.units - @after.x.units - @after.width.units
  Span {
    is_across: true,
    lead: @before.x.units,
    trail: @around_before.width.units - @before.x.units - @before.width.units,
    room: @around_before.width.units,
    shift: (if @is_protected { @after.x.units } else { right_gap }) - @before.x.units,
    growth: @after.width.units - @before.width.units,
    parent_growth: @around_after.width.units - @around_before.width.units,
    is_text: @is_text,
  }
}

pub spec fn Placement.down(self) -> Span {
  Span {
    is_across: false,
    lead: @before.y.units,
    trail: @around_before.height.units - @before.y.units - @before.height.units,
    room: @around_before.height.units,
    shift: @after.y.units - @before.y.units,
    growth: @after.height.units - @before.height.units,
    parent_growth: @around_after.height.units - @around_before.height.units,
    is_text: @is_text,
  }
}

pub spec fn Placement.is_centered_now(self) -> Bool {
  is_at_most(@after.x.units * 2 + @after.width.units - @around_after.width.units, pixel)
}

// It has kept its length, stretched just as its parent did, or is text that fits.
spec fn Span.has_allowed_length(self) -> Bool {
  @growth == 0 or @spare() == 0 or (@is_text and (not @is_across or @fits(0)))
}

spec fn Span.spare(self) -> Int { @parent_growth - @growth }

// Whether the gaps that it grows into can take its growth, if it may stick out `most` further than
// it did. A parent that has shrunk takes nothing from them.
spec fn Span.fits(self, most: Int) -> Bool {
  needed = @growth - max(@parent_growth, 0)
  if @is_centered() { return needed <= (max(min(@lead, @trail), 0) + most) * 2 }
  needed <= max(if @is_held_to_end() { @lead } else { @trail }, 0) + most
}

// Where it stands now, it's over a pixel further out of one side of its parent than it was.
pub spec fn Span.sticks_out(self) -> Bool {
  min(@lead, 0) - (@lead + @shift) >= pixel + hundredth
    or min(@trail, 0) - (@trail + @spare() - @shift) >= pixel + hundredth
}

pub spec fn Span.is_whole(self) -> Bool {
  @lead % pixel == 0 and @trail % pixel == 0 and @shift % pixel == 0
}

pub spec fn Span.is_centered(self) -> Bool { is_at_most(@lead - @trail, pixel) }

spec fn Span.is_held_to_end(self) -> Bool {
  not @is_centered() and @lead > @trail and (not @is_across or @lead > @room / 3)
}

// Whether it's within `most` of its true place. It may also keep its distance from the top, and
// from where reading starts if its parent's width has changed by `resize` or more.
spec fn Span.is_in_place(self, most: Int, resize: Int) -> Bool {
  may_keep_lead = not @is_across or not is_at_most(@parent_growth, resize - 1)
  if may_keep_lead and is_at_most(@shift, most) { return true }
  if @is_centered() { return is_at_most(@shift * 2 - @spare(), most * 2) }
  is_at_most(if @is_held_to_end() { @shift - @spare() } else { @shift }, most)
}

pub spec fn Span.is_right(self) -> Bool {
  @has_allowed_length() and @is_in_place(half_pixel, half_pixel + hundredth)
}

// It has neither kept its length nor stretched with its parent, and isn't text that fits.
pub spec fn Span.has_wrong_length(self, tolerance: Int) -> Bool {
  may_be_any_length = @is_text and (not @is_across or @fits(ignored(tolerance)))
  not may_be_any_length and is_reportable(@growth, tolerance) and is_reportable(@spare(), 0)
}

// It's too far from every place that it may have.
pub spec fn Span.is_misplaced(self, tolerance: Int, has_fractions: Bool) -> Bool {
  // A screen of whole pixels measures a centered part from the nearer one.
  rounding = if @is_centered() and not has_fractions { half_pixel } else { 0 }

  // A length that's only nearly allowed leaves some doubt about which edge to measure.
  is_exact = @has_allowed_length() and @growth % pixel == 0 and @parent_growth % pixel == 0
  doubt = if is_exact { 0 } else { (tolerance + 1) * pixel }
  not @is_in_place(ignored(tolerance) + rounding + doubt, half_pixel + 1)
}

pub spec fn Span.is_plainly_misplaced(self, tolerance: Int, has_fractions: Bool) -> Bool {
  @has_allowed_length() and @is_misplaced(tolerance, has_fractions)
}

pub spec fn is_reportable(slip: Int, tolerance: Int) -> Bool {
  not is_at_most(slip, ignored(tolerance))
}

// The largest slip that needn't be reported.
spec fn ignored(tolerance: Int) -> Int { max(tolerance * pixel, half_pixel) + hundredth - 1 }

spec fn is_at_most(length: Int, most: Int) -> Bool { -most <= length <= most }
