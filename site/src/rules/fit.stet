// What the arrangement of a parent with growth inside it asks of one child. It's given for any size
// of that parent, so that the child can follow when the parent is resized.
import ./pixels { Pixels, is_near }

pub type Axis = across | down

// A length that takes so many halves of its parent's growth.
pub data Line { base: Pixels, halves: Int = 0 }

pub fn Line.at(self, parent_growth: Pixels) -> Pixels {
  if @halves == 0 or parent_growth == 0 { return @base }
  @base + (parent_growth * @halves).div(2, :down)
}

pub fn Line.plus(self, other: Line) -> Line {
  Line { base: @base + other.base, halves: @halves + other.halves }
}

pub fn Line.moved(self, by: Pixels) -> Line { Line { ..self, base: @base + by } }

// A part's place and size along one axis. `lead` is from the top, or from where reading starts.
pub data Track {
  lead: Line,
  length: Line,
  // It's where it would be without its siblings, so its slot has the last word on fractions.
  stays: Bool = false,
  // The lead in a parent that's back at its original width, if that holds the part another way.
  home: Pixels? = none,
  // Which way a lead goes if it's halfway between two whole pixels.
  rounds_up: Bool = false,
  // The text or container that it has to make room for, if it doesn't stay.
  pusher: Size? = none,
  shortage: Shortage? = none,
  // The sibling that's out of room, if it has made room for that and is kept there meanwhile.
  waits_for: Size? = none,
  stopgap: Stopgap? = none,
}

// What a part may keep while its parent has one wrong size, since it would be right at another.
pub data Stopgap { parent_growth: Pixels, lead: Pixels, length: Pixels }

// Why a part can't keep its size. A run is blocked by a sibling, or by its parent's side.
pub type Shortage = blocked(obstacle: Size, depth: Pixels) | hanging(depth: Pixels)

// A part with no tracks is judged without its siblings.
pub data Fit { across: Track? = none, down: Track? = none }

pub fn Fit.along(self, axis: Axis) -> Track? {
  if axis == :across { @across } else { @down }
}

pub fn Fit.shortage(self) -> Shortage? {
  if @across?.shortage is some(it) { it } else { @down?.shortage }
}

pub fn Fit.with_track(self, axis: Axis, track: Track) -> Fit {
  if axis == :across { Fit { ..self, across: track } } else { Fit { ..self, down: track } }
}

pub fn Track.lead_at(self, parent_growth: Pixels) -> Pixels {
  if @stopgap is some(it) and it.parent_growth == parent_growth { return it.lead }
  if @home is some(home) and is_near(parent_growth, 0) { home } else { @lead.at(parent_growth) }
}

pub fn Track.length_at(self, parent_growth: Pixels) -> Pixels {
  if @stopgap is some(it) and it.parent_growth == parent_growth { return it.length }
  @length.at(parent_growth)
}

pub fn Track.end_at(self, parent_growth: Pixels) -> Pixels {
  @lead_at(parent_growth) + @length_at(parent_growth)
}

// The lead for a part that has `lead` now. One that's under half a pixel out keeps it. On a screen
// of whole pixels, so does one that's at either of the two nearest.
pub fn Track.settled(self, lead: Pixels, parent_growth: Pixels, has_fractions: Bool) -> Pixels {
  exact = @lead_at(parent_growth)
  if has_fractions or exact % 1 == 0 {
    return if (lead - exact).abs() < 0.5 { lead } else { exact }
  }

  if (lead - exact).abs() == 0.5 { return lead }
  if @rounds_up { exact + 0.5 } else { exact - 0.5 }
}
