// The children of one parent along one axis: the tracks that each may take, and what those cost.
import ./extents { Extent, Order }
import ./fit { Axis, Line, Track }
import ./frame { Frame }
import ./pixels { Pixels, is_ignored, is_near }
import ./slot { Growth, Slot }

// `own` is the growth that a part has by right. One that has stretched has its parent's instead.
pub data Sizing { own: Pixels = 0, is_stretched: Bool = false }

// A child that the original has. A missing one keeps its room, since a fix will add it.
pub data Member { part: Size, slot: Slot, actual: Frame?, before: Extent, sizing: Sizing }

// What the members of a family may have to give up, if they're to fit.
pub type Level = as_is | unstretched

pub data Family {
  axis: Axis,
  members: List<Member>,
  order: Order,
  // The parent's original length, its growth now, and its growth once it's been put right.
  room: Pixels,
  growth: Pixels,
  right_growth: Pixels = 0,
  tolerance: Size,
}

// Arrangements are compared by these, in this order. One that clashes isn't allowed, so it's only
// taken if all of them do.
pub data Cost { clashes: Int = 0, blamed: Int = 0, moved: Pixels = 0, flowed: Int = 0 }

pub Cost is Ordered

pub fn Cost.plus(self, other: Cost, times: Int = 1) -> Cost {
  Cost {
    clashes: @clashes + other.clashes * times,
    blamed: @blamed + other.blamed * times,
    moved: @moved + other.moved * times,
    flowed: @flowed + other.flowed * times,
  }
}

// How much longer than its original a member is to be.
pub fn Family.growth_of(self, member: Member, level: Level) -> Line {
  if level == :as_is and member.sizing.is_stretched { return Line { base: 0, halves: 2 } }
  Line { base: member.sizing.own }
}

// A length that's all but right is left as it is.
pub fn Family.length_of(self, member: Member, level: Level) -> Line {
  length = @growth_of(member, level).moved(member.before.length())
  slip = (member.actual?.length(@axis) else return length) - length.at(@growth)
  if is_near(slip, 0) { length.moved(slip) } else { length }
}

// Where a member goes if it takes no notice of its siblings.
pub fn Family.stay(self, member: Member, level: Level) -> Track {
  (slot, length) = (member.slot, @length_of(member, level))
  sized = (member.actual else slot.mirrored).with_length(@axis, length.at(@growth))
  lead = slot.lead_of(slot.place(sized), @axis)
  from_start = Line { base: member.before.start }
  held = from_start.plus(share(slot.hold(@axis), @growth_of(member, level)))
  is_held = not is_near(held.at(@growth), from_start.base)
    and (lead - held.at(@growth)).abs() < (lead - from_start.base).abs()
  Track { lead: if is_held { held } else { from_start }, length, stays: true }
}

// So many halves of the room that a part gains, if it has that growth.
pub fn share(halves: Int, growth: Line) -> Line {
  Line { base: (-growth.base * halves).div(2, :down), halves: (2 - growth.halves) * halves / 2 }
}

pub fn Family.cost(self, member: Member, track: Track) -> Cost {
  flowed = if track.stays { 0 } else { 1 }
  actual = member.actual else return Cost { flowed }
  slot = Slot { ..member.slot, fit: member.slot.fit.with_track(@axis, track) }
  Frame { x, y, width, height } = actual.minus(slot.expected(actual))

  // Across is chosen first. A part that's wrong there costs no more for being wrong down too.
  slip = max(max(x.abs(), width.abs()), if @axis == :down { max(y.abs(), height.abs()) } else { 0 })
  Cost {
    blamed: if is_ignored(slip, @tolerance) { 0 } else { 1 },
    moved: (slot.lead_of(actual, @axis) - track.lead_at(@growth)).abs()
      + (actual.length(@axis) - track.length.at(@growth)).abs(),
    flowed,
  }
}

// A parent of the wrong size is the one at fault for whatever wouldn't happen at this growth.
pub fn Family.fair_growth(self) -> Pixels {
  if is_near(@growth, @right_growth) { @growth } else { max(@right_growth, 0) }
}

// How far one member reaches past the start of a later one, if that counts.
pub fn Family.clash(self, first: Size, its_track: Track, second: Size, track: Track) -> Pixels? {
  fair = @fair_growth()
  depth = min(
    its_track.end_at(@growth) - track.lead_at(@growth),
    its_track.end_at(fair) - track.lead_at(fair),
  )
  grazed = @members[first].before.end - @members[second].before.start
  if depth <= max(grazed, 0) or is_ignored(depth, @tolerance) { none } else { depth }
}

// The furthest that any of some members reaches: in the original, and once they've flowed.
pub data Reach { before: Pixels, now: Line, member: Size }

pub fn Family.further(self, reach: Reach?, other: Reach) -> Reach {
  first = reach else return other
  is_beyond = (other.now.at(@growth), first.now.halves) > (first.now.at(@growth), other.now.halves)
  Reach { ..(if is_beyond { other } else { first }), before: max(first.before, other.before) }
}

// Where a member starts and how far it reaches, if it keeps its distance from those before it.
pub fn Family.follow(self, at: Size, earlier: Reach?, growth: Line) -> (Line, Reach) {
  before = @members[at].before
  lead = earlier.map(it => it.now.moved(before.start - it.before)) else Line { base: before.start }
  (lead, Reach { before: before.end, now: lead.plus(growth).moved(before.length()), member: at })
}
