// The children of one parent along one axis: the tracks that each may take, and what those cost.
import ./extents { Extent, Order, graze }
import ../fit { Axis, Line, Track }
import ../frame { Frame }
import ../pixels { Pixels, is_ignored, is_near, is_past }
import ../slot { Growth, Slot }

// `own` is the growth that a part has by right. One that has stretched has its parent's instead.
pub data Sizing {
  own: Pixels = 0,
  is_stretched: Bool = false,
  // How far its contents hang out below, if it has to hug for that.
  hang: Pixels? = none,
  // Whether they hang out of the size that it has now.
  is_too_short: Bool = false,
}

// A child that the original has. A missing one keeps its room, since a fix will add it.
pub data Member {
  part: Size,
  slot: Slot,
  actual: Frame?,
  before: Extent,
  sizing: Sizing,
  is_background: Bool = false,
}

pub fn Member.is_larger(self) -> Bool { is_past(@sizing.own, 0) }

pub fn Member.slot_on(self, axis: Axis, track: Track) -> Slot {
  Slot { ..@slot, fit: @slot.fit.with_track(axis, track) }
}

// What the members of a family may have to give up, if they're to fit.
pub type Level = as_is | unstretched | narrowed

pub data Family {
  axis: Axis,
  members: List<Member>,
  order: Order,
  // Where those that aren't backgrounds were.
  contents: Extent?,
  // The parent's original length, its growth now, and its growth once it's been put right.
  room: Pixels,
  growth: Pixels,
  right_growth: Pixels = 0,
  // The growth that the parent would have if it hugged, if it may.
  hug: Pixels? = none,
  // It's false if the members only need uncovering. Each is then a run by itself, and can't push.
  may_flow: Bool,
  tolerance: Size,
}

// Arrangements are compared by these, in this order. One with a clash or an overhang isn't
// allowed, and is only taken if none is. A run is only narrowed if it has to be.
pub data Cost {
  clashes: Int = 0,
  overhangs: Int = 0,
  // Neighbors that are only left over a pixel deep in each other by slips that don't count.
  pileups: Int = 0,
  narrowed: Int = 0,
  blamed: Int = 0,
  moved: Pixels = 0,
  flowed: Int = 0,
}

pub Cost is Ordered

pub fn Cost.plus(self, other: Cost, times: Int = 1) -> Cost {
  Cost {
    clashes: @clashes + other.clashes * times,
    overhangs: @overhangs + other.overhangs * times,
    pileups: @pileups + other.pileups * times,
    narrowed: @narrowed + other.narrowed * times,
    blamed: @blamed + other.blamed * times,
    moved: @moved + other.moved * times,
    flowed: @flowed + other.flowed * times,
  }
}

// How much longer than its original a member is to be.
pub fn Family.growth_of(self, member: Member, level: Level) -> Line {
  own = member.sizing.own
  if level == :narrowed and member.is_larger() { return Line { base: 0 } }
  if @stretches(member) and (level == :as_is or @is_backdrop(member)) {
    return Line { base: 0, halves: 2 }
  }

  // Text that's as much wider as a parent of the wrong width has only stretched, and goes back.
  goes_back = member.slot.is_text
    and @axis == :across
    and is_near(@right_growth, 0)
    and not is_near(@growth, 0)
    and Growth { own, parent: @growth }.is_stretch()
  if goes_back { Line { base: own - @growth, halves: 2 } } else { Line { base: own } }
}

pub fn Family.stretches(self, member: Member) -> Bool {
  Sizing { own, is_stretched, hang, .. } = member.sizing
  actual = member.actual else return false
  if is_stretched or hang is not none or member.slot.is_text { return is_stretched }
  change = actual.length(@axis) - member.before.length()
  if is_near(@growth, 0) {
    return @is_backdrop(member) and own == 0 and is_near(change, 0)
  }

  // A wrong size goes to the nearest allowed one, but not one that the parent's fix would undo.
  @may_flow
    and not is_near(@right_growth, 0)
    and not is_near(change, own)
    and (change - @growth).abs() < (change - own).abs()
    and member.before.length() + @growth >= 0
}

// A background that runs the parent's whole length, and so has nothing to push.
fn Family.is_backdrop(self, member: Member) -> Bool {
  member.is_background and is_near(member.before.start, 0) and is_near(member.before.end, @room)
}

// A length that's all but right is left as it is.
pub fn Family.length_of(self, member: Member, level: Level) -> Line {
  length = @growth_of(member, level).moved(member.before.length())
  slip = (member.actual?.length(@axis) else return length) - length.at(@growth)
  if is_near(slip, 0) { length.moved(slip) } else { length }
}

// Where a member goes if it takes no notice of its siblings.
pub fn Family.stay(self, member: Member, level: Level) -> Track {
  (slot, length) = (member.slot, @length_of(member, level))
  sized = (member.actual else slot.mirrored).with_length(@axis, length.at(@growth))
  lead = slot.lead_of(slot.place(sized), @axis)
  (start, held) = (member.before.start, @held_lead(member, level))
  is_held = if @axis == :across and is_near(@growth, 0) {
    true
  } else if is_near(held.at(@growth), start) {
    @axis == :across
  } else {
    (lead - held.at(@growth)).abs() < (lead - start).abs()
  }

  if is_held { return Track { lead: held, length, stays: true } }
  home = if @axis == :across { some(held.at(0)) } else { none }
  Track { lead: Line { base: start }, length, stays: true, home }
}

// A member's lead, if it keeps to the edge or the middle that it was held to.
pub fn Family.held_lead(self, member: Member, level: Level) -> Line {
  share(member.slot.hold(@axis), @growth_of(member, level)).moved(member.before.start)
}

// So many halves of the room that a part gains, if it has that growth.
pub fn share(halves: Int, growth: Line) -> Line {
  Line { base: (-growth.base * halves).div(2, :down), halves: (2 - growth.halves) * halves / 2 }
}

// How far past its track a member starts, unless it's missing.
pub fn Family.lead_slip(self, member: Member, track: Track) -> Pixels? {
  member.slot.lead_of(try member.actual, @axis) - track.lead_at(@growth)
}

pub fn Family.cost(self, member: Member, track: Track) -> Cost {
  flowed = if track.stays { 0 } else { 1 }
  is_out = if @axis == :across {
    @overhang(member, track) is not none
  } else {
    @is_left_out(member, track)
  }

  overhangs = if is_out { 1 } else { 0 }
  actual = member.actual else return Cost { overhangs, flowed }
  slot = member.slot_on(@axis, track)
  Frame { x, y, width, height } = actual.minus(slot.expected(actual))

  // Across is chosen first. A part that's wrong there costs no more for being wrong down too.
  slip = max(max(x.abs(), width.abs()), if @axis == :down { max(y.abs(), height.abs()) } else { 0 })
  Cost {
    overhangs,
    blamed: if is_ignored(slip, @tolerance) { 0 } else { 1 },
    moved: (slot.lead_of(actual, @axis) - track.lead_at(@growth)).abs()
      + (actual.length(@axis) - track.length.at(@growth)).abs(),
    flowed,
  }
}

// A parent of the wrong size is the one at fault for whatever wouldn't happen at this growth.
pub fn Family.fair_growth(self) -> Pixels {
  if is_near(@growth, @right_growth) { @growth } else { max(@right_growth, 0) }
}

// How far one member reaches past the start of a later one, and what that costs, if it counts.
pub fn Family.clash(
  self,
  first: Size,
  its_track: Track,
  second: Size,
  track: Track,
) -> (Pixels, Cost) {
  fair = @fair_growth()
  depth = min(
    its_track.end_at(@growth) - track.lead_at(@growth),
    its_track.end_at(fair) - track.lead_at(fair),
  )
  grazed = @members[first].before.end - @members[second].before.start
  if depth > max(grazed, 0) and not is_ignored(depth, @tolerance) {
    return (depth, Cost { clashes: 1 })
  }

  may_pile_up = @tolerance == 0
    and fair == @growth
    and (depth > 0 or (depth > -graze and (its_track.stays or track.stays)))
  if not may_pile_up { return (depth, Cost {}) }
  left = @left_at(@members[first], its_track).end - @left_at(@members[second], track).start
  (left, Cost { pileups: if left > graze { 1 } else { 0 } })
}

// Where a member that takes a track is left, if no slip is ignored.
fn Family.left_at(self, member: Member, track: Track) -> Extent {
  slot = member.slot_on(@axis, track)
  actual = member.actual else slot.mirrored
  right = slot.expected(actual)
  is_kept = is_near(actual.length(@axis), right.length(@axis))
    and if @axis == :across { is_near(actual.x, right.x) } else { is_near(actual.y, right.y) }
  frame = if is_kept { actual } else { right }
  start = slot.lead_of(frame, @axis)
  Extent { start, end: start + frame.length(@axis) }
}

// How much further than its original a member sticks out of either end, if that counts.
pub fn Family.overhang(self, member: Member, track: Track) -> Pixels? {
  fair = @fair_growth()
  at_start = min(member.before.start, 0) - max(track.lead_at(@growth), track.lead_at(fair))
  at_end =
    min(track.end_at(@growth) - @growth, track.end_at(fair) - fair) - max(member.before.end, @room)
  depth = max(at_start, at_end)
  if depth <= 0 or is_ignored(depth, @tolerance) { none } else { depth }
}

// How far down the contents may reach, in a parent of the original height.
pub fn Family.floor(self) -> Pixels { max(@contents?.end else @room, @room) }

// Whether a member is left further out below a parent that's as tall as hugging would make it.
pub fn Family.is_left_out(self, member: Member, track: Track) -> Bool {
  hug = @hug else return false
  if member.is_background or not is_near(@growth, @right_growth) or is_past(hug, @growth) {
    return false
  }

  depth = track.end_at(@growth) - @growth - @floor()
  depth > 0 and not is_ignored(depth, @tolerance)
}

// The furthest that any of some members reaches: in the original, and once they've flowed. `member`
// is the one that then does, and `pusher` is the part that it has made room for.
pub data Reach { before: Pixels, now: Line, member: Size, pusher: Size? }

pub fn Family.further(self, reach: Reach?, other: Reach) -> Reach {
  first = reach else return other
  is_beyond = (other.now.at(@growth), first.now.halves) > (first.now.at(@growth), other.now.halves)
  Reach { ..(if is_beyond { other } else { first }), before: max(first.before, other.before) }
}

// Where a member starts and how far it reaches, if it keeps its distance from those before it.
pub fn Family.follow(self, at: Size, earlier: Reach?, growth: Line) -> (Line, Reach) {
  before = @members[at].before
  lead = earlier.map(it => it.now.moved(before.start - it.before)) else Line { base: before.start }
  now = lead.plus(growth).moved(before.length())
  pusher = if earlier is some(it) { @pusher_of(it, before.start) } else { none }
  (lead, Reach { before: before.end, now, member: at, pusher })
}

// What a part that began at `start` makes room for. It's the nearest that has outgrown the gap
// after it, or else the first that has grown at all.
fn Family.pusher_of(self, earlier: Reach, start: Pixels) -> Size? {
  member = @members[earlier.member]
  needs_room = earlier.pusher is none or is_past(member.before.end + member.sizing.own, start)
  if member.is_larger() and needs_room { member.part } else { earlier.pusher }
}
