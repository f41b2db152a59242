// Text that's out of room keeps its width until it's fixed, and may never be. So the parts that
// have made room for it wait, and don't yet go back to the places that they'll then have.
import ../fit { Track }
import ../pixels { Pixels, is_past }
import ./extents { Extent, graze }
import ./family { Family }
import ./rows { LineUp }
import ./runs { Runs }

// Decides which members wait. A part has made room if it has flowed, or has moved clear.
pub fn hold_back(family: Family, runs: Runs, edit line: LineUp) {
  hold_those_that_flowed(family, runs, edit line)
  wide = Set.of(line.cramped.flat_map(it => runs.growers(family, it.run)))
  hold_those_that_moved_clear(family, wide, edit line.tracks)
}

// One that has flowed with its run isn't blamed, even if it could go back.
pub fn hold_those_that_flowed(family: Family, runs: Runs, edit line: LineUp) {
  for cramped in line.cramped {
    followed =
      cramped.full_ways.min_by(it => (it.cost.blamed, it.cost.moved)) else panic("any run can flow")
    for turn, at in runs.members[cramped.run] {
      (member, pushed) = (family.members[at], followed.tracks[turn])
      has_flowed = not member.is_larger()
        and family.cost(member, pushed).blamed < family.cost(member, line.tracks[at]).blamed
      if has_flowed and runs.grower_near(family, at) is some(grower) {
        (text, lead) = (family.members[grower].part, pushed.lead_at(family.growth))
        line.tracks[at] = waiting(family, pushed, lead, text, line.tracks[grower])
      }
    }
  }
}

// Text that's out of room, or a part that waits for some. `end` is its side that faces the
// parts that it pushes.
data Wall { at: Size, text: Size, end: Pixels }

// `wide` has the members that are out of room.
fn hold_those_that_moved_clear(family: Family, wide: Set<Size>, edit tracks: List<Track>) {
  if wide.is_empty() { return }

  // A run that's held to its end or its middle pushes both ways.
  for is_forward in [true, false] {
    var walls = List<Wall>()
    for at in if is_forward { family.order.by_start } else { family.order.by_start.reversed() } {
      member = family.members[at]
      actual = member.actual else continue
      lead = member.slot.lead_of(actual, :across)
      now = facing(Extent { start: lead, end: lead + actual.width }, is_forward)
      goal = facing(extent_on(family, tracks[at]), is_forward)
      if wall_to_clear(family, walls, at, now, goal, is_forward) is some((wall, start)) {
        place = facing(Extent { start, end: start + goal.length() }, is_forward)
        tracks[at] = waiting(family, tracks[at], place.start, wall.text, tracks[wall.at])
      }

      if wide.has(at) {
        walls.push(Wall { at, text: member.part, end: now.end })
      } else if tracks[at].waits_for is some(text) {
        walls.push(Wall { at, text, end: facing(extent_on(family, tracks[at]), is_forward).end })
      }
    }
  }
}

// Returns none unless a member is clear of a wall `now`, and wouldn't be at its `goal`. It then
// starts where it does now, or at its original's distance from that wall if it has gone further.
fn wall_to_clear(
  family: Family,
  walls: [Wall],
  at: Size,
  now: Extent,
  goal: Extent,
  is_forward: Bool,
) -> (Wall, Pixels)? {
  if not is_past(now.start, goal.start) { return none }
  member = family.members[at]
  (own, side) = (facing(member.before, is_forward), member.slot.extent(:down))
  cleared = walls.filter(wall => {
    other = family.members[wall.at]
    wall.end <= now.start + graze
      and other.slot.extent(:down).is_level_with(side)
      and facing(other.before, is_forward).is_before(own)
  })

  if not cleared.any(wall => is_past(wall.end, goal.start)) { return none }
  (wall, furthest) = try cleared
    .map(it => (it, it.end + own.start - facing(family.members[it.at].before, is_forward).end))
    .max_by(((_, start)) => start)
  (wall, min(now.start, furthest))
}

// Puts a track at `lead`. If its parent is resized, it moves just as the `guide` does.
fn waiting(family: Family, track: Track, lead: Pixels, text: Size, guide: Track) -> Track {
  shift = lead - guide.lead_at(family.growth)
  Track {
    lead: guide.lead.moved(shift),
    length: track.length,
    home: guide.home.map(it => it + shift),
    rounds_up: track.rounds_up,
    shortage: track.shortage,
    waits_for: text,
  }
}

fn extent_on(family: Family, track: Track) -> Extent {
  Extent { start: track.lead_at(family.growth), end: track.end_at(family.growth) }
}

// Turns an extent round, so that going backward is like going forward. Doing it again undoes that.
fn facing(extent: Extent, is_forward: Bool) -> Extent {
  if is_forward { extent } else { Extent { start: -extent.end, end: -extent.start } }
}
