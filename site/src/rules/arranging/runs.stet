// Across a parent, siblings that follow each other closely are a run, which stays or flows whole.
import ./extents { neighbors }
import ./family { Cost, Family, Level, Reach, share }
import ../fit { Line, Track }
import ../pixels { Pixels, is_near, is_past }
import ../slot { Slot }

pub const widest_gap: Pixels = 32

// Two neighbors, in reading order. Like a run's members, they're indexes into the family's.
pub data Link { first: Size, second: Size }

pub type Runs {
  // Each run's members, in reading order.
  pub readonly members: List<List<Size>>,
  // Each member's run, and its turn in that.
  pub readonly seats: List<(Size, Size)>,
  // Each member's neighbors on the side where reading starts, in its run or not.
  pub readonly earlier: List<List<Size>>,
}

pub fn Runs.new(family: Family) -> Runs {
  along = family.members.map(it => it.before)
  earlier = neighbors(along, family.order, family.members.map(it => it.slot.extent(:down)))
  var leaders = List.filled_by(along.size, at => Size(at))
  for second, firsts in earlier {
    for first in firsts {
      gap = along[second].start - along[first].end
      if is_past(gap, widest_gap) or not family.may_flow { continue }
      (own, theirs) = (leader_of(edit leaders, second), leader_of(edit leaders, first))
      leaders[own] = theirs
    }
  }

  var members = List<List<Size>>(), runs_by_leader = Map<Size, Size>()
  var seats = List.filled(along.size, (Size(0), Size(0)))
  for at in family.order.by_start {
    leader = leader_of(edit leaders, at)
    run = runs_by_leader.get_or_insert(leader, members.size)
    if run == members.size { members.push([]) }
    seats[at] = (run, members[run].size)
    members[run].push(at)
  }

  Runs { members, seats, earlier }
}

fn leader_of(edit leaders: List<Size>, member: Size) -> Size {
  var at = member
  while leaders[at] != at {
    leaders[at] = leaders[leaders[at]]
    at = leaders[at]
  }

  at
}

// Each member's lead and reach, if the run flows from where it started.
pub fn Runs.flow(self, family: Family, run: Size, level: Level) -> List<(Line, Reach)> {
  var flowed = List<(Line, Reach)>()
  for at in @members[run] {
    var furthest: Reach? = none
    for first in @earlier[at] {
      (its_run, turn) = @seats[first]
      if its_run == run { furthest = family.further(furthest, flowed[turn].1) }
    }

    flowed.push(family.follow(at, furthest, family.growth_of(family.members[at], level)))
  }

  flowed
}

// The members of a run that have grown larger.
pub fn Runs.growers(self, family: Family, run: Size) -> List<Size> {
  @members[run].filter(at => family.members[at].is_larger())
}

// The one of those that's nearest to a member of the run.
pub fn Runs.grower_near(self, family: Family, at: Size) -> Size? {
  (run, turn) = @seats[at]
  @growers(family, run).min_by(it => (@seats[it].1 - turn).abs())
}

// A track for each member of a run.
pub data Way { tracks: List<Track>, level: Level, cost: Cost }

// The ways that a run could go, with those that change least first.
pub fn Runs.ways(self, family: Family, run: Size) -> List<Way> {
  members = @members[run].map(at => family.members[at])
  var levels: List<Level> = [:as_is], ways = List<Way>()
  if members.any(it => family.stretches(it)) { levels.push(:unstretched) }
  if members.any(it => it.is_larger()) { levels.push(:narrowed) }
  is_resized = not is_near(family.growth, 0)
  for level in levels {
    ways.push(@priced(family, run, level, members.map(it => family.stay(it, level))))
    if is_resized { ways.push(@from_start(family, run, level)) }
    may_move = members.size > 1 and members.any(it => family.growth_of(it, level).base != 0)
    if is_resized or may_move { ways.extend(@flowing_ways(family, run, level)) }
  }

  ways
}

// No part is wider than it was, or further along, so it can't clash with another run that's safe.
pub fn Runs.safe_way(self, family: Family, run: Size) -> Way {
  if not is_near(family.growth, 0) { return @from_start(family, run, :narrowed) }
  @priced(
    family,
    run,
    :narrowed,
    @members[run].map(at => family.stay(family.members[at], :narrowed)),
  )
}

fn Runs.from_start(self, family: Family, run: Size, level: Level) -> Way {
  tracks = @members[run].map(at => {
    member = family.members[at]
    Track {
      lead: Line { base: member.before.start },
      length: family.length_of(member, level),
      home: family.held_lead(member, level).at(0),
    }
  })

  @priced(family, run, level, tracks)
}

// The whole is held as one part would be: to its edge or middle, or in a parent of another width,
// to where reading starts.
pub fn Runs.flowing_ways(self, family: Family, run: Size, level: Level) -> List<Way> {
  (members, flowed) = (@members[run].map(at => family.members[at]), @flow(family, run, level))
  var reach = flowed[0].1
  for (_, its_reach) in flowed { reach = family.further(reach, its_reach) }

  hold = @hold(family, run)
  offset = share(hold, reach.now.moved(-reach.before))
  var held = List<Track>(), from_start = List<Track>()
  for turn, (lead, _) in flowed {
    length = family.length_of(members[turn], level)
    held.push(Track { lead: lead.plus(offset), length })
    from_start.push(Track { lead, length, home: lead.plus(offset).at(0) })
  }

  // If that's halfway between whole pixels, they all go the way of the one that's nearest.
  slips = List.filled_by(members.size, turn => family.lead_slip(members[turn], held[turn]))
  rounds_up = slips.filter_map(it => it).min_by(it => it.abs()) is some(slip) and slip > 0
  for edit track in held { track.rounds_up = rounds_up }

  var ways: List<Way> = [@priced(family, run, level, held)]
  if hold != 0 and not is_near(family.growth, 0) {
    ways.push(@priced(family, run, level, from_start))
  }

  ways
}

// How many halves of the room that a run gains come before it, if it's held as it was.
pub fn Runs.hold(self, family: Family, run: Size) -> Int {
  var slot = copy family.members[@members[run][0]].slot
  for at in @members[run] {
    slot.mirrored = slot.mirrored.joined(family.members[at].slot.mirrored)
  }

  slot.hold(:across)
}

// This leaves out clashes with other runs.
fn Runs.priced(self, family: Family, run: Size, level: Level, take tracks: List<Track>) -> Way {
  var cost = Cost {}
  for turn, at in @members[run] {
    (member, track) = (family.members[at], tracks[turn])
    cost = cost.plus(family.cost(member, track))
    if level == :narrowed and member.is_larger() { cost.narrowed += 1 }
    for first in @earlier[at] {
      (its_run, its_turn) = @seats[first]
      if its_run == run {
        cost = cost.plus(family.clash(first, tracks[its_turn], at, track).1)
      }
    }
  }

  Way { tracks, level, cost }
}
