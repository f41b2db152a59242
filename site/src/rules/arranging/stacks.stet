// Down a parent, any number of siblings may flow, counted from the top, while the rest stay.
import ./extents { Extent, graze, neighbors }
import ./family { Cost, Family, Level, Member, Reach }
import ../fit { Track }
import ../pixels { Pixels, is_near }

// The cheapest track for each member. Their slots already say where they go across.
pub fn stack(family: Family) -> List<Track> {
  above = neighbors_above(family)
  (cost, tracks) = best_split(family, :as_is, above)
  if not family.members.any(it => family.stretches(it)) { return tracks }
  (other_cost, other_tracks) = best_split(family, :unstretched, above)
  if other_cost < cost { other_tracks } else { tracks }
}

// Every member keeps its distance below the lowest of those that ended above it.
pub fn flow(family: Family, level: Level) -> List<Track> {
  var tracks: List<Track?> = List.filled(family.members.size, none)
  var reaches = Map<Size, Reach>(), lowest: Reach? = none, counted: Size = 0
  for at in family.order.by_start {
    while counted < family.order.count_before[at] {
      reach = reaches.get(family.order.by_end[counted]) else panic("it's above, so it came first")
      lowest = family.further(lowest, reach)
      counted += 1
    }

    member = family.members[at]
    (lead, reach) = family.follow(at, lowest, family.growth_of(member, level))
    reaches[at] = reach
    tracks[at] = Track { lead, length: family.length_of(member, level), pusher: reach.pusher }
  }

  tracks.filter_map(it => it)
}

fn best_split(family: Family, level: Level, above: [List<Size>]) -> (Cost, List<Track>) {
  (members, from_top) = (family.members, family.order.by_start)
  (staying, flowing) = (members.map(it => family.stay(it, level)), flow(family, level))

  // What it costs if all stay, and what's added to that when each comes to flow.
  var total = Cost {}, steps = List.filled(members.size, Cost {})
  for at, member in members {
    cost = family.cost(member, staying[at])
    total = total.plus(cost)
    steps[at] = steps[at].plus(family.cost(member, flowing[at])).plus(cost, times: -1)
    for upper in above[at] {
      (_, if_both_stay) = family.clash(upper, staying[upper], at, staying[at])
      (_, if_upper_flows) = family.clash(upper, flowing[upper], at, staying[at])
      total = total.plus(if_both_stay)
      steps[upper] = steps[upper].plus(if_upper_flows).plus(if_both_stay, times: -1)
      steps[at] = steps[at].plus(if_upper_flows, times: -1)
    }
  }

  // With no growth, flowing is only keeping to the top, and mustn't be a push from what has
  // stretched.
  if not family.may_flow and level == :as_is and members.any(it => it.sizing.is_stretched) {
    return (total, staying)
  }

  var best = total, count: Size = 0
  for turn, at in from_top {
    total = total.plus(steps[at])

    // Those that are level go together, so that the order of their lines has no say.
    is_level = from_top.get(turn + 1) is some(next)
      and is_near(members[next].before.start, members[at].before.start)
    if not is_level and total < best { (best, count) = (total, turn + 1) }
  }

  var tracks = staying
  for at in from_top[..count] {
    // Text that would grow upward if it stayed has to make room for itself.
    (member, track) = (members[at], flowing[at])
    pusher = if track.pusher is none and member.is_larger() {
      some(member.part)
    } else {
      track.pusher
    }

    is_pushed = track.lead_at(family.growth) > tracks[at].lead_at(family.growth)
    tracks[at] = Track { ..track, pusher: if is_pushed { pusher } else { none } }
  }

  (best, tracks)
}

// For each member, the nearest of those that ended above it and that will share some of its width.
fn neighbors_above(family: Family) -> List<List<Size>> {
  trim = (max(Pixels(family.tolerance), 0.5) - graze).div(2, :down)
  sides = family.members.map(member => {
    frame = member.slot.expected(member.actual else member.slot.mirrored)
    Extent { start: frame.x + trim, end: frame.right() - trim }
  })

  neighbors(family.members.map(it => it.before), family.order, sides)
}
