// Chooses a way for each run of a parent, so that none of them is in another's way.
import ../fit { Shortage, Track }
import ../pixels { Pixels, is_near }
import ./family { Cost, Family }
import ./runs { Link, Runs, Way }

// The neighbors that two runs have between them.
data Border { one: Size, other: Size, links: List<Link> }

type Row {
  parent: Size,
  family: Family,
  runs: Runs,
  borders: List<Border>,
  borders_of: List<List<Size>>,
  chosen: List<Way>,
}

// A run that's out of room. `full_ways` are how it would flow if none of its parts were narrowed.
pub data CrampedRun { run: Size, full_ways: List<Way> }

// `tracks` has where each member goes once the runs that are `cramped` have been narrowed.
pub data LineUp { tracks: List<Track>, cramped: List<CrampedRun> }

// Finds the cheapest track for each member, with why it has to move or to be narrowed.
pub fn line_up(parent: Size, take family: Family, take runs: Runs) -> LineUp {
  ways = List.filled_by(runs.members.size, run => runs.ways(family, run))
  borders = borders_between(runs)
  var borders_of = List.filled(ways.size, List<Size>())
  for at, border in borders {
    borders_of[border.one].push(at)
    borders_of[border.other].push(at)
  }

  chosen = ways.map(its_ways => its_ways.min_by(it => it.cost) else panic("any run can stay"))
  var row = Row { parent, family, runs, borders, borders_of, chosen }
  row.settle_disputes(ways)
  row.retreat()
  row.explained()
}

fn borders_between(runs: Runs) -> List<Border> {
  var links = Map<(Size, Size), List<Link>>()
  for second, firsts in runs.earlier {
    for first in firsts {
      (one, other) = (runs.seats[first].0, runs.seats[second].0)
      if one == other { continue }
      links.get_or_insert((min(one, other), max(one, other)), []).push(Link { first, second })
    }
  }

  links.map((runs_at, between) => Border { one: runs_at.0, other: runs_at.1, links: between })
}

// What the clashes along a border cost, if `run` takes `way` and the other takes `other_way`.
fn Row.clashes(self, border: Border, run: Size, way: Way, other_way: Way) -> Cost {
  var cost = Cost {}
  for link in border.links {
    ((first_run, first_turn), (_, second_turn)) =
      (@runs.seats[link.first], @runs.seats[link.second])
    (first, second) = if first_run == run {
      (way.tracks[first_turn], other_way.tracks[second_turn])
    } else {
      (other_way.tracks[first_turn], way.tracks[second_turn])
    }

    cost = cost.plus(@family.clash(link.first, first, link.second, second).1)
  }

  cost
}

fn Row.dispute(self, border: Border) -> Cost {
  @clashes(border, border.one, @chosen[border.one], @chosen[border.other])
}

// What a way costs among the other runs as they stand, but for those across one border.
fn Row.cost_among(self, run: Size, way: Way, except: Size) -> Cost {
  var cost = way.cost
  for at in @borders_of[run] {
    border = @borders[at]
    other = if border.one == run { border.other } else { border.one }
    if at != except { cost = cost.plus(@clashes(border, run, way, @chosen[other])) }
  }

  cost
}

// Two runs that have ever clashed take the best two ways, until no such change lowers the cost.
fn Row.settle_disputes(edit self, ways: [List<Way>]) {
  var was_disputed = List.filled(@borders.size, false), has_changed = true
  while has_changed {
    has_changed = false
    for at in 0..@borders.size {
      if @dispute(@borders[at]) != Cost {} { was_disputed[at] = true }
      if was_disputed[at] and @improve(at, ways) { has_changed = true }
    }
  }
}

fn Row.improve(edit self, at: Size, ways: [List<Way>]) -> Bool {
  border = @borders[at]
  Border { one, other, .. } = border
  var least = @cost_among(one, @chosen[one], at).plus(@cost_among(other, @chosen[other], at))
  least = least.plus(@dispute(border))
  other_costs = ways[other].map(way => @cost_among(other, way, at))
  var best: (Size, Size)? = none
  for choice, way in ways[one] {
    own_cost = @cost_among(one, way, at)
    for other_choice, other_way in ways[other] {
      cost = own_cost.plus(other_costs[other_choice]).plus(@clashes(border, one, way, other_way))
      if cost < least { (least, best) = (cost, some((choice, other_choice))) }
    }
  }

  (choice, other_choice) = best else return false
  @chosen[one] = ways[one][choice]
  @chosen[other] = ways[other][other_choice]
  true
}

// If three runs or more would have to change at once, those that still clash take their safe ways.
// In a parent of the original width, so do any that stick out.
fn Row.retreat(edit self) {
  var is_safe = List.filled(@chosen.size, false), has_changed = true
  while has_changed {
    has_changed = false
    for run in 0..@chosen.size {
      is_disallowed = @chosen[run].cost.clashes > 0
        or (@chosen[run].cost.overhangs > 0 and is_near(@family.growth, 0))
        or @borders_of[run].any(at => @dispute(@borders[at]).clashes > 0)
      if is_safe[run] or not is_disallowed { continue }
      @chosen[run] = @runs.safe_way(@family, run)
      (is_safe[run], has_changed) = (true, true)
    }
  }
}

fn Row.explained(self) -> LineUp {
  by_run = List.filled_by(@chosen.size, run => @with_pushers(run))
  var tracks = @runs.seats.map(((run, turn)) => by_run[run][turn]), cramped = List<CrampedRun>()
  for run, way in @chosen {
    if way.level != :narrowed { continue }
    full_ways = @runs.flowing_ways(@family, run, :unstretched)
    shortage = @shortage_of(run, full_ways)
    for at in @runs.growers(@family, run) { tracks[at].shortage = shortage }
    cramped.push(CrampedRun { run, full_ways })
  }

  LineUp { tracks, cramped }
}

fn Row.with_pushers(self, run: Size) -> List<Track> {
  var Way { tracks, level, .. } = copy @chosen[run]
  if tracks[0].stays { return tracks }
  members = @runs.members[run].map(at => @family.members[at])
  staying = members.map(it => @family.stay(it, level))
  flowed = @runs.flow(@family, run, level)
  outsider = @obstacles(run, staying).filter_map(((at, _)) => @pusher_near(try at)).first()

  // A part is pushed on by what's before it. It's pushed back by itself, or by what's after it.
  var later: Size? = none
  for turn, member in reverse members {
    if member.is_larger() { later = member.part }
    is_pushed_on = tracks[turn].lead_at(@family.growth) > staying[turn].lead_at(@family.growth)
    earlier = if is_pushed_on { flowed[turn].1.pusher } else { none }
    pushers: List<Size?> = if level == :narrowed { [outsider] } else { [earlier, later, outsider] }
    tracks[turn].pusher = pushers.filter_map(it => it).first()
  }

  tracks
}

// The part that pushes a member, unless its run is narrowed.
fn Row.pusher_near(self, at: Size) -> Size? {
  if @chosen[@runs.seats[at].0].level == :narrowed { return none }
  @family.members[try @runs.grower_near(@family, at)].part
}

// What would be most in a run's way if it flowed, held in whichever way comes nearest to fitting.
fn Row.shortage_of(self, run: Size, full_ways: [Way]) -> Shortage? {
  worst = full_ways.filter_map(way => @obstacles(run, way.tracks).max_by(((_, depth)) => depth))
  (obstacle, depth) = try worst.min_by(((_, depth)) => depth)
  :blocked(obstacle.map(at => @family.members[at].part) else @parent, depth)
}

// Each member of another run that these tracks would clash with, or none for the parent's side, and
// by how much.
fn Row.obstacles(self, run: Size, tracks: [Track]) -> List<(Size?, Pixels)> {
  var found = List<(Size?, Pixels)>()
  for link in @borders_of[run].flat_map(at => @borders[at].links) {
    [first, second] = [link.first, link.second].map(at => {
      (its_run, turn) = @runs.seats[at]
      if its_run == run { tracks[turn] } else { @chosen[its_run].tracks[turn] }
    }) else panic("there are two")

    (depth, cost) = @family.clash(link.first, first, link.second, second)
    if cost == Cost {} { continue }
    found.push((if @runs.seats[link.first].0 == run { link.second } else { link.first }, depth))
  }

  for turn, at in @runs.members[run] {
    if @family.overhang(@family.members[at], tracks[turn]) is some(depth) {
      found.push((none, depth))
    }
  }

  found
}
