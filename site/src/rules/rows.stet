// Chooses a way for each run of a parent, so that none of them is in another's way.
import ./family { Cost, Family }
import ./fit { Track }
import ./runs { Link, Runs, Way }

// The neighbors that two runs have between them.
data Border { one: Size, other: Size, links: List<Link> }

type Row {
  family: Family,
  runs: Runs,
  borders: List<Border>,
  borders_of: List<List<Size>>,
  chosen: List<Way>,
}

// The cheapest track for each member.
pub fn line_up(take family: Family, take runs: Runs) -> List<Track> {
  ways = List.filled_by(runs.members.size, run => runs.ways(family, run))
  borders = borders_between(runs)
  var borders_of = List.filled(ways.size, List<Size>())
  for at, border in borders {
    borders_of[border.one].push(at)
    borders_of[border.other].push(at)
  }

  chosen = ways.map(its_ways => its_ways.min_by(it => it.cost) else panic("any run can stay"))
  var row = Row { family, runs, borders, borders_of, chosen }
  row.settle_disputes(ways)
  row.retreat()
  row.runs.seats.map(((run, turn)) => row.chosen[run].tracks[turn])
}

fn borders_between(runs: Runs) -> List<Border> {
  var links = Map<(Size, Size), List<Link>>()
  for second, firsts in runs.earlier {
    for first in firsts {
      (one, other) = (runs.seats[first].0, runs.seats[second].0)
      if one == other { continue }
      links.get_or_insert((min(one, other), max(one, other)), []).push(Link { first, second })
    }
  }

  links.map((runs_at, between) => Border { one: runs_at.0, other: runs_at.1, links: between })
}

// How many of a border's neighbors clash, if `run` takes `way` and the other takes `other_way`.
fn Row.clashes(self, border: Border, run: Size, way: Way, other_way: Way) -> Int {
  border.links.count(link => {
    ((first_run, first_turn), (_, second_turn)) =
      (@runs.seats[link.first], @runs.seats[link.second])
    (first, second) = if first_run == run {
      (way.tracks[first_turn], other_way.tracks[second_turn])
    } else {
      (other_way.tracks[first_turn], way.tracks[second_turn])
    }

    @family.clash(link.first, first, link.second, second) is not none
  })
}

fn Row.is_disputed(self, border: Border) -> Bool {
  @clashes(border, border.one, @chosen[border.one], @chosen[border.other]) > 0
}

// What a way costs among the other runs as they stand, but for those across one border.
fn Row.cost_among(self, run: Size, way: Way, except: Size) -> Cost {
  var cost = way.cost
  for at in @borders_of[run] {
    border = @borders[at]
    other = if border.one == run { border.other } else { border.one }
    if at != except { cost.clashes += @clashes(border, run, way, @chosen[other]) }
  }

  cost
}

// Two runs that have ever clashed take the best two ways, until no such change lowers the cost.
fn Row.settle_disputes(edit self, ways: [List<Way>]) {
  var was_disputed = List.filled(@borders.size, false), has_changed = true
  while has_changed {
    has_changed = false
    for at in 0..@borders.size {
      if @is_disputed(@borders[at]) { was_disputed[at] = true }
      if was_disputed[at] and @improve(at, ways) { has_changed = true }
    }
  }
}

fn Row.improve(edit self, at: Size, ways: [List<Way>]) -> Bool {
  border = @borders[at]
  Border { one, other, .. } = border
  var least = @cost_among(one, @chosen[one], at).plus(@cost_among(other, @chosen[other], at))
  least.clashes += @clashes(border, one, @chosen[one], @chosen[other])
  other_costs = ways[other].map(way => @cost_among(other, way, at))
  var best: (Size, Size)? = none
  for choice, way in ways[one] {
    own_cost = @cost_among(one, way, at)
    for other_choice, other_way in ways[other] {
      var cost = own_cost.plus(other_costs[other_choice])
      cost.clashes += @clashes(border, one, way, other_way)
      if cost < least { (least, best) = (cost, some((choice, other_choice))) }
    }
  }

  (choice, other_choice) = best else return false
  @chosen[one] = ways[one][choice]
  @chosen[other] = ways[other][other_choice]
  true
}

// If three runs or more would have to change at once, those that still clash take their safe ways.
fn Row.retreat(edit self) {
  var is_safe = List.filled(@chosen.size, false), has_changed = true
  while has_changed {
    has_changed = false
    for run in 0..@chosen.size {
      clashes =
        @chosen[run].cost.clashes > 0 or @borders_of[run].any(at => @is_disputed(@borders[at]))
      if is_safe[run] or not clashes { continue }
      @chosen[run] = @runs.safe_way(@family, run)
      (is_safe[run], has_changed) = (true, true)
    }
  }
}
