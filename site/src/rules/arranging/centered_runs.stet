// In a container whose width has changed, a run that was centered may stay so, though no text has
// grown. Its parts would otherwise each be held to an edge of their own.
import ../fit { Track }
import ../pair { Pair }
import ../pixels { is_ignored }
import ../tree { root }
import ./family { Family }
import ./growth { has_new_width, keeps_width }
import ./parents { Task, parents_along }
import ./runs { Runs }

// A run of several parts that was centered in the original. `tracks` has where each part goes if
// the run is centered now, and `is_intact` is whether they're all there, with their gaps.
pub data CenteredRun { tracks: List<(Size, Track)>, is_intact: Bool }

// Those in parents that have a new width and no growth inside them.
pub fn centered_runs(pair: Pair, has_growth: [Bool]) -> List<CenteredRun> {
  claim if not has_resized_group(pair) { result.is_empty() }

  tasks = List.filled_by(pair.tree.size(), part => {
    if has_growth[part] or not has_new_width(pair, part) { Task.skip } else { Task.center }
  })

  if not has_group_to_center(pair, tasks) { return [] }
  parents_along(pair, :across, tasks)
    .flat_map(it => centered_among(it.family, it.runs else panic("it's arranged across")))
}

// Some container of two or more of the original's parts has a new width.
pub spec fn has_resized_group(pair: Pair) -> Bool {
  any second in 1..pair.tree.size() {
    parent = pair.tree.parent(second)
    pair.source[second] is not none
      and has_child_before(pair, parent, second)
      and not keeps_width(pair, parent)
  }
}

spec fn has_child_before(pair: Pair, parent: Size, end: Size) -> Bool {
  require end <= pair.tree.size()

  any child in 1..end {
    pair.source[child] is not none and pair.tree.parent(child) == parent
  }
}

// It takes two parts to make such a run.
fn has_group_to_center(pair: Pair, tasks: [Task]) -> Bool {
  var has_child = List.filled(pair.tree.size(), false)
  for part in 1..pair.tree.size() {
    invariant every it in 0..has_child.size {
      if has_child[it] { has_child_before(pair, it, part) }
    }

    parent = pair.tree.parent(part)
    if tasks[parent] != :center or pair.source[part] is none { continue }
    if has_child[parent] { return true }
    has_child[parent] = true
  }

  false
}

fn centered_among(family: Family, runs: Runs) -> List<CenteredRun> {
  var found = List<CenteredRun>()
  for run, members in runs.members {
    if members.size < 2 or runs.hold(family, run) != 1 { continue }
    way = runs.flowing_ways(family, run, :as_is)[0]
    found.push(CenteredRun {
      tracks: List.filled_by(
        members.size,
        turn => (family.members[members[turn]].part, way.tracks[turn]),
      ),
      is_intact: way.cost.blamed == 0 and has_kept_gaps(family, members, way.tracks),
    })
  }

  found
}

// Between two whole pixels, each part would pass at either, but they have to take the same one.
fn has_kept_gaps(family: Family, members: [Size], tracks: [Track]) -> Bool {
  slips = List
    .filled_by(members.size, turn => family.lead_slip(family.members[members[turn]], tracks[turn]))
    .filter_map(it => it)
  (some(least), some(most)) = (slips.min(), slips.max()) else return false
  is_ignored(most - least, family.tolerance)
}

// The tracks of the runs that are intact, but only for parts that would be blamed without them.
pub fn tracks_to_center(pair: Pair, runs: [CenteredRun]) -> List<(Size, Track)> {
  claim every (part, _) in result { may_be_centered(pair, part) }

  if runs.is_empty() { return [] }
  alone = Pair { ..pair, fits: [] }
  runs
    .filter(run => run.is_intact)
    .flat_map(run => run.tracks)
    .filter(
      ((part, _)) => part != root
        and has_new_width(pair, pair.tree.parent(part))
        and alone.differs(part)
    )
}

// Its parent has a new width, and it would be blamed by itself. So no part that's right by itself
// is ever blamed for a centered run.
pub spec fn may_be_centered(pair: Pair, part: Size) -> Bool {
  root < part < pair.tree.size()
    and not keeps_width(pair, pair.tree.parent(part))
    and Pair { ..pair, fits: [] }.has_verdict(part, true)
}
