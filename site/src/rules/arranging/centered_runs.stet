// In a container whose width has changed, a run that was centered may stay so, though no text has
// grown. Its parts would otherwise each be held to an edge of their own.
import ./family { Family }
import ../fit { Track }
import ../pixels { is_ignored }
import ./runs { Runs }

// It has each of its parts' tracks if it's still centered and has kept its gaps, and otherwise
// none.
pub data CenteredRun { tracks: List<(Size, Track)> }

// The runs of several parts that were centered in the original.
pub fn centered_runs(family: Family, runs: Runs) -> List<CenteredRun> {
  var found = List<CenteredRun>()
  for run, members in runs.members {
    if members.size < 2 or runs.hold(family, run) != 1 { continue }
    way = runs.flowing_ways(family, run, :as_is)[0]
    tracks =
      List.filled_by(members.size, turn => (family.members[members[turn]].part, way.tracks[turn]))
    is_intact = way.cost.blamed == 0 and has_kept_gaps(family, members, way.tracks)
    found.push(CenteredRun { tracks: if is_intact { tracks } else { [] } })
  }

  found
}

// Between two whole pixels, each part would pass at either, but they have to take the same one.
fn has_kept_gaps(family: Family, members: [Size], tracks: [Track]) -> Bool {
  slips = List
    .filled_by(members.size, turn => family.lead_slip(family.members[members[turn]], tracks[turn]))
    .filter_map(it => it)
  (some(least), some(most)) = (slips.min(), slips.max()) else return false
  is_ignored(most - least, family.tolerance)
}
