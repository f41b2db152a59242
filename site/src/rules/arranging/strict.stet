// The arrangement that a `:strict` acceptance was measured from, which only review/saves.stet
// needs. It keeps no run centered, excuses no contents, and only holds back the parts that have
// flowed.
import ../fit { Track }
import ../pair { Pair }
import ./arrangement { fits_from }
import ./cut_offs { distrust_cut_offs }
import ./parents { Parent }
import ./rows { line_up }
import ./stacks { stack }
import ./waiting { hold_those_that_flowed }

pub fn rearranged_strictly(take pair: Pair) -> Pair {
  if not pair.fits.is_empty() {
    pair.fits = fits_from(pair, [], (_, parent) => lay_out(parent))
  }

  distrust_cut_offs(edit pair)
  pair
}

fn lay_out(parent: Parent) -> List<Track> {
  runs = parent.runs else return stack(parent.family)
  var line = line_up(parent.part, parent.family, runs)
  hold_those_that_flowed(parent.family, runs, edit line)
  line.tracks
}
