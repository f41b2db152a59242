// Works out how each parent with growth inside it is meant to be laid out. Sizes are settled from
// the inside out, and then places from the screen in. In other parents, only runs that are still
// centered go together.
import ../fit { Axis, Fit, Line, Track }
import ../pair { Pair }
import ../pixels { Pixels }
import ../tree { like_trees_nest_alike, like_trees_protect_alike, root }
import ./centered_runs { centered_runs, has_resized_group, may_be_centered, tracks_to_center }
import ./crowding { crowded_parents }
import ./cut_offs { distrust_cut_offs, reports_cut_offs }
import ./family { Family }
import ./growth { growth_inside, has_no_growth, is_undisturbed }
import ./parents { Parent, Task, is_to_arrange, parents_along }
import ./rows { line_up }
import ./stacks { stack }
import ./waiting { hold_back }
import ./wrong_size { excuse_contents }

part proofs/arrangement

// Readies a pair that has just been loaded. If all of its texts keep their size, and no container
// with a centered run has a new width, it gets no fits, and then no fix ever gives it any.
pub fn arranged(take pair: Pair) -> Pair {
  claim identical(result, Pair { ..pair, fits: result.fits })
  claim if has_no_growth(pair) and not has_resized_group(pair) { result.fits.is_empty() }

  claim reports_cut_offs(result)
  claim leaves_ungrown_alone(result)

  has_growth = growth_inside(pair)
  needs_fits = has_growth[root] or not centered_runs(pair, has_growth).is_empty()
  pair.fits = if needs_fits { fits_for(pair) } else { [] }
  distrust_cut_offs(edit pair)
  pair
}

// The children of such a parent are judged without their siblings, whatever has grown elsewhere.
// On a screen with no growth, so is every part that isn't kept centered.
pub spec fn leaves_ungrown_alone(pair: Pair) -> Bool {
  (every part in 1..pair.tree.size() {
    if is_undisturbed(pair, pair.tree.parent(part)) { pair.stands_alone(part) }
  })
    and if has_no_growth(pair) {
      every part in 0..pair.tree.size() { pair.stands_alone(part) or is_kept_centered(pair, part) }
    }
}

// It only goes with its siblings across, and only so as to keep their run centered.
spec fn is_kept_centered(pair: Pair, part: Size) -> Bool {
  require part < pair.tree.size()

  may_be_centered(pair, part) and pair.fit(part).down is none
}

// So each has the frame and the verdict that it would have if there were no arrangements at all,
// and those obey the rules that pair.stet states for a part that stands alone.
pub proof fn undisturbed_children_are_judged_alone(pair: Pair, part: Size) {
  require leaves_ungrown_alone(pair)
  require root < part < pair.tree.size() and is_undisturbed(pair, pair.tree.parent(part))

  spec plain = Pair { ..pair, fits: [] }
  claim if pair.expected(part) returns frame and plain.expected(part) returns before {
    frame == before
  }

  claim if pair.differs(part) returns verdict and plain.differs(part) returns before {
    verdict == before
  }

  claim if pair.differs(part) returns verdict {
    (if plain.is_blameless(part) or pair.is_nearly_mirrored(part) or pair.is_near_true_place(part) {
      not verdict
    })
      and if plain.is_plainly_wrong(part) or pair.has_wrong_size(part) or pair.is_misplaced(part) {
        verdict
      }
  }
}

// Has to follow every change to a pair.
pub fn rearrange(edit pair: Pair) {
  claim leaves_ungrown_alone(pair)
  claim identical(pair, Pair { ..old pair, fits: pair.fits })
  claim if (old pair).fits.is_empty() { identical(pair, old pair) }
  claim reports_cut_offs(pair)

  if not pair.fits.is_empty() { pair.fits = fits_for(pair) }
  distrust_cut_offs(edit pair)
}

fn fits_for(take pair: Pair) -> List<Fit> {
  claim leaves_ungrown_alone(Pair { ..old pair, fits: result })

  centered = tracks_to_center(pair, centered_runs(pair, growth_inside(pair)))
  fits_from(pair, centered, (so_far, parent) => {
    var tracks = lay_out(parent, parent.family)
    excuse_contents(so_far, parent, family => lay_out(parent, family), edit tracks)
    tracks
  })
}

// `family` is the parent's children, at its own size or another.
fn lay_out(parent: Parent, family: Family) -> List<Track> {
  runs = parent.runs else return stack(family)
  var line = line_up(parent.part, family, runs)
  hold_back(family, runs, edit line)
  line.tracks
}

// `tracks_for` lays out one parent's children along one axis, given the pair as it's arranged so
// far.
pub fn fits_from(
  take pair: Pair,
  take centered: List<(Size, Track)>,
  tracks_for: fn(Pair, Parent) -> List<Track>,
) -> List<Fit> {
  proved require every (part, _) in centered { may_be_centered(pair, part) }
  claim leaves_ungrown_alone(Pair { ..old pair, fits: result })

  has_growth = growth_inside(pair)
  if not has_growth[root] {
    pair.fits = List.filled(pair.tree.size(), Fit {})
    return with_centered(pair, centered).fits
  }

  var tasks: List<Task> = has_growth.map(it => if it { Task.flow } else { Task.skip })
  arrange(edit pair, tasks, tracks_for)

  // It takes an arrangement to tell which parents are crowded, so they need a second one.
  crowded = crowded_parents(with_centered(pair, centered), has_growth)
  if not crowded.is_empty() {
    for part in crowded {
      invariant every it in 0..pair.tree.size() {
        if is_undisturbed(old pair, it) { tasks[it] == :skip }
      }

      tasks[part] = :uncover
    }

    arrange(edit pair, tasks, tracks_for)

    // A run doesn't stay centered where that would undo the uncovering.
    still_crowded = crowded_parents(with_centered(pair, centered), has_growth)
    centered.retain(((part, _)) => not still_crowded.has(pair.tree.parent(part)))
  }

  with_centered(pair, centered).fits
}

// The tracks of centered runs go over any others that their parts have across.
fn with_centered(take pair: Pair, centered: [(Size, Track)]) -> Pair {
  proved require every (part, _) in centered { may_be_centered(pair, part) }
  claim identical(result, Pair { ..old pair, fits: result.fits })
  claim if leaves_ungrown_alone(old pair) { leaves_ungrown_alone(result) }

  for (part, track) in centered { pair.fits[part].across = track }
  pair
}

fn arrange(edit pair: Pair, tasks: [Task], tracks_for: fn(Pair, Parent) -> List<Track>) {
  proved require tasks.size == pair.tree.size()
  claim identical(pair, Pair { ..old pair, fits: pair.fits }) and skips(pair, tasks)

  pair.fits = List.filled(pair.tree.size(), Fit {})
  arrange_along(edit pair, :across, tasks, tracks_for)
  arrange_along(edit pair, :down, tasks, tracks_for)
}

fn arrange_along(
  edit pair: Pair,
  axis: Axis,
  tasks: [Task],
  tracks_for: fn(Pair, Parent) -> List<Track>,
) {
  proved require skips(pair, tasks)
  claim identical(pair, Pair { ..old pair, fits: pair.fits }) and skips(pair, tasks)

  var right_growths = Map<Size, Pixels>()
  parents = parents_along(pair, axis, tasks)
  for next in take parents {
    invariant skips(pair, tasks)

    var parent = take next
    by_itself = if parent.sizing.is_stretched { parent.family.growth } else { parent.sizing.own }
    parent.family.right_growth = right_growths.get(parent.part) else by_itself
    Parent { part, family, sizing, .. } = parent

    // No parent gives the screen a track, but it may hug.
    if part == root and axis == :down {
      height = Line { base: family.room + sizing.own }
      pair.fits[root] = Fit { down: Track { lead: Line { base: 0 }, length: height } }
    }

    tracks = tracks_for(pair, parent)
    for at, member in family.members {
      var track = copy tracks[at]
      if member.sizing.hang is some(depth) { track.shortage = :hanging(depth) }
      right_growths[member.part] = track.length.at(family.right_growth) - member.before.length()
      pair.fits[member.part] = pair.fits[member.part].with_track(axis, track)
    }
  }
}
