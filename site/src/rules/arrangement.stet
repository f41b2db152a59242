// Works out how each parent with growth inside it is meant to be laid out. Sizes are settled from
// the inside out, and then places from the screen in. In other parents, only runs that are still
// centered go together.
import ./centered_runs { CenteredRun, centered_runs }
import ./extents { Extent, Order }
import ./family { Family, Member, Sizing }
import ./fit { Axis, Fit, Line, Track }
import ./frame { Frame }
import ./hugs { backgrounds, hangs, hug_across, hug_around_stretched, hug_down }
import ./pair { Pair }
import ./pixels { Pixels, is_near, is_past }
import ./repair { a_verdict_is_local }
import ./rows { line_up }
import ./runs { Runs }
import ./slot { Growth, Slot }
import ./stacks { stack }
import ./tree { Tree, like_trees_nest_alike, like_trees_protect_alike, root }
import ./wrong_size { excuse_contents, resized }

part proofs/arrangement

// Readies a pair that has just been loaded. If all of its texts keep their size, and no container
// with a centered run has a new width, it gets no fits, and then no fix ever gives it any.
pub fn arranged(take pair: Pair) -> Pair {
  claim identical(result, Pair { ..pair, fits: result.fits })
  claim if has_no_growth(pair) and every part in 0..pair.tree.size() { keeps_width(pair, part) } {
    result.fits.is_empty()
  }

  claim reports_cut_offs(result)
  claim leaves_ungrown_alone(result)

  has_growth = growth_inside(pair)
  needs_fits = has_growth[root] or not runs_to_center(pair, has_growth).is_empty()
  pair.fits = if needs_fits { fits_for(pair) } else { [] }
  distrust_cut_offs(edit pair)
  pair
}

spec fn has_no_growth(pair: Pair) -> Bool {
  every part in 1..pair.tree.size() { is_ungrown(pair, part) }
}

spec fn keeps_width(pair: Pair, part: Size) -> Bool {
  require part < pair.tree.size()

  (some(before), some(after)) = (pair.source[part], pair.arabic[part]) else return true
  -0.5 <= after.width - before.width <= 0.5
}

// It isn't text that both editions have, or it's within half a pixel of its original size.
spec fn is_ungrown(pair: Pair, part: Size) -> Bool {
  require part < pair.tree.size()

  pair.tree.parts[part].kind != :text or is_unresized(pair, part)
}

spec fn is_unresized(pair: Pair, part: Size) -> Bool {
  require part < pair.tree.size()

  (some(before), some(after)) = (pair.source[part], pair.arabic[part]) else return true
  -0.5 <= after.width - before.width <= 0.5 and -0.5 <= after.height - before.height <= 0.5
}

// No text inside it, at any depth, has changed size.
spec fn holds_no_growth(pair: Pair, parent: Size) -> Bool {
  every part in 1..pair.tree.size() {
    if pair.tree.is_inside(part, parent) { is_ungrown(pair, part) }
  }
}

// It has no growth inside it, and is within half a pixel of its original size.
pub spec fn is_undisturbed(pair: Pair, parent: Size) -> Bool {
  require parent < pair.tree.size()

  holds_no_growth(pair, parent) and is_unresized(pair, parent)
}

// The children of such a parent are judged without their siblings, whatever has grown elsewhere.
// On a screen with no growth, so is every part that isn't excused.
pub spec fn leaves_ungrown_alone(pair: Pair) -> Bool {
  (every part in 1..pair.tree.size() {
    if is_undisturbed(pair, pair.tree.parent(part)) { pair.stands_alone(part) }
  })
    and if has_no_growth(pair) {
      every part in 0..pair.tree.size() { pair.stands_alone(part) or is_excused(pair, part) }
    }
}

// Its parent has a new width, it would be blamed by itself, and it only goes with its siblings
// across. So no part that's right by itself is ever blamed for a centered run.
spec fn is_excused(pair: Pair, part: Size) -> Bool {
  require part < pair.tree.size()

  part != root
    and not keeps_width(pair, pair.tree.parent(part))
    and pair.fit(part).down is none
    and Pair { ..pair, fits: [] }.has_verdict(part, true)
}

// So each has the frame and the verdict that it would have if there were no arrangements at all,
// and those obey the rules that pair.stet states for a part that stands alone.
pub proof fn undisturbed_children_are_judged_as_before(pair: Pair, part: Size) {
  require leaves_ungrown_alone(pair)
  require root < part < pair.tree.size() and is_undisturbed(pair, pair.tree.parent(part))

  spec plain = Pair { ..pair, fits: [] }
  claim if pair.expected(part) returns frame and plain.expected(part) returns before {
    frame == before
  }

  claim if pair.differs(part) returns verdict and plain.differs(part) returns before {
    verdict == before
  }

  claim if pair.differs(part) returns verdict {
    (if plain.is_blameless(part) or pair.is_nearly_mirrored(part) or pair.is_near_true_place(part) {
      not verdict
    })
      and if plain.is_plainly_wrong(part) or pair.has_wrong_size(part) or pair.is_misplaced(part) {
        verdict
      }
  }
}

// Has to follow every change to a pair.
pub fn rearrange(edit pair: Pair) {
  claim leaves_ungrown_alone(pair)
  claim identical(pair, Pair { ..old pair, fits: pair.fits })
  claim if (old pair).fits.is_empty() { identical(pair, old pair) }
  claim reports_cut_offs(pair)

  if not pair.fits.is_empty() { pair.fits = fits_for(pair) }
  distrust_cut_offs(edit pair)
}

spec fn reports_cut_offs(pair: Pair) -> Bool {
  every part in 0..pair.tree.size() { reports_cut_off(pair, part) }
}

spec fn reports_cut_off(pair: Pair, part: Size) -> Bool {
  require part < pair.tree.size()

  if pair.is_cut_off(part) and pair.differs(part) returns differs {
    differs or (pair.fit(part).across?.waits_for is some(text) and stands_for(pair, text, part))
  }
}

// It's a sibling that's wider than its original, and is reported.
spec fn stands_for(pair: Pair, text: Size, part: Size) -> Bool {
  require part < pair.tree.size()

  text < pair.tree.size()
    and pair.tree.parent(text) == pair.tree.parent(part)
    and pair.source[text] is some(before)
    and pair.arabic[text] is some(after)
    and after.width > before.width
    and pair.has_verdict(text, true)
}

// The search for an arrangement isn't proved. So text that it would pass, though its parent cuts it
// off, is judged without its siblings, unless a wider sibling's difference stands for both.
fn distrust_cut_offs(edit pair: Pair) {
  claim identical(pair, Pair { ..old pair, fits: pair.fits })
  claim if (old pair).fits.is_empty() { identical(pair, old pair) }
  claim reports_cut_offs(pair)
  claim every part in 0..pair.tree.size() {
    if (old pair).stands_alone(part) { pair.stands_alone(part) }
  }

  for part in 0..pair.tree.size() {
    invariant every done in 0..part { reports_cut_off(pair, done) }

    if pair.fit(part).across is none or not sticks_out(pair, part) or pair.differs(part) {
      continue
    }

    if is_waiting(pair, part) { continue }
    spec earlier = pair
    pair.fits[part].across = none
    prove every done in 0..part { reports_cut_off(pair, done) } by {
      a_verdict_is_local(pair, earlier, done)
    }
  }
}

fn is_waiting(pair: Pair, part: Size) -> Bool {
  text = pair.fit(part).across?.waits_for else return false
  pair.tree.parent(text) == pair.tree.parent(part)
    and growth_of(pair, text, :across) > 0
    and pair.differs(text)
}

// Whether text is over a pixel further out of a parent of the original width than it was.
fn sticks_out(pair: Pair, part: Size) -> Bool {
  require part < pair.tree.size()
  claim if pair.is_cut_off(part) { result }

  if pair.tree.parts[part].kind != :text or pair.tolerance != 0 { return false }
  (some(slot), some(frame)) = (pair.slot(part), pair.arabic[part]) else return false
  (before, width) = (slot.mirrored, slot.source_parent.width)
  slot.arabic_parent.width == width
    and (frame.x <= min(before.x, 0) - 1.01 or frame.right() >= max(before.right(), width) + 1.01)
}

fn fits_for(take pair: Pair) -> List<Fit> {
  claim leaves_ungrown_alone(Pair { ..old pair, fits: result })

  has_growth = growth_inside(pair)
  tracks = runs_to_center(pair, has_growth).flat_map(run => run.tracks)
  if not has_growth[root] {
    pair.fits = List.filled(pair.tree.size(), Fit {})
    return with_excuses(pair, tracks).fits
  }

  var tasks: List<Task> = has_growth.map(it => if it { Task.flow } else { Task.skip })
  arrange(edit pair, tasks)
  centered = with_excuses(pair, tracks)
  crowded = crowded_parents(centered, has_growth)
  if crowded.is_empty() { return centered.fits }
  for part in crowded {
    invariant every it in 0..pair.tree.size() {
      if is_undisturbed(old pair, it) { tasks[it] == :skip }
    }

    tasks[part] = :uncover
  }

  arrange(edit pair, tasks)

  // A run doesn't stay centered where that leaves parts covered.
  covered = crowded_parents(with_excuses(pair, tracks), has_growth)
  with_excuses(pair, tracks.filter(((part, _)) => not covered.has(pair.tree.parent(part)))).fits
}

// The runs that were centered, in parents that have a new width and no growth inside them.
fn runs_to_center(pair: Pair, has_growth: [Bool]) -> List<CenteredRun> {
  claim if every part in 0..pair.tree.size() { keeps_width(pair, part) } { result.is_empty() }

  tasks = List.filled_by(pair.tree.size(), part => {
    if has_growth[part] or not has_new_width(pair, part) { Task.skip } else { Task.flow }
  })

  if pair.has_older_rules or not tasks.has(:flow) { return [] }
  parents_along(pair, :across, tasks)
    .flat_map(it => centered_runs(it.family, it.runs else panic("it's arranged across")))
}

fn has_new_width(pair: Pair, part: Size) -> Bool { not is_near(growth_of(pair, part, :across), 0) }

// Gives parts their tracks across, but only those that would be blamed without their siblings.
fn with_excuses(take pair: Pair, tracks: [(Size, Track)]) -> Pair {
  claim identical(result, Pair { ..old pair, fits: result.fits })
  claim if leaves_ungrown_alone(old pair) { leaves_ungrown_alone(result) }

  plain = Pair { ..pair, fits: [] }
  for (part, track) in tracks {
    if part != root and has_new_width(pair, pair.tree.parent(part)) and plain.differs(part) {
      pair.fits[part].across = track
    }
  }

  pair
}

// What's to be done with a part's children. Those that only need uncovering don't flow.
type Task = skip | flow | uncover

fn arrange(edit pair: Pair, tasks: [Task]) {
  proved require tasks.size == pair.tree.size()
  claim identical(pair, Pair { ..old pair, fits: pair.fits }) and skips(pair, tasks)

  pair.fits = List.filled(pair.tree.size(), Fit {})
  arrange_along(edit pair, :across, tasks)
  arrange_along(edit pair, :down, tasks)
}

// A part with no growth inside it may have a new size by right, if it's text or has stretched with
// a parent that hugs. These are the ones whose children would then cover each other.
fn crowded_parents(pair: Pair, has_growth: [Bool]) -> List<Size> {
  claim every part in result { part < pair.tree.size() and not is_unresized(pair, part) }

  var is_lasting = List.filled(pair.tree.size(), false)
  var children = Map<Size, List<(Frame, Frame)>>()
  for part in 0..pair.tree.size() {
    invariant every it, _ in children { it < pair.tree.size() and not is_unresized(pair, it) }

    parent = pair.tree.parent(part)
    if part != root and not is_lasting[parent] { continue }
    frame = pair.expected(part) else continue
    is_lasting[part] = pair.arabic[part] is some(actual)
      and is_near(actual.width, frame.width)
      and is_near(actual.height, frame.height)
    if part == root or has_growth[parent] or keeps_size(pair, parent) { continue }
    if pair.source[part] is some(before) {
      children.get_or_insert(parent, []).push((before, frame))
    }
  }

  children.filter((_, frames) => has_new_cover(frames)).keys()
}

// Each part has its original frame, and then the one that it's to have.
fn has_new_cover(frames: [(Frame, Frame)]) -> Bool {
  from_top = frames.sorted_by(((_, after)) => after.y)
  for at, (before, after) in from_top {
    for (other_before, other_after) in from_top[at + 1..] {
      if other_after.y >= after.bottom() { break }
      if after.covers(other_after) and not before.covers(other_before) { return true }
    }
  }

  false
}

// Whether each part has text inside it that has changed size.
fn growth_inside(pair: Pair) -> List<Bool> {
  claim result.size == pair.tree.size() and if has_no_growth(pair) { not result.has(true) }
  claim every part in 0..result.size {
    if holds_no_growth(pair, part) { not result[part] }
  }

  var found = List.filled(pair.tree.size(), false)
  for part in reverse 1..pair.tree.size() {
    // A part is only marked for growth that's really inside it.
    invariant every it in 0..found.size {
      if holds_no_growth(pair, it) { not found[it] }
    }

    proof growth_is_inside_the_parent_too(pair, part)
    parent = pair.tree.parent(part)
    if (found[part] or has_grown(pair, part)) and pair.is_in_both(parent) { found[parent] = true }
  }

  found
}

fn has_grown(pair: Pair, part: Size) -> Bool {
  pair.tree.parts[part].kind == :text and not keeps_size(pair, part)
}

fn keeps_size(pair: Pair, part: Size) -> Bool {
  is_near(growth_of(pair, part, :across), 0) and is_near(growth_of(pair, part, :down), 0)
}

fn growth_of(pair: Pair, part: Size, axis: Axis) -> Pixels {
  (some(before), some(after)) = (pair.source[part], pair.arabic[part]) else return 0
  after.length(axis) - before.length(axis)
}

// Only a family that's arranged across has runs. `sizing` is the parent's own.
data Parent { part: Size, family: Family, runs: Runs?, sizing: Sizing }

fn arrange_along(edit pair: Pair, axis: Axis, tasks: [Task]) {
  proved require skips(pair, tasks)
  claim identical(pair, Pair { ..old pair, fits: pair.fits }) and skips(pair, tasks)

  var right_growths = Map<Size, Pixels>()
  parents = parents_along(pair, axis, tasks)
  for parent in take parents {
    invariant skips(pair, tasks)

    var Parent { part, family, runs, sizing } = take parent
    family.right_growth =
      right_growths.get(part) else (if sizing.is_stretched { family.growth } else { sizing.own })
    growths = allowed_growths(pair, part, family, runs, sizing)
    if part == root and axis == :down {
      height = Line { base: family.room + sizing.own }
      pair.fits[root] = Fit { down: Track { lead: Line { base: 0 }, length: height } }

      // The screen scrolls, so its contents may hang below it.
      family.hug = none
    }

    var tracks = lay_out(part, family, runs)
    if has_wrong_length(pair, part, family) {
      excuse_contents(family, growths, it => lay_out(part, it, runs), edit tracks)
    }

    for at, member in family.members {
      var track = copy tracks[at]
      if member.sizing.hang is some(depth) { track.shortage = :hanging(depth) }
      right_growths[member.part] = track.length.at(family.right_growth) - member.before.length()
      pair.fits[member.part] = pair.fits[member.part].with_track(axis, track)
    }
  }
}

fn lay_out(part: Size, family: Family, runs: Runs?) -> List<Track> {
  if runs is some(it) { line_up(part, family, it) } else { stack(family) }
}

// Its own fix would change its length along the family's axis, or its parent's would.
fn has_wrong_length(pair: Pair, part: Size, family: Family) -> Bool {
  pair.is_apart(family.growth, family.right_growth)
    or (pair.slip(part) is some(slip) and pair.is_apart(slip.length(family.axis), 0))
}

// A part may have the size that its fix gives it, keep its own unless it has to hug, hug, or
// stretch with its parent.
fn allowed_growths(
  pair: Pair,
  part: Size,
  family: Family,
  runs: Runs?,
  sizing: Sizing,
) -> List<Pixels> {
  var growths: List<Pixels> = [family.right_growth]
  if sizing.hang is none or hangs(resized(family, 0)).0 is none { growths.push(0) }
  if family.hug is some(hug) {
    growths.push(hug)
    if hug_around_stretched(family, it => hug_of(pair, it, runs)) is some(other) {
      growths.push(other)
    }
  }

  stretch = growth_of(pair, pair.tree.parent(part), family.axis)
  if part != root and not is_near(stretch, 0) { growths.push(stretch) }
  growths
}

// The parts whose children are to be arranged, in order.
fn parents_along(pair: Pair, axis: Axis, tasks: [Task]) -> List<Parent> {
  claim every parent in result { has_task(pair.tree, parent, tasks) }

  // Both are filled from the last part to the first.
  var children = List.filled(pair.tree.size(), List<(Size, Sizing)>()), parents = List<Parent>()
  for part in reverse 0..pair.tree.size() {
    invariant every parent in parents { has_task(pair.tree, parent, tasks) }
    invariant every family in children {
      every child in family { is_to_arrange(pair.tree, child.0, tasks) }
    }

    // With no change along this axis, there's nothing to flow or to hug.
    has_changed = growth_of(pair, part, axis) != 0 or children[part].any(((_, it)) => it.own != 0)
    is_arranged = tasks[part] != :skip and has_changed
    if is_arranged {
      parents.push(parent_of(pair, part, axis, children[part].reversed(), tasks))
    }

    if part == root or tasks[pair.tree.parent(part)] == :skip or pair.source[part] is none {
      continue
    }

    sizing = if is_arranged {
      parents[parents.size - 1].sizing
    } else {
      sizing_of(pair, part, axis, none)
    }

    children[pair.tree.parent(part)].push((part, sizing))
  }

  parents.reverse()
  parents
}

fn parent_of(
  pair: Pair,
  part: Size,
  axis: Axis,
  children: [(Size, Sizing)],
  tasks: [Task],
) -> Parent {
  claim every member in result.family.members { children.any(child => child.0 == member.part) }

  var members = children.map(((child, sizing)) => {
    slot = pair.slot(child) else panic("the original has it, and both editions have its parent")
    Member { part: child, slot, actual: pair.arabic[child], before: slot.extent(axis), sizing }
  })

  grows = members.map(it => tasks[it.part] == :flow or has_grown(pair, it.part))
  for at, is_background in backgrounds(members.map(it => it.slot.mirrored), grows) {
    members[at].is_background = is_background
  }

  var family = Family {
    axis,
    order: Order(members.map(it => it.before)),
    contents: extent_of(members.filter(it => not it.is_background).map(it => it.before)),
    members,
    room: pair.source[part]?.length(axis) else panic("both editions have it"),
    growth: growth_of(pair, part, axis),
    may_flow: tasks[part] == :flow,
    tolerance: pair.tolerance,
    has_older_rules: pair.has_older_rules,
  }

  runs = if axis == :across { some(Runs(family)) } else { none }
  may_hug = if part == root { axis == :down } else { pair.tree.parts[part].kind != :text }
  if may_hug and family.may_flow { family.hug = hug_of(pair, family, runs) }
  sizing = sizing_of(pair, part, axis, family)
  Parent { part, family, runs, sizing }
}

fn hug_of(pair: Pair, family: Family, runs: Runs?) -> Pixels? {
  if runs is some(it) { hug_across(family, it, screen_width(pair)) } else { hug_down(family) }
}

fn screen_width(pair: Pair) -> Pixels { pair.source[root]?.width else panic("it holds every part") }

fn extent_of(extents: [Extent]) -> Extent? {
  Extent { start: try extents.map(it => it.start).min(), end: try extents.map(it => it.end).max() }
}

// `family` is the part's children, if there's growth among them.
fn sizing_of(pair: Pair, part: Size, axis: Axis, family: read Family?) -> Sizing {
  change = growth_of(pair, part, axis)
  if part != root and pair.tree.parts[part].kind == :text { return Sizing { own: change } }
  is_stretched = part != root
    and not is_near(change, 0)
    and Growth { own: change, parent: growth_of(pair, pair.tree.parent(part), axis) }.is_stretch()
  (some(children), some(hug)) = (family, family?.hug) else return Sizing { is_stretched }

  // Halfway between the two, it gets the larger.
  is_nearer = ((change - hug).abs(), -hug) < (change.abs(), Pixels(0))
  if is_near(change, hug) and (is_nearer or not is_near(change, 0)) {
    return Sizing { own: change }
  }

  if axis == :down and part != root and is_past(hug, 0) {
    (at_first, now) = hangs(children)
    hang = if is_stretched { now } else { at_first }
    if hang is not none {
      return Sizing { own: hug, hang, is_too_short: now is not none }
    }

    if at_first is not none { return Sizing { own: hug, is_stretched } }
  }

  Sizing { own: if is_nearer { hug } else { 0 }, is_stretched }
}
