// Works out how each parent with growth inside it is meant to be laid out. Sizes are settled from
// the inside out, and then places from the screen in.
import ./extents { Extent, Order }
import ./family { Family, Member, Sizing }
import ./fit { Axis, Fit, Line, Shortage, Track }
import ./hugs { backgrounds, hangs, hug_across, hug_down }
import ./pair { Pair }
import ./pixels { Pixels, is_near, is_past }
import ./rows { line_up }
import ./runs { Runs }
import ./slot { Growth, Slot }
import ./stacks { stack }
import ./tree { root }

// Readies a pair that has just been loaded. If all of its texts keep their size it gets no fits,
// and then no fix ever gives it any.
pub fn arranged(take pair: Pair) -> Pair {
  claim identical(result, Pair { ..pair, fits: result.fits })

  pair.fits = if growth_inside(pair)[root] { fits_for(pair) } else { [] }
  pair
}

// Has to follow every change to a pair.
pub fn rearrange(edit pair: Pair) {
  claim identical(pair, Pair { ..old pair, fits: pair.fits })
  claim if (old pair).fits.is_empty() { identical(pair, old pair) }

  if not pair.fits.is_empty() { pair.fits = fits_for(pair) }
}

fn fits_for(take pair: Pair) -> List<Fit> {
  pair.fits = List.filled(pair.tree.size(), Fit {})
  has_growth = growth_inside(pair)
  arrange(edit pair, :across, has_growth)
  arrange(edit pair, :down, has_growth)
  pair.fits
}

// Whether each part has text inside it that has changed size.
fn growth_inside(pair: Pair) -> List<Bool> {
  var found = List.filled(pair.tree.size(), false)
  for part in reverse 1..pair.tree.size() {
    parent = pair.tree.parent(part)
    if (found[part] or has_grown(pair, part)) and pair.is_in_both(parent) { found[parent] = true }
  }

  found
}

fn has_grown(pair: Pair, part: Size) -> Bool {
  pair.tree.parts[part].kind == :text
    and not (is_near(growth_of(pair, part, :across), 0)
      and is_near(growth_of(pair, part, :down), 0))
}

fn growth_of(pair: Pair, part: Size, axis: Axis) -> Pixels {
  (some(before), some(after)) = (pair.source[part], pair.arabic[part]) else return 0
  after.length(axis) - before.length(axis)
}

fn arrange(edit pair: Pair, axis: Axis, has_growth: [Bool]) {
  // Both are filled from the last part to the first.
  var members = List.filled(pair.tree.size(), List<Member>()), parents = List<Parent>()
  var right_growths = List.filled(pair.tree.size(), Pixels(0))
  for part in reverse 0..pair.tree.size() {
    if not has_growth[part] and (part == root or not has_growth[pair.tree.parent(part)]) {
      continue
    }

    parent = if has_growth[part] {
      some(parent_of(pair, part, axis, members[part].reversed(), has_growth))
    } else {
      none
    }

    sizing = sizing_of(pair, part, axis, parent?.family)
    if parent is some(it) { parents.push(it) }
    if part == root {
      right_growths[root] = sizing.own
    } else if pair.slot(part) is some(slot) {
      member = Member { part, slot, actual: pair.arabic[part], before: slot.extent(axis), sizing }
      members[pair.tree.parent(part)].push(member)
    }
  }

  if right_growths[root] != 0 and pair.source[root] is some(screen) {
    height = Line { base: screen.height + right_growths[root] }
    pair.fits[root] = Fit { down: Track { lead: Line { base: 0 }, length: height } }
  }

  while parents.pop() is some(parent) {
    // The screen scrolls, so its contents may hang below it.
    hug = if parent.part == root { none } else { parent.family.hug }
    family = Family { ..parent.family, right_growth: right_growths[parent.part], hug }
    tracks = if parent.runs is some(runs) {
      line_up(parent.part, family, runs)
    } else {
      stack(family)
    }

    for at, track in tracks {
      Member { part, before, sizing, .. } = family.members[at]
      right_growths[part] = track.length.at(family.right_growth) - before.length()
      shortage = if sizing.hang is some(depth) {
        some(Shortage.hanging(depth))
      } else {
        track.shortage
      }

      pair.fits[part] = pair.fits[part].with_track(axis, Track { ..track, shortage })
    }
  }
}

// Only a family that's arranged across has runs.
data Parent { part: Size, family: Family, runs: Runs? }

fn parent_of(
  pair: Pair,
  part: Size,
  axis: Axis,
  take members: List<Member>,
  has_growth: [Bool],
) -> Parent {
  grows = members.map(it => has_growth[it.part] or has_grown(pair, it.part))
  for at, is_background in backgrounds(members.map(it => it.slot.mirrored), grows) {
    members[at].is_background = is_background
  }

  var family = Family {
    axis,
    order: Order(members.map(it => it.before)),
    contents: extent_of(members.filter(it => not it.is_background).map(it => it.before)),
    members,
    room: pair.source[part]?.length(axis) else panic("it has growth, so both editions have it"),
    growth: growth_of(pair, part, axis),
    tolerance: pair.tolerance,
  }

  runs = if axis == :across { some(Runs(family)) } else { none }
  if pair.tree.parts[part].kind != :text or part == root {
    family.hug = match runs {
      some(it) => if part == root { none } else { hug_across(family, it, screen_width(pair)) }
      none => hug_down(family)
    }
  }

  Parent { part, family, runs }
}

fn screen_width(pair: Pair) -> Pixels { pair.source[root]?.width else panic("it holds every part") }

fn extent_of(extents: [Extent]) -> Extent? {
  Extent { start: try extents.map(it => it.start).min(), end: try extents.map(it => it.end).max() }
}

// `family` is the part's children, if there's growth among them.
fn sizing_of(pair: Pair, part: Size, axis: Axis, family: Family?) -> Sizing {
  change = growth_of(pair, part, axis)
  if part != root and pair.tree.parts[part].kind == :text { return Sizing { own: change } }
  is_stretched = part != root
    and not is_near(change, 0)
    and Growth { own: change, parent: growth_of(pair, pair.tree.parent(part), axis) }.is_stretch()
  (some(children), some(hug)) = (family, family?.hug) else return Sizing { is_stretched }
  is_nearer = (change - hug).abs() < change.abs()
  if is_near(change, hug) and (is_nearer or not is_near(change, 0)) {
    return Sizing { own: change }
  }

  if axis == :down and part != root and is_past(hug, 0) {
    (at_first, now) = hangs(children)
    hang = if is_stretched { now } else { at_first }
    if hang is not none { return Sizing { own: hug, hang } }
    if at_first is not none { return Sizing { own: hug, is_stretched } }
  }

  Sizing { own: if is_nearer { hug } else { 0 }, is_stretched }
}
