// Works out how each parent with growth inside it is meant to be laid out. Sizes are settled from
// the inside out, and then places from the screen in.
import ./extents { Order }
import ./family { Family, Member, Sizing }
import ./fit { Axis, Fit }
import ./pair { Pair }
import ./pixels { Pixels, is_near }
import ./rows { line_up }
import ./runs { Runs }
import ./slot { Growth, Slot }
import ./stacks { stack }
import ./tree { root }

// Readies a pair that has just been loaded. If all of its texts keep their size it gets no fits,
// and then no fix ever gives it any.
pub fn arranged(take pair: Pair) -> Pair {
  claim identical(result, Pair { ..pair, fits: result.fits })

  pair.fits = if growth_inside(pair)[root] { fits_for(pair) } else { [] }
  pair
}

// Has to follow every change to a pair.
pub fn rearrange(edit pair: Pair) {
  claim identical(pair, Pair { ..old pair, fits: pair.fits })
  claim if (old pair).fits.is_empty() { identical(pair, old pair) }

  if not pair.fits.is_empty() { pair.fits = fits_for(pair) }
}

fn fits_for(take pair: Pair) -> List<Fit> {
  pair.fits = List.filled(pair.tree.size(), Fit {})
  has_growth = growth_inside(pair)
  arrange(edit pair, :across, has_growth)
  arrange(edit pair, :down, has_growth)
  pair.fits
}

// Whether each part has text inside it that has changed size.
fn growth_inside(pair: Pair) -> List<Bool> {
  var found = List.filled(pair.tree.size(), false)
  for part in reverse 1..pair.tree.size() {
    parent = pair.tree.parent(part)
    if (found[part] or has_grown(pair, part)) and pair.is_in_both(parent) { found[parent] = true }
  }

  found
}

fn has_grown(pair: Pair, part: Size) -> Bool {
  pair.tree.parts[part].kind == :text
    and not (is_near(growth_of(pair, part, :across), 0)
      and is_near(growth_of(pair, part, :down), 0))
}

fn growth_of(pair: Pair, part: Size, axis: Axis) -> Pixels {
  (some(before), some(after)) = (pair.source[part], pair.arabic[part]) else return 0
  after.length(axis) - before.length(axis)
}

fn arrange(edit pair: Pair, axis: Axis, has_growth: [Bool]) {
  // Both are filled from the last part to the first.
  var members = List.filled(pair.tree.size(), List<Member>()), families = List<(Size, Family)>()
  for part in reverse 0..pair.tree.size() {
    if has_growth[part] {
      families.push((part, family_of(pair, part, axis, members[part].reversed())))
    }

    parent = pair.tree.parent(part)
    if part == root or not has_growth[parent] { continue }
    slot = pair.slot(part) else continue
    members[parent].push(Member {
      part,
      slot,
      actual: pair.arabic[part],
      before: slot.extent(axis),
      sizing: sizing_of(pair, part, axis),
    })
  }

  var right_growths = List.filled(pair.tree.size(), Pixels(0))
  while families.pop() is some((parent, unaimed)) {
    family = Family { ..unaimed, right_growth: right_growths[parent] }
    tracks = if axis == :across { line_up(family, Runs(family)) } else { stack(family) }
    for at, track in tracks {
      Member { part, before, .. } = family.members[at]
      right_growths[part] = track.length.at(family.right_growth) - before.length()
      pair.fits[part] = pair.fits[part].with_track(axis, track)
    }
  }
}

fn family_of(pair: Pair, parent: Size, axis: Axis, take members: List<Member>) -> Family {
  Family {
    axis,
    order: Order(members.map(it => it.before)),
    members,
    room: pair.source[parent]?.length(axis) else panic("it has growth, so both editions have it"),
    growth: growth_of(pair, parent, axis),
    tolerance: pair.tolerance,
  }
}

fn sizing_of(pair: Pair, part: Size, axis: Axis) -> Sizing {
  own = growth_of(pair, part, axis)
  if pair.tree.parts[part].kind == :text { return Sizing { own } }
  growth = Growth { own, parent: growth_of(pair, pair.tree.parent(part), axis) }
  Sizing { is_stretched: not is_near(own, 0) and growth.is_stretch() }
}
