// A container of the wrong size is the one at fault. So a child isn't blamed if it would be right
// at a size that the container may have.
import ../fit { Axis, Stopgap, Track }
import ../pair { Pair }
import ../pixels { Pixels, is_ignored, is_near }
import ../slot { Slot }
import ../tree { root }
import ./family { Family, Member, Sizing }
import ./growth { growth_of }
import ./hugs { hangs, hug_around_stretched }
import ./parents { Parent }
import ./sizing { hug_of }

// `lay_out` gives the tracks of the parent's children, at any size of that parent.
pub fn excuse_contents(
  pair: Pair,
  parent: Parent,
  lay_out: fn(Family) -> List<Track>,
  edit tracks: List<Track>,
) {
  family = parent.family
  if not family.may_flow or not has_wrong_length(pair, parent.part, family) { return }

  growths = allowed_growths(pair, parent)
  var blamed = family.order.by_start.filter(at => is_out(family, family.members[at], tracks[at]))
  for turn, growth in growths {
    if blamed.is_empty() { return }
    if growths[..turn].has(growth) or is_near(growth, family.growth) or family.room + growth < 0 {
      continue
    }

    other = resized(family, growth)
    other_tracks = lay_out(other)
    for at in blamed {
      if excuse(family, other, at, other_tracks[at]) is some(track) { tracks[at] = track }
    }

    blamed.retain(at => tracks[at].stopgap is none)
  }
}

// Its own fix would change its length along the family's axis, or its parent's would.
fn has_wrong_length(pair: Pair, part: Size, family: Family) -> Bool {
  pair.is_apart(family.growth, family.right_growth)
    or (pair.slip(part) is some(slip) and pair.is_apart(slip.length(family.axis), 0))
}

// A part may have the size that its fix gives it, keep its own unless it has to hug, hug, or
// stretch with its parent.
fn allowed_growths(pair: Pair, parent: Parent) -> List<Pixels> {
  Parent { part, family, runs, sizing, .. } = parent
  var growths: List<Pixels> = [family.right_growth]
  if sizing.hang is none or hangs(resized(family, 0)).0 is none { growths.push(0) }
  if parent.hug is some(hug) {
    growths.push(hug)
    if hug_around_stretched(family, it => hug_of(pair, it, runs)) is some(other) {
      growths.push(other)
    }
  }

  stretch = growth_of(pair, pair.tree.parent(part), family.axis)
  if part != root and not is_near(stretch, 0) { growths.push(stretch) }
  growths
}

// The members keep their sizes, and their distances from the top or from where reading starts.
fn resized(family: Family, growth: Pixels) -> Family {
  members = family.members.map(member => {
    parent = member.slot.arabic_parent.with_length(family.axis, family.room + growth)
    slot = Slot { ..member.slot, arabic_parent: parent }
    actual =
      member.actual.map(it => slot.with_lead(it, family.axis, member.slot.lead_of(it, family.axis)))
    Member { ..member, slot, actual, sizing: sizing_in(member, family.axis, growth) }
  })

  Family { ..family, members, growth, right_growth: growth }
}

// One that would otherwise have to hug may have stretched with a parent of that growth.
fn sizing_in(member: Member, axis: Axis, growth: Pixels) -> Sizing {
  Sizing { own, hang, is_too_short, .. } = member.sizing
  actual = member.actual else return member.sizing
  is_stretched = is_near(actual.length(axis) - member.before.length(), growth)
  if hang is not none and is_stretched and not is_too_short {
    Sizing { own, is_stretched }
  } else {
    member.sizing
  }
}

// A track that passes a member now, if `track` passes it in the `other` family.
fn excuse(family: Family, other: Family, at: Size, track: Track) -> Track? {
  if track.waits_for is not none { return none }
  (member, axis) = (other.members[at], family.axis)
  right = member.slot_on(axis, track).expected(try member.actual)
  lead = member.slot.lead_of(right, axis)

  // It may also have stretched with its container.
  lengths = [right.length(axis), track.length.at(family.growth)]
  lengths
    .map(length => Track {
      lead: track.lead,
      length: track.length,
      home: track.home,
      rounds_up: lead > track.lead_at(other.growth),
      stopgap: Stopgap { parent_growth: family.growth, lead, length },
    })
    .first_where(it => not is_out(family, family.members[at], it))
}

// Whether a track blames a member, for its place or its size along the family's axis.
fn is_out(family: Family, member: Member, track: Track) -> Bool {
  actual = member.actual else return false
  slip = actual.minus(member.slot_on(family.axis, track).expected(actual))
  shift = if family.axis == :across { slip.x } else { slip.y }
  not (is_ignored(shift, family.tolerance)
    and is_ignored(slip.length(family.axis), family.tolerance))
}
