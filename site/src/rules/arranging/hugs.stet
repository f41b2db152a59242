// A container may hug: keep its gap after its contents, as they'd be if all of them flowed.
import ./extents { Extent }
import ./family { Family, Member, Sizing }
import ../frame { Frame }
import ../pixels { Pixels, is_ignored, is_near, is_past }
import ./runs { Runs, widest_gap }
import ./stacks { flow, stack }

// The growth that hugging would give the family's parent, or none if it may not hug.
pub fn hug_down(family: Family) -> Pixels? {
  hug(family, it => flow(it, :as_is).map(track => track.end_at(0)))
}

pub fn hug_across(family: Family, runs: Runs, screen_width: Pixels) -> Pixels? {
  contents = try family.contents
  is_snug =
    not is_past(contents.start, widest_gap) and not is_past(family.room - contents.end, widest_gap)
  if not is_snug or is_past(family.room, (screen_width * 2).div(3, :down)) { return none }
  hug(family, it => {
    flowed = List.filled_by(runs.members.size, run => runs.flow(it, run, :as_is))
    runs.seats.map(((run, turn)) => flowed[run][turn].1.now.base)
  })
}

// `ends` gives where each member of a family ends once it has flowed.
fn hug(family: Family, ends: fn(Family) -> List<Pixels>) -> Pixels? {
  usual = try growth_to(family, ends(unstretched(family, keeps_own: true)))

  // A child that has stretched may have done just that, though it could have hugged instead.
  if family.members.any(it => it.sizing.is_stretched and it.sizing.own != 0) {
    other = growth_to(family, ends(unstretched(family, keeps_own: false)))
    if other is some(growth) and is_near(growth, family.growth) { return growth }
  }

  usual
}

// A parent has a second hugging growth, if children that could have hugged have stretched to that
// instead. `hug_of` gives a family's usual one.
pub fn hug_around_stretched(family: Family, hug_of: fn(Family) -> Pixels?) -> Pixels? {
  var others = copy family, changes = List<Pixels>()
  for edit member in others.members {
    Sizing { own, is_too_short, .. } = member.sizing
    change = (member.actual else continue).length(family.axis) - member.before.length()
    if own == 0 or is_too_short or is_near(change, own) or is_near(change, 0) { continue }
    changes.push(change)
    member.sizing = Sizing {}
  }

  if changes.is_empty() { return none }
  growth = try hug_of(others)
  if changes.any(change => is_near(change, growth)) { growth } else { none }
}

// Stretching isn't growth, so it's taken out: the parent has its original size here.
fn unstretched(family: Family, keeps_own: Bool = true) -> Family {
  members = family.members.map(member => Member {
    ..member,
    actual: none,
    sizing: Sizing {
      own: if keeps_own or not member.sizing.is_stretched { member.sizing.own } else { 0 },
    },
  })

  Family { ..family, members, growth: 0, right_growth: 0 }
}

fn growth_to(family: Family, ends: [Pixels]) -> Pixels? {
  growth = (try furthest(family, ends)) - (try family.contents).end
  if family.room + growth < 0 { none } else { growth }
}

fn furthest(family: Family, ends: [Pixels]) -> Pixels? {
  var found: Pixels? = none
  for at, member in family.members {
    if not member.is_background { found = max(found else ends[at], ends[at]) }
  }

  found
}

// How much further than in the original the contents hang below their parent, if that counts. It's
// given for the parent's original height, and then for that or its present one, whichever is more.
pub fn hangs(family: Family) -> (Pixels?, Pixels?) {
  tracks = stack(family)
  growths: List<Pixels> = [0, max(family.growth, 0)]
  depths = growths.map(growth => {
    depth = (try furthest(family, tracks.map(it => it.end_at(growth)))) - growth - family.floor()
    if is_past(depth, 0) and not is_ignored(depth, family.tolerance) { some(depth) } else { none }
  })

  (depths[0], depths[1])
}

// Whether each of some siblings wholly held another. If two have one frame, one that `grows` is
// the other's contents.
pub fn backgrounds(frames: [Frame], grows: [Bool]) -> List<Bool> {
  indexes = List.filled_by(frames.size, at => Size(at))
  (by_x, by_y) = (indexes.sorted_by(at => frames[at].x), indexes.sorted_by(at => frames[at].y))
  List.filled_by(frames.size, at => {
    own = frames[at]

    // Only those that start inside it need trying, which matters in a long row or column.
    across = starting_in(by_x, Extent { start: own.x, end: own.right() }, it => frames[it].x)
    down = starting_in(by_y, Extent { start: own.y, end: own.bottom() }, it => frames[it].y)
    (if across.size < down.size { across } else { down }).any(
      other => other != at
        and holds(own, frames[other])
        and not (grows[at] and holds(frames[other], own))
    )
  })
}

fn starting_in(sorted: [Size], extent: Extent, start_of: fn(Size) -> Pixels) -> [Size] {
  from = sorted.partition_point(it => is_past(extent.start, start_of(it)))
  sorted[from..sorted.partition_point(it => not is_past(start_of(it), extent.end))]
}

fn holds(outer: Frame, inner: Frame) -> Bool {
  not (is_past(outer.x, inner.x)
    or is_past(outer.y, inner.y)
    or is_past(inner.right(), outer.right())
    or is_past(inner.bottom(), outer.bottom()))
}
