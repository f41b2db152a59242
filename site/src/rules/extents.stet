// Which siblings come before which, along one axis of their parent.
import ./pixels { Pixels }

// Boxes of text often overlap their neighbors by this much, and are still meant to follow them.
pub const graze: Pixels = 1

// It's measured from the top, or from where reading starts.
pub data Extent { start: Pixels, end: Pixels }

pub fn Extent.length(self) -> Pixels { @end - @start }

pub fn Extent.is_before(self, other: Extent) -> Bool {
  @end <= other.start + graze
    and (@start < other.start or (@start == other.start and @end <= other.end))
}

pub fn Extent.is_level_with(self, other: Extent) -> Bool {
  not @is_before(other) and not other.is_before(self)
}

fn Extent.covers(self, other: Extent) -> Bool { @start <= other.start and other.end <= @end }

// The order of some extents, which are known by their indexes.
pub type Order {
  pub readonly by_start: List<Size>,
  pub readonly by_end: List<Size>,
  // For each extent, how many of `by_end` are before it.
  pub readonly count_before: List<Size>,
}

pub fn Order.new(extents: [Extent]) -> Order {
  by_start = List
    .filled_by(extents.size, at => Size(at))
    .sorted_by(at => (extents[at].start, extents[at].end))
  by_end = by_start.sorted_by(at => max(extents[at].end - graze, extents[at].start))
  var count_before = List.filled(extents.size, Size(0)), count: Size = 0
  for at in by_start {
    while by_end[count] != at and extents[by_end[count]].is_before(extents[at]) { count += 1 }
    count_before[at] = count
  }

  Order { by_start, by_end, count_before }
}

// For each box, those before it `along` one axis that are level with it on the other, with no such
// box in between. If it's kept clear of these, and they of theirs, it's clear of all the rest.
pub fn neighbors(along: [Extent], order: Order, beside: [Extent]) -> List<List<Size>> {
  List.filled_by(along.size, box => {
    var found = List<Size>(), latest: Size? = none, wall: Size? = none
    for other in reverse order.by_end[..order.count_before[box]] {
      // Nothing can be seen past a neighbor that covers the box's whole side.
      if wall is some(it) and along[other].end < along[it].start { break }
      if not beside[other].is_level_with(beside[box]) { continue }
      is_hidden = latest is some(last)
        and along[other].is_before(along[last])
        and found.any(
          it => along[other].is_before(along[it]) and beside[other].is_level_with(beside[it])
        )
      if is_hidden { continue }
      found.push(other)
      if latest is not some(last) or along[other].start > along[last].start { latest = other }
      if wall is none and beside[other].covers(beside[box]) { wall = other }
    }

    found
  })
}
