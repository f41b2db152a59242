// Which siblings come before which, along one axis of their parent.
import ../pixels { Pixels }

// Boxes of text often overlap their neighbors by this much, and are still meant to follow them.
pub const graze: Pixels = 1

// It's measured from the top, or from where reading starts.
pub data Extent { start: Pixels, end: Pixels }

pub fn Extent.length(self) -> Pixels { @end - @start }

pub fn Extent.is_before(self, other: Extent) -> Bool {
  @end <= other.start + graze
    and (@start < other.start or (@start == other.start and @end <= other.end))
}

pub fn Extent.is_level_with(self, other: Extent) -> Bool {
  not @is_before(other) and not other.is_before(self)
}

fn Extent.covers(self, other: Extent) -> Bool { @start <= other.start and other.end <= @end }

// The order of some extents, which are known by their indexes.
pub type Order {
  pub readonly by_start: List<Size>,
  pub readonly by_end: List<Size>,
  // For each extent, how many of `by_end` are before it.
  pub readonly count_before: List<Size>,
}

pub fn Order.new(extents: [Extent]) -> Order {
  by_start = List
    .filled_by(extents.size, at => Size(at))
    .sorted_by(at => (extents[at].start, extents[at].end))
  by_end = by_start.sorted_by(at => max(extents[at].end - graze, extents[at].start))
  var count_before = List.filled(extents.size, Size(0)), count: Size = 0
  for at in by_start {
    while by_end[count] != at and extents[by_end[count]].is_before(extents[at]) { count += 1 }
    count_before[at] = count
  }

  Order { by_start, by_end, count_before }
}

// For each box, those before it `along` one axis that are level with it on the other, with no such
// box in between. If it's kept clear of these, and they of theirs, it's clear of all the rest.
pub fn neighbors(along: [Extent], order: Order, beside: [Extent]) -> List<List<Size>> {
  (bands, band_of) = banded(order, beside)
  List.filled_by(along.size, box => {
    var found = List<Size>(), latest: Size? = none, wall: Size? = none
    band = bands[band_of[box]]
    for turn in reverse band[..band.partition_point(it => it < order.count_before[box])] {
      other = order.by_end[turn]

      // Nothing can be seen past a neighbor that covers the box's whole side.
      if wall is some(it) and along[other].end < along[it].start { break }
      if not beside[other].is_level_with(beside[box]) { continue }
      is_hidden = latest is some(last)
        and along[other].is_before(along[last])
        and found.any(
          it => along[other].is_before(along[it]) and beside[other].is_level_with(beside[it])
        )
      if is_hidden { continue }
      found.push(other)
      if latest is not some(last) or along[other].start > along[last].start { latest = other }
      if wall is none and beside[other].covers(beside[box]) { wall = other }
    }

    found
  })
}

// Splits boxes into bands, so that none is level with one in another. That saves trying each row of
// a long list against all the others. A band has its boxes' turns in `by_end`.
fn banded(order: Order, beside: [Extent]) -> (List<List<Size>>, List<Size>) {
  // A background would join them all. It's neither before nor after anything, so it's in the first.
  leading = order.count_before.max() else 0
  var bands: List<List<Size>> = [[]]
  var band_of = List.filled(beside.size, Size(0))
  var end: Pixels? = none
  ordered =
    order.by_end[..leading] + order.by_end[leading..].filter(it => order.count_before[it] > 0)
  for box in ordered.sorted_by(it => beside[it].start) {
    if end is not some(reach) or reach < beside[box].start { bands.push([]) }
    end = max(end else beside[box].end, beside[box].end)
    band_of[box] = bands.size - 1
  }

  for turn, box in order.by_end[..leading] { bands[band_of[box]].push(turn) }
  (bands, band_of)
}
