type Small = Int where 0 <= it <= 9
data Sketch { x: Small, y: Small, width: Small, height: Small }

fn extent(start: Int, length: Int) -> Extent {
  Extent { start: Pixels(start), end: Pixels(start + length) }
}

test "a graze is touching, and any more is level" {
  expect extent(0, 10).is_before(extent(9, 10))
  expect extent(0, 10).is_level_with(extent(8, 10))
  expect extent(0, 24).is_level_with(extent(10, 1))
}

test "the order counts just those that are before each" (boxes: List<Sketch>) {
  extents = boxes.map(it => extent(it.x, it.width))
  order = Order(extents)
  for at, own in extents {
    before = order.by_end[..order.count_before[at]]
    for other, theirs in extents {
      expect before.has(other) == (theirs.is_before(own) and (theirs != own or other < at))
    }
  }
}

test "neighbors lead to every box that's level and before" (boxes: List<Sketch>) {
  along = boxes.map(it => extent(it.x * 3, it.width + 2))
  beside = boxes.map(it => extent(it.y, it.height + 2))
  order = Order(along)
  found = neighbors(along, order, beside)
  var reached = List.filled(boxes.size, Set<Size>())
  for box in order.by_start {
    for neighbor in found[box] {
      expect along[neighbor].is_before(along[box]) and beside[neighbor].is_level_with(beside[box])
      for further in copy reached[neighbor] { reached[box].add(further) }
      reached[box].add(neighbor)
    }

    for other in 0..boxes.size {
      if along[other].is_before(along[box]) and beside[other].is_level_with(beside[box]) {
        expect reached[box].has(other)
      }
    }
  }
}

test "each box of a row has one neighbor" {
  along = List.filled_by(4, at => extent(at * 30, 20))
  expect neighbors(along, Order(along), List.filled(4, extent(0, 20))) == [[], [0], [1], [2]]
}
