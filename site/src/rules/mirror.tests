import ./tree { Part }

// A header with a logo of two pieces. The odd widths would show any rounding.
fn header(keeps_direction: Bool) -> (Tree, Layout) {
  var parts = Tree(Part { label: "Header" })
  logo = parts.add(Part { label: "Logo", keeps_direction })
  parts.add(Part { label: "Mark", parent: logo })
  name = parts.add(Part { label: "Name", parent: logo })
  parts.add(Part { label: "Initial", parent: name })
  (
    parts,
    [
      Frame(0, 0, 375, 60), Frame(16, 10, 101, 40), Frame(0, 0, 40, 40), Frame(44, 0, 57, 40),
      Frame(1, 2, 10, 20),
    ],
  )
}

test "each part swaps its left and right gaps" {
  (parts, layout) = header(false)
  expect mirror(parts, layout).filter_map(frame => frame?.x) == [0, 258, 61, 0, 46]
  expect parts.on_screen(mirror(parts, layout), 4) == Frame(304, 12, 10, 20)
}

test "a protected group changes sides, and nothing in it is flipped at any depth" {
  (parts, layout) = header(true)
  expect mirror(parts, layout).filter_map(frame => frame?.x) == [0, 258, 0, 44, 1]
}

test "an arrow is turned round, unless it's marked or in a marked group" {
  var parts = Tree(Part { label: "Screen" })
  parts.add(Part { label: "Back", source_points: :left })
  parts.add(Part { label: "Next", source_points: :right })
  player = parts.add(Part { label: "Player", source_points: :left, keeps_direction: true })
  row = parts.add(Part { label: "Row", parent: player })
  parts.add(Part { label: "Play", parent: row, source_points: :right })
  expect mirrored_directions(parts) == [none, :right, :left, :left, none, :right]
}
