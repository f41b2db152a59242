import ../tests/helpers/screens { pair_of }
import ./repair { with_every_fix }

fn reasons(source: Str, arabic: Str) -> List<Reason> {
  pair = pair_of(source, arabic)
  var found = List<Reason>()
  for part in 0..pair.tree.size() {
    if pair.differs(part) {
      found.push(reason_for(pair, with_every_fix(pair), part, families(pair)[0]))
    }
  }

  found
}

const row = "A 20,10 40x40 / B 70,10 40x40 / C 350,10 40x40"
const column = "A 20,10 300x20 / B 20,40 60x20 / C 20,70 80x20"

test "siblings that have changed places are traced to order" {
  expect reasons(row, row) == [:wrong_order, :wrong_order, :wrong_order]
  expect reasons(row, "A 290,10 40x40 / B 340,10 40x40 / C 10,10 40x40")
    == [:wrong_order, :wrong_order]
}

test "a side whose parts all slip together is traced to padding" {
  right = Reason.wrong_padding(:right, 10, 20)
  expect reasons(row, "A 350,10 40x40 / B 300,10 40x40 / C 20,10 40x40") == [right, right, right]
  expect reasons(row, "A 350,10 40x40 / B 300,10 40x40 / C 10,10 40x40") == [right, right]
  expect reasons(row, "A 340,10 40x40 / B 290,10 40x40 / C 24,10 40x40")
    == [:wrong_padding(:left, 24, 10)]
  top = Reason.wrong_padding(:top, 16, 10)
  expect reasons(column, "A 80,16 300x20 / B 320,46 60x20 / C 300,76 80x20") == [top, top, top]
}

test "a bar from edge to edge doesn't hide the padding" {
  expect reasons("Bar 0,0 400x9 / A 20,10 40x40", "Bar 0,0 400x9 / A 332,10 40x40")
    == [:wrong_padding(:right, 28, 20)]
}

test "a column that's held to the wrong place is traced to alignment" {
  expect reasons(column, column) == [:wrong_side, :wrong_side, :wrong_side]
  expect reasons(column, "A 80,10 300x20 / B 170,40 60x20 / C 300,70 80x20") == [:wrongly_centered]
  expect reasons(column, "A 80,10 300x20 / B 314,40 60x20 / C 300,70 80x20") == [:out_of_line(1)]
  expect reasons("A 20,10 40x40", "A 20,10 40x40") == [:wrong_side]
  expect reasons("A 180,10 40x40", "A 188,10 40x40") == [:off_center]
  expect reasons("A 20,180 40x40", "A 340,170 40x40") == [:off_middle]
}

test "a slip that its parent doesn't explain is only called spacing" {
  expect reasons(row, "A 340,10 40x40 / B 283,12 40x40 / C 10,10 40x40") == [:shifted(-7, 2)]
  expect reasons(column, "A 80,10 300x20 / B 320,40 60x20 / C 300,79 80x20") == [:shifted(0, 9)]
}

test "a part may be the wrong size, missing or extra" {
  expect reasons(row, "A 335,10 45x40 / C 10,10 40x40 / D 0,0 9x9")
    == [:resized(1), :missing(2), :extra(4)]
}

test "a stray hundredth doesn't change the cause" {
  halves = "A 0,10 200.01x40 / B 200,10 200x40"
  expect reasons(halves, halves) == [:wrong_order, :wrong_order]
  expect reasons("Bar 0,0 399.99x9 / A 20,10 40x40", "Bar 0,0 399.99x9 / A 332,10 40x40")
    == [:wrong_padding(:right, 28, 20)]
  expect reasons("A 20,10 40x40", "A 360.01,10 40x40") == [:wrong_padding(:right, -0.01, 20)]
  expect reasons("A 20,10 300x20 / B 19.99,40 60x20", "A 80,10 300x20 / B 314,40 60x20")
    == [:out_of_line(1)]
}

test "padding that's only half a pixel out isn't blamed" {
  expect reasons(row, "A 340.5,10 40x40 / B 291,10 40x40 / C 10,10 40x40") == [:shifted(1, 0)]
}

test "hairlines that lay on top of each other have no order to get wrong" {
  expect reasons("A 150,10 0.5x40 / B 150,10 0.5x40", "A 259.5,10 0.5x40 / B 249.5,10 0.5x40")
    == [:out_of_line(2)]
}
