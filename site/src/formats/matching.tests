import ../rules/pixels { Pixels }
import ../tests/helpers/screens { layers, layers_in }

fn arabic_xs(source: Str, arabic: Str) -> List<Pixels?> {
  pair_up(layers_in("S 99x99", source), layers_in("Other 99x99", arabic)).arabic[1..]
    .map(frame => frame?.x)
}

test "boxes are paired by label, whatever their order or case" {
  expect arabic_xs("A 0,0 9x9 / B 0,0 9x9", "b 2,0 9x9 / a 1,0 9x9") == [1, 2]
}

test "a repeated label is paired under its own parent, and in order" {
  source = "A 0,0 9x9 / > Dot 0,0 1x1 / > Dot 0,0 1x1 / B 0,0 9x9 / > Dot 0,0 1x1"
  arabic = "B 4,0 9x9 / > Dot 5,0 1x1 / A 1,0 9x9 / > Dot 2,0 1x1 / > Dot 3,0 1x1"
  expect arabic_xs(source, arabic) == [1, 2, 3, 4, 5]
}

test "text that's labeled with its own words is paired with its translation" {
  source = "Hello 0,0 9x9 \"Hello\" / 42 0,0 9x9 \"42\" / Total 0,0 9x9 \"Total\""
  arabic = "Total 3,0 9x9 \"المجموع\" / 42 2,0 9x9 \"42\" / مرحبا 1,0 9x9 \"مرحبا\""
  expect arabic_xs(source, arabic) == [1, 2, 3]
}

test "namesakes are told apart by labels at any depth, and not by how many there are" {
  source = "T 0,0 9x9 / > G 0,0 1x1 / >> A 0,0 1x1 / T 0,0 9x9 / > G 0,0 1x1 / >> B 0,0 1x1"
  arabic = "T 4,0 9x9 / > G 5,0 1x1 / >> B 6,0 1x1 / >> B 7,0 1x1"
  expect arabic_xs(source, arabic) == [none, none, none, 4, 5, 6, 7]
}

test "a mark in either edition counts" {
  pair = pair_up(layers("S 9x9 / > A 0,0 1x1"), layers("S 9x9 / > A 0,0 1x1 keep"))
  expect pair.tree.parts[1].keeps_direction
}

test "pointing has no say in pairing" {
  (first, second) = each(("left", "right"), ("right", "left"), ("", "right"))
  source = "Arrow 0,0 9x9 left / Arrow 20,0 9x9 right"
  expect arabic_xs(source, "Arrow 1,0 9x9 {first} / Arrow 2,0 9x9 {second}") == [1, 2]
}
