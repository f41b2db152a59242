import ../rules/pixels { Pixels }
import ../rules/review { Review }
import ./outline { parse, write }

fn arabic_xs(source: Str, arabic: Str) -> List<Pixels?> {
  pair_up(parse("S 99x99\n{source}"), parse("Other 99x99\n{arabic}")).arabic[1..]
    .map(frame => frame?.x)
}

test "boxes are paired by label, whatever their order or case" {
  expect arabic_xs(" A 0,0 9x9\n B 0,0 9x9", " b 2,0 9x9\n a 1,0 9x9") == [1, 2]
}

test "a repeated label is paired under its own parent, and in order" {
  source = " A 0,0 9x9\n  Dot 0,0 1x1\n  Dot 0,0 1x1\n B 0,0 9x9\n  Dot 0,0 1x1"
  arabic = " B 4,0 9x9\n  Dot 5,0 1x1\n A 1,0 9x9\n  Dot 2,0 1x1\n  Dot 3,0 1x1"
  expect arabic_xs(source, arabic) == [1, 2, 3, 4, 5]
}

test "text that's labeled with its own words is paired with its translation" {
  source = " Hello 0,0 9x9 \"Hello\"\n 42 0,0 9x9 \"42\"\n Total 0,0 9x9 \"Total\""
  arabic = " Total 3,0 9x9 \"المجموع\"\n 42 2,0 9x9 \"42\"\n مرحبا 1,0 9x9 \"مرحبا\""
  expect arabic_xs(source, arabic) == [1, 2, 3]
}

test "namesakes are told apart by labels at any depth, and not by how many there are" {
  source = " T 0,0 9x9\n  G 0,0 1x1\n   A 0,0 1x1\n T 0,0 9x9\n  G 0,0 1x1\n   B 0,0 1x1"
  arabic = " T 4,0 9x9\n  G 5,0 1x1\n   B 6,0 1x1\n   B 7,0 1x1"
  expect arabic_xs(source, arabic) == [none, none, none, 4, 5, 6, 7]
}

test "each edition comes back out as it went in, with what only it has" {
  source = "S 99x99\n  A 1,0 9x9 keep\n    Gone 0,0 1x1\n  B 2,0 9x9 \"Hi\"\n"
  arabic = "S 99x99\n  A 3,0 9x9\n    New 0,0 1x1\n      Newer 0,0 1x1\n  B 4,0 9x9 \"أهلا\"\n"
  pair = pair_up(parse(source), parse(arabic))
  expect write(layers_of(pair.tree, pair.source, :source)) == source
  expect write(arabic_layers_to_edit(pair)) == arabic
}

test "a mark in either edition counts" {
  pair = pair_up(parse("S 9x9\n A 0,0 1x1"), parse("S 9x9\n A 0,0 1x1 keep"))
  expect pair.tree.parts[1].keeps_direction
}

test "boxes that lie on top of each other don't trade pairs when a number is edited" {
  source = parse("S 99x99\n Row 0,0 99x9\n  Hi 0,0 9x9 \"Hi\"")
  shown = " Row 0,0 99x9\n  أهلا 90,0 9x9 \"أهلا\"\n  Dot 5,0 1x1"
  pair = pair_up(source, parse("S 99x99\n{shown}\n Row 0,0 99x9\n  Hi 90,0 9x9 icon"))
  edited = write(arabic_layers_to_edit(pair)).replace("5,0", "6,0")
  expect pair.tree.parts[2].arabic_words == "أهلا"
  expect pair_up(source, parse(edited)).tree.parts[2].arabic_words == "أهلا"
}

test "a saved box only loses its words if it would trade places with an added one" {
  (second, words) = each(("Tab", ""), ("Dot", " \"هيا\""))
  source = parse("S 99x9\n Tab 0,0 9x9\n {second} 20,0 9x9")
  var review = Review(pair_up(source, parse("S 99x9\n Tab 90,0 9x9 \"هيا\"")))
  review.fix_all()
  expect write(fixed_layers(review)).replace(" box", "")
    == "S 99x9\n  Tab 90,0 9x9{words}\n  {second} 70,0 9x9\n"
}

test "or if removing an extra one would make it its namesake's twin" {
  source = parse("S 99x9\n D 0,0 9x9 \"1\"\n D 20,0 9x9 \"2\"")
  arabic = parse("S 99x9\n D 90,0 9x9 \"2\"\n D 70,0 9x9 \"٢\"\n D 50,0 9x9 \"2\"")
  var review = Review(pair_up(source, arabic))
  review.fix_all()
  expect write(fixed_layers(review)) == "S 99x9\n  D 90,0 9x9 \"1\"\n  D 70,0 9x9 \"٢\"\n"
}

test "a screen that was paired before words were read keeps its words when it's saved" {
  layout = "S 99x9 keep\n D 0,0 9x9 \"1\"\n D 20,0 9x9 \"2\""
  var pair = pair_up(parse(layout), parse(layout))
  pair.tree.translate(1, 1, "D", "2")
  pair.tree.translate(2, 2, "D", "1")
  expect has_outdated_pairs(pair)
  expect fixed_layers(Review(pair))[1..].map(it => it.words) == ["2", "1"]
}

test "each edition keeps the way that its own boxes point" {
  source = "S 99x99\n  A 1,0 9x9 left\n  B 2,0 9x9\n  C 3,0 9x9 right\n  Gone 0,0 1x1 left\n"
  arabic = "S 99x99\n  A 4,0 9x9 right\n  B 5,0 9x9 left\n  C 6,0 9x9\n  New 0,0 1x1 right\n"
  pair = pair_up(parse(source), parse(arabic))
  expect write(layers_of(pair.tree, pair.source, :source)) == source
  expect write(arabic_layers_to_edit(pair)) == arabic
}

test "pointing has no say in pairing" {
  (first, second) = each(("left", "right"), ("right", "left"), ("", "right"))
  source = " Arrow 0,0 9x9 left\n Arrow 20,0 9x9 right"
  expect arabic_xs(source, " Arrow 1,0 9x9 {first}\n Arrow 2,0 9x9 {second}") == [1, 2]
}
