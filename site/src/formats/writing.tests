import ../tests/helpers/screens { file_of, layers }
import ./matching { pair_up }
import ./outline { parse, write }

test "each edition comes back out as it went in, with what only it has" {
  source = file_of("S 99x99 / > A 1,0 9x9 keep / >> Gone 0,0 1x1 / > B 2,0 9x9 \"Hi\"")
  arabic =
    file_of("S 99x99 / > A 3,0 9x9 / >> New 0,0 1x1 / >>> Newer 0,0 1x1 / > B 4,0 9x9 \"أهلا\"")
  pair = pair_up(parse(source), parse(arabic))
  expect write(source_layers(pair)) == source
  expect write(arabic_layers_to_edit(pair)) == arabic
}

test "boxes that lie on top of each other don't trade pairs when a number is edited" {
  source = layers("S 99x99 / > Row 0,0 99x9 / >> Hi 0,0 9x9 \"Hi\"")
  shown = "> Row 0,0 99x9 / >> أهلا 90,0 9x9 \"أهلا\" / >> Dot 5,0 1x1"
  pair = pair_up(source, layers("S 99x99 / {shown} / > Row 0,0 99x9 / >> Hi 90,0 9x9 icon"))
  edited = write(arabic_layers_to_edit(pair)).replace("5,0", "6,0")
  expect pair.tree.parts[2].arabic_words == "أهلا"
  expect pair_up(source, parse(edited)).tree.parts[2].arabic_words == "أهلا"
}

test "a saved box only loses its words if it would trade places with an added one" {
  (second, words) = each(("Tab", ""), ("Dot", " \"هيا\""))
  source = layers("S 99x9 / > Tab 0,0 9x9 / > {second} 20,0 9x9")
  var review = Review(pair_up(source, layers("S 99x9 / > Tab 90,0 9x9 \"هيا\"")))
  review.fix_all()
  expect write(fixed_layers(review)).replace(" box", "")
    == file_of("S 99x9 / > Tab 90,0 9x9{words} / > {second} 70,0 9x9")
}

test "or if removing an extra one would make it its namesake's twin" {
  source = layers("S 99x9 / > D 0,0 9x9 \"1\" / > D 20,0 9x9 \"2\"")
  arabic = layers("S 99x9 / > D 90,0 9x9 \"2\" / > D 70,0 9x9 \"٢\" / > D 50,0 9x9 \"2\"")
  var review = Review(pair_up(source, arabic))
  review.fix_all()
  expect write(fixed_layers(review)) == file_of("S 99x9 / > D 90,0 9x9 \"1\" / > D 70,0 9x9 \"٢\"")
}

test "a screen that was paired before words were read keeps its words when it's saved" {
  layout = "S 99x9 keep / > D 0,0 9x9 \"1\" / > D 20,0 9x9 \"2\""
  var pair = pair_up(layers(layout), layers(layout))
  pair.tree.translate(1, 1, "D", "2")
  pair.tree.translate(2, 2, "D", "1")
  expect not pairs_survive_writing(pair)
  expect fixed_layers(Review(pair))[1..].map(it => it.words) == ["2", "1"]
}

test "each edition keeps the way that its own boxes point" {
  source =
    file_of("S 99x99 / > A 1,0 9x9 left / > B 2,0 9x9 / > C 3,0 9x9 right / > Gone 0,0 1x1 left")
  arabic =
    file_of("S 99x99 / > A 4,0 9x9 right / > B 5,0 9x9 left / > C 6,0 9x9 / > New 0,0 1x1 right")
  pair = pair_up(parse(source), parse(arabic))
  expect write(source_layers(pair)) == source
  expect write(arabic_layers_to_edit(pair)) == arabic
}
