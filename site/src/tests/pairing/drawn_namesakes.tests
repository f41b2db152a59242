// Layouts are drawn from a few labels, so that namesakes are common. A box's x says which it is.
import random { Rng }
import ../../formats/layer { Layer }
import ../../formats/matching { pair_up }
import ../../formats/outline { parse, write }
import ../../formats/writing { arabic_layers_to_edit, fixed_layers }
import ../../rules/pixels { Pixels }
import ../../rules/review { Review }
import ../helpers/screens

// Each box's label and words in the original, and then in Arabic. From `visa` on, a label may be on
// a box with words and on one without, or on a text in both editions.
table Word | english: Str | english_words: Str | arabic: Str | arabic_words: Str {
  tab      | "Tab"        | ""                 | "TAB"       | ""
  row      | "Row"        | ""                 | "Row"       | ""
  icon     | "Icon"       | ""                 | "Icon"      | ""
  yes      | "Yes"        | "Yes"              | "نعم"       | "نعم"
  no       | "No"         | "No"               | "لا"        | "لا"
  visa     | "Visa"       | "Visa"             | "Visa"      | "Visa"
  yes_icon | "Yes"        | ""                 | "yes"       | ""
  kept_no  | "No"         | "No"               | "No"        | "لا"
  worded   | "Tab"        | "Go"               | "Tab"       | "هيا"
  one      | "Tab"        | "1"                | "Tab"       | "1"
  two      | "Tab"        | "2"                | "Tab"       | "2"
  mistyped | "Tab"        | "1"                | "Tab"       | "2"
}

data Sketch { word: Word, parent: Size }

fn sketch(edit rng: Rng, last_word: Word = :mistyped) -> List<Sketch> {
  var boxes = List<Sketch>()
  for index in 0..2 + rng.below(14) {
    word = if rng.below(2) == 0 { Word.tab } else { Word.all[rng.below(Int(last_word) + 1)] }
    boxes.push(Sketch { word, parent: rng.below(index / 2 + 1) % max(index, 1) })
  }

  boxes
}

// The Arabic edition lists each box's children in any order.
fn written(edit rng: Rng, boxes: [Sketch], is_arabic: Bool, index: Size = 0) -> Text {
  word = boxes[index].word
  label = if is_arabic { word.arabic } else { word.english }
  var text = "{label} {index},0 9x9"
  words = if is_arabic { word.arabic_words } else { word.english_words }
  if not words.is_empty() { text.add(" \"{words}\"") }
  var children =
    List.filled_by(boxes.size, it => Size(it))[1..].filter(it => boxes[it].parent == index)
  if is_arabic { rng.shuffle(edit children) }
  for child in children {
    text.add(" / > {written(edit rng, boxes, is_arabic, child).replace(" / ", " / >")}")
  }

  text
}

fn edition(edit rng: Rng, boxes: [Sketch], is_arabic: Bool) -> List<Layer> {
  screens.layers(written(edit rng, boxes, is_arabic))
}

fn Layer.name(self) -> Text { @label.lower_ascii() }

fn Layer.has_words(self) -> Bool { @words != "" }

fn Layer.is_own_label(self) -> Bool { @label == @words }

fn children(layers: [Layer], parent: Size) -> List<Size> {
  List.filled_by(layers.size, it => Size(it))[1..].filter(it => layers[it].parent == parent)
}

// The labels inside a box, as they count in telling namesakes apart.
fn held(layers: [Layer], box: Size, other_edition: [Layer]) -> List<Text> {
  children(layers, box).flat_map(child => {
    layer = layers[child]
    is_shared = other_edition.any(it => it.has_words() and it.name() == layer.name())
    name = if layer.is_own_label() and not is_shared { "" } else { layer.name() }
    held(layers, child, other_edition) + [name]
  })
}

fn are_namesakes(a: Layer, b: Layer) -> Bool {
  a.name() == b.name() and a.has_words() == b.has_words()
}

// The children of `parent` that are namesakes of `layer`, and hold just those labels.
fn alike(
  layers: [Layer],
  other_edition: [Layer],
  parent: Size,
  layer: Layer,
  labels: [Text],
) -> List<Size> {
  children(layers, parent).filter(
    it => are_namesakes(layers[it], layer)
      and Set.of(held(layers, it, other_edition)) == Set.of(labels)
  )
}

// The words on a box and on all that's inside it.
fn shown(layers: [Layer], box: Size) -> List<Text> {
  inside = children(layers, box).flat_map(child => shown(layers, child))
  (inside + [layers[box].words]).filter(words => words != "").sorted()
}

// The children of `parent` that are namesakes of `layer`, and show just those words.
fn showing(layers: [Layer], parent: Size, layer: Layer, words: [Text]) -> List<Size> {
  children(layers, parent)
    .filter(it => are_namesakes(layers[it], layer) and shown(layers, it) == words)
}

// The children of `parent` that are namesakes of `layer`, in the order of their words.
fn by_words(layers: [Layer], parent: Size, layer: Layer) -> List<Size> {
  children(layers, parent)
    .filter(it => are_namesakes(layers[it], layer))
    .sorted_by(it => shown(layers, it))
}

fn can_pair(step: Int, a: Layer, b: Layer) -> Bool {
  match step {
    1 => are_namesakes(a, b)
    2 => a.name() == b.name()
    else => a.is_own_label() and b.is_own_label()
  }
}

// A slow model of README.md's rule, which gives the Arabic box for each of the original's.
fn plainly_paired(source: [Layer], arabic: [Layer]) -> List<Size?> {
  var twins: List<Size?> = List.filled(source.size, none)
  twins[0] = 0
  for parent in 0..source.size {
    twin = twins[parent] else continue
    for box in children(source, parent) {
      labels = held(source, box, arabic)
      if alike(source, arabic, parent, source[box], labels).size == 1
          and alike(arabic, source, twin, source[box], labels) is [only] {
        twins[box] = only
      }
    }

    for box in children(source, parent) {
      words = shown(source, box)
      originals = showing(source, parent, source[box], words).filter(it => twins[it] is none)
      translations = showing(arabic, twin, source[box], words).filter(it => not twins.has(it))
      if words.is_empty() or originals.size != translations.size { continue }
      for at, original in originals { twins[original] = translations[at] }
    }

    for box in children(source, parent) {
      originals = by_words(source, parent, source[box])
      translations = by_words(arabic, twin, source[box])
      words = originals.map(it => shown(source, it))
      are_distinct = words.all(it => not it.is_empty() and words.count(other => other == it) == 1)
      if not are_distinct or words != translations.map(it => shown(arabic, it)) { continue }
      for original in originals {
        if twins[original] is none {
          twins[original] = translations.first_where(it => not twins.has(it))
        }
      }
    }

    for step in 1..=3 {
      for box in children(source, parent) {
        if twins[box] is not none { continue }
        twins[box] = children(arabic, twin)
          .first_where(it => can_pair(step, source[box], arabic[it]) and not twins.has(it))
      }
    }
  }

  twins
}

test "namesakes that hold different labels find each other, in any order" (seed: u32) {
  var rng = random.new(seed)
  boxes = sketch(edit rng, last_word: :no)
  source = edition(edit rng, boxes, false)
  arabic = edition(edit rng, boxes, true)
  pair = pair_up(source, arabic)
  var is_distinct: List<Bool> = [true]
  for box in 1..source.size {
    parent = source[box].parent
    rivals = if source[box].is_own_label() {
      children(source, parent).filter(it => source[it].is_own_label())
    } else {
      alike(source, arabic, parent, source[box], held(source, box, arabic))
    }

    is_distinct.push(is_distinct[parent] and rivals.size == 1)
    if is_distinct[box] { expect pair.arabic[box] == pair.source[box] }
  }
}

// A marked row of cells, each of which is given its number, its place and its other contents.
fn cells(edit rng: Rng, xs: [Int], contents: [Text], is_nested: Bool) -> List<Layer> {
  var lines = List<Text>()
  for number, x in xs {
    var inside: List<Text> = [contents[number]]
    if is_nested { inside.push(" / >> D 0,0 4x9 \"{number}\"") }
    if is_nested { inside.push(" / >> D 5,0 4x9 \"px\"") }
    rng.shuffle(edit inside)
    words = if is_nested { "" } else { " \"{number}\"" }
    lines.push(" / > Cell {x},0 9x9{words}{inside.join("")}")
  }

  rng.shuffle(edit lines)
  screens.layers("Row 99x9 keep{lines.join("")}")
}

test "namesakes that show different words differ just if they've moved, in any order" (seed: u32) {
  var rng = random.new(seed)
  xs = List.filled_by(2 + rng.below(4), at => Int(at) * 10)
  var arabic_xs = copy xs
  rng.shuffle(edit arabic_xs)
  contents = xs.map(_ => " / >> Icon 0,0 1x1".repeat(rng.below(2)))
  is_nested = rng.below(2) == 0
  source = cells(edit rng, xs, contents, is_nested)
  pair = pair_up(source, cells(edit rng, arabic_xs, contents, is_nested))
  var moved = List<Int>()
  for part in 0..pair.tree.size() {
    if pair.differs(part) { moved.push(source[part].frame.x.to_int(:down)) }
  }

  expect moved.sorted() == xs.filter(x => arabic_xs[x / 10] != x)
}

test "nor has their order a say if the labels that they hold contradict their words" (seed: u32) {
  var rng = random.new(seed)
  xs = List.filled_by(2 + rng.below(5), at => Int(at) * 10)
  var contents = xs.map(x => if rng.below(2) == 0 { "" } else { " / >> Badge{x} 0,0 1x1" })
  before = copy contents
  rng.shuffle(edit contents)
  is_nested = rng.below(2) == 0
  var pairings = List<List<(Pixels?, Pixels?)>>()
  for _ in 0..4 {
    source = cells(edit rng, xs, before, is_nested)
    pair = pair_up(source, cells(edit rng, xs, contents, is_nested))
    in_order = children(source, 0).sorted_by(cell => source[cell].frame.x)
    pairings.push(in_order.map(cell => (pair.source[cell]?.x, pair.arabic[cell]?.x)))
  }

  expect pairings.all(it => it == pairings[0])
}

test "any two layouts are paired as the plain model pairs them" (seed: u32) {
  var rng = random.new(seed)
  for _ in 0..10 {
    first = sketch(edit rng)
    second = if rng.below(2) == 0 { first } else { sketch(edit rng) }
    source = edition(edit rng, first, false)
    arabic = edition(edit rng, second, true)
    expect pair_up(source, arabic).arabic[..source.size]
      == plainly_paired(source, arabic).map(twin => twin.map(it => arabic[it].frame))
  }
}

test "a trip through Edit layouts changes no pair" (seed: u32) {
  var rng = random.new(seed)
  for _ in 0..10 {
    (first, second) = (sketch(edit rng), sketch(edit rng))
    source = edition(edit rng, first, false)
    pair = pair_up(source, edition(edit rng, second, true))
    edited = parse(write(arabic_layers_to_edit(pair)))
    expect pair_up(source, edited).arabic[..source.size] == pair.arabic[..source.size]
  }
}

test "nor does saving the layout and loading it, before any fix or after Fix all" (seed: u32) {
  var rng = random.new(seed)
  for _ in 0..30 {
    first = sketch(edit rng)
    second = if rng.below(2) == 0 { first } else { sketch(edit rng) }
    source = edition(edit rng, first, false)
    var review = Review(pair_up(source, edition(edit rng, second, true)))
    if rng.below(2) == 0 { review.fix_all() }
    saved = parse(write(fixed_layers(review)))
    expect pair_up(source, saved).arabic[..source.size] == review.pair.arabic[..source.size]
  }
}

fn stacked(layers: [Layer]) -> List<Layer> {
  layers.map(layer => Layer { ..layer, frame: layers[0].frame })
}

test "nor would it if boxes had the same numbers" (seed: u32) {
  var rng = random.new(seed)
  for _ in 0..100 {
    first = sketch(edit rng)
    second = if rng.below(2) == 0 { first } else { sketch(edit rng) }
    source = edition(edit rng, first, false)
    arabic = edition(edit rng, second, true)
    expect write(arabic_layers_to_edit(pair_up(stacked(source), stacked(arabic))))
      == write(stacked(arabic_layers_to_edit(pair_up(source, arabic))))
  }
}
