// Layouts are drawn from a few labels, so that namesakes are common. A box's x says which it is.
import random { Rng }
import ./formats/layer { Layer }
import ./formats/matching { arabic_layers_to_edit, pair_up }
import ./formats/outline { parse, write }

// The last two are text that's labeled with its own words.
table Word | english: Str | arabic: Str {
  tab      | "Tab"        | "TAB"
  row      | "Row"        | "Row"
  icon     | "Icon"       | "Icon"
  yes      | "Yes"        | "نعم"
  no       | "No"         | "لا"
}

data Sketch { word: Word, parent: Size }

fn sketch(edit rng: Rng) -> List<Sketch> {
  var boxes = List<Sketch>()
  for index in 0..2 + rng.below(14) {
    word = if rng.below(2) == 0 { Word.tab } else { Word.all[rng.below(5)] }
    boxes.push(Sketch { word, parent: rng.below(index / 2 + 1) % max(index, 1) })
  }

  boxes
}

// The Arabic edition lists each box's children in any order.
fn written(edit rng: Rng, boxes: [Sketch], is_arabic: Bool, index: Size = 0) -> Text {
  word = boxes[index].word
  label = if is_arabic { word.arabic } else { word.english }
  var text = "{label} {index},0 9x9"
  if word is :yes | :no { text.add(" \"{label}\"") }
  var children =
    List.filled_by(boxes.size, it => Size(it))[1..].filter(it => boxes[it].parent == index)
  if is_arabic { rng.shuffle(edit children) }
  for child in children {
    text.add("\n{written(edit rng, boxes, is_arabic, child)}".replace("\n", "\n "))
  }

  text
}

fn name(layer: Layer) -> Text {
  if layer.label == layer.words { "" } else { layer.label.lower_ascii() }
}

fn children(layers: [Layer], parent: Size) -> List<Size> {
  List.filled_by(layers.size, it => Size(it))[1..].filter(it => layers[it].parent == parent)
}

fn held(layers: [Layer], box: Size) -> List<Text> {
  children(layers, box).flat_map(child => held(layers, child) + [name(layers[child])])
}

// The children of `parent` that have the label of `others[box]`, and hold the labels that it does.
fn alike(layers: [Layer], parent: Size, others: [Layer], box: Size) -> List<Size> {
  children(layers, parent).filter(
    it => name(layers[it]) == name(others[box])
      and Set.of(held(layers, it)) == Set.of(held(others, box))
  )
}

// A slow model of README.md's rule, which gives the Arabic box for each of the original's.
fn plainly_paired(source: [Layer], arabic: [Layer]) -> List<Size?> {
  var twins: List<Size?> = List.filled(source.size, none)
  twins[0] = 0
  for parent in 0..source.size {
    twin = twins[parent] else continue
    for box in children(source, parent) {
      if alike(source, parent, source, box).size == 1
          and alike(arabic, twin, source, box) is [only] {
        twins[box] = only
      }
    }

    for box in children(source, parent) {
      if twins[box] is not none { continue }
      twins[box] = children(arabic, twin)
        .first_where(it => name(arabic[it]) == name(source[box]) and not twins.has(it))
    }
  }

  twins
}

test "namesakes that hold different labels find each other, in any order" (seed: u32) {
  var rng = random.new(seed)
  boxes = sketch(edit rng)
  source = parse(written(edit rng, boxes, false))
  pair = pair_up(source, parse(written(edit rng, boxes, true)))
  var is_distinct: List<Bool> = [true]
  for box in 1..source.size {
    parent = source[box].parent
    is_distinct.push(is_distinct[parent] and alike(source, parent, source, box).size == 1)
    if is_distinct[box] { expect pair.arabic[box] == pair.source[box] }
  }
}

test "any two layouts are paired as the plain model pairs them" (seed: u32) {
  var rng = random.new(seed)
  (first, second) = (sketch(edit rng), sketch(edit rng))
  source = parse(written(edit rng, first, false))
  arabic = parse(written(edit rng, second, true))
  expect pair_up(source, arabic).arabic[..source.size]
    == plainly_paired(source, arabic).map(twin => twin.map(it => arabic[it].frame))
}

test "a trip through Edit layouts changes no pair" (seed: u32) {
  var rng = random.new(seed)
  for _ in 0..10 {
    (first, second) = (sketch(edit rng), sketch(edit rng))
    source = parse(written(edit rng, first, false))
    pair = pair_up(source, parse(written(edit rng, second, true)))
    edited = parse(write(arabic_layers_to_edit(pair)))
    expect pair_up(source, edited).arabic[..source.size] == pair.arabic[..source.size]
  }
}
