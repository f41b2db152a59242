// Screens with all sorts of fractions are written out as text, and judged by the numbers that were
// written. So it doesn't matter where between the file and the correction list one might be lost.
import random { Rng }
import ../../formats/matching { pair_up }
import ../../formats/outline
import ../../formats/reading { read_layout }
import ../../formats/writing { arabic_layers_to_edit, source_layers }
import ../../report/corrections { list_for }
import ../../rules/review { Review }
import ../helpers/screens { opened_from, stored }

// Lengths are counted in hundred-thousandths, so that the tests' own sums are exact.
const pixel = 100_000

type Format = as_outline | as_json | as_figma

data Sketch {
  label: Text,
  words: Text = "",
  parent: Size,
  x: Int,
  y: Int,
  width: Int,
  height: Int,
  is_text: Bool,
  keeps_direction: Bool,
  is_protected: Bool,
}

fn length(edit rng: Rng) -> Int {
  fractions = [0, pixel / 2, pixel / 4, pixel / 3, rng.below(pixel)]
  (2 + rng.below(30)) * pixel + fractions[rng.below(5)]
}

fn under_half(edit rng: Rng) -> Int {
  slips = [0, 49_980, rng.below(49_980)]
  slips[rng.below(3)] * sign(edit rng)
}

fn sign(edit rng: Rng) -> Int { rng.below(2) * 2 - 1 }

// The boxes are in the order of their lines, so a box's index is its part's.
fn original(edit rng: Rng) -> List<Sketch> {
  var boxes = List<Sketch>()
  for index in 0..2 + rng.below(8) {
    var parent: Size = max(index - 1, 0)
    while parent > 0 and rng.below(2) == 0 { parent = boxes[parent].parent }
    boxes.push(Sketch {
      label: "P{index}",
      parent,
      x: length(edit rng) - 5 * pixel,
      y: length(edit rng) - 5 * pixel,
      width: length(edit rng),
      height: length(edit rng),
      is_text: rng.below(3) == 0,
      keeps_direction: rng.below(6) == 0,
      is_protected: index > 0 and (boxes[parent].keeps_direction or boxes[parent].is_protected),
    })
  }

  boxes
}

fn flipped(boxes: [Sketch]) -> List<Sketch> {
  boxes.map(box => if box.is_protected {
    box
  } else {
    Sketch { ..box, x: boxes[box.parent].width - box.x - box.width }
  })
}

fn number(count: Int) -> Text { (F64(count) / F64(pixel)).to_fixed(5) }

// `origin` is what the box's x and y are measured from.
fn written(boxes: [Sketch], format: Format, index: Size = 0, origin: (Int, Int) = (0, 0)) -> Text {
  box = boxes[index]
  (x, y) = (origin.0 + box.x, origin.1 + box.y)
  var children = List<Text>()
  for child in index + 1..boxes.size {
    if boxes[child].parent != index { continue }
    children.push(written(boxes, format, child, if format == :as_figma { (x, y) } else { (0, 0) }))
  }

  kind = if box.is_text { "text" } else { "box" }
  (width, height) = (number(box.width), number(box.height))
  if format == :as_outline {
    flags = if box.keeps_direction { "{kind} keep" } else { "{kind}" }
    words = if box.words.is_empty() { "" } else { " \"{box.words}\"" }
    children.insert(0, "{box.label} {number(x)},{number(y)} {width}x{height} {flags}{words}")
    return children.join("\n").replace("\n", "\n ")
  }

  frame = "\"x\":{number(x)},\"y\":{number(y)},\"width\":{width},\"height\":{height}"
  bounds = if format == :as_figma { "\"absoluteBoundingBox\":\{{frame}}" } else { frame }
  words_key = if format == :as_figma { "characters" } else { "text" }
  names = "\"name\":\"{box.label}\",\"{words_key}\":\"{box.words}\""
  details = "{names},\"kind\":\"{kind}\",\"keep\":{box.keeps_direction}"
  "\{{details},{bounds},\"children\":[{children.join(",")}]}"
}

fn compared(source: Str, arabic: Str) -> Review {
  (:readable(original_boxes), :readable(arabic_boxes)) =
    (read_layout(source), read_layout(arabic)) else panic("both are well formed")
  Review(pair_up(original_boxes, arabic_boxes))
}

// A screen as it's loaded in each format, after a reload, and after a trip through Edit layouts.
fn reviews(source: [Sketch], arabic: [Sketch]) -> List<Review> {
  var all = List<Review>()
  for format in Format.all {
    loaded = compared(written(source, format), written(arabic, format))
    all.push(opened_from(stored(loaded)))
    all.push(
      compared(
        outline.write(source_layers(loaded.pair)),
        outline.write(arabic_layers_to_edit(loaded.pair)),
      )
    )
    all.push(loaded)
  }

  all
}

test "an exact mirror has nothing to correct" (seed: u32) {
  var rng = random.new(seed)
  source = original(edit rng)
  for review in reviews(source, flipped(source)) {
    expect review.findings() == [] and list_for([review]) == []
  }
}

const phrases: List<(Text, Text)> = [
  ("Home", "الرئيسية"), ("Save", "حفظ"), ("Call  us", "اتصل بنا"),
]

test "nor has one whose texts are translated, whatever its other boxes are called" (seed: u32) {
  var rng = random.new(seed)
  var source = original(edit rng)
  var arabic = flipped(source)
  for index in 0..source.size {
    (english, translated) = phrases[rng.below(phrases.size)]
    if source[index].is_text {
      source[index] = Sketch { ..source[index], label: english, words: english }
      arabic[index] = Sketch { ..arabic[index], label: translated, words: translated }
    } else {
      source[index].label = if rng.below(4) == 0 { translated } else { english }
      arabic[index].label = source[index].label
    }
  }

  for review in reviews(source, arabic) {
    expect review.findings() == [] and list_for([review]) == []
  }
}

test "nor has a mirror in which every number is under half a pixel out" (seed: u32) {
  var rng = random.new(seed)
  source = original(edit rng)
  var arabic = flipped(source)
  for edit box in arabic {
    box.x += under_half(edit rng)
    box.y += under_half(edit rng)
    box.width += under_half(edit rng)
    box.height += under_half(edit rng)
  }

  for review in reviews(source, arabic) {
    expect review.findings() == [] and list_for([review]) == []
  }
}

test "a part that's a pixel or more out is reported alone, and a fix puts it right" (seed: u32) {
  var rng = random.new(seed)
  source = original(edit rng)
  var arabic = flipped(source)
  part = 1 + rng.below(source.size - 1)
  right = arabic[part]
  slip = (pixel + rng.below(2) * rng.below(3 * pixel)) * sign(edit rng)
  if rng.below(2) == 0 { arabic[part].x += slip } else { arabic[part].y += slip }

  var all = reviews(source, arabic)
  for edit review in all {
    expect review.findings().flat_map(finding => finding.parts) == [part]
    expect list_for([review]).size == 1
    review.fix([part])
    fixed = review.pair.arabic[part] else panic("both editions have it")
    expect (F64(fixed.x) - F64(right.x) / F64(pixel)).abs() < 0.5
    expect (F64(fixed.y) - F64(right.y) / F64(pixel)).abs() < 0.5
  }
}
