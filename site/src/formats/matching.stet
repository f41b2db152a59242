// Joins two editions into one tree, and takes them apart again.
import ../rules/frame { Frame }
import ../rules/pair { Pair }
import ../rules/review { Review }
import ../rules/tree { Edition, Layout, Part, Tree, root }
import ../rules/words { plain_words }
import ./layer { Layer, are_nested }
import ./twins { find_twins }

part proofs/matching

pub fn pair_up(source_layers: [Layer], arabic_layers: [Layer]) -> Pair {
  require are_nested(source_layers) and are_nested(arabic_layers)
  claim has_original(result, source_layers)
  claim has_arabic(result, arabic_layers)
  claim every part, frame in result.arabic {
    if frame is not none {
      find_twins(source_layers, arabic_layers).get(result.tree.parts[part].arabic_index)
        == some(if part < source_layers.size { some(part) } else { none })
    }
  }

  claim every part, it in result.tree.parts {
    it.keeps_direction
      == (source_layers.get(part)?.keeps_direction == true
        or (result.arabic[part] is not none
          and arabic_layers.get(it.arabic_index)?.keeps_direction == true))
  }

  claim every part, it in result.tree.parts {
    it.source_points == source_layers.get(part)?.points
      and it.arabic_points
        == if result.arabic[part] is none {
          none
        } else {
          arabic_layers.get(it.arabic_index)?.points
        }
  }

  claim result.tree.fits(result.source) and result.tree.fits(result.arabic)

  var parts = tree_of(source_layers)
  part_of = add_extras(edit parts, arabic_layers, find_twins(source_layers, arabic_layers))
  arabic = place_arabic(edit parts, arabic_layers, part_of)
  source = List.filled_by(parts.size(), part => source_layers.get(part)?.frame)
  has_fractions = (source + arabic).any(frame => frame?.has_fractions() == true)
  Pair { tree: parts, source, arabic, has_fractions }
}

// The first parts are the original's boxes, as they were read, and it has no others.
spec fn has_original(pair: Pair, layers: [Layer]) -> Bool {
  layers.size <= pair.tree.size() and every part, it in pair.tree.parts {
    match layers.get(part) {
      some(layer) => pair.source[part] == layer.frame
        and (it.label, it.parent, it.kind) == (layer.label, layer.parent, layer.kind)
      none => pair.source[part] is none
    }
  }
}

// Each Arabic box is exactly one part, with its own frame and inside its own parent.
spec fn has_arabic(pair: Pair, layers: [Layer]) -> Bool {
  (every box in 0..layers.size {
    any part in 0..pair.tree.size() { box_of(pair, part) == box }
  })
    and (every part in 0..pair.tree.size() {
      every other in 0..part {
        box_of(pair, part) is none or box_of(pair, part) != box_of(pair, other)
      }
    })
    and every part in 0..pair.tree.size() {
      if box_of(pair, part) is some(box) {
        box < layers.size
          and pair.arabic[part] == layers[box].frame
          and (part == root or box_of(pair, pair.tree.parent(part)) == layers[box].parent)
      }
    }
}

spec fn box_of(pair: Pair, part: Size) -> Size? {
  require part < pair.tree.size()

  if pair.arabic[part] is none { none } else { pair.tree.parts[part].arabic_index }
}

fn tree_of(layers: [Layer]) -> Tree {
  claim result.parts.size == layers.size
  claim every part, it in result.parts { is_read_from(it, layers[part]) }

  var parts = Tree(source_part(layers[root]))
  for index in 1..layers.size { parts.add(source_part(layers[index])) }

  parts
}

// A box that only the Arabic edition has becomes a part too. Returns each Arabic box's part.
fn add_extras(edit parts: Tree, layers: [Layer], twins: [Size?]) -> List<Size> {
  proved require are_twins_in(parts, layers, twins)
  claim result.size == layers.size and has_added_extras(old parts, parts, layers, twins, result)

  var part_of: List<Size> = [root]
  for index in 1..layers.size {
    (layer, twin) = (layers[index], twins[index])
    parent = part_of[layer.parent]
    part_of.push(twin else parts.add(Part { label: layer.label, parent, kind: layer.kind }))
  }

  part_of
}

// Gives the parts their Arabic names and marks, and returns their Arabic frames.
fn place_arabic(edit parts: Tree, layers: [Layer], part_of: [Size]) -> Layout {
  proved require part_of.size == layers.size and are_distinct(part_of)
  claim has_placed(old parts, parts, layers, part_of, result)

  var arabic: Layout = List.filled(parts.size(), none)
  for index, layer in layers {
    part = part_of[index]
    arabic[part] = layer.frame
    parts.translate(part, index, layer.label, layer.words)
    parts.set_arabic_points(part, layer.points)
    if layer.keeps_direction { parts.set_keeps_direction(part, true) }
  }

  arabic
}

fn source_part(layer: Layer) -> Part {
  Part {
    label: layer.label,
    parent: layer.parent,
    kind: layer.kind,
    keeps_direction: layer.keeps_direction,
    source_words: layer.words,
    source_points: layer.points,
  }
}

// The layers of one edition. With `has_arabic_listing`, they have the Arabic edition's own labels
// and order.
pub fn layers_of(
  parts: Tree,
  layout: [Frame?],
  edition: Edition,
  has_arabic_listing: Bool = false,
) -> List<Layer> {
  var layers = List<Layer>(), layer_of: List<Size> = List.filled(parts.size(), 0)
  for index in listed_order(parts, has_arabic_listing) {
    part = parts.parts[index]
    frame = layout[index] else continue
    layer_of[index] = layers.size
    layers.push(Layer {
      label: if has_arabic_listing { part.arabic_label else part.label } else { part.label },
      parent: layer_of[part.parent],
      frame,
      kind: part.kind,
      words: part.words(edition),
      keeps_direction: part.keeps_direction,
      points: part.points(edition),
    })
  }

  layers
}

fn listed_order(parts: Tree, has_arabic_listing: Bool) -> List<Size> {
  order = List.filled_by(parts.size(), it => Size(it))
  if has_arabic_listing { order.sorted_by(it => parts.parts[it].arabic_index) } else { order }
}

// The marks are left to the original, so that there's one place to edit them.
pub fn arabic_layers_to_edit(pair: Pair) -> List<Layer> {
  arabic_layers(pair).map(layer => Layer { ..layer, keeps_direction: false })
}

// The Arabic edition is written under its original's labels, so that its words can be changed, and
// in that order. But labels and order decide the pairs, so it keeps its own if those would change.
fn arabic_layers(pair: Pair) -> List<Layer> {
  has_arabic_listing = not keeps_pairs(pair, has_arabic_listing: false)
  layers_of(pair.tree, pair.arabic, :arabic, has_arabic_listing: has_arabic_listing)
}

// The Arabic edition with its fixes and its marks.
pub fn fixed_layers(review: Review) -> List<Layer> {
  loaded = review.loaded
  came_outdated = has_outdated_pairs(review.as_loaded())
  var pair = copy review.pair
  for part, points in review.directions() { pair.tree.set_arabic_points(part, points) }

  // A part that a fix has added comes last, with its original's label and words.
  for part, frame in loaded {
    if frame is not none { continue }
    original = copy pair.tree.parts[part]
    pair.tree.translate(part, loaded.size + part, original.label, original.source_words)
  }

  // It may then be taken for a namesake that has words in only one edition.
  if not has_outdated_pairs(pair) { return arabic_layers(pair) }
  plain = worded_alike(pair, Set())
  if not has_outdated_pairs(plain) { return arabic_layers(plain) }

  // And once each edition has as many, a box that shows another's words may be taken for that one.
  plainer = worded_alike(pair, Set.of(pair.tree.parts.map(it => plain_words(it.source_words))))
  is_better = not came_outdated and not has_outdated_pairs(plainer)
  arabic_layers(if is_better { plainer } else { pair })
}

// Gives a part its original's words, or none, if it has words in only one edition, or if its Arabic
// words are among `misleading`.
fn worded_alike(pair: Pair, misleading: Set<Text>) -> Pair {
  var plain = copy pair
  for part, it in pair.tree.parts {
    is_lopsided = it.source_words.is_empty() != it.arabic_words.is_empty()
    if pair.is_in_both(part) and (is_lopsided or misleading.has(plain_words(it.arabic_words))) {
      plain.tree.translate(part, it.arabic_index, it.label, it.source_words)
    }
  }

  plain
}

// Whether a saved screen has pairs that its layouts wouldn't be given now.
pub fn has_outdated_pairs(pair: Pair) -> Bool { [false, true].all(it => not keeps_pairs(pair, it)) }

// Whether each Arabic box would find the same original again, if it were listed that way.
fn keeps_pairs(pair: Pair, has_arabic_listing: Bool) -> Bool {
  source = layers_of(pair.tree, pair.source, :source)
  arabic = layers_of(pair.tree, pair.arabic, :arabic, has_arabic_listing: has_arabic_listing)
  listed = listed_order(pair.tree, has_arabic_listing).filter(it => pair.arabic[it] is not none)
  find_twins(source, arabic) == listed.map(part => if part < source.size { part } else { none })
}
