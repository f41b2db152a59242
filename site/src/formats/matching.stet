// Joins two editions into one tree. writing.stet takes them apart again.
import ../rules/frame { Frame }
import ../rules/pair { Pair }
import ../rules/tree { Layout, Part, Tree, root }
import ./layer { Layer, are_nested }
import ./twins { find_twins }

part proofs/matching

pub fn pair_up(source_layers: [Layer], arabic_layers: [Layer]) -> Pair {
  require are_nested(source_layers) and are_nested(arabic_layers)
  claim has_original(result, source_layers)
  claim has_arabic(result, arabic_layers)
  claim every part, frame in result.arabic {
    if frame is not none {
      find_twins(source_layers, arabic_layers).get(result.tree.parts[part].arabic_index)
        == some(if part < source_layers.size { some(part) } else { none })
    }
  }

  claim every part, it in result.tree.parts {
    it.keeps_direction
      == (source_layers.get(part)?.keeps_direction == true
        or (result.arabic[part] is not none
          and arabic_layers.get(it.arabic_index)?.keeps_direction == true))
  }

  claim every part, it in result.tree.parts {
    it.source_points == source_layers.get(part)?.points
      and it.arabic_points
        == if result.arabic[part] is none {
          none
        } else {
          arabic_layers.get(it.arabic_index)?.points
        }
  }

  claim result.tree.has_layout(result.source) and result.tree.has_layout(result.arabic)

  var parts = tree_of(source_layers)
  part_of = add_extras(edit parts, arabic_layers, find_twins(source_layers, arabic_layers))
  arabic = place_arabic(edit parts, arabic_layers, part_of)
  source = List.filled_by(parts.size(), part => source_layers.get(part)?.frame)
  has_fractions = (source + arabic).any(frame => frame?.has_fractions() == true)
  Pair { tree: parts, source, arabic, has_fractions }
}

// The first parts are the original's boxes, as they were read, and it has no others.
spec fn has_original(pair: Pair, layers: [Layer]) -> Bool {
  layers.size <= pair.tree.size() and every part, it in pair.tree.parts {
    match layers.get(part) {
      some(layer) => pair.source[part] == layer.frame
        and (it.label, it.parent, it.kind) == (layer.label, layer.parent, layer.kind)
      none => pair.source[part] is none
    }
  }
}

// Each Arabic box is exactly one part, with its own frame and inside its own parent.
spec fn has_arabic(pair: Pair, layers: [Layer]) -> Bool {
  (every box in 0..layers.size {
    any part in 0..pair.tree.size() { box_of(pair, part) == box }
  })
    and (every part in 0..pair.tree.size() {
      every other in 0..part {
        box_of(pair, part) is none or box_of(pair, part) != box_of(pair, other)
      }
    })
    and every part in 0..pair.tree.size() {
      if box_of(pair, part) is some(box) {
        box < layers.size
          and pair.arabic[part] == layers[box].frame
          and (part == root or box_of(pair, pair.tree.parent(part)) == layers[box].parent)
      }
    }
}

spec fn box_of(pair: Pair, part: Size) -> Size? {
  require part < pair.tree.size()

  if pair.arabic[part] is none { none } else { pair.tree.parts[part].arabic_index }
}

fn tree_of(layers: [Layer]) -> Tree {
  claim result.parts.size == layers.size
  claim every part, it in result.parts { is_read_from(it, layers[part]) }

  var parts = Tree(source_part(layers[root]))
  for index in 1..layers.size { parts.add(source_part(layers[index])) }

  parts
}

// A box that only the Arabic edition has becomes a part too. Returns each Arabic box's part.
fn add_extras(edit parts: Tree, layers: [Layer], twins: [Size?]) -> List<Size> {
  proved require are_twins_in(parts, layers, twins)
  claim result.size == layers.size and has_added_extras(old parts, parts, layers, twins, result)

  var part_of: List<Size> = [root]
  for index in 1..layers.size {
    (layer, twin) = (layers[index], twins[index])
    parent = part_of[layer.parent]
    part_of.push(twin else parts.add(Part { label: layer.label, parent, kind: layer.kind }))
  }

  part_of
}

// Gives the parts their Arabic names and marks, and returns their Arabic frames.
fn place_arabic(edit parts: Tree, layers: [Layer], part_of: [Size]) -> Layout {
  proved require part_of.size == layers.size and are_distinct(part_of)
  claim has_placed(old parts, parts, layers, part_of, result)

  var arabic: Layout = List.filled(parts.size(), none)
  for index, layer in layers {
    part = part_of[index]
    arabic[part] = layer.frame
    parts.translate(part, index, layer.label, layer.words)
    parts.set_arabic_points(part, layer.points)
    if layer.keeps_direction { parts.set_keeps_direction(part, true) }
  }

  arabic
}

fn source_part(layer: Layer) -> Part {
  Part {
    label: layer.label,
    parent: layer.parent,
    kind: layer.kind,
    keeps_direction: layer.keeps_direction,
    source_words: layer.words,
    source_points: layer.points,
  }
}
