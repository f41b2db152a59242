// Joins two editions into one tree, and takes them apart again.
import ../rules/frame { Frame }
import ../rules/pair { Pair }
import ../rules/tree { Edition, Layout, Part, Tree, root }
import ./layer { Layer }
import ./twins { find_twins }

pub fn pair_up(source_layers: [Layer], arabic_layers: [Layer]) -> Pair {
  var parts = Tree(source_part(source_layers[root]))
  for layer in source_layers[1..] { parts.add(source_part(layer)) }

  // A box that only the Arabic edition has becomes a part too.
  twins = find_twins(source_layers, arabic_layers)
  var part_of: List<Size> = [root]
  for index in 1..arabic_layers.size {
    (layer, twin) = (arabic_layers[index], twins[index])
    parent = part_of[layer.parent]
    part_of.push(twin else parts.add(Part { label: layer.label, parent, kind: layer.kind }))
  }

  var arabic: Layout = List.filled(parts.size(), none)
  for index, layer in arabic_layers {
    part = part_of[index]
    arabic[part] = layer.frame
    parts.translate(part, index, layer.label, layer.words)
    if layer.keeps_direction { parts.set_keeps_direction(part, true) }
  }

  source = List.filled_by(parts.size(), part => source_layers.get(part)?.frame)
  has_fractions = (source + arabic).any(frame => frame?.has_fractions() == true)
  Pair { tree: parts, source, arabic, has_fractions }
}

fn source_part(layer: Layer) -> Part {
  Part {
    label: layer.label,
    parent: layer.parent,
    kind: layer.kind,
    keeps_direction: layer.keeps_direction,
    source_words: layer.words,
  }
}

// The layers of one edition. Only the original's carry the marks, so there's one place to edit
// them. With `has_arabic_listing`, they have the Arabic edition's own labels and order.
pub fn layers_of(
  parts: Tree,
  layout: [Frame?],
  edition: Edition,
  has_arabic_listing: Bool = false,
) -> List<Layer> {
  var layers = List<Layer>(), layer_of: List<Size> = List.filled(parts.size(), 0)
  for index in listed_order(parts, has_arabic_listing) {
    part = parts.parts[index]
    frame = layout[index] else continue
    layer_of[index] = layers.size
    layers.push(Layer {
      label: if has_arabic_listing { part.arabic_label else part.label } else { part.label },
      parent: layer_of[part.parent],
      frame,
      kind: part.kind,
      words: part.words(edition),
      keeps_direction: part.keeps_direction and edition == :source,
    })
  }

  layers
}

fn listed_order(parts: Tree, has_arabic_listing: Bool) -> List<Size> {
  order = List.filled_by(parts.size(), it => Size(it))
  if has_arabic_listing { order.sorted_by(it => parts.parts[it].arabic_index) } else { order }
}

// The Arabic edition is edited under its original's labels, so that its words can be changed, and
// in that order. But labels and order decide the pairs, so it keeps its own if those would change.
pub fn arabic_layers_to_edit(pair: Pair) -> List<Layer> {
  has_arabic_listing = not keeps_pairs(pair, has_arabic_listing: false)
  layers_of(pair.tree, pair.arabic, :arabic, has_arabic_listing: has_arabic_listing)
}

// Whether a saved screen has pairs that its layouts wouldn't be given now.
pub fn has_outdated_pairs(pair: Pair) -> Bool { [false, true].all(it => not keeps_pairs(pair, it)) }

// Whether each Arabic box would find the same original again, if it were listed that way.
fn keeps_pairs(pair: Pair, has_arabic_listing: Bool) -> Bool {
  source = layers_of(pair.tree, pair.source, :source)
  arabic = layers_of(pair.tree, pair.arabic, :arabic, has_arabic_listing: has_arabic_listing)
  listed = listed_order(pair.tree, has_arabic_listing).filter(it => pair.arabic[it] is not none)
  find_twins(source, arabic) == listed.map(part => if part < source.size { part } else { none })
}
