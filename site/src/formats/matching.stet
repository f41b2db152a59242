// Joins two editions into one tree, and takes them apart again.
import unicode
import ../rules/frame { Frame }
import ../rules/pair { Pair }
import ../rules/tree { Edition, Layout, Part, Tree, root }
import ./layer { Layer }

pub fn pair_up(source_layers: [Layer], arabic_layers: [Layer]) -> Pair {
  var parts = Tree(source_part(source_layers[root]))
  for layer in source_layers[1..] { parts.add(source_part(layer)) }

  // A box that only the Arabic edition has becomes a part too.
  var twins = Twins(source_layers, arabic_layers), part_of: List<Size> = [root]
  for layer in arabic_layers[1..] {
    parent = part_of[layer.parent]
    twin = twins.next_for(layer, parent)
    part_of.push(twin else parts.add(Part { label: layer.label, parent, kind: layer.kind }))
  }

  var arabic: Layout = List.filled(parts.size(), none)
  for index, layer in arabic_layers {
    part = part_of[index]
    arabic[part] = layer.frame
    parts.translate(part, layer.words)
    if layer.keeps_direction { parts.set_keeps_direction(part, true) }
  }

  source = List.filled_by(parts.size(), part => source_layers.get(part)?.frame)
  has_fractions = (source + arabic).any(frame => frame?.has_fractions() == true)
  Pair { tree: parts, source, arabic, has_fractions }
}

fn source_part(layer: Layer) -> Part {
  Part {
    label: layer.label,
    parent: layer.parent,
    kind: layer.kind,
    keeps_direction: layer.keeps_direction,
    source_words: layer.words,
  }
}

// The original's boxes that are still to be paired, by their parent and their name. Siblings that
// share a name are paired in the order in which they're listed.
type Twins { shared_labels: Set<Text>, waiting: Map<(Size, Text), Deque<Size>> = Map() }

fn Twins.new(source: [Layer], arabic: [Layer]) -> Twins {
  arabic_labels = Set.of(arabic.map(label_key))
  var twins = Twins {
    shared_labels: Set.of(source.map(label_key).filter(label => arabic_labels.has(label))),
  }

  for index in 1..source.size {
    name = twins.name_of(source[index])
    twins.waiting.get_or_insert((source[index].parent, name), Deque()).push_back(index)
  }

  twins
}

fn Twins.next_for(edit self, layer: Layer, parent: Size) -> Size? {
  name = @name_of(layer)
  @waiting.get_or_insert((parent, name), Deque()).pop_front()
}

// Design tools label text with its own words, so translating it changes its label. Such text counts
// as having no name, unless the other edition has that label too.
fn Twins.name_of(self, layer: Layer) -> Text {
  label = label_key(layer)
  if layer.label == layer.words and not @shared_labels.has(label) { "" } else { label }
}

fn label_key(layer: Layer) -> Text { unicode.name_key(layer.label) }

// The layers of one edition. Only the original's carry the marks, so there's one place to edit
// them.
pub fn layers_of(parts: Tree, layout: [Frame?], edition: Edition) -> List<Layer> {
  var layers = List<Layer>(), layer_of: List<Size> = List.filled(parts.size(), 0)
  for index, part in parts.parts {
    frame = layout[index] else continue
    layer_of[index] = layers.size
    layers.push(Layer {
      label: part.label,
      parent: layer_of[part.parent],
      frame,
      kind: part.kind,
      words: part.words(edition),
      keeps_direction: part.keeps_direction and edition == :source,
    })
  }

  layers
}
