// Works out which box of the original each Arabic box stands for.
import unicode
import ../rules/tree { root }
import ./layer { Layer }
import ./siblings { Likeness, Sibling, pair_siblings }

// Gives the original's index for each Arabic layer, or none for one that the original lacks.
pub fn find_twins(source: [Layer], arabic: [Layer]) -> List<Size?> {
  (originals, translations) = (families(source, arabic), families(arabic, source))
  var twins: List<Size?> = List.filled(arabic.size, none)
  twins[root] = root
  for parent, family in translations {
    twin = twins[parent] else continue
    for at, original in pair_siblings(originals[twin], family).original_of {
      twins[family[at].index] = original.map(it => originals[twin][it].index)
    }
  }

  twins
}

// Lists the children of each layer.
fn families(layers: [Layer], other_edition: [Layer]) -> List<List<Sibling>> {
  names = names_of(layers, other_edition)
  var holds = List.filled(layers.size, List<Text>())
  for index in List.filled_by(layers.size, it => it).sorted_by(it => names[it][..]) {
    var box = index
    while box != root {
      box = layers[box].parent
      if holds[box].last() == names[index] { break }
      holds[box].push(names[index])
    }
  }

  var found = List.filled(layers.size, List<Sibling>())
  for index in 1..layers.size {
    layer = layers[index]
    likeness = Likeness {
      label: label_key(layer),
      has_words: has_words(layer),
      holds: holds[index],
    }

    found[layer.parent].push(Sibling { index, likeness, is_own_label: is_own_label(layer) })
  }

  found
}

// What each layer is called in its containers' `holds`. Text that's labeled with its own words has
// no name there, unless the other edition has that label on a box with words too.
fn names_of(layers: [Layer], other_edition: [Layer]) -> List<Text> {
  other_labels = Set.of(other_edition.filter(has_words).map(label_key))
  layers.map(layer => {
    label = label_key(layer)
    if is_own_label(layer) and not other_labels.has(label) { "" } else { label }
  })
}

fn has_words(layer: Layer) -> Bool { not layer.words.is_empty() }

// Design tools label text with its own words, so translating it changes its label. An outline keeps
// the spacing of words, but not of a label.
fn is_own_label(layer: Layer) -> Bool { layer.label == layer.words.words().list().join(" ") }

fn label_key(layer: Layer) -> Text { unicode.name_key(layer.label) }
