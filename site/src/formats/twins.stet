// Works out which box of the original each Arabic box stands for.
import unicode
import ../rules/tree { root }
import ./layer { Layer }

// `holds` has the names of all that's inside the box, sorted, and once each.
data Likeness { label: Text, has_words: Bool, holds: List<Text> }
data Sibling { index: Size, likeness: Likeness, is_own_label: Bool }

// Gives the original's index for each Arabic layer, or none for one that the original lacks.
pub fn find_twins(source: [Layer], arabic: [Layer]) -> List<Size?> {
  (originals, translations) = (families(source, arabic), families(arabic, source))
  var twins: List<Size?> = List.filled(arabic.size, none)
  twins[root] = root
  for parent, family in translations {
    if twins[parent] is some(twin) { pair_siblings(edit twins, originals[twin], family) }
  }

  twins
}

// Namesakes are paired by what they hold, where that singles out one in each edition. The rest are
// paired in the order in which they're listed, with less in common at each step.
fn pair_siblings(edit twins: List<Size?>, source: [Sibling], arabic: [Sibling]) {
  originals = by_likeness(source)
  for likeness, translations in by_likeness(arabic) {
    if translations is [box] and originals.get(likeness) is some([twin]) { twins[box] = twin }
  }

  pair_in_order(edit twins, source, arabic, it => (it.likeness.label, it.likeness.has_words))
  pair_in_order(edit twins, source, arabic, it => it.likeness.label)
  pair_in_order(edit twins, source, arabic, it => if it.is_own_label { true } else { none })
}

// Pairs the boxes that are left and have the same key. One that has no key is passed over.
fn pair_in_order<K: Key + Copy>(
  edit twins: List<Size?>,
  source: [Sibling],
  arabic: [Sibling],
  key_of: fn(Sibling) -> K?,
) {
  taken = Set.of(arabic.filter_map(box => twins[box.index]))
  var waiting = Map<K, Deque<Size>>()
  for box in source {
    if not taken.has(box.index) and key_of(box) is some(key) {
      waiting.get_or_insert(key, Deque()).push_back(box.index)
    }
  }

  for box in arabic {
    if twins[box.index] is none and key_of(box) is some(key) {
      twins[box.index] = waiting.get_or_insert(key, Deque()).pop_front()
    }
  }
}

fn by_likeness(family: [Sibling]) -> Map<Likeness, List<Size>> {
  var groups = Map<Likeness, List<Size>>()
  for box in family { groups.get_or_insert(box.likeness, []).push(box.index) }

  groups
}

// Lists the children of each layer.
fn families(layers: [Layer], other_edition: [Layer]) -> List<List<Sibling>> {
  names = names_of(layers, other_edition)
  var holds = List.filled(layers.size, List<Text>())
  for index in List.filled_by(layers.size, it => it).sorted_by(it => names[it][..]) {
    var box = index
    while box != root {
      box = layers[box].parent
      if holds[box].last() == names[index] { break }
      holds[box].push(names[index])
    }
  }

  var found = List.filled(layers.size, List<Sibling>())
  for index in 1..layers.size {
    layer = layers[index]
    likeness = Likeness {
      label: label_key(layer),
      has_words: has_words(layer),
      holds: holds[index],
    }

    found[layer.parent].push(Sibling { index, likeness, is_own_label: is_own_label(layer) })
  }

  found
}

// What each layer is called in its containers' `holds`. Text that's labeled with its own words has
// no name there, unless the other edition has that label on a box with words too.
fn names_of(layers: [Layer], other_edition: [Layer]) -> List<Text> {
  other_labels = Set.of(other_edition.filter(has_words).map(label_key))
  layers.map(layer => {
    label = label_key(layer)
    if is_own_label(layer) and not other_labels.has(label) { "" } else { label }
  })
}

fn has_words(layer: Layer) -> Bool { not layer.words.is_empty() }

// Design tools label text with its own words, so translating it changes its label. An outline keeps
// the spacing of words, but not of a label.
fn is_own_label(layer: Layer) -> Bool { layer.label == layer.words.words().list().join(" ") }

fn label_key(layer: Layer) -> Text { unicode.name_key(layer.label) }
