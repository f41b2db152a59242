// Works out which box of the original each Arabic box stands for.
import unicode
import ../rules/tree { root }
import ./layer { Layer }

// `holds` has the names of all that's inside the box, sorted, and once each.
data Likeness { name: Text, holds: List<Text> }
data Sibling { index: Size, likeness: Likeness }

// Gives the original's index for each Arabic layer, or none for one that the original lacks.
pub fn find_twins(source: [Layer], arabic: [Layer]) -> List<Size?> {
  (originals, translations) = (families(source, arabic), families(arabic, source))
  var twins: List<Size?> = List.filled(arabic.size, none)
  twins[root] = root
  for parent, family in translations {
    if twins[parent] is some(twin) { pair_siblings(edit twins, originals[twin], family) }
  }

  twins
}

// Namesakes are paired by what they hold, where that singles out one in each edition. The rest are
// paired in the order in which they're listed.
fn pair_siblings(edit twins: List<Size?>, source: [Sibling], arabic: [Sibling]) {
  originals = by_likeness(source)
  var taken = Set<Size>()
  for likeness, translations in by_likeness(arabic) {
    if translations is [box] and originals.get(likeness) is some([twin]) {
      twins[box] = twin
      taken.add(twin)
    }
  }

  var waiting = Map<Text, Deque<Size>>()
  for box in source {
    if not taken.has(box.index) {
      waiting.get_or_insert(box.likeness.name, Deque()).push_back(box.index)
    }
  }

  for box in arabic {
    if twins[box.index] is none {
      twins[box.index] = waiting.get_or_insert(box.likeness.name, Deque()).pop_front()
    }
  }
}

fn by_likeness(family: [Sibling]) -> Map<Likeness, List<Size>> {
  var groups = Map<Likeness, List<Size>>()
  for box in family { groups.get_or_insert(box.likeness, []).push(box.index) }

  groups
}

// Lists the children of each layer.
fn families(layers: [Layer], other_edition: [Layer]) -> List<List<Sibling>> {
  names = names_of(layers, other_edition)
  var holds = List.filled(layers.size, List<Text>())
  for index in List.filled_by(layers.size, it => it).sorted_by(it => names[it][..]) {
    var box = index
    while box != root {
      box = layers[box].parent
      if holds[box].last() == names[index] { break }
      holds[box].push(names[index])
    }
  }

  var found = List.filled(layers.size, List<Sibling>())
  for index in 1..layers.size {
    likeness = Likeness { name: names[index], holds: holds[index] }
    found[layers[index].parent].push(Sibling { index, likeness })
  }

  found
}

// Design tools label text with its own words, so translating it changes its label. Such text counts
// as having no name, unless the other edition has that label too.
fn names_of(layers: [Layer], other_edition: [Layer]) -> List<Text> {
  other_labels = Set.of(other_edition.map(label_key))
  layers.map(layer => {
    label = label_key(layer)
    if layer.label == layer.words and not other_labels.has(label) { "" } else { label }
  })
}

fn label_key(layer: Layer) -> Text { unicode.name_key(layer.label) }
