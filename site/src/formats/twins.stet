// Works out which box of the original each Arabic box stands for.
import unicode
import ../rules/tree { root }
import ../rules/words { plain_words }
import ./layer { Layer, are_nested }
import ./siblings { Likeness, Sibling, may_pair, pair_siblings }

part proofs/twins

// Gives the original's index for each Arabic layer, or none for one that the original lacks.
pub fn find_twins(source: [Layer], arabic: [Layer]) -> List<Size?> {
  require are_nested(source) and are_nested(arabic)
  claim is_pairing(source, arabic, result)
  claim is_thorough(source, arabic, result, arabic.size)

  (originals, translations) = (families(source, arabic), families(arabic, source))
  var twins: List<Size?> = List.filled(arabic.size, none)
  twins[root] = root
  for parent, family in translations {
    // A parent comes before its children, so it's paired by the time that they are.
    invariant is_pairing(source, arabic, twins) and is_thorough(source, arabic, twins, parent)

    twin = twins[parent] else continue
    spec earlier = twins
    pair_family(edit twins, originals[twin], family)
    proof a_family_adds_to_a_pairing(
      source,
      arabic,
      earlier,
      twins,
      parent,
      twin,
      originals[twin],
      family,
    )
  }

  twins
}

// The screens are a pair. No box is in two, and any other is paired under its own parent's twin.
pub spec fn is_pairing(source: [Layer], arabic: [Layer], twins: [Size?]) -> Bool {
  twins.size == arabic.size > 0
    and twins[root] == root
    and (every box in 1..arabic.size {
      if twins[box] is some(twin) {
        root < twin < source.size
          and twins.get(arabic[box].parent) == some(some(source[twin].parent))
          and can_be_twins(source[twin], arabic[box])
      }
    })
    and every box in 0..twins.size {
      every other in 0..twins.size {
        twins[box] is none or twins[box] != twins[other] or box == other
      }
    }
}

// Under paired parents that come before `end`, no two boxes that could be a pair are both left
// over.
pub spec fn is_thorough(source: [Layer], arabic: [Layer], twins: [Size?], end: Size) -> Bool {
  twins.size == arabic.size and every box in 1..arabic.size {
    every twin in 1..source.size {
      if arabic[box].parent < end
          and twins.get(arabic[box].parent) == some(some(source[twin].parent))
          and can_be_twins(source[twin], arabic[box]) {
        twins[box] is not none or twins.has(twin)
      }
    }
  }
}

// They share a label, or each is labeled with its own words.
spec fn can_be_twins(a: Layer, b: Layer) -> Bool {
  opaque

  (label_key(a) returns _ and label_key(b) returns _ and label_key(a) == label_key(b))
    or (is_own_label(a) returns _
      and is_own_label(b) returns _
      and is_own_label(a)
      and is_own_label(b))
}

fn pair_family(edit twins: List<Size?>, originals: [Sibling], family: [Sibling]) {
  proved require is_in_order(originals)
    and is_in_order(family)
    and every box in family { box.index < twins.size }
  claim has_paired_family(old twins, twins, originals, family)

  matching = pair_siblings(originals, family)
  for at, box in family {
    invariant every index in 0..twins.size {
      family[..at].any(it => it.index == index) or twins[index] == (old twins)[index]
    }

    invariant every done in 0..at {
      twins[family[done].index]
        == if matching.original_of[done] is some(it) { some(originals[it].index) } else { none }
    }

    twins[box.index] = matching.original_of[at].map(it => originals[it].index)
  }
}

// Lists the children of each layer.
fn families(layers: [Layer], other_edition: [Layer]) -> List<List<Sibling>> {
  claim result.size == layers.size
  claim every parent, family in result { is_family(layers, parent, family, layers.size) }

  (holds, shows) = (holdings(layers, other_edition), showings(layers))
  var found = List.filled(layers.size, List<Sibling>())
  for index in 1..layers.size {
    invariant every parent, family in found { is_family(layers, parent, family, index) }

    found[layers[index].parent].push(sibling_for(layers[index], index, holds[index], shows[index]))
  }

  found
}

fn sibling_for(layer: Layer, index: Size, holds: List<Text>, shows: List<Text>) -> Sibling {
  claim result.index == index and describes(result, layer)

  likeness = Likeness { label: label_key(layer), has_words: has_words(layer), holds }
  Sibling { index, likeness, shows, is_own_label: is_own_label(layer) }
}

// Lists the names of all that's inside each layer.
fn holdings(layers: [Layer], other_edition: [Layer]) -> List<List<Text>> {
  names = names_of(layers, other_edition)
  var holds = List.filled(layers.size, List<Text>())
  for index in List.filled_by(layers.size, it => it).sorted_by(it => names[it][..]) {
    var box = index
    while box != root {
      box = layers[box].parent
      if holds[box].last() == names[index] { break }
      holds[box].push(names[index])
    }
  }

  holds
}

// What each layer is called in its containers' `holds`. Text that's labeled with its own words has
// no name there, unless the other edition has that label on a box with words too.
fn names_of(layers: [Layer], other_edition: [Layer]) -> List<Text> {
  other_labels = Set.of(other_edition.filter(has_words).map(label_key))
  layers.map(layer => {
    label = label_key(layer)
    if is_own_label(layer) and not other_labels.has(label) { "" } else { label }
  })
}

// Lists the words on each layer but the screen, and on all that's inside it.
fn showings(layers: [Layer]) -> List<List<Text>> {
  words = layers.map(layer => plain_words(layer.words))
  var shows = List.filled(layers.size, List<Text>())
  for index in List.filled_by(layers.size, it => it).sorted_by(it => words[it][..]) {
    if words[index].is_empty() { continue }
    var box = index
    while box != root {
      shows[box].push(words[index])
      box = layers[box].parent
    }
  }

  shows
}

fn has_words(layer: Layer) -> Bool { not layer.words.is_empty() }

// Design tools label text with its own words, so translating it changes its label.
pub fn is_own_label(layer: Layer) -> Bool { plain_words(layer.label) == plain_words(layer.words) }

// A saved label may not be plain, as rules/review/saves.stet says.
fn label_key(layer: Layer) -> Text { unicode.name_key(plain_words(layer.label)) }
