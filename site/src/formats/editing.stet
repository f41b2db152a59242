// Pairs the layouts that come back from Edit layouts. That shows a translation under its original's
// label, so one that was labeled with its own words has to be given such a label again.
import ../rules/pair { Pair }
import ../rules/tree { Part }
import ../rules/words { plain_words }
import ./layer { Layer }
import ./matching { pair_up }
import ./twins { find_twins, is_own_label }
import ./writing { layers_of, pairs_survive_writing, source_layers }

// `earlier` is the screen that was edited. Unless some text has been reworded, label and all, the
// labels that were shown decide the pairs, so lines can be added, removed and reordered.
pub fn pair_up_again(earlier: Pair, source: [Layer], arabic: [Layer]) -> Pair {
  borrowed_labels = Set.of(earlier.tree.parts.filter(borrows_label).map(it => it.label))
  if borrowed_labels.is_empty() { return pair_up(source, arabic) }

  // This is how a design tool would have labeled the Arabic boxes.
  self_labeled =
    arabic.map(box => if borrowed_labels.has(box.label) { with_own_label(box) } else { box })
  has_rewording = is_reworded(original_before(earlier, borrowed_labels), source)
    or is_reworded(layers_of(earlier.tree, earlier.arabic, :source), arabic)
  pair = if has_rewording {
    pair_up(source, labeled_for_rewording(source, arabic, self_labeled))
  } else {
    pair_up(source, arabic)
  }

  with_arabic_labels(pair, self_labeled)
}

// It came labeled with its own Arabic words, so the editor shows it under its original's label.
fn borrows_label(part: Part) -> Bool { part.arabic_label == plain_words(part.arabic_words) }

// Words that have a double quote can't be a label.
fn with_own_label(box: Layer) -> Layer {
  label = plain_words(box.words)
  if label.is_empty() or label.has('"') { box } else { Layer { ..box, label } }
}

// The original as it was before this edit. A box whose label was borrowed counts as labeled with
// its own words, even if an earlier edit changed those.
fn original_before(earlier: Pair, borrowed_labels: Set<Text>) -> List<Layer> {
  source_layers(earlier).map(box => {
    is_lender = borrowed_labels.has(box.label) and not box.words.is_empty()
    if is_lender { Layer { ..box, words: box.label } } else { box }
  })
}

// Whether text that's labeled with its own words has taken the place of other such text.
fn is_reworded(before: [Layer], after: [Layer]) -> Bool {
  twins = find_twins(before, after)
  List
    .filled_by(after.size, box => Size(box))[1..]
    .any(box => twins[box] is some(twin) and before[twin].label != after[box].label)
}

// Each Arabic box goes back to its own label, so that it's paired as in Add a screen. It keeps the
// one that was shown if its original is text that now has a label of another sort.
fn labeled_for_rewording(source: [Layer], shown: [Layer], self_labeled: [Layer]) -> List<Layer> {
  twins = find_twins(source, shown)
  List.filled_by(shown.size, box => {
    original = source[twins[box] else return self_labeled[box]]
    if original.words.is_empty() or is_own_label(original) { self_labeled[box] } else { shown[box] }
  })
}

// Records the labels of `boxes`, for the next edit to know, unless that would change any pair.
fn with_arabic_labels(take pair: Pair, boxes: [Layer]) -> Pair {
  var labeled = copy pair
  for part, it in pair.tree.parts {
    if pair.arabic[part] is none { continue }
    labeled.tree.translate(part, it.arabic_index, boxes[it.arabic_index].label, it.arabic_words)
  }

  if pairs_survive_writing(labeled) { labeled } else { pair }
}
