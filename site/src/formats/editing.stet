// Pairs the layouts that come back from Edit layouts. That shows a translation under its original's
// label, so one that was labeled with its own words has to be given such a label again.
import ../rules/pair { Pair }
import ../rules/tree { Part }
import ../rules/words { plain_words }
import ./layer { Layer }
import ./matching { has_outdated_pairs, layers_of, pair_up }
import ./twins { find_twins, is_own_label }

// `earlier` is the screen that was edited. Unless some text has been reworded, label and all, the
// labels that were shown decide the pairs, so lines can be added, removed and reordered.
pub fn pair_up_again(earlier: Pair, source: [Layer], arabic: [Layer]) -> Pair {
  lent = Set.of(earlier.tree.parts.filter(borrows_label).map(it => it.label))
  if lent.is_empty() { return pair_up(source, arabic) }
  own = arabic.map(box => if lent.has(box.label) { with_own_label(box) } else { box })

  // A box that lent its label counts as labeled with its own words, even if an edit changed those.
  var first = layers_of(earlier.tree, earlier.source, :source)
  for edit box in first {
    if lent.has(box.label) and not box.words.is_empty() { box.words = box.label }
  }

  untranslated = layers_of(earlier.tree, earlier.arabic, :source)
  has_new_words = is_reworded(first, source) or is_reworded(untranslated, arabic)
  pair = pair_up(source, if has_new_words { freed(source, arabic, own) } else { arabic })

  // The next edit has to know those labels too.
  var labeled = copy pair
  for part, it in pair.tree.parts {
    if pair.arabic[part] is none { continue }
    labeled.tree.translate(part, it.arabic_index, own[it.arabic_index].label, it.arabic_words)
  }

  if has_outdated_pairs(labeled) { pair } else { labeled }
}

fn borrows_label(part: Part) -> Bool { part.arabic_label == plain_words(part.arabic_words) }

// Words that have a double quote can't be a label.
fn with_own_label(box: Layer) -> Layer {
  label = plain_words(box.words)
  if label.is_empty() or label.has('"') { box } else { Layer { ..box, label } }
}

// Whether text that's labeled with its own words has taken the place of other such text.
fn is_reworded(before: [Layer], after: [Layer]) -> Bool {
  twins = find_twins(before, after)
  List
    .filled_by(after.size, box => Size(box))[1..]
    .any(box => twins[box] is some(twin) and before[twin].label != after[box].label)
}

// Each box has its `own` label, unless its original is text that now has a label of another sort.
fn freed(source: [Layer], shown: [Layer], own: [Layer]) -> List<Layer> {
  twins = find_twins(source, shown)
  List.filled_by(own.size, box => {
    original = source[twins[box] else return own[box]]
    if original.words.is_empty() or is_own_label(original) { own[box] } else { shown[box] }
  })
}
