// Gives siblings names that tell them apart.
import ../rules/tree { Tree, Turn, root }

// A container may show a whole paragraph.
const most_letters = 30

// A part is called by its label, unless another of them has that too. Then it's called by the words
// that it shows in the original, or if those won't do, it's numbered as it is in the exports.
pub fn distinct_names(tree: Tree, siblings: [Size]) -> List<Text> {
  labels = siblings.map(part => "{tree.label(part)}")
  label_counts = counted(labels)
  if label_counts.size == labels.size { return labels }

  shown = shown_words(tree, siblings)
  (word_counts, turns) = (counted(shown), turns_under(tree, tree.parent(siblings[0])))
  List.filled_by(siblings.size, at => {
    (label, words) = (labels[at], shown[at])
    if label_counts.get(label) == 1 { return label }
    numbered = turns.get(siblings[at])?.name() else panic("they're siblings")
    if words.is_empty() or words == label { return numbered }
    is_telling = word_counts.get(words) == 1 and not label_counts.has(words)
    if is_telling { words } else { "{numbered} “{words}”" }
  })
}

fn counted(names: [Text]) -> Map<Text, Size> {
  var counts = Map<Text, Size>()
  for name in names { counts.get_or_insert(name, 0) += 1 }
  counts
}

// The first words on each of the siblings, and on what's inside it.
fn shown_words(tree: Tree, siblings: [Size]) -> List<Text> {
  var owners: List<Size?> = List.filled(tree.size(), none)
  var shown = List.filled(siblings.size, Text())
  for at, part in siblings { owners[part] = at }
  for part, details in tree.parts {
    if owners[part] is none { owners[part] = owners[details.parent] }
    at = owners[part] else continue
    for word in details.source_words.words() { shown[at].add(" {word}") }
  }

  shown.map(words => shortened(words.trim()))
}

fn shortened(words: Str) -> Text {
  first = words.first_chars(most_letters)
  if first == words { words } else { "{first.trim()}…" }
}

fn turns_under(tree: Tree, parent: Size) -> Map<Size, Turn> {
  var turns = Map<Size, Turn>(), seen = Map<Text, Size>()
  for part, details in tree.parts {
    if part == root or details.parent != parent { continue }
    edit rank = seen.get_or_insert(details.label, 0)
    turns[part] = Turn { label: details.label, rank }
    rank += 1
  }

  turns
}
