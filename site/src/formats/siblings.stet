// Pairs the children of one box with those of its twin. A box is known by its place in its family.

part proofs/siblings

// `holds` has the names of all that's inside the box, sorted, and once each.
pub data Likeness { label: Text, has_words: Bool, holds: List<Text> }

// `shows` has the words on the box and on all that's inside it, sorted.
pub data Sibling { index: Size, likeness: Likeness, shows: List<Text>, is_own_label: Bool }

data WordsKey { label: Text, has_words: Bool, shows: List<Text> }

// The two lists undo each other, so no box is in two pairs.
pub type Matching {
  pub readonly original_of: List<Size?>,
  pub readonly translation_of: List<Size?>,
}
  claim every box, original in @original_of {
    if original is some(twin) { twin < @translation_of.size and @translation_of[twin] == box }
  }
  claim every twin, translation in @translation_of {
    if translation is some(box) { box < @original_of.size and @original_of[box] == twin }
  }

fn Matching.link(edit self, box: Size, twin: Size) {
  proved require box < @original_of.size and @original_of[box] is none
  proved require twin < @translation_of.size and @translation_of[twin] is none

  @original_of[box] = twin
  @translation_of[twin] = box
}

// Namesakes are paired by what they hold, where that singles out one in each edition. The rest are
// paired in the order in which they're listed, with less in common at each step. The first of those
// is for namesakes that show the same words, if both editions have equally many of them.
pub fn pair_siblings(source: [Sibling], arabic: [Sibling]) -> Matching {
  claim result.original_of.size == arabic.size and result.translation_of.size == source.size
  claim every box, original in result.original_of {
    if original is some(twin) { may_pair(source[twin], arabic[box]) }
  }

  claim every box, original in result.original_of {
    every twin, translation in result.translation_of {
      if original is none and translation is none { not may_pair(source[twin], arabic[box]) }
    }
  }

  var matching = pair_by_contents(source, arabic)
  counts = tally(unpaired(source, matching.translation_of), unpaired(arabic, matching.original_of))
  pair_in_order(
    edit matching,
    source.map(box => words_key(box, counts)),
    arabic.map(box => words_key(box, counts)),
  )
  (original_ranks, arabic_ranks) = ranks_by_words(matching, source, arabic)
  pair_in_order(
    edit matching,
    source.map(box => rank_key(box, original_ranks)),
    arabic.map(box => rank_key(box, arabic_ranks)),
  )
  pair_in_order(edit matching, source.map(namesake_key), arabic.map(namesake_key))
  pair_in_order(edit matching, source.map(label_key), arabic.map(label_key))
  pair_in_order(edit matching, source.map(own_label_key), arabic.map(own_label_key))
  matching
}

pub spec fn may_pair(a: Sibling, b: Sibling) -> Bool {
  a.likeness.label == b.likeness.label or (a.is_own_label and b.is_own_label)
}

fn WordsKey.new(box: Sibling) -> WordsKey {
  WordsKey { label: box.likeness.label, has_words: box.likeness.has_words, shows: box.shows }
}

fn unpaired(family: [Sibling], partners: [Size?]) -> List<Sibling> {
  List.filled_by(family.size, at => at).filter(at => partners[at] is none).map(at => family[at])
}

// How many boxes of each edition have each key.
fn tally(source: [Sibling], arabic: [Sibling]) -> Map<WordsKey, (Size, Size)> {
  var counts = Map<WordsKey, (Size, Size)>()
  for box in source { counts.get_or_insert(WordsKey(box), (0, 0)).0 += 1 }
  for box in arabic { counts.get_or_insert(WordsKey(box), (0, 0)).1 += 1 }
  counts
}

fn words_key(box: Sibling, counts: Map<WordsKey, (Size, Size)>) -> WordsKey? {
  (originals, translations) = try counts.get(WordsKey(box))
  if originals == translations and not box.shows.is_empty() { WordsKey(box) } else { none }
}

// Listed order has no say among namesakes that each show different words, the same in both
// editions. Some are still left if the labels that others hold have paired those against their
// words. As many are left in each edition, so they're numbered in the order of their own words.
fn ranks_by_words(
  matching: Matching,
  source: [Sibling],
  arabic: [Sibling],
) -> (Map<WordsKey, Size>, Map<WordsKey, Size>) {
  var by_listing = Set<(Text, Bool)>()
  for key, counts in tally(source, arabic) {
    if counts != (1, 1) or key.shows.is_empty() { by_listing.add((key.label, key.has_words)) }
  }

  (
    ranked(unpaired(source, matching.translation_of), by_listing),
    ranked(unpaired(arabic, matching.original_of), by_listing),
  )
}

fn ranked(boxes: [Sibling], skipped: Set<(Text, Bool)>) -> Map<WordsKey, Size> {
  var keys = boxes.map(box => WordsKey(box)), ranks = Map<WordsKey, Size>()
  keys.retain(key => not skipped.has((key.label, key.has_words)))
  keys.sort_by(key => (key.label[..], key.has_words, key.shows[..]))
  for rank, key in keys { ranks[key] = rank }
  ranks
}

fn rank_key(box: Sibling, ranks: Map<WordsKey, Size>) -> (Text, Size)? {
  (box.likeness.label, try ranks.get(WordsKey(box)))
}

fn namesake_key(box: Sibling) -> (Text, Bool)? { (box.likeness.label, box.likeness.has_words) }

fn label_key(box: Sibling) -> Text? { box.likeness.label }

fn own_label_key(box: Sibling) -> Bool? {
  if box.is_own_label { true } else { none }
}

fn pair_by_contents(source: [Sibling], arabic: [Sibling]) -> Matching {
  claim result.original_of.size == arabic.size and result.translation_of.size == source.size
  claim every box, original in result.original_of {
    if original is some(twin) { source[twin].likeness == arabic[box].likeness }
  }

  var matching = Matching {
    original_of: List.filled(arabic.size, none),
    translation_of: List.filled(source.size, none),
  }

  (originals, translations) = (by_likeness(source), by_likeness(arabic))
  for likeness, boxes in translations {
    invariant every box, original in matching.original_of {
      if original is some(twin) {
        source[twin].likeness == arabic[box].likeness and not _rest.has(arabic[box].likeness)
      }
    }

    if boxes is [box] and originals.get(likeness) is some([twin]) { matching.link(box, twin) }
  }

  matching
}

fn by_likeness(family: [Sibling]) -> Map<Likeness, List<Size>> {
  claim is_grouped(family, result)

  var groups = Map<Likeness, List<Size>>()
  for at, box in family { groups.get_or_insert(box.likeness, []).push(at) }

  groups
}

// Pairs the boxes that are left and have the same key. One that has no key is passed over.
fn pair_in_order<K: Key + Copy>(edit matching: Matching, source: [K?], arabic: [K?]) {
  proved require matching.original_of.size == arabic.size
    and matching.translation_of.size == source.size
  claim has_added_pairs(old matching, matching, source, arabic)
  claim has_paired_all(matching, source, arabic, arabic.size)

  var waiting = queues_for(matching, source)
  for box, own_key in arabic {
    invariant are_waiting(waiting, matching, source, source.size)

    (none, some(key)) = (matching.original_of[box], own_key) else continue
    if edit waiting.get(key) is some(queue) and queue.pop_front() is some(twin) {
      matching.link(box, twin)
    }
  }
}

fn queues_for<K: Key + Copy>(matching: Matching, source: [K?]) -> Map<K, Deque<Size>> {
  proved require matching.translation_of.size == source.size
  claim are_waiting(result, matching, source, source.size)

  var waiting = Map<K, Deque<Size>>()
  for twin, own_key in source {
    invariant are_waiting(waiting, matching, source, twin)

    if matching.translation_of[twin] is none and own_key is some(key) {
      waiting.get_or_insert(key, Deque()).push_back(twin)
    }
  }

  waiting
}
