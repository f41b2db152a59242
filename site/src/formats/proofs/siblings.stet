part of siblings

spec fn is_grouped(family: [Sibling], groups: Map<Likeness, List<Size>>) -> Bool {
  every likeness, boxes in groups {
    every box in boxes { box < family.size and family[box].likeness == likeness }
  }
}

// No pair has been undone, and each new one shares a key.
spec fn has_added_pairs<K: Key + Copy>(
  before: Matching,
  after: Matching,
  source: [K?],
  arabic: [K?],
) -> Bool {
  before.original_of.size == after.original_of.size == arabic.size
    and before.translation_of.size == after.translation_of.size == source.size
    and every box, original in after.original_of {
      original == before.original_of[box]
        or (before.original_of[box] is none
          and original is some(twin)
          and arabic[box] is not none
          and source[twin] == arabic[box])
    }
}

// No Arabic box before `end` is left over while an original with its key is.
spec fn has_paired_all<K: Key + Copy>(
  matching: Matching,
  source: [K?],
  arabic: [K?],
  end: Size,
) -> Bool {
  require matching.original_of.size == arabic.size
    and matching.translation_of.size == source.size
    and end <= arabic.size

  every box in 0..end {
    every twin in 0..source.size {
      if matching.original_of[box] is none and matching.translation_of[twin] is none {
        arabic[box] is none or arabic[box] != source[twin]
      }
    }
  }
}

// Each key's queue has the originals before `end` that have that key and are still free, in order.
spec fn are_waiting<K: Key + Copy>(
  waiting: Map<K, Deque<Size>>,
  matching: Matching,
  source: [K?],
  end: Size,
) -> Bool {
  require end <= source.size and matching.translation_of.size == source.size

  (every key, queue in waiting {
    every at, twin in queue.items() {
      twin < end
        and source[twin] == key
        and matching.translation_of[twin] is none
        and every earlier in 0..at { queue.items()[earlier] < twin }
    }
  })
    and every twin in 0..end {
      if matching.translation_of[twin] is none and source[twin] is some(key) {
        waiting.get(key) is some(queue) and queue.items().has(twin)
      }
    }
}
