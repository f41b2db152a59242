part of twins

spec fn describes(box: Sibling, layer: Layer) -> Bool {
  opaque

  label_key(layer) returns _
    and box.likeness.label == label_key(layer)
    and is_own_label(layer) returns _
    and box.is_own_label == is_own_label(layer)
}

proof fn siblings_pair_as_their_layers_do(a: Sibling, first: Layer, b: Sibling, second: Layer) {
  about describes(a, first), describes(b, second), can_be_twins(first, second)

  require describes(a, first) and describes(b, second)

  claim may_pair(a, b) == can_be_twins(first, second)
}

spec fn is_in_order(family: [Sibling]) -> Bool {
  every later in 0..family.size {
    every earlier in 0..later { family[earlier].index < family[later].index }
  }
}

// It has those of a parent's children that come before `end`.
spec fn is_family(layers: [Layer], parent: Int, family: [Sibling], end: Size) -> Bool {
  require end <= layers.size

  is_in_order(family)
    and (every box in family {
      root < box.index < end
        and layers[box.index].parent == parent
        and describes(box, layers[box.index])
    })
    and every index in 1..end {
      layers[index].parent != parent or family.any(box => box.index == index)
    }
}

spec fn has_paired_family(
  before: [Size?],
  after: [Size?],
  originals: [Sibling],
  family: [Sibling],
) -> Bool {
  after.size == before.size
    and (every box in family { box.index < after.size })
    and (every index in 0..after.size {
      family.any(box => box.index == index) or after[index] == before[index]
    })
    and (every box in family {
      after[box.index] is none
        or originals.any(it => after[box.index] == it.index and may_pair(it, box))
    })
    and (every box in family {
      every other in family {
        after[box.index] is none
          or after[box.index] != after[other.index]
          or box.index == other.index
      }
    })
    and every box in family {
      every it in originals {
        if after[box.index] is none and may_pair(it, box) {
          family.any(other => after[other.index] == it.index)
        }
      }
    }
}

proof fn a_family_adds_to_a_pairing(
  source: [Layer],
  arabic: [Layer],
  before: [Size?],
  after: [Size?],
  parent: Size,
  twin: Size,
  originals: [Sibling],
  family: [Sibling],
) {
  require every box in 1..arabic.size { arabic[box].parent < box }
  require is_pairing(source, arabic, before) and is_thorough(source, arabic, before, parent)
  require every box in 1..arabic.size { arabic[box].parent < parent or before[box] is none }
  require parent < arabic.size and before[parent] == twin
  require is_family(source, twin, originals, source.size)
    and is_family(arabic, parent, family, arabic.size)
  require has_paired_family(before, after, originals, family)
  claim is_pairing(source, arabic, after)
  claim is_thorough(source, arabic, after, parent + 1)
  claim every box in 1..arabic.size { arabic[box].parent <= parent or after[box] is none }

  prove every box in 0..arabic.size {
    (box != root and arabic[box].parent == parent) or after[box] == before[box]
  }

  prove every box in 1..arabic.size {
    if arabic[box].parent == parent and after[box] is some(it) {
      root < it < source.size
        and source[it].parent == twin
        and can_be_twins(source[it], arabic[box])
    }
  }
}
