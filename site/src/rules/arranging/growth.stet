// Finds the text that has changed size, and the parts that have such text inside them.
import ../fit { Axis }
import ../pair { Pair }
import ../pixels { Pixels, is_near }
import ../tree { root }

// Whether each part has text inside it that has changed size.
pub fn growth_inside(pair: Pair) -> List<Bool> {
  claim result.size == pair.tree.size() and if has_no_growth(pair) { not result.has(true) }
  claim every part in 0..result.size {
    if holds_no_growth(pair, part) { not result[part] }
  }

  var found = List.filled(pair.tree.size(), false)
  for part in reverse 1..pair.tree.size() {
    // A part is only marked for growth that's really inside it.
    invariant every it in 0..found.size {
      if holds_no_growth(pair, it) { not found[it] }
    }

    proof growth_is_inside_the_parent_too(pair, part)
    parent = pair.tree.parent(part)
    if (found[part] or has_grown(pair, part)) and pair.is_in_both(parent) { found[parent] = true }
  }

  found
}

pub fn has_grown(pair: Pair, part: Size) -> Bool {
  pair.tree.parts[part].kind == :text and not keeps_size(pair, part)
}

pub fn keeps_size(pair: Pair, part: Size) -> Bool {
  is_near(growth_of(pair, part, :across), 0) and is_near(growth_of(pair, part, :down), 0)
}

pub fn has_new_width(pair: Pair, part: Size) -> Bool {
  not is_near(growth_of(pair, part, :across), 0)
}

// How much longer a part is than its original, whether or not it's text.
pub fn growth_of(pair: Pair, part: Size, axis: Axis) -> Pixels {
  (some(before), some(after)) = (pair.source[part], pair.arabic[part]) else return 0
  after.length(axis) - before.length(axis)
}

pub spec fn has_no_growth(pair: Pair) -> Bool {
  every part in 1..pair.tree.size() { is_ungrown(pair, part) }
}

pub spec fn keeps_width(pair: Pair, part: Size) -> Bool {
  require part < pair.tree.size()

  (some(before), some(after)) = (pair.source[part], pair.arabic[part]) else return true
  -0.5 <= after.width - before.width <= 0.5
}

// It isn't text that both editions have, or it's within half a pixel of its original size.
spec fn is_ungrown(pair: Pair, part: Size) -> Bool {
  require part < pair.tree.size()

  pair.tree.parts[part].kind != :text or is_unresized(pair, part)
}

pub spec fn is_unresized(pair: Pair, part: Size) -> Bool {
  require part < pair.tree.size()

  (some(before), some(after)) = (pair.source[part], pair.arabic[part]) else return true
  -0.5 <= after.width - before.width <= 0.5 and -0.5 <= after.height - before.height <= 0.5
}

// No text inside it, at any depth, has changed size.
spec fn holds_no_growth(pair: Pair, parent: Size) -> Bool {
  every part in 1..pair.tree.size() {
    if pair.tree.is_inside(part, parent) { is_ungrown(pair, part) }
  }
}

// It has no growth inside it, and is within half a pixel of its original size.
pub spec fn is_undisturbed(pair: Pair, parent: Size) -> Bool {
  require parent < pair.tree.size()

  holds_no_growth(pair, parent) and is_unresized(pair, parent)
}

proof fn growth_is_inside_the_parent_too(pair: Pair, part: Size) {
  require root < part < pair.tree.size()
  claim if holds_no_growth(pair, pair.tree.parent(part)) {
    is_ungrown(pair, part) and holds_no_growth(pair, part)
  }

  prove every inner in 1..pair.tree.size() {
    if pair.tree.is_inside(inner, part) { pair.tree.is_inside(inner, pair.tree.parent(part)) }
  }
}
