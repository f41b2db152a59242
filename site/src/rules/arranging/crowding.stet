// A part with no growth inside it may have a new size by right, if it's text or has stretched with
// a parent that hugs. It's crowded if its children would then cover each other.
import ../frame { Frame }
import ../pair { Pair }
import ../pixels { is_near }
import ../tree { root }
import ./growth { is_unresized, keeps_size }

pub fn crowded_parents(pair: Pair, has_growth: [Bool]) -> List<Size> {
  claim every part in result { part < pair.tree.size() and not is_unresized(pair, part) }

  var is_lasting = List.filled(pair.tree.size(), false)
  var children = Map<Size, List<(Frame, Frame)>>()
  for part in 0..pair.tree.size() {
    invariant every it, _ in children { it < pair.tree.size() and not is_unresized(pair, it) }

    parent = pair.tree.parent(part)
    if part != root and not is_lasting[parent] { continue }
    frame = pair.expected(part) else continue
    is_lasting[part] = pair.arabic[part] is some(actual)
      and is_near(actual.width, frame.width)
      and is_near(actual.height, frame.height)
    if part == root or has_growth[parent] or keeps_size(pair, parent) { continue }
    if pair.source[part] is some(before) {
      children.get_or_insert(parent, []).push((before, frame))
    }
  }

  children.filter((_, frames) => has_new_cover(frames)).keys()
}

// Each part has its original frame, and then the one that it's to have.
fn has_new_cover(frames: [(Frame, Frame)]) -> Bool {
  from_top = frames.sorted_by(((_, after)) => after.y)
  for at, (before, after) in from_top {
    for (other_before, other_after) in from_top[at + 1..] {
      if other_after.y >= after.bottom() { break }
      if after.covers(other_after) and not before.covers(other_before) { return true }
    }
  }

  false
}
