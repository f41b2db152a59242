// In a resized container, two parts can pass each other while each is in a place that it may have.
// Neither is to blame, so a container around them has to tell of it.
import ./causes { families, unblamed_swaps }
import ./pair { Pair }
import ./pixels { is_near }
import ./tree { Tree, root }

// Each of the parts has changed places with another of them.
pub data Swap { parent: Size, parts: List<Size> }

// Files each swap under the nearest container around it that differs and `can_tell`.
pub fn swaps_by_container(pair: Pair, can_tell: fn(Size) -> Bool) -> Map<Size, List<Swap>> {
  var swaps = Map<Size, List<Swap>>()
  for parent, family in families(pair) {
    (some(before), some(after)) = (pair.source[parent], pair.arabic[parent]) else continue
    if is_near(before.width, after.width) { continue }
    parts = unblamed_swaps(pair, family)
    if parts.is_empty() { continue }
    container = nearest(pair.tree, parent, it => pair.differs(it) and can_tell(it)) else continue
    swaps.get_or_insert(container, []).push(Swap { parent, parts })
  }

  swaps
}

// The first that's wanted, on the way from a part out to the screen.
fn nearest(tree: Tree, from: Size, is_wanted: fn(Size) -> Bool) -> Size? {
  var part = from
  while not is_wanted(part) {
    if part == root { return none }
    part = tree.parent(part)
  }

  part
}
