// The changes that can be made to the Arabic edition.
import ./frame { Frame }
import ./pair { Pair }
import ./pixels { Pixels }
import ./slot { Slot, the_expected_frame_is_right }
import ./tree { root }

part proofs/repair

// Moves a part with all that's in it. The screen itself can't be moved.
pub fn move(edit pair: Pair, part: Size, dx: Pixels, dy: Pixels) {
  claim is_only_arabic_changed(old pair, pair)
  claim every other in 0..pair.arabic.size {
    other == part or pair.arabic[other] == (old pair).arabic[other]
  }

  if part != root and pair.arabic[part] is some(frame) { pair.arabic[part] = frame.moved(dx, dy) }
}

// Gives a part the frame that it should have, which may add or remove it.
pub fn fix(edit pair: Pair, part: Size) {
  require part < pair.tree.size()
  claim is_only_arabic_changed(old pair, pair)
  claim pair.arabic[part] == (old pair).expected(part)
  claim pair.passes(part)
  claim if part != root
      and (old pair).keeps_size(part)
      and (old pair).keeps_size(pair.tree.parent(part)) {
    pair.distance_from_mirror(part, pair.arabic[part]) is some(distance) and distance < 0.5
  }

  claim every other in 0..pair.arabic.size {
    other == part
      or pair.tree.is_inside(other, part)
      or pair.arabic[other] == (old pair).arabic[other]
  }

  expected = pair.expected(part)
  if is_same_size(pair.arabic[part], expected) {
    pair.arabic[part] = expected
    proof a_fixed_part_is_right(old pair, pair, part)
    return
  }

  before = copy pair
  pair.arabic[part] = expected
  for inner in part + 1..pair.tree.size() {
    if pair.tree.is_inside(inner, part) { pair.arabic[inner] = refitted(before, pair, inner) }
  }

  proof a_fixed_part_is_right(old pair, pair, part)
}

// Fixes every part but those that are spared, which only follow their containers. Parents come
// first, so a part is only looked at once its container has settled.
pub fn fix_all(edit pair: Pair, is_spared: [Bool]) {
  before = copy pair
  for part in 0..pair.tree.size() {
    pair.arabic[part] = refitted(before, pair, part)
    if is_spared[part] { continue }

    // It gets the change that the page showed, even if it would pass in the corrected container.
    if before.differs(part) and before.slip(part) is some(slip) {
      pair.arabic[part] = pair.arabic[part]?.minus(slip)
    }

    if pair.differs(part) { pair.arabic[part] = pair.expected(part) }
  }
}

// Takes back a fix. If that refitted the part's contents, they go back too.
pub fn put_back(edit pair: Pair, part: Size, loaded: Pair) {
  claim is_only_arabic_changed(old pair, pair)

  // The parent may have been resized since.
  unfixed = refitted(loaded, pair, part)
  keeps_size = is_same_size(pair.arabic[part], unfixed)
  pair.arabic[part] = unfixed
  if keeps_size { return }
  for inner in part + 1..pair.tree.size() {
    if pair.tree.is_inside(inner, part) { pair.arabic[inner] = refitted(loaded, pair, inner) }
  }
}

// Where a part goes once its parent has been added, removed or resized.
pub fn refitted(before: Pair, now: Pair, part: Size) -> Frame? {
  parent = now.tree.parent(part)
  if now.arabic[parent] is none { return none }
  if before.arabic[parent] is none { return now.slot(part).map(it => it.expected(it.mirrored)) }

  frame = try before.arabic[part]
  (some(from), some(to)) = (before.slot(part), now.slot(part)) else return frame
  if from.arabic_parent.has_size_of(to.arabic_parent) { frame } else { carried(frame, from, to) }
}

// A part's right frame follows its parent, and the part stays as far from that as it was.
fn carried(frame: Frame, from: Slot, to: Slot) -> Frame {
  right = from.expected(frame)
  var resized = copy right
  if from.growth_across(right).is_stretch() {
    resized.width += to.arabic_parent.width - from.arabic_parent.width
  }

  if from.growth_down(right).is_stretch() {
    resized.height += to.arabic_parent.height - from.arabic_parent.height
  }

  // If it now has two right places, it takes the one on the side that it was on. So a slip leads
  // away from both, and never from one to the other.
  usual = from.usual_place(right)
  side = to.usual_place(resized).moved(frame.x - usual.x, frame.y - usual.y)
  to.place_toward(resized, side).plus(frame.minus(right))
}

fn is_same_size(a: Frame?, b: Frame?) -> Bool {
  a is some(first) and b is some(second) and first.has_size_of(second)
}

pub spec fn is_only_arabic_changed(before: Pair, after: Pair) -> Bool {
  identical(after.tree, before.tree)
    and identical(after.source, before.source)
    and after.tolerance == before.tolerance
    and after.has_fractions == before.has_fractions
}
