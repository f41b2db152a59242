// The changes that can be made to the Arabic edition.
import ./arranging/arrangement { leaves_ungrown_alone, rearrange }
import ./frame { Frame }
import ./pair { Pair }
import ./pixels { Pixels }
import ./slot { Slot, the_expected_frame_is_right }
import ./tree { root }

part proofs/repair

// Moves a part with all that's in it. The screen itself can't be moved.
pub fn move(edit pair: Pair, part: Size, dx: Pixels, dy: Pixels) {
  claim is_only_arabic_changed(old pair, pair)
  claim every other in 0..pair.arabic.size {
    other == part or pair.arabic[other] == (old pair).arabic[other]
  }

  if part != root and pair.arabic[part] is some(frame) { pair.arabic[part] = frame.moved(dx, dy) }
}

// Gives a part the frame that it should have, which may add or remove it.
pub fn fix(edit pair: Pair, part: Size) {
  require part < pair.tree.size()
  claim is_only_arabic_changed(old pair, pair)
  claim identical(pair.fits, (old pair).fits)
  claim pair.arabic[part] == (old pair).expected(part)
  claim pair.passes(part)
  claim if part != root
      and pair.stands_alone(part)
      and (old pair).keeps_size(part)
      and (old pair).keeps_size(pair.tree.parent(part)) {
    pair.distance_from_mirror(part, pair.arabic[part]) is some(distance) and distance < 0.5
  }

  claim every other in 0..pair.arabic.size {
    other == part
      or pair.tree.is_inside(other, part)
      or pair.arabic[other] == (old pair).arabic[other]
  }

  // A container that keeps its size takes its contents along just as they are.
  claim if (old pair).arabic[part] is some(first)
      and pair.arabic[part] is some(second)
      and (first.width, first.height) == (second.width, second.height) {
    every other in 0..pair.arabic.size {
      other == part or pair.arabic[other] == (old pair).arabic[other]
    }
  }

  expected = pair.expected(part)
  if is_same_size(pair.arabic[part], expected) {
    pair.arabic[part] = expected
    return
  }

  before = copy pair
  pair.arabic[part] = expected
  for inner in part + 1..pair.tree.size() {
    if pair.tree.is_inside(inner, part) { pair.arabic[inner] = refitted(before, pair, inner) }
  }

  proof a_fixed_part_is_right(old pair, pair, part)
}

// A fix may tip the choice of arrangement. Its parts then follow the new one, and their contents
// follow them from where they were at `first`.
pub fn finish_fixing(edit pair: Pair, parts: [Size], first: Pair) {
  claim is_only_arabic_changed(old pair, pair)
  claim every part in parts { part < pair.tree.size() and pair.passes(part) }
  claim leaves_ungrown_alone(pair)

  for _ in 0..most_rounds(pair) {
    rearrange(edit pair)
    wrong = parts.filter(part => pair.differs(part))
    if wrong.is_empty() { return }
    for part in wrong {
      pair.arabic[part] = pair.expected(part)
      for inner in part + 1..pair.tree.size() {
        if pair.tree.is_inside(inner, part) { pair.arabic[inner] = refitted(first, pair, inner) }
      }
    }
  }

  panic("the fixes keep undoing each other")
}

// Fixes every part but those that are spared, which only follow their containers. Parents come
// first, so a part is only looked at once its container has settled.
pub fn fix_all(edit pair: Pair, is_spared: [Bool]) {
  require is_spared.size == pair.tree.size()
  claim is_only_arabic_changed(old pair, pair)
  claim every part in 0..pair.tree.size() { is_settled(old pair, pair, part, is_spared[part]) }
  claim leaves_ungrown_alone(pair)

  first = copy pair
  settle_all(edit pair, first, is_spared)
  if first.fits.is_empty() { return }

  // Where there's growth, one fix can call for another: text that's moved down may need a taller
  // card.
  for _ in 0..most_rounds(pair) {
    rearrange(edit pair)
    if not has_open_part(pair, is_spared) { return }
    settle_all(edit pair, first, is_spared)
  }

  panic("the fixes keep undoing each other")
}

// Far more than any layout needs, since each round leaves fewer parts to blame, or less growth.
fn most_rounds(pair: Pair) -> Int { 10 + 2 * pair.tree.size() }

fn has_open_part(pair: Pair, is_spared: [Bool]) -> Bool {
  require is_spared.size == pair.tree.size()
  claim result or every part in 0..pair.tree.size() { is_spared[part] or pair.passes(part) }

  for part in 0..pair.tree.size() {
    if not is_spared[part] and pair.differs(part) { return true }
  }

  false
}

// A part that's spared follows its container from where it was at `first`.
fn settle_all(edit pair: Pair, first: Pair, is_spared: [Bool]) {
  proved require is_spared.size == pair.tree.size() and is_only_arabic_changed(first, pair)
  claim is_only_arabic_changed(old pair, pair)
  claim every part in 0..pair.tree.size() {
    is_settled(if is_spared[part] { first } else { old pair }, pair, part, is_spared[part])
  }

  before = copy pair
  for part in 0..pair.tree.size() {
    invariant every done in 0..part {
      is_settled(if is_spared[done] { first } else { before }, pair, done, is_spared[done])
    }

    if is_spared[part] {
      settle(edit pair, first, part, true)
    } else {
      settle(edit pair, before, part, false)
    }
  }
}

// The screen as Fix all would leave it if nothing were accepted.
pub fn with_every_fix(take pair: Pair) -> Pair {
  is_spared = List.filled(pair.tree.size(), false)
  fix_all(edit pair, is_spared)
  pair
}

fn settle(edit pair: Pair, before: Pair, part: Size, is_spared: Bool) {
  proved require part < pair.tree.size() and is_only_arabic_changed(before, pair)
  claim is_only_arabic_changed(old pair, pair) and identical(pair.fits, (old pair).fits)
  claim every other in 0..pair.arabic.size {
    other == part or pair.arabic[other] == (old pair).arabic[other]
  }

  claim is_settled(before, pair, part, is_spared)

  pair.arabic[part] = refitted(before, pair, part)
  if is_spared { return }
  if before.differs(part) {
    pair.arabic[part] = corrected(before, part, pair.arabic[part])
  }

  spec asked = pair
  if pair.differs(part) {
    pair.arabic[part] = pair.expected(part)
    proof a_fixed_part_is_right(asked, pair, part)
    proof if before.fits.is_empty() and keeps_room(before, asked, part) {
      the_page_was_right(before, asked, part)
    }
  }
}

// A part that has followed its container to `frame` gets the change that the page showed for it,
// even if it would pass there.
fn corrected(before: Pair, part: Size, frame: Frame?) -> Frame? {
  require part < before.tree.size()
  claim if frame == before.arabic[part] and frame is not none { is_expected(before, part, result) }
  claim if frame is none { result is none }

  (some(now), some(actual)) = (frame, before.arabic[part]) else return frame
  now.minus(actual.minus(try before.expected(part)))
}

pub spec fn is_expected(pair: Pair, part: Size, frame: Frame?) -> Bool {
  opaque

  pair.expected(part) returns _ and frame == pair.expected(part)
}

// A part that's spared has only followed its container, and any other is right. If there's no
// arrangement and the container kept its size, the part has changed just as the page said, or else
// not at all.
pub spec fn is_settled(before: Pair, after: Pair, part: Size, is_spared: Bool) -> Bool {
  require part < before.tree.size() and is_only_arabic_changed(before, after)

  frame = after.arabic[part]
  if is_spared {
    return has_followed(before, after, part, frame)
      and if keeps_room(before, after, part) { frame == before.arabic[part] }
  }

  after.passes(part)
    and if before.fits.is_empty()
        and keeps_room(before, after, part)
        and before.differs(part) returns differs {
          if differs { is_expected(before, part, frame) } else { frame == before.arabic[part] }
        }
}

// Takes back a fix. If that resizes the part, its contents follow it, and keep their own changes.
pub fn put_back(edit pair: Pair, part: Size, loaded: Pair) {
  require part < loaded.tree.size() and pair.arabic.size == loaded.arabic.size
  claim is_only_arabic_changed(old pair, pair)
  claim if keeps_room(loaded, old pair, part) { pair.arabic[part] == loaded.arabic[part] }
  claim every other in 0..pair.arabic.size {
    other == part
      or pair.tree.is_inside(other, part)
      or pair.arabic[other] == (old pair).arabic[other]
  }

  // The parent may have been resized since.
  before = copy pair
  pair.arabic[part] = refitted(loaded, pair, part)
  if is_same_size(before.arabic[part], pair.arabic[part]) { return }
  for inner in part + 1..pair.tree.size() {
    if not pair.tree.is_inside(inner, part) { continue }
    if before.arabic[inner] == refitted(loaded, before, inner) {
      pair.arabic[inner] = refitted(loaded, pair, inner)
      continue
    }

    // What was put right stays so, even if it's text that no longer fits.
    pair.arabic[inner] = with_own_change(loaded, before, pair, inner)
    if pair.differs(inner) and not before.differs(inner) {
      pair.arabic[inner] = pair.expected(inner)
    }
  }
}

// A part keeps what was done to it `before` its container was put back, and the slip that it had.
fn with_own_change(loaded: Pair, before: Pair, now: Pair, part: Size) -> Frame? {
  change = (try before.arabic[part]).minus(try starting_frame(loaded, before, part))
  frame = (try starting_frame(loaded, now, part)).plus(change)
  (some(slot), some(slip)) = (now.slot(part), before.slip(part)) else return frame
  slot.place(frame.minus(slip)).plus(slip)
}

// A part that came missing starts from where a fix would add it.
fn starting_frame(loaded: Pair, now: Pair, part: Size) -> Frame? {
  if refitted(loaded, now, part) is some(frame) { return frame }
  now.slot(part).map(it => it.expected(it.mirrored))
}

// Whether a part is as it came, but for following its container.
pub fn is_untouched(loaded: Pair, now: Pair, part: Size) -> Bool {
  now.arabic[part] == refitted(loaded, now, part)
}

// Where a part goes once its parent has been added, removed or resized.
pub fn refitted(before: Pair, now: Pair, part: Size) -> Frame? {
  require part < before.tree.size() and now.arabic.size == before.arabic.size
  claim has_followed(before, now, part, result)
  claim if keeps_room(before, now, part) { result == before.arabic[part] }

  if part == root { return before.arabic[root] }
  refitted_in(before, part, try now.arabic[before.tree.parent(part)])
}

fn refitted_in(before: Pair, part: Size, parent: Frame) -> Frame? {
  require root < part < before.tree.size()
  claim if before.arabic[before.tree.parent(part)] is some(first) and first.has_size_of(parent) {
    result == before.arabic[part]
  }

  slot = before.slot_in(part, parent)
  old_parent =
    before.arabic[before.tree.parent(part)] else return slot.map(it => it.expected(it.mirrored))
  frame = try before.arabic[part]
  to = slot else return frame
  if old_parent.has_size_of(parent) { return frame }
  carried(frame, Slot { ..to, arabic_parent: old_parent }, to)
}

// A part's right frame follows its parent, and the part stays as far from that as it was.
fn carried(frame: Frame, from: Slot, to: Slot) -> Frame {
  right = from.expected(frame)
  var resized = copy right
  if to.along_track(from, resized, :across) is some(moved) {
    resized = copy moved
  } else if from.growth_across(right).is_stretch() {
    resized.width += to.arabic_parent.width - from.arabic_parent.width
  }

  if to.along_track(from, resized, :down) is some(moved) {
    resized = copy moved
  } else if from.growth_down(right).is_stretch() {
    resized.height += to.arabic_parent.height - from.arabic_parent.height
  }

  // If it now has two right places, it takes the one on the side that it was on. So a slip leads
  // away from both, and never from one to the other.
  usual = from.usual_place(right)
  side = to.usual_place(resized).moved(frame.x - usual.x, frame.y - usual.y)
  to.place_toward(resized, side).plus(frame.minus(right))
}

fn is_same_size(a: Frame?, b: Frame?) -> Bool {
  a is some(first) and b is some(second) and first.has_size_of(second)
}

pub spec fn is_only_arabic_changed(before: Pair, after: Pair) -> Bool {
  identical(after.tree, before.tree)
    and identical(after.source, before.source)
    and after.tolerance == before.tolerance
    and after.has_fractions == before.has_fractions
    and if before.fits.is_empty() { after.fits.is_empty() }
}

// Whether a frame is where a part goes if nothing changes but its container.
pub spec fn has_followed(before: Pair, after: Pair, part: Size, frame: Frame?) -> Bool {
  require part < before.tree.size() and after.arabic.size == before.arabic.size

  if part == root { return frame == before.arabic[root] }
  parent = after.arabic[before.tree.parent(part)] else return frame is none
  refitted_in(before, part, parent) returns _ and frame == refitted_in(before, part, parent)
}

// Whether a part's container is there, and has the size that it had.
pub spec fn keeps_room(before: Pair, after: Pair, part: Size) -> Bool {
  require part < before.tree.size() and after.arabic.size == before.arabic.size

  if part == root { return true }
  parent = before.tree.parent(part)
  (some(first), some(second)) = (before.arabic[parent], after.arabic[parent]) else return false
  first.width == second.width and first.height == second.height
}
