// The search for an arrangement isn't proved, so this checks that none lets cut-off text pass.
import ../pair { Pair }
import ../repair { a_verdict_is_local }
import ./growth { growth_of }

// Text that would pass, though its parent cuts it off, is judged without its siblings, unless a
// wider sibling's difference stands for both.
pub fn distrust_cut_offs(edit pair: Pair) {
  claim identical(pair, Pair { ..old pair, fits: pair.fits })
  claim if (old pair).fits.is_empty() { identical(pair, old pair) }
  claim reports_cut_offs(pair)
  claim every part in 0..pair.tree.size() {
    if (old pair).stands_alone(part) { pair.stands_alone(part) }
  }

  for part in 0..pair.tree.size() {
    invariant every done in 0..part { reports_cut_off(pair, done) }

    if pair.fit(part).across is none or not sticks_out(pair, part) or pair.differs(part) {
      continue
    }

    if is_waiting(pair, part) { continue }
    spec earlier = pair
    pair.fits[part].across = none
    prove every done in 0..part { reports_cut_off(pair, done) } by {
      a_verdict_is_local(pair, earlier, done)
    }
  }
}

fn is_waiting(pair: Pair, part: Size) -> Bool {
  text = pair.fit(part).across?.waits_for else return false
  pair.tree.parent(text) == pair.tree.parent(part)
    and growth_of(pair, text, :across) > 0
    and pair.differs(text)
}

// Whether text is over a pixel further out of a parent of the original width than it was.
fn sticks_out(pair: Pair, part: Size) -> Bool {
  require part < pair.tree.size()
  claim if pair.is_cut_off(part) { result }

  if pair.tree.parts[part].kind != :text or pair.tolerance != 0 { return false }
  (some(slot), some(frame)) = (pair.slot(part), pair.arabic[part]) else return false
  (before, width) = (slot.mirrored, slot.source_parent.width)
  slot.arabic_parent.width == width
    and (frame.x <= min(before.x, 0) - 1.01 or frame.right() >= max(before.right(), width) + 1.01)
}

pub spec fn reports_cut_offs(pair: Pair) -> Bool {
  every part in 0..pair.tree.size() { reports_cut_off(pair, part) }
}

spec fn reports_cut_off(pair: Pair, part: Size) -> Bool {
  require part < pair.tree.size()

  if pair.is_cut_off(part) and pair.differs(part) returns differs {
    differs or (pair.fit(part).across?.waits_for is some(text) and stands_for(pair, text, part))
  }
}

// It's a sibling that's wider than its original, and is reported.
spec fn stands_for(pair: Pair, text: Size, part: Size) -> Bool {
  require part < pair.tree.size()

  text < pair.tree.size()
    and pair.tree.parent(text) == pair.tree.parent(part)
    and pair.source[text] is some(before)
    and pair.arabic[text] is some(after)
    and after.width > before.width
    and pair.has_verdict(text, true)
}
