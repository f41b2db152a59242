// What has to hold on any drawn screen whose text has changed size.
import random
import ../../rules/fit { Fit }
import ../../rules/frame { Frame }
import ../../rules/pair { Pair }
import ../../rules/pixels { Pixels }
import ../../rules/review { Review }
import ../../rules/tree { root }
import ../helpers/drawn_designs { careless_pair, designed_pair }
import ../helpers/drawn_screens { drawn_pair, drawn_review }
import ../helpers/screens { opened_from, stored }

fn differing(review: Review) -> List<Size> {
  List.filled_by(review.loaded.size, at => Size(at)).filter(part => review.pair.differs(part))
}

// All of these parts are held to where reading starts, but the widest in a column looks centered.
// If the column keeps its width, such a part is sent to the middle.
fn seems_held_otherwise(pair: Pair, part: Size) -> Bool {
  (some(slot), some(frame)) = (pair.slot(part), pair.arabic[part]) else return false
  slot.arabic_parent.width == slot.source_parent.width
    and slot.hold(:across) != 0
    and frame.width != slot.mirrored.width
    and slot.lead_of(frame, :across) == slot.extent(:across).start
}

test "a design that makes room for its text has no difference" (seed: u32) {
  var rng = random.new(seed)
  for _ in 0..10 {
    pair = designed_pair(edit rng)
    expect differing(Review(pair)).all(part => seems_held_otherwise(pair, part))
  }
}

test "a container of the wrong place or size is reported without its contents" (seed: u32) {
  var rng = random.new(seed)
  for _ in 0..10 {
    var pair = designed_pair(edit rng)
    container = pair.tree.parent(1 + rng.below(pair.tree.size() - 1))
    right = pair.arabic[container] else panic("both have it")
    is_resized = container == root or rng.below(2) == 0

    // It loses less than its padding, since a child that sticks out isn't sitting correctly.
    (dx, dy) = (Pixels(rng.between(-3, 6)), Pixels(rng.between(-3, 6)))
    pair.arabic[container] =
      right.plus(if is_resized { Frame(0, 0, dx, dy) } else { Frame(dx, dy, 0, 0) })

    // That's a width that it may have, and in which a centered run has to be centered again.
    if is_resized and dx != 0 and pair.source[container]?.width == right.width + dx { continue }

    // Its children keep their distances from where reading starts, and its background stretches.
    for child in 1..pair.tree.size() {
      if pair.tree.parent(child) != container or not is_resized { continue }
      frame = pair.arabic[child] else panic("both have it")
      change = if frame.has_size_of(right) {
        Frame(0, 0, dx, dy)
      } else {
        Frame(if pair.tree.is_protected(child) { 0 } else { dx }, 0, 0, 0)
      }

      pair.arabic[child] = frame.plus(change)
    }

    inner = differing(Review(pair)).filter(part => pair.tree.is_inside(part, container))
    expect inner.all(part => seems_held_otherwise(pair, part))
  }
}

// How far one frame would have to move, to be clear of the other.
fn depth(a: Frame, b: Frame) -> Pixels {
  min(min(a.right() - b.x, b.right() - a.x), min(a.bottom() - b.y, b.bottom() - a.y))
}

// The shorter side of what two frames share.
fn overlap(a: Frame, b: Frame) -> Pixels {
  min(min(a.right(), b.right()) - max(a.x, b.x), min(a.bottom(), b.bottom()) - max(a.y, b.y))
}

// What Fix all must never leave, if nothing is accepted or ignored.
fn harm_done(review: Review) -> Text? {
  Pair { tree, source, arabic, .. } = review.pair
  for part in 1..tree.size() {
    (some(before), some(after)) = (source[part], arabic[part]) else continue
    if review.pair.differs(part) { return "{part} differs" }
    is_text = tree.parts[part].kind == :text
    if is_text and review.loaded[part] is some(first) and after.height < first.height - 0.5 {
      return "{part} is shorter"
    }

    for other in 1..part {
      (some(its_before), some(its_after)) = (source[other], arabic[other]) else continue
      is_covered = overlap(after, its_after) > 1 and depth(before, its_before) <= 1
      if is_covered and tree.parent(other) == tree.parent(part) { return "{part} covers {other}" }
    }
  }

  none
}

test "after Fix all nothing is open or newly covered, and no text is shorter" (seed: u32) {
  var rng = random.new(seed)
  for _ in 0..10 {
    var review = Review(careless_pair(edit rng))
    review.fix_all()
    expect harm_done(review) == none
  }
}

test "that holds for screens of any shape, if they're in whole pixels" (seed: u32) {
  var rng = random.new(seed)
  for _ in 0..30 {
    var review = Review(Pair { ..drawn_pair(edit rng), tolerance: 0 })
    review.fix_all()
    if not review.pair.has_fractions { expect harm_done(review) == none }
  }
}

// Whether two children of a container with a new width were side by side, as those of a run are.
fn may_have_centered_run(review: Review) -> Bool {
  Pair { tree, source, .. } = review.pair
  for part in 1..tree.size() {
    parent = tree.parent(part)
    if source[parent]?.width == review.loaded[parent]?.width { continue }
    for other in 1..part {
      (some(own), some(theirs)) = (source[part], source[other]) else continue
      shared = min(own.right(), theirs.right()) - max(own.x, theirs.x)
      if tree.parent(other) == parent and shared <= 1 { return true }
    }
  }

  false
}

test "a screen with no growth and no centered run is never arranged, whatever's decided" (
  seed: u32,
) {
  var rng = random.new(seed)
  for _ in 0..30 {
    review = drawn_review(edit rng)
    has_growth = List.filled_by(review.loaded.size, part => {
      (some(before), some(after)) =
        (review.pair.source[part], review.loaded[part]) else return false
      change = max((after.width - before.width).abs(), (after.height - before.height).abs())
      review.pair.tree.parts[part].kind == :text and change > 0.5
    })

    if has_growth.has(true) or not may_have_centered_run(review) {
      expect review.pair.fits.is_empty() == not has_growth.has(true)
    }
  }
}

test "nor is a parent with no growth inside it, unless it has a new size" (seed: u32) {
  var rng = random.new(seed)
  for _ in 0..30 {
    Pair { tree: parts, source, arabic, fits, .. } = drawn_review(edit rng).pair
    is_resized = List.filled_by(parts.size(), part => {
      (some(before), some(after)) = (source[part], arabic[part]) else return false
      max((after.width - before.width).abs(), (after.height - before.height).abs()) > 0.5
    })

    for part, fit in fits {
      parent = parts.parent(part)
      has_growth = List.filled_by(parts.size(), it => {
        is_resized[it] and parts.parts[it].kind == :text and parts.is_inside(it, parent)
      })

      expect fit == Fit {} or is_resized[parent] or has_growth.has(true)
    }
  }
}

test "after any decisions, a review that's saved and read again is judged the same" (seed: u32) {
  var rng = random.new(seed)
  for _ in 0..10 {
    var review = drawn_review(edit rng)
    if rng.below(4) == 0 { review.fix_all() }
    expect opened_from(stored(review)) == review
  }
}
