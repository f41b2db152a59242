// The parts of rows that are out of room are accepted and fixed in any order.
import random
import ../../rules/frame { Frame }
import ../../rules/pixels { Pixels }
import ../../rules/review { Review }
import ../helpers/drawn_rows { drawn_row }

fn is_out_of_room(review: Review, part: Size) -> Bool {
  review.pair.tree.parts[part].kind == :text and review.pair.fit(part).shortage() is not none
}

fn frame(review: Review, part: Size) -> Frame { review.pair.arabic[part] else panic("it's there") }

// The gap between two parts, which is negative if they overlap or are the wrong way round.
fn gap(review: Review, one: Size, other: Size) -> Pixels {
  (first, second) = (frame(review, min(one, other)), frame(review, max(one, other)))
  if review.pair.tree.is_protected(one) {
    second.x - first.right()
  } else {
    first.x - second.right()
  }
}

// A part that was clear of text that's still out of room, and no longer is.
fn buried(before: Review, after: Review) -> (Size, Size)? {
  for text in 1..before.loaded.size {
    if not (is_out_of_room(before, text) and is_out_of_room(after, text)) { continue }
    for part in 1..before.loaded.size {
      if part != text and gap(before, part, text) >= 0 and gap(after, part, text) < -1 {
        return (part, text)
      }
    }
  }

  none
}

test "while text is out of room, no fix moves a part that's clear of it onto it" (seed: u32) {
  var rng = random.new(seed)
  for _ in 0..30 {
    var review = drawn_row(edit rng, rng.below(4) > 0)

    // Resizing the screen moves each part with its own edge, whether or not it has made room.
    if review.pair.differs(0) { review.accept([0]) }
    for _ in 0..6 {
      finding = rng.choice(review.findings().filter(it => it.status == :open)) else break
      before = copy review
      match rng.below(5) {
        0 | 1 => review.accept_finding(finding)
        2 => review.fix_all()
        else => review.fix_finding(finding)
      }

      expect buried(before, review) == none
    }
  }
}

test "in such a row that has kept its gaps, only text that's wider is blamed" (seed: u32) {
  var rng = random.new(seed)
  for _ in 0..30 {
    review = drawn_row(edit rng, false)
    if not List.filled_by(review.loaded.size, it => is_out_of_room(review, it)).has(true) {
      continue
    }

    for part, it in review.pair.source {
      expect frame(review, part).width > (it?.width else 0) or not review.pair.differs(part)
    }
  }
}
