// Each reason in the list is checked against a record of what was done to a drawn screen.
import random { Rng }
import ../../report/corrections { Correction, list_for }
import ../../rules/pixels { Pixels }
import ../../rules/review { Review }
import ../helpers/drawn_designs { careless_pair }
import ../helpers/drawn_rows { drawn_row }
import ../helpers/drawn_screens { drawn_pair }

// `has_gone_back` is whether a fix may have lost its reason, by Reopen, a mark or an ignored slip.
data Session { review: Review, moved: Set<Size> = Set(), has_gone_back: Bool = false }

fn drawn_session(edit rng: Rng) -> Session {
  var it = Session {
    review: match rng.below(4) {
      0 => Review(careless_pair(edit rng))
      1 => Review(drawn_pair(edit rng))
      else => drawn_row(edit rng, true)
    },
  }

  for _ in 0..rng.below(7) {
    part = rng.below(it.review.loaded.size)
    finding = rng.choice(it.review.findings()) else break
    step = rng.below(12)
    match (step, finding.status) {
      (0, _) => {
        it.review.move(part, Pixels(rng.between(-9, 9)), Pixels(rng.between(-1, 1)))
        it.moved.add(part)
      }
      (1, _) => it.review.set_keeps_direction(part, rng.below(2) == 0)
      (2, _) => it.review.set_tolerance(rng.below(5))
      (3, :fixed | :accepted) => it.review.reopen(finding)
      (4..=7, :open) => it.review.accept_finding(finding)
      (8, _) => it.review.fix_all()
      (_, :open) => it.review.fix_finding(finding)
      else => {}
    }

    if 1 <= step <= 3 { it.has_gone_back = true }
  }

  it
}

fn part_of(review: Review, row: Correction) -> Size {
  review.pair.tree.paths().find(row.part) else panic("a row names its part's path")
}

test "every reason in the list is something that happened" (seed: u32) {
  var rng = random.new(seed)
  for _ in 0..20 {
    Session { review, moved, has_gone_back } = drawn_session(edit rng)
    (finished, rows) = (review.finished(), list_for([review]))
    for row in rows {
      part = part_of(review, row)
      parent = review.pair.tree.parent(part)
      (before, after) = (review.loaded[parent], finished.arabic[parent])
      words = "{row.trace.problem}. {row.change}"
      if words.contains("by resizing") or words.contains("is resized") {
        expect before is some(first) and after is some(second) and not first.has_size_of(second)
      }

      if words.contains("the other corrections") {
        expect not moved.is_empty()
          or rows.any(other => other.part != row.part and other.from != other.to)
      }

      if words.contains("Put right") { expect row.from == row.to }
      if row.trace.cause == :by_hand { expect moved.has(part) and row.from != row.to }

      // Unless some fix has lost its reason, a part that came right only changes for others.
      if not (review.as_loaded().differs(part) or moved.has(part) or has_gone_back) {
        expect words.contains("has to follow the other corrections") or words.contains("won't fit")
      }
    }
  }
}

test "Reopen is offered just where it would change something" (seed: u32) {
  var rng = random.new(seed)
  for _ in 0..10 {
    review = drawn_session(edit rng).review
    for finding in review.findings().filter(it => it.status != :open) {
      var after = copy review
      after.reopen(finding)
      has_changed = after.pair != review.pair or after.findings() != review.findings()
      expect review.can_reopen(review.as_loaded(), finding) == has_changed
    }
  }
}
