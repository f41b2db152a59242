// Draws small screens of any shape at random.
import random { Rng }
import ../../rules/frame { Frame }
import ../../rules/mirror { mirror_part }
import ../../rules/pair { Pair }
import ../../rules/pixels { Pixels }
import ../../rules/review { Review }
import ../../rules/tree { Kind, Layout, Part, Tree, root }

// A small screen that's mirrored as a hurried designer might. Containers often have the wrong size,
// and what's in them is centered, stretched, held to an edge or left where it was.
pub fn drawn_pair(edit rng: Rng) -> Pair {
  steps: List<Pixels> = [1, 1, 1, 0.5, 0.3]
  step = steps[rng.below(steps.size)]
  var parts = Tree(Part { label: "Screen" })
  var source: Layout = [Frame(0, 0, step * 40, step * 40)]
  for index in 1..2 + rng.below(7) {
    parent = if rng.below(2) == 0 { index - 1 } else { rng.below(index) }
    kind = if rng.below(3) == 0 { Kind.text } else { Kind.box }
    parts.add(Part { label: "P{index}", parent, kind, keeps_direction: rng.below(8) == 0 })
    source.push(
      if rng.below(16) == 0 { none } else { source[parent].map(it => drawn_in(edit rng, it, step)) }
    )
  }

  var arabic: Layout = []
  for part in 0..source.size {
    parent = parts.parent(part)
    if part != root and (arabic[parent] is none or rng.below(16) == 0) {
      arabic.push(none)
      continue
    }

    var frame = mirror_part(parts, source, part) else Frame(0, 0, 9, 9)
    if part != root and source[parent] is some(before) and arabic[parent] is some(after) {
      (frame.x, frame.width) = followed(edit rng, frame.x, frame.width, after.width - before.width)
      (frame.y, frame.height) =
        followed(edit rng, frame.y, frame.height, after.height - before.height)
      frame = frame.moved(slip(edit rng, step, 3), slip(edit rng, step, 3))
    }

    frame.width = max(frame.width + slip(edit rng, step, 12), 0)
    frame.height = max(frame.height + slip(edit rng, step, 12), 0)
    arabic.push(frame)
  }

  has_fractions = (source + arabic).any(frame => frame?.has_fractions() == true)
  Pair {
    tree: parts,
    source,
    arabic,
    tolerance: if rng.below(4) == 0 { 2 } else { 0 },
    has_fractions,
  }
}

fn drawn_in(edit rng: Rng, parent: Frame, step: Pixels) -> Frame {
  (x, width) = drawn_span(edit rng, parent.width, step)
  (y, height) = drawn_span(edit rng, parent.height, step)
  Frame(x, y, width, height)
}

fn drawn_span(edit rng: Rng, room: Pixels, step: Pixels) -> (Pixels, Pixels) {
  before = step * rng.below(8)
  after = if rng.below(3) == 0 { before } else { step * rng.below(8) }
  (before, max(room - before - after, step))
}

// A part's place and length along one axis of a parent that has grown.
fn followed(edit rng: Rng, at: Pixels, length: Pixels, growth: Pixels) -> (Pixels, Pixels) {
  match rng.below(4) {
    0 => (at, length + growth)
    1 => (at + growth, length)
    2 => (at + Pixels(growth.div(2, :down).to_int(:down)), length)
    else => (at, length)
  }
}

fn slip(edit rng: Rng, step: Pixels, most: Size) -> Pixels {
  if rng.below(3) == 0 { step * rng.between(-most, most) } else { 0 }
}

// Such a screen, after a few of the things that the page lets a designer do.
pub fn drawn_review(edit rng: Rng) -> Review {
  var review = Review(drawn_pair(edit rng))
  for _ in 0..rng.below(7) {
    part = rng.below(review.loaded.size)
    finding = rng.choice(review.findings()) else break
    match (rng.below(8), finding.status) {
      (0, _) => review.move(part, Pixels(rng.between(-3, 3)), Pixels(rng.between(-1, 1)))
      (1, _) => review.set_keeps_direction(part, rng.below(2) == 0)
      (2, _) => review.set_tolerance(rng.below(3))
      (3..=5, :open) => review.accept(finding.parts, note: "On purpose")
      (_, :open) => review.fix(finding.parts)
      else => review.reopen(finding)
    }
  }

  review
}
