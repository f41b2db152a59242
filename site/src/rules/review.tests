import random
import ../tests/helpers/drawn_screens { drawn_pair, drawn_review }
import ../tests/helpers/screens { pair_of }
import ./mirror { mirror }
import ./pixels { Pixels }
import ./tree { Part, Tree }

fn Review.statuses(self) -> List<Status> { @findings().map(finding => finding.status) }

const card = "Card 20,10 200x80 / > Icon 8,30 20x20 / > Rule 8,70 184x1"

test "a finding is fixed, reopened and accepted" {
  var review = Review(pair_of("A 20,10 40x40", "A 20,10 40x40"))
  review.fix([1])
  expect review.statuses() == [:fixed] and review.pair.arabic[1] == Frame(340, 10, 40, 40)
  review.reopen(review.findings()[0])
  expect review.statuses() == [:open] and review.pair.arabic == review.loaded
  review.accept([1], note: "On purpose")
  review.fix_all()
  expect review.statuses() == [:accepted] and review.note(1) == "On purpose"
}

test "an accepted part that slips further is open again" {
  var review = Review(pair_of("A 20,10 40x40", "A 330,10 40x40"))
  review.accept([1], note: "Fine")
  review.move(1, -1, 0)
  expect review.statuses() == [:open] and review.note(1) == ""
}

test "resizing a container keeps its contents right, and reopening brings them back" {
  var review =
    Review(pair_of(card, "Card 150,10 230x100 / > Icon 202,40 20x20 / > Rule 8,90 214x1"))
  expect review.statuses() == [:open]
  review.fix([1])
  expect review.pair.arabic == mirror(review.pair.tree, review.pair.source)
  review.reopen(review.findings()[0])
  expect review.pair.arabic == review.loaded
}

test "a child that's reopened in a resized container is as far out as it was" {
  var review = Review(pair_of(card, "Card 150,10 230x80 / > Icon 197,30 20x20 / > Rule 8,70 214x1"))
  review.fix_all()
  review.reopen(review.findings()[1])
  expect review.pair.arabic[2] == Frame(167, 30, 20, 20)
}

test "so is one that then has two right places" {
  (x, y) = (each(43, 44, 45, 46), each(24, 25, 26, 27))
  source = "Card 20,10 200x80 / > Title 50,30 100x20 text"
  var review = Review(pair_of(source, "Card 179,10 201x80 / > Title {x},{y} 111x29 text"))
  slip = review.pair.slip(2)
  review.fix([1])
  expect review.pair.slip(2) == slip
  review.reopen(review.findings()[0])
  expect review.pair.arabic == review.loaded
}

test "reopening a container leaves the decisions on its contents as they are" {
  source = "Card 20,10 200x80 / > Icon 8,30 20x20 / > Dot 50,30 20x20 / > Tag 8,60 20x9"
  arabic = "Card 150,10 230x80 / > Icon 190,30 20x20 / > Dot 160,35 20x20 / > Ad 0,0 9x9"
  var review = Review(pair_of(source, arabic))
  fixes_card_first = each(false, true)
  if fixes_card_first { review.fix([1]) }
  review.fix([2, 4, 5])
  review.move(3, 0, -2)
  review.accept([3], note: "On purpose")
  if not fixes_card_first { review.fix([1]) }
  review.reopen(review.findings()[0])
  expect review.statuses() == [:open, :fixed, :accepted, :fixed, :fixed]
  expect review.pair.arabic[2..]
    == [Frame(202, 30, 20, 20), Frame(160, 33, 20, 20), Frame(202, 60, 20, 9), none]
}

test "a missing container is added whole, and an extra one is removed whole" {
  var review = Review(pair_of(card, "Ad 0,0 50x50 / > Link 1,1 9x9"))
  review.fix([1, 4])
  expect review.pair.arabic == mirror(review.pair.tree, review.pair.source)
  expect review.statuses() == [:fixed, :fixed]
}

test "new layouts keep an acceptance only where the difference is the same" {
  source = "A 20,10 40x40 / A 20,60 40x40"
  var review = Review(pair_of(source, "A 330,10 40x40 / A 320,60 40x40"))
  review.accept([1, 2])
  review.reload(
    pair_of("New 0,0 400x9 / {source}", "New 0,0 400x9 / A 331,10 40x40 / A 320,60 40x40")
  )
  expect review.statuses() == [:open, :accepted]
}

test "an acceptance outlasts a change that's too small to count" {
  var review = Review(pair_of("A 20,10 40x40", "A 330,10 40x40"))
  review.accept([1])
  review.reload(pair_of("A 20,10 40x40", "A 330.2,10 40x40"))
  expect review.statuses() == [:accepted]
}

// Small numbers make ties, overlaps and matching sizes common.
type Small = Int where 0 <= it <= 12
data Sketch { x: Small, y: Small, width: Small, height: Small }
data Sample { parent: u8, keeps_direction: Bool, is_text: Bool, source: Sketch?, arabic: Sketch? }

fn Sketch.frame(self, step: Pixels) -> Frame {
  Frame(step * (@x - 2), step * (@y - 2), step * @width, step * @height)
}

fn generated(samples: [Sample], tolerance: Size) -> Pair {
  var parts = Tree(Part { label: "Screen" })
  step: Pixels = each(1, 0.5, 0.3)
  screen = Frame(0, 0, step * 15, step * 15)
  var source: Layout = [screen], arabic: Layout = [screen]
  for sample in samples {
    parent = Int(sample.parent) % parts.size()
    parts.add(Part {
      label: "Part",
      parent,
      kind: if sample.is_text { :text } else { :box },
      keeps_direction: sample.keeps_direction,
    })

    source.push(if source[parent] is none { none } else { sample.source?.frame(step) })
    arabic.push(if arabic[parent] is none { none } else { sample.arabic?.frame(step) })
  }

  Pair { tree: parts, source, arabic, tolerance, has_fractions: step != 1 }
}

test "fixing everything leaves nothing open" (samples: List<Sample>) {
  var review = Review(generated(samples, each(0, 2)))
  review.fix_all()
  expect review.statuses().all(status => status == :fixed)
}

test "a fraction elsewhere changes no verdict, and without one a fix is in whole pixels" (
  samples: List<Sample>,
) {
  pair = generated(samples, 0)
  if pair.has_fractions { return }
  with_fraction = Pair { ..pair, has_fractions: true }
  for part in 0..pair.tree.size() {
    expect pair.differs(part) == with_fraction.differs(part)
    expect pair.expected(part)?.has_fractions() != true
  }
}

test "a fix puts its part right" (samples: List<Sample>, pick: u8) {
  var review = Review(generated(samples, 0))
  part = Int(pick) % review.loaded.size
  review.fix([part])
  expect not review.pair.differs(part)
}

test "moving a part changes the verdict on no other, unless it tips an arrangement" (
  samples: List<Sample>,
  pick: u8,
  dx: i8,
  dy: i8,
) {
  var review = Review(generated(samples, 0))
  moved = Int(pick) % review.loaded.size
  review.move(moved, Pixels(dx), Pixels(dy))
  before = review.as_loaded()
  for part in 0..review.loaded.size {
    if review.pair.fit(part) != before.fit(part) { continue }
    expect part == moved or review.pair.differs(part) == before.differs(part)
  }
}

test "reopening a fix restores the layout" (samples: List<Sample>) {
  var review = Review(generated(samples, 0))
  for finding in review.first_findings() {
    review.fix(finding.parts)
    review.reopen(finding)
    expect review.pair.arabic == review.loaded
  }
}

test "Fix all gives text the size that the page asked for, though its container is too narrow" {
  source = "Card 16,16 200x80 / > Name 16,8 100x24 text"
  var review = Review(pair_of(source, "Card 264,16 120x80 / > Name -86,8 190x24 text"))
  expect review.pair.expected(2) == Frame(4, 8, 100, 24)
  review.fix_all()
  expect review.pair.arabic == mirror(review.pair.tree, review.pair.source)
}

test "Fix all also fixes text that a corrected container is too narrow for" {
  source = "Card 16,16 200x80 / > Name 16,8 100x24 text"
  var review = Review(pair_of(source, "Card 144,16 240x80 / > Name 4,8 220x24 text"))
  expect review.statuses() == [:open]
  review.fix_all()
  expect review.pair.arabic == mirror(review.pair.tree, review.pair.source)
}

test "Fix all spares an accepted part whose difference changes as its container is resized" {
  source = "Card 16,16 200x80 / > Name 16,8 100x24 text"
  var review = Review(pair_of(source, "Card 144,16 240x80 / > Name 1,8 220x24 text"))
  review.accept([2], note: "On purpose")
  review.fix_all()
  expect review.statuses() == [:fixed, :accepted] and review.note(2) == "On purpose"
  expect review.pair.arabic[2] == Frame(-39, 8, 220, 24)
}

test "after any decisions, Fix all leaves nothing open and spares what's accepted" (seed: u32) {
  var rng = random.new(seed)
  for _ in 0..30 {
    before = drawn_review(edit rng)
    var after = copy before
    after.fix_all()
    expect not after.statuses().has(:open)
    for part in 0..before.loaded.size {
      if not before.is_accepted(part) {
        expect not after.pair.differs(part)
        continue
      }

      expect after.pair.arabic[part] == repair.refitted(before.pair, after.pair, part)
      if after.pair.differs(part) { expect after.note(part) == "On purpose" }
    }
  }
}

// How far a frame sticks out of its parent, on the left and on the right.
fn overhangs(frame: Frame, parent: Frame) -> (Pixels, Pixels) {
  (max(-frame.x, 0), max(frame.right() - parent.width, 0))
}

test "after Fix all, no text sticks out over a pixel further than its original did" (seed: u32) {
  var rng = random.new(seed)
  for _ in 0..100 {
    var review = Review(Pair { ..drawn_pair(edit rng), tolerance: 0 })
    review.fix_all()
    for part, details in review.pair.tree.parts {
      (:text, some(slot), some(frame)) =
        (details.kind, review.pair.slot(part), review.pair.arabic[part]) else continue
      if slot.arabic_parent.width != slot.source_parent.width { continue }
      before = overhangs(slot.mirrored, slot.source_parent)
      after = overhangs(frame, slot.arabic_parent)
      expect after.0 <= before.0 + 1 and after.1 <= before.1 + 1
    }
  }
}

test "reopening a fix restores a layout whose containers have the wrong size" (seed: u32) {
  var rng = random.new(seed)
  for _ in 0..30 {
    var review = Review(drawn_pair(edit rng))
    for finding in review.first_findings() {
      review.fix(finding.parts)
      review.reopen(finding)
      expect review.pair.arabic == review.loaded
    }
  }
}

// Whether a part is where it came, but for following its container.
fn Review.is_untouched(self, part: Size) -> Bool {
  @pair.arabic[part] == repair.refitted(@as_loaded(), @pair, part)
}

test "after any decisions, Reopen takes back no other" (seed: u32) {
  var rng = random.new(seed)
  for _ in 0..100 {
    var before = drawn_review(edit rng)
    if rng.below(2) == 0 { before.fix_all() }
    finding = rng.choice(before.findings().filter(it => it.status != :open)) else continue
    var after = copy before
    after.reopen(finding)
    for part in 1..before.loaded.size {
      parent = before.pair.tree.parent(part)
      if finding.parts.has(part) or after.pair.arabic[parent] is none { continue }
      if before.is_untouched(part) {
        expect after.is_untouched(part)
        continue
      }

      frame = after.pair.arabic[part]
      expect (frame is none) == (before.pair.arabic[part] is none)

      // Text that's put back may need room, and the part then has to make it.
      is_asked_anew = after.pair.fit(part) != before.pair.fit(part)
      expect before.pair.differs(part) or not after.pair.differs(part) or is_asked_anew
      expect after.accepted.get(part) == before.accepted.get(part)
      if after.pair.arabic[parent] == before.pair.arabic[parent] {
        expect frame == before.pair.arabic[part]
      }
    }
  }
}
