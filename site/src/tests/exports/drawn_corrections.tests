// The list is checked against the page, and is followed word for word, on drawn screens.
import random
import ../../report/corrections { Correction, list_for }
import ../../report/exports { to_checklist }
import ../../report/wording
import ../../rules/arranging/arrangement { rearrange }
import ../../rules/frame { Frame, are_alike }
import ../../rules/pair { Pair }
import ../../rules/pixels { Pixels }
import ../../rules/repair { refitted }
import ../../rules/review { Review }
import ../../rules/swaps { swaps_by_container }
import ../helpers/drawn_designs { careless_pair }
import ../helpers/drawn_screens { drawn_pair, drawn_review }

fn row_for(review: Review, rows: [Correction], part: Size) -> Correction? {
  path = review.pair.tree.paths()[part]
  rows.first_where(row => row.part == path)
}

// Does what a correction says to a frame. `original` gives the size of a part that's added.
fn obeyed(change: Str, frame: Frame?, original: Frame?) -> Frame? {
  words = change.replace(",", "").words().list().map(word => "{word}")
  if words[0] == "Leave" { return frame }
  if words[0] == "Remove" { return none }
  var after = (if words[0] == "Add" { original } else { frame }) else panic("it isn't there")
  if words[0] == "Add" { (after.x, after.y) = (number(words[2]), number(words[3])) }
  if words[0] == "Resize" {
    (after.width, after.height) = (number(words[2]), number(words[4]))
  }

  for at, word in words {
    if word != "px" { continue }
    match words[at + 1] {
      "left" => after.x -= number(words[at - 1])
      "right" => after.x += number(words[at - 1])
      "up" => after.y -= number(words[at - 1])
      else => after.y += number(words[at - 1])
    }
  }

  after
}

fn number(word: Str) -> Pixels { Pixels.read(word) else panic("it isn't a number") }

// The layout that a designer ends up with, who starts from the loaded one and has only the list.
fn followed(review: Review) -> Pair {
  (loaded, rows) = (review.as_loaded(), list_for([review]))
  var pair = copy loaded
  for part in 0..pair.tree.size() {
    pair.arabic[part] = refitted(loaded, pair, part)
    row = row_for(review, rows, part) else continue
    expect row.from == wording.measurements(pair.arabic[part])
    pair.arabic[part] = obeyed(row.change, pair.arabic[part], pair.source[part])
  }

  rearrange(edit pair)
  pair
}

test "following the list gives the layout that Fix all does" (seed: u32) {
  var rng = random.new(seed)
  for _ in 0..30 {
    var review = drawn_review(edit rng)
    pair = followed(review)
    review.fix_all()
    if not pair.has_fractions { expect pair.arabic == review.pair.arabic }
    for part, frame in pair.arabic { expect are_alike(frame, review.pair.arabic[part]) }
  }
}

test "so it does on rows and columns that haven't made room for their text" (seed: u32) {
  var rng = random.new(seed)
  for _ in 0..5 {
    review = Review(careless_pair(edit rng))
    expect followed(review).arabic == review.finished().arabic
    expect list_for([review]).all(row => row.status == :open and row.trace.cause != :by_hand)
  }
}

test "and when that's loaded, only what was accepted differs" (seed: u32) {
  var rng = random.new(seed)
  for _ in 0..30 {
    review = drawn_review(edit rng)
    pair = followed(review)
    for part in 0..pair.tree.size() { expect review.is_accepted(part) or not pair.differs(part) }
  }
}

// Whether a part that's right now would be wrong in its corrected container.
fn will_not_fit(review: Review, part: Size) -> Bool {
  var pair = review.finished()
  pair.arabic[part] = refitted(review.pair, pair, part)
  pair.differs(part)
}

// Whether it would fit, but another part's fix changes the arrangement so that it has to move.
fn has_to_follow(review: Review, part: Size) -> Bool {
  finished = review.finished()
  not review.pair.fits.is_empty() and finished.arabic[part] != refitted(review.pair, finished, part)
}

fn expect_statuses_of_page(seed: u32) {
  var rng = random.new(seed)
  for _ in 0..30 {
    review = drawn_review(edit rng)
    rows = list_for([review])
    for finding in review.findings() {
      for part in finding.parts {
        row = row_for(review, rows, part) else {
          expect finding.status == :open and not review.as_loaded().differs(part)
          continue
        }

        is_reopened =
          finding.status == :fixed and (will_not_fit(review, part) or has_to_follow(review, part))
        expect row.status == if is_reopened { :open } else { finding.status }
        if row.change.starts_with("Leave") { expect row.status == :accepted }
      }
    }
  }
}

test "a part has a row with the page's status, unless it was moved from a right place" (seed: u32) {
  expect_statuses_of_page(seed)
}

test "a fixed part is listed as open if it has to follow the other corrections" {
  expect_statuses_of_page(1586069605)
}

// Whether it's text that has grown, and would stick out of its corrected container.
fn may_not_fit(finished: Pair, part: Size, frame: Frame) -> Bool {
  slot = finished.slot(part) else return false
  slot.is_text
    and frame.width > slot.mirrored.width
    and (frame.x < 0 or frame.right() > slot.arabic_parent.width)
}

// Whether something would still differ, if each part got just the change that the page shows.
fn calls_for_more(pair: Pair) -> Bool {
  var once = copy pair
  for part in 0..pair.tree.size() {
    once.arabic[part] = refitted(pair, once, part)
    if not pair.differs(part) { continue }
    once.arabic[part] = match (once.arabic[part], pair.slip(part)) {
      (some(frame), some(slip)) => frame.minus(slip)
      else => once.expected(part)
    }
  }

  rearrange(edit once)
  List.filled_by(pair.tree.size(), part => once.differs(part)).has(true)
}

// A part may stretch with its container, so it's the amounts that are compared.
test "a new screen's rows have the page's causes and the page's moves" (seed: u32) {
  var rng = random.new(seed)
  for _ in 0..30 {
    review = Review(drawn_pair(edit rng))
    (pair, finished, rows) = (review.pair, review.finished(), list_for([review]))
    swaps = swaps_by_container(pair, _ => true)
    expect to_checklist(rows).lines().count(line => line.starts_with("- [ ]")) == rows.size
    for finding in review.findings() {
      for part in finding.parts {
        row = row_for(review, rows, part) else panic("it has no row")
        expect row.trace.cause == finding.reason.cause()
        sentences = wording.swap_sentences(pair, swaps.get(part) else [])
        expect row.trace.problem
          == ([wording.explain(pair, finding).problem] + sentences).join(". ")
        from = refitted(pair, finished, part)
        if from == pair.arabic[part] and finished.arabic[part] == pair.expected(part) {
          expect row.change == wording.change(pair.arabic[part], pair.expected(part))
        }

        (some(before), some(slip)) = (from, pair.slip(part)) else continue
        moved = before.minus(slip)
        if not pair.fits.is_empty() and calls_for_more(pair) { continue }
        if not may_not_fit(finished, part, moved) { expect obeyed(row.change, from, none) == moved }
      }
    }
  }
}
