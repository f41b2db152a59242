// Which acceptances carry over to layouts that are loaded again.
import random
import ../../formats/matching { pair_up }
import ../../formats/outline { parse }
import ../../rules/pixels { Pixels }
import ../../rules/review { Review }
import ../helpers/drawn_screens { drawn_review }
import ../helpers/screens { pair_of }

fn accepted_labels(review: Review) -> List<Text> {
  review.findings()
    .filter(finding => finding.status == :accepted)
    .flat_map(finding => finding.parts.map(part => "{review.pair.tree.label(part)}"))
}

test "a part that's named after its screen stays accepted" {
  pair = pair_of("Screen 20,10 40x40", "Screen 330,10 40x40")
  var review = Review(pair)
  review.accept([1])
  review.reload(pair)
  expect review.is_accepted(1)
}

test "a screen's own size stays accepted when it's renamed" {
  var review = Review(pair_up(parse("Old 360x640"), parse("Old 360x700")))
  review.accept([0])
  review.reload(pair_up(parse("New 360x640"), parse("New 360x700")))
  expect accepted_labels(review) == ["New"]
}

test "an acceptance doesn't pass to a part whose label only reads like its path" {
  (first, label) = each(("A 20,10 40x40 / A", "A (2)"), ("A 0,0 400x400 / > B", "A › B"))
  pair = pair_of(
    "{first} 20,60 40x40 / {label} 20,110 40x40",
    "{first} 330,60 40x40 / {label} 330,110 40x40",
  )
  var review = Review(pair)
  review.accept([3])
  review.reload(pair)
  expect accepted_labels(review) == [label]
}

test "accepting that a part is missing doesn't accept it as an extra one, or the other way" {
  (source, arabic) = each(("Badge 0,0 9x9", ""), ("", "Badge 0,0 9x9"))
  var review = Review(pair_of(source, arabic))
  review.accept([1])
  review.reload(pair_of(source, arabic))
  expect accepted_labels(review) == ["Badge"]
  review.reload(pair_of(arabic, source))
  expect review.status(1) == :open
}

test "what's accepted stays so, with its note, and nothing else becomes so" (seed: u32) {
  var rng = random.new(seed)
  for _ in 0..30 {
    before = drawn_review(edit rng)
    var after = copy before
    after.reload(before.pair)
    for part in 0..before.loaded.size {
      expect after.status(part) == before.status(part) and after.note(part) == before.note(part)
    }
  }
}

test "a slip stays accepted until it has changed by more than half a pixel" {
  change = Pixels.units(each(-5100, -5000, 5000, 5100))
  var numbers: List<Pixels> = [330, 14, 44, 44]
  var review = Review(pair_of("A 20,10 40x40", "A 330,14 44x44"))
  review.accept([1])
  numbers[each(0..4)] += change
  review.reload(pair_of("A 20,10 40x40", "A {numbers[0]},{numbers[1]} {numbers[2]}x{numbers[3]}"))
  expect review.is_accepted(1) == (change.abs() == 0.5)
}
