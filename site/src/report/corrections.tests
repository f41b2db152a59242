import ../tests/helpers/screens { pair_of }
import ./exports { to_checklist }

fn lines(review: Review) -> List<Text> {
  list_for([review]).map(it => "{it.status.name}, {it.trace.cause.title}, {it.part}: {it.change}")
}

const card = "Card 20,10 200x80 / > Icon 8,30 20x20"

test "a container that's moved, resized, added or removed has one line" {
  expect lines(Review(pair_of(card, "Card 20,10 200x80 / > Icon 172,30 20x20")))
    == ["open, Alignment, Card: Move 160 px right"]
  expect lines(Review(pair_of(card, "Card 150,10 230x80 / > Icon 202,30 20x20")))
    == ["open, Size, Card: Resize to 200 × 80 and move 30 px right"]
  expect lines(Review(pair_of(card, ""))) == ["open, Missing, Card: Add at 180, 10"]
  expect lines(Review(pair_of("", card))) == ["open, Extra, Card: Remove"]
}

test "a part that was right is only listed once a move of it is accepted" {
  var review = Review(pair_of(card, "Card 180,10 200x80 / > Icon 172,30 20x20"))
  review.move(2, -3, 0)
  expect lines(review) == []
  review.accept([2])
  expect lines(review) == ["accepted, By hand, Card › Icon: Move 3 px left"]
}

test "the checklist is in sections, and tells namesakes apart" {
  var review = Review(pair_of("A 20,10 40x40 / A 180,60 40x40", "A 20,10 40x40 / A 170,60 40x40"))
  review.accept([1], note: "Near the thumb")
  review.fix([2])
  expect to_checklist(list_for([review])) == """
    # Corrections to the Arabic layout

    Positions are from the parent's top left corner.

    ## To correct

    Screen: A is off center in Screen
    - [ ] A (2): Move 10 px right (x 170, y 60, 40 × 40 → x 180, y 60, 40 × 40)

    ## Accepted

    Screen: A is on the wrong side of Screen
    - A: Leave as it is. Note: Near the thumb

    """
}

test "a name that looks like a tag isn't taken for one in the checklist" {
  review = Review(pair_of("<Button> 20,10 40x40", "<Button> 20,10 40x40"))
  expect to_checklist(list_for([review])).contains(`- [ ] \<Button\>: Move 320 px right`)
}

test "a correction gives fractions, but none that's too small to count" {
  var review = Review(pair_of(card, "Card 182.5,10.2 200.01x80 / > Icon 172.3,30 20x20"))
  review.move(2, -3, 0)
  review.fix([2])
  expect lines(review) == ["open, Padding, Card: Move 2.5 px left"]
}

test "centered text follows its container to the same side of the middle, and has no line" {
  source = "Card 20,10 200x80 / > Title 50,30 100x20 text"
  (before, after) = each((75, "60"), (76, "61"))
  var review = Review(pair_of(source, "Card 150,10 230x80 / > Title {before},30 79x20 text"))
  review.fix([1])
  expect review.pair.arabic[2]?.x.shown() == after
  expect lines(review) == ["fixed, Size, Card: Resize to 200 × 80 and move 30 px right"]
}

test "text that's off the middle is still listed once its container is resized" {
  source = "Card 20,10 200x20 / > Title 50,7 100x6 text"
  pair = pair_of(source, "Card 180,10 200x22 / > Title 50,11 100x3 text")
  expect wording.change(pair.arabic[2], pair.expected(2)) == "Move 1 px up"
  expect lines(Review(pair)) == [
    "open, Size, Card: Resize to 200 × 20",
    "open, Alignment, Card › Title: Move 1 px up, once Card is resized",
  ]

  // This one is in the middle of the card's right size.
  expect lines(Review(pair_of(source, "Card 180,10 200x22 / > Title 50,8 100x3 text")))
    == ["open, Size, Card: Resize to 200 × 20"]
}

test "a part in a container of the wrong size has the move that the page shows" {
  source = "Card 16,16 200x80 / > Name 50,8 100x24"
  review = Review(pair_of(source, "Card 184,16 216x80 / > Name 50,8 100x24"))
  expect wording.change(review.pair.arabic[2], review.pair.expected(2)) == "Move 8 px right"
  expect lines(review) == [
    "open, Size, Card: Resize to 200 × 80",
    "open, Alignment, Card › Name: Move 8 px right, once Card is resized",
  ]
  expect to_checklist(list_for([review])).ends_with(
    "- [ ] Card › Name: Move 8 px right, once Card is resized (x 42, y 8, 100 × 24 → x 50, y 8, 100 × 24)\n"
  )
}

const named_card = "Card 16,16 200x80 / > Name 16,8 100x24 text"

test "text that's too wide for such a container is listed, though that's been fixed" {
  var review = Review(pair_of(named_card, "Card 264,16 120x80 / > Name -86,8 190x24 text"))
  if each(false, true) { review.fix([1]) }
  expect lines(review)[1..]
    == ["open, Size, Card › Name: Resize to 100 × 24 and move 90 px right, once Card is resized"]
}

test "text that resizing its container puts right is listed as that" {
  source = "Card 20,10 200x80 / > Title 50,30 100x20 text"
  var review = Review(pair_of(source, "Card 180,10 200x90 / > Title 50,35 100x12 text"))
  review.fix([1])
  expect lines(review)[1..] == ["fixed, Alignment, Card › Title: Put right by resizing Card"]
}

test "text that will be too wide for its corrected container is open" {
  var review = Review(pair_of(named_card, "Card 144,16 240x80 / > Name 4,8 220x24 text"))
  if each(false, true) { review.fix([1]) }
  expect lines(review)[1..]
    == ["open, Size, Card › Name: Resize to 100 × 24 and move 120 px right, once Card is resized"]
  expect list_for([review])[1].trace.problem == "Name won't fit once Card is resized"
}

test "an accepted part only follows its container" {
  var review = Review(pair_of(card, "Card 150,10 230x80 / > Icon 197,30 20x20"))
  review.accept([2])
  expect lines(review)[1..]
    == ["accepted, Padding, Card › Icon: Leave as it is, once Card is resized"]
}

test "a part that's moved in an added container starts from its mirrored place" {
  var review = Review(pair_of(card, ""))
  review.fix([1])
  review.move(2, -3, 0)
  review.accept([2])
  expect lines(review)[1..]
    == ["accepted, By hand, Card › Icon: Move 3 px left, once Card is added"]
}

test "a part's direction has a row of its own, after that of its frame" {
  source = "Back 16,8 24x24 left / Next 16,50 24x24 right / Gone 16,90 24x24 left"
  var review = Review(pair_of(source, "Back 16,8 24x24 left / Next 360,50 24x24 right"))
  review.fix_finding(review.findings()[1])
  review.accept_finding(review.findings()[2], note: "On purpose")
  expect lines(review) == [
    "open, Alignment, Back: Move 344 px right",
    "fixed, Direction, Back: Turn to point right",
    "accepted, Direction, Next: Leave as it is",
    "open, Missing, Gone: Add at 360, 90, pointing right",
  ]
  expect list_for([review]).map(row => row.note) == ["", "", "On purpose", ""]
  expect Set.of(list_for([review, review]).map(row => row.id)).size == 8
}

test "an arrow that came right, but was turned, is only listed once that's accepted" {
  var review = Review(pair_of("Play 16,8 24x24 right", "Play 360,8 24x24 right"))
  review.fix_all()
  review.set_keeps_direction(1, true)
  expect lines(review) == []
  review.accept_finding(review.findings()[0])
  expect lines(review) == ["accepted, Direction, Play: Turn to point left"]
}
