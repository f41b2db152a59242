import ../rules/review { Review }
import ../samples/samples
import ../tests/helpers/screens { advice, changes, pair_of, review_of }

test "the wallet's planted mistakes are found, and nothing else" {
  expect advice(samples.all()[0]) == [
    "Logo should have kept its direction. From the left, put Mark and Name.",
    "Balance card has too little right padding. Change it from 10 px to 28 px.",
    "Quick actions still runs left to right. Reverse its order, so that Send is on the right.",
    "Heading is on the wrong side of Activity. Align to the right.",
    "Pay button is on the wrong side of Wallet. Align to the left.",
  ]
}

test "the sign-in screen's planted mistakes are found, and nothing else" {
  expect advice(samples.all()[1]) == [
    "Help is missing from Top bar. Add it at its mirrored place.",
    "Subtitle is on the wrong side of Intro. Align to the right.",
    "Phone number still runs left to right. Reverse its order, so that Flag is on the right.",
    "Language is a different size. Resize from 144 × 40 to 120 × 40.",
  ]
}

test "the player's planted mistakes are found, and nothing else" {
  expect advice(samples.all()[2]) == [
    "Sidebar has too much right padding. Change it from 28 px to 16 px.",
    "Albums is in the wrong order. From the right, put Desert, Harbor, Garden and City.",
    "Elapsed is on the wrong side of Timeline. Align to the left.",
    "Volume is off the middle of Now playing. Center vertically.",
    "New badge is only in the Arabic Featured. Remove it, or match its label to the original's.",
  ]
}

test "a stray part is told which way to go" {
  pair = pair_of(
    "A 20,10 90x9 / B 20,40 60x9 / C 50,70 80x9",
    "A 290,10 90x9 / B 314,40 60x9 / C 275,68 80x9",
  )
  expect advice(Review(pair)) == [
    "B is out of line in Screen. Line up with the right edge of A.",
    "C is out of place in Screen. Move 5 px left, 2 px down.",
  ]
}

test "siblings that belong on opposite sides are each told their own" {
  source = "Title 16,10 100x20 / Price 324,50 60x20"
  expect advice(Review(pair_of(source, source))) == [
    "Title and Price are on the wrong side of Screen. Align Title to the right, and Price to the left.",
  ]
}

test "each row that's out of order is told its order" {
  first = each("A 290,10 40x40 / B 340,10 40x40", "A 20,10 40x40 / B 70,10 40x40")
  pair = pair_of(
    "A 20,10 40x40 / B 70,10 40x40 / C 20,60 40x40 / D 70,60 40x40 / E 120,60 40x40",
    "{first} / C 290,60 40x40 / D 340,60 40x40 / E 240,60 40x40",
  )
  expect advice(Review(pair)) == [
    "Screen is in the wrong order. From the right, put A and B. In another row, put C, D and E.",
  ]
}

test "but only three rows are spelled out" {
  ys: List<Int> = [0, 50, 100, 150]
  source = ys.map(y => "A 20,{y} 40x40 / B 70,{y} 40x40").join(" / ")
  arabic = ys.map(y => "A 290,{y} 40x40 / B 340,{y} 40x40").join(" / ")
  rows = "put A and B.{" In another row, put A and B.".repeat(2)} More rows are out of order too."
  expect advice(Review(pair_of(source, arabic)))
    == ["Screen is in the wrong order. From the right, {rows}"]
}

test "namesakes that their words don't tell apart are numbered, as in the exports" {
  source =
    `A 20,10 40x40 / A 70,10 40x40 / D 120,10 40x40 "1" / D 170,10 40x40 "1" / D 220,10 40x40 "2"`
  arabic =
    `A 290,10 40x40 / A 340,10 40x40 / D 240,10 40x40 "1" / D 190,10 40x40 "1" / D 140,10 40x40 "2"`
  expect advice(Review(pair_of(source, arabic)))
    == ["Screen is in the wrong order. From the right, put A, A (2), D “1”, D (2) “1” and 2."]
}

test "a row of namesakes that nobody flipped is told which comes first" {
  source = `Tab 20,10 40x40 "Home" / Tab 70,10 40x40 "More"`
  expect advice(Review(pair_of(source, source)))
    == ["Screen still runs left to right. Reverse its order, so that Home is on the right."]
}

test "a namesake's words are cut short if there are many" {
  source = "Card 20,10 40x40 \"{"long ".repeat(20)}\" / Card 70,10 40x40 \"short\""
  first = "long ".repeat(6).trim()
  expect advice(Review(pair_of(source, source)))
    == ["Screen still runs left to right. Reverse its order, so that {first}… is on the right."]
}

test "five parts are named, and of any more only four are" {
  lines = List.filled_by(6, at => " / > {"ABCDEF"[at..at + 1]} 16,{8 + at * 32} 40x24")
  (five, six) = ("S 360x300{lines[..5].join("")}", "S 360x300{lines.join("")}")
  expect advice(review_of(six, six))
    == ["A, B, C, D and 2 more are on the wrong side of S. Align to the right."]
  expect changes(six, six) == ["A", "B", "C", "D", "E", "F"].map(it => "{it}: Move 288 px right")
  expect advice(review_of(five, five))
    == ["A, B, C, D and E are on the wrong side of S. Align to the right."]
}

const box = Frame(10, 10, 40, 20)
expect change(box, box) == "Leave as it is"
expect change(box, none) == "Remove"
expect change(none, box) == "Add at 10, 10"
expect change(box, box.moved(3, -4)) == "Move 3 px right, 4 px up"
expect change(box, Frame(10, 10, 50, 20)) == "Resize to 50 × 20"
expect change(box, Frame(0, 10, 50, 20)) == "Resize to 50 × 20 and move 10 px left"
expect change(box, box.moved(0.0001, 3.3333)) == "Move 3.33 px down"
