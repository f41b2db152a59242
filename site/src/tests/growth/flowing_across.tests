import ../../report/wording { explain }
import ../../rules/review { Review }
import ../helpers/grown_text { arabic_inbox, inbox, pay }
import ../helpers/screens { blamed, changes, differences, frame_of, review_of }

fn xs(review: Review) -> List<Text> {
  review.pair.arabic[2..].map(frame => frame?.x.shown() else "absent")
}

fn fixed_xs(take review: Review) -> List<Text> {
  review.fix_all()
  expect blamed(review) == []
  xs(review)
}

test "a badge may follow its longer label" {
  expect blamed(review_of(inbox, arabic_inbox((212, 100), 180))) == []
}

test "one that doesn't, or goes too far, is sent there" {
  review = review_of(inbox, arabic_inbox((212, 100), each(220, 176)))
  expect blamed(review) == ["Badge"]
  expect fixed_xs(review) == ["320", "212", "180", "16"]
}

test "after a shorter label it may flow or stay, and is sent to the nearer place" {
  expect blamed(review_of(inbox, arabic_inbox((272, 40), each(240, 220)))) == []
  (from, to) = each((236, "240"), (224, "220"), (230, "220"))
  expect fixed_xs(review_of(inbox, arabic_inbox((272, 40), from)))[2] == to
}

test "a part that's no part of the run isn't pulled along" {
  expect blamed(review_of(inbox, arabic_inbox((272, 40), 240, arrow: 36))) == ["Arrow"]
}

test "a gap of 32 px joins a run, and one of 33 doesn't" {
  (gap, parts) = each((32, List<Text>()), (33, ["Badge"]))
  review = review_of(
    "S 360x100 / > Label 16,8 60x24 \"Inbox\" / > Badge {76 + gap},8 24x24",
    "S 360x100 / > Label 274,8 70x24 \"الوارد\" / > Badge {250 - gap},8 24x24",
  )
  expect blamed(review) == parts
}

test "a part keeps its gap from the furthest of those before it" {
  (title, arrow) = each((90, 192), (150, 162))
  review = review_of(
    `S 360x100 / > Title 16,8 60x20 "Hi" / > Note 16,32 120x20 / > Arrow 144,8 24x44 / > Bar 4,8 4x44`,
    "S 360x100 / > Title {344 - title},8 {title}x20 \"أهلا\" / > Note 224,32 120x20 / > Arrow {arrow + 2},8 24x44 / > Bar 352,8 4x44",
  )
  expect fixed_xs(review)[1] == "{arrow}"
}

test "a run may reach its neighbor, and text that would push it further is out of room" {
  expect blamed(review_of(inbox, arabic_inbox((72, 240), 40))) == []
  var review = review_of(inbox, arabic_inbox((60, 252), 28))
  expect differences(review) == ["Size: Label"]
  review.fix_all()
  expect frame_of(review, 3) == "252,8 60x24" and xs(review) == ["320", "252", "220", "16"]
}

test "what it has pushed along is only sent back once it's narrowed" {
  var review = review_of(inbox, arabic_inbox((60, 252), 28))
  review.accept([3])
  review.fix_all()
  expect review.pair.arabic == review.loaded
  review.fix([3])
  expect blamed(review) == ["Badge"]
  expect fixed_xs(review) == ["320", "252", "220", "16"]
  expect changes(inbox, arabic_inbox((60, 252), 28))
    == ["Row › Label: Resize to 60 × 24 and move 192 px right", "Row › Badge: Move 192 px right"]
}

test "of two runs that meet, only the one that has to is narrowed" {
  (name, sum, parts) = each((200, 80, List<Text>()), (290, 70, ["Name"]), (110, 250, ["Sum"]))
  review = review_of(
    `S 360x100 / > Name 16,8 100x24 "Name" / > Sum 284,8 60x24 "Sum"`,
    "S 360x100 / > Name {344 - name},8 {name}x24 \"الاسم\" / > Sum 16,8 {sum}x24 \"المبلغ\"",
  )
  expect blamed(review) == parts
}

test "a run flows out of another's way, before any text is narrowed" {
  review = review_of(
    `S 360x100 / > Name 16,8 100x24 "Name" / > Dot 124,8 24x24 / > Sum 284,8 60x24 "Sum"`,
    `S 360x100 / > Name 304,8 40x24 "اسم" / > Dot 212,8 24x24 / > Sum 16,8 220x24 "المبلغ"`,
  )
  expect blamed(review) == ["Dot"]
  expect fixed_xs(review) == ["272", "16"]
}

test "a centered run stays centered, and keeps its direction if it's marked" {
  expect blamed(pay(202, 94)) == []
  expect fixed_xs(pay(182, 114)) == ["202", "94"]
  expect blamed(pay(94, 126, mark: "keep")) == []
  expect fixed_xs(pay(202, 94, mark: "keep")) == ["94", "126"]
}

test "one that's centered between two pixels may be at either, and a fix keeps its gap" {
  expect blamed(pay(202, 93, width: 101)) == [] and blamed(pay(203, 94, width: 101)) == []
  expect fixed_xs(pay(203, 114, width: 101)) == ["203", "94"]
  expect fixed_xs(pay(182, 114, width: 101)) == ["202", "93"]
}

test "a container that's misplaced or the wrong width is reported without what has flowed in it" {
  expect blamed(review_of(inbox, arabic_inbox((212, 100), 180, row: "0,10 360x40"))) == ["Row"]

  // In the narrower one, the arrow is under the label.
  change = each(-180, 30)
  arabic = arabic_inbox(
    (212 + change, 100),
    180 + change,
    icon: 320 + change,
    row: "0,0 {360 + change}x40",
  )
  var review = review_of(inbox, arabic)
  expect blamed(review) == ["Row"]
  review.fix([1])
  expect blamed(review) == [] and xs(review) == ["320", "212", "180", "16"]
}

test "order and padding are measured from where the run flows to" {
  unflipped = review_of(inbox, arabic_inbox((48, 100), 156, icon: 16, arrow: 320))
  expect differences(unflipped) == ["Order: Icon, Label, Badge, Arrow"]
  expect fixed_xs(unflipped) == ["320", "212", "180", "16"]

  padded = review_of(inbox, arabic_inbox((220, 100), 188, icon: 328))
  expect differences(padded) == ["Padding: Icon, Label, Badge"]
  advice = explain(padded.pair, padded.findings()[0])
  expect advice.problem == "Row has too little right padding"
  expect advice.remedy == "Change it from 8 px to 16 px."
}

test "Fix all ends, though slips that don't count leave every way of a run a little covered" {
  var review = review_of(
    "S 7.5x7.5 / > A 3,3 1x6 / > B 5,3 5x5 / >> Text 2,3 5x6 text / > C 3.5,5 3x3 text",
    "S 7.5x7.5 / > A 0.5,3 1x6 / > B -2.5,3 2x5 / >> Text -2,4 2x5 text / > C -2.5,5 3.5x0 text",
  )
  review.fix_all()
  expect blamed(review) == []
}
