import ../tests/helpers/screens { differences, frame_of, opened_from, review_of, stored }
import ./review { Review }

// Both flags follow the size of Back, which is in its right place.
fn with_back(source: Str, arabic: Str) -> Review {
  review_of("S 360x100 / > Back 16,8 24x24 {source}", "S 360x100 / > Back 320,8 24x24 {arabic}")
}

fn statuses(review: Review) -> List<Status> { review.findings().map(finding => finding.status) }

test "an arrow differs if it hasn't been turned round, whatever slips are ignored" {
  (source, arabic) = (each("left", "right"), each("left", "right"))
  var review = with_back(source, arabic)
  review.set_tolerance(each(0, 8))
  expect differences(review) == if source == arabic { ["Direction: Back"] } else { [] }
}

test "one that's marked, or in a marked group, differs if it has" {
  (group, own, x) = each(("keep", "", 0), ("", "keep", 16))
  source = "S 40x40 / > Player 0,0 40x40 {group} / >> Play 0,0 24x24 right {own}"
  arabic = "S 40x40 / > Player 0,0 40x40 / >> Play {x},0 24x24"
  expect differences(review_of(source, "{arabic} right")) == []
  expect differences(review_of(source, "{arabic} left")) == ["Direction: Play"]
}

test "if only one edition says, that isn't checked or changed" {
  (source, arabic) = each(("", "left"), ("left", ""))
  var review = with_back(source, arabic)
  review.fix_all()
  expect review.findings() == [] and review.directions()[1] == Direction.from_name(arabic)
}

test "the screen itself may point" {
  expect differences(review_of("S 9x9 left", "S 9x9 left")) == ["Direction: S"]
}

test "Fix turns a part where it stands, and Reopen turns it back" {
  var review = with_back("left", "left")
  review.fix_finding(review.findings()[0])
  expect statuses(review) == [:fixed] and review.directions()[1] == :right
  expect frame_of(review, 1) == "320,8 24x24"
  review.reopen(review.findings()[0])
  expect review == with_back("left", "left")
}

test "a part that's been turned stays so when it's marked, and differs again" {
  var review = with_back("left", "left")
  review.fix_all()
  review.set_keeps_direction(1, true)
  expect statuses(review) == [:open] and review.findings()[0].reason == :wrong_way(:left)
  review.accept_finding(review.findings()[0])
  review.reopen(review.findings()[0])
  expect statuses(review) == [:open] and review.directions()[1] == :right
}

test "a part that's out of place too has two differences, each with its own decision" {
  var review = review_of("S 360x100 / > Back 16,8 24x24 left", "S 360x100 / > Back 16,8 24x24 left")
  expect differences(review) == ["Alignment: Back", "Direction: Back"]
  (first, second) = each((0, 1), (1, 0))
  review.accept_finding(review.findings()[first], note: "On purpose")
  expect statuses(review)[second] == :open
  if each(false, true) { review.fix_all() } else { review.fix_finding(review.findings()[second]) }
  expect statuses(review)[first] == :accepted and statuses(review)[second] == :fixed
  expect review.findings()[first].note == "On purpose" and review.findings()[second].note == ""
  expect (frame_of(review, 1), review.directions()[1])
    == if first == 0 { ("16,8 24x24", :right) } else { ("320,8 24x24", :left) }
  review.reopen(review.findings()[first])
  expect statuses(review)[first] == :open and statuses(review)[second] == :fixed
}

test "what a fix adds points as it does in the expected mirror" {
  source =
    "S 360x100 / > Pager 0,0 99x40 left / >> Next 0,8 24x24 right / >> Play 30,8 24x24 right keep"
  var review = review_of(source, "S 360x100")
  review.fix_finding(review.findings()[0])
  expect differences(review) == ["Missing: Pager"]
  expect review.directions() == [none, :right, :left, :right]
  review.set_keeps_direction(2, true)
  expect review.directions() == [none, :right, :right, :right]
  review.reopen(review.findings()[0])
  expect review.directions() == [none, none, none, none]
}

test "new layouts keep an acceptance while the same part points the same way" {
  var review = with_back("left", "left")
  review.accept_finding(review.findings()[0], note: "On purpose")
  (way, status) = each(("left", Status.accepted), ("right", Status.open))
  source = "S 360x100 / > New 0,50 360x9 left / > Back 16,8 24x24 {way}"
  review.reload(review_of(source, source.replace("16,8", "320,8")).pair)
  expect statuses(review) == [:open, status]
  expect review.findings()[1].note == if status == :open { "" } else { "On purpose" }
}

test "new layouts have no fixes" {
  var review = with_back("left", "left")
  review.fix_all()
  review.reload(review.as_loaded())
  expect statuses(review) == [:open]
}

test "a decision is saved" {
  var review = with_back("left", "left")
  if each(false, true) { review.fix_all() } else { review.accept_finding(review.findings()[0]) }
  expect opened_from(stored(review)) == review
}
