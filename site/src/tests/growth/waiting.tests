import test_tabs
import ../../report/corrections { list_for }
import ../../report/wording { explain }
import ../helpers/page { open_with, problems, saved_layout, summary }
import ../helpers/screens { blamed, changes, differences, frame_of, review_of }

const tea = `S 360x100 / > Name 16,8 200x24 "Tea" / > Price 224,8 80x24 "5"`

fn arabic_tea(name: Str = "64,8 280x24", price: Int = -24) -> Text {
  "S 360x100 / > Name {name} \"شاي\" / > Price {price},8 80x24 \"5\""
}

test "text that has made room isn't blamed, though it sticks out" with test_tabs {
  tab = open_with(tea, arabic_tea())
  expect problems(tab) == ["Name is too wide: the side of S is in the way by 24 px"]
  tab.click("Accept 1")
  expect summary(tab) == "All settled: 0 fixed, 1 accepted"
  expect saved_layout(tab).contains("Price -24,8 80x24")
}

test "it goes back once the wider text is narrowed" {
  var review = review_of(tea, arabic_tea())
  review.fix_all()
  expect [1, 2].map(part => frame_of(review, part)) == ["144,8 200x24", "56,8 80x24"]
  expect blamed(review_of(tea, arabic_tea(name: "144,8 200x24"))) == ["Price"]
}

test "if it's too wide itself, its fix narrows it and keeps it clear" {
  var review = review_of(
    `S 360x100 / > Name 16,8 100x24 "Tea" / > Price 124,8 200x24 "5"`,
    `S 360x100 / > Name 184,8 160x24 "شاي" / > Price -34,8 210x24 "٥"`,
  )
  expect differences(review) == ["Size: Name", "Size: Price"]
  review.accept([1])
  if each(false, true) { review.fix_all() } else { review.fix([2]) }
  expect [1, 2].map(part => frame_of(review, part)) == ["184,8 160x24", "-24,8 200x24"]
  expect review.findings().map(it => it.status) == [:accepted, :fixed]
}

test "it may have closed its gap, and if it has gone too far it's only sent back to that gap" {
  (from, to) = each((-16, -16), (-20, -20), (-27, -24), (-60, -24))
  var review = review_of(tea, arabic_tea(price: from))
  expect blamed(review).has("Price") == (from != to)
  review.accept([1])
  review.fix_all()
  expect frame_of(review, 2) == "{to},8 80x24"
}

test "one that's still under the wider text hasn't made room" {
  expect blamed(review_of(tea, arabic_tea(price: 56))) == ["Name"]
  var review = review_of(tea, arabic_tea(price: 50))
  review.fix([2])
  expect frame_of(review, 2) == "56,8 80x24"
}

test "it keeps clear of the text when their container is resized" {
  width = each(340, 370)
  arabic = arabic_tea(name: "{width - 296},8 280x24", price: width - 384)
  var review = review_of(tea, arabic.replace("360x", "{width}x"))
  review.accept([1])
  review.fix_all()
  expect [1, 2].map(part => frame_of(review, part)) == ["64,8 280x24", "-24,8 80x24"]
}

test "a part that's pushed back past where reading starts waits too" {
  source = `S 360x100 / > Tag 200,8 40x24 / > Name 248,8 96x24 "Tea"`
  arabic = `S 360x100 / > Tag 354,8 40x24 / > Name 16,8 330x24 "شاي"`
  var review = review_of(source, arabic)
  expect review.findings().map(it => explain(review.pair, it).problem)
    == ["Name is too wide: the side of S is in the way by 34 px"]

  var accepted = copy review
  accepted.accept_finding(accepted.findings()[0])
  expect accepted.findings().map(it => it.status) == [:accepted]
  expect frame_of(accepted, 1) == "354,8 40x24"
  expect list_for([accepted]).map(row => row.part) == ["Name"]

  expect changes(source, arabic)[0] == "Tag: Move 234 px left"
  review.fix_all()
  expect [1, 2].map(part => frame_of(review, part)) == ["120,8 40x24", "16,8 96x24"]
}
