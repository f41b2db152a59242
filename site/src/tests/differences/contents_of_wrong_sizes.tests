import test_tabs
import ../../rules/review { Review }
import ../helpers/page { open_with, problems, summary }
import ../helpers/screens { blamed, changes, differences, frame_of, review_of }

// The frames of a container's two children, once it's been fixed and nothing is open.
fn once_fixed(take review: Review) -> List<Text> {
  review.fix([1])
  expect blamed(review) == []
  frames = [2, 3].map(part => frame_of(review, part))
  review.reopen(review.findings()[0])
  expect review.pair.arabic == review.loaded
  frames
}

fn row_with_sum(x: Int) -> Review {
  review_of(
    `S 360x100 / > Row 16,8 328x64 / >> Icon 8,14 36x36 / >> Sum 280,22 40x20 "5"`,
    "S 360x100 / > Row 2,8 342x64 / >> Icon 298,14 36x36 / >> Sum {x},22 50x20 \"٥\"",
  )
}

test "wider text isn't blamed for a row that's too wide" {
  expect differences(row_with_sum(22)) == ["Size: Row"]
  expect once_fixed(row_with_sum(22)) == ["284,14 36x36", "8,22 50x20"]
  expect blamed(row_with_sum(50)) == ["Row", "Sum"]
}

test "nor is taller text for one that's too tall" {
  review = review_of(
    `S 360x100 / > Row 16,8 328x48 / >> Icon 8,12 24x24 / >> Label 40,14 96x20 "Tea"`,
    `S 360x100 / > Row 16,8 328x62 / >> Icon 296,12 24x24 / >> Label 192,12 96x24 "شاي"`,
  )
  expect differences(review) == ["Size: Row"]
  expect once_fixed(review) == ["296,12 24x24", "192,13 96x24"]
}

const pay = `S 360x100 / > Pay 16,8 328x48 / >> Icon 118,12 24x24 / >> Label 150,14 60x20 "Pay"`

fn arabic_pay(icon: Int, label: Int) -> Text {
  "S 360x100 / > Pay 10,8 334x48 / >> Icon {icon},12 24x24 / >> Label {label},14 60x20 \"ادفع\""
}

test "a run that's still centered isn't blamed, though no text has grown" {
  review = review_of(pay, arabic_pay(189, 121))
  expect differences(review) == ["Size: Pay"]
  expect once_fixed(review) == ["186,12 24x24", "118,14 60x20"]
  expect blamed(review_of(pay, arabic_pay(199, 131))) == ["Pay", "Icon", "Label"]
}

test "a part that's missing from such a run keeps its room" {
  arabic = `S 360x100 / > Pay 10,8 334x48 / >> Label 121,14 60x20 "ادفع"`
  var review = review_of(pay, arabic)
  expect differences(review) == ["Size: Pay", "Missing: Icon"]
  expect changes(pay, arabic).map(row => "{row.cut(':').0}") == ["Pay", "Pay › Icon"]
  review.fix_all()
  expect [2, 3].map(part => frame_of(review, part)) == ["186,12 24x24", "118,14 60x20"]
}

test "the page shows just its container's difference, and still does after a reload"
    with test_tabs {
  tab = open_with(pay, arabic_pay(189, 121))
  tab.reload()
  expect problems(tab) == ["Pay is a different size"]
  tab.click("Fix 1")
  expect summary(tab) == "All settled: 1 fixed, 0 accepted"
}

test "a card that has stretched to match its neighbor isn't blamed for a row that's too tall" {
  review = review_of(
    `S 360x640 / > Row 0,0 360x120 / >> A 0,0 170x120 / >>> Body 8,8 154x104 "A" / >> B 190,0 170x120 / >>> Body 8,8 154x104 "B"`,
    `S 360x640 / > Row 0,0 360x150 / >> A 190,0 170x144 / >>> Body 8,8 154x128 "أ" / >> B 0,0 170x144 / >>> Body 8,8 154x116 "ب"`,
  )
  expect differences(review) == ["Size: Row"]
  expect once_fixed(review) == ["190,0 170x144", "8,8 154x128"]
}

test "even if it would be taller than that neighbor by hugging" {
  review = review_of(
    `S 360x640 / > Row 0,0 360x120 / >> A 0,0 170x120 / >>> Body 8,8 154x104 "A" / >> B 190,0 170x120 / >>> Body 8,8 154x24 "B"`,
    `S 360x640 / > Row 0,0 360x150 / >> A 190,0 170x144 / >>> Body 8,8 154x128 "أ" / >> B 0,0 170x144 / >>> Body 8,8 154x64 "ب"`,
  )
  expect differences(review) == ["Size: Row"]
  expect once_fixed(review) == ["190,0 170x144", "8,8 154x128"]
}

test "nor are the contents of one that's only the wrong size until its own parent is fixed" {
  review = review_of(
    `S 3000x99 / > Bar 16,8 120x65 / >> A 6,6 51x18 text / >> Box 61,6 51x53 / >>> B 13,13 25x27 text`,
    `S 3000x99 / > Bar 2866,8 118x65 / >> A 63,6 49x18 text / >> Box 8,6 48x53 / >>> B 10,13 24x27 text`,
  )
  expect blamed(review) == ["Bar", "Box"]
}
