import test_tabs { BrowserTab, css }
import ../../report/corrections { list_for }
import ../../rules/review { Review }
import ../helpers/page { open_with }
import ../helpers/screens { opened_from, review_of, stored }

fn csv_rows(tab: BrowserTab) -> List<Text> {
  tab.click("Export corrections")
  tab.click("Download CSV")
  tab.click("Close")
  (tab.downloads().last()?.text() else "").lines()[1..].map(line => "{line.cut('"').0}")
}

test "a part that its neighbor's fix puts right says so, and can't be reopened" with test_tabs {
  set_time_limit(120s)
  tab = open_with(
    `S 360x100 / > A 16,8 80x20 "a" / > B 112,8 100x20 "b" / > C 244,8 80x20 "c"`,
    `S 360x100 / > A 264,8 80x20 "a" / > B 112,8 120x20 "b" / > C 6,8 110x20 "c"`,
  )
  tab.click("Fix 1")
  tab.click(css("#finding-2 strong"))
  reason = "Put right by the other corrections"
  expect tab.texts(css("#finding-2 :is(.remedy, dd, .verdict)")) == [reason, reason, "Fixed"]
  expect tab.texts(css("#finding-1 .remedy")) == ["Resize from 120 × 20 to 100 × 20."]
  expect tab.is_visible("Reopen 1") and not tab.is_visible("Reopen 2")
  expect csv_rows(tab)[1].starts_with("S,C,Fixed,Size,") and csv_rows(tab)[1].contains(reason)
  tab.click("Export corrections")
  tab.click("Copy as a checklist")
  expect (tab.copied() else "").ends_with("- C: {reason}\n")
}

test "a part that nobody moved has to follow the other corrections" with test_tabs {
  set_time_limit(120s)
  tab = open_with(
    `S 360x100 / > A 16,16 100x20 "a" / > B 116,16 120x20 "b" / > C 244,16 100x20`,
    `S 360x100 / > A 229,16 130x20 "a" / > B 94,16 150x20 "b" / > C 16,16 100x20`,
  )
  tab.click("Accept 1")
  for status in ["Open", "Fixed"] {
    if status == "Fixed" { tab.click("Fix all") }
    rows = csv_rows(tab)
    expect not rows.any(row => row.contains("resizing"))
    expect rows[2] == "S,C,{status},Spacing,C has to follow the other corrections,Move 15 px left,"
  }
}

fn reasons(review: Review) -> List<Text> {
  list_for([review]).map(it => "{it.trace.cause.title}: {it.trace.problem}. {it.change}")
}

test "a container isn't given the credit, just because it's resized too" {
  var review = review_of(
    `S 360x100 / > A 16,8 80x20 "a" / > B 112,8 100x20 "b" / > C 244,8 80x20 "c"`,
    `S 360x110 / > A 264,8 80x20 "a" / > B 112,8 120x20 "b" / > C 6,8 110x20 "c"`,
  )
  review.fix([0, 2])
  expect list_for([review])[2].change == "Put right by the other corrections"
}

const dot = "S 360x100 / > Dot 16,8 24x24"

test "a fix that's no longer needed wasn't made by hand" {
  var review = review_of(dot, "S 360x100 / > Dot 318,8 24x24")
  review.fix([1])
  review.set_tolerance(2)
  expect reasons(review)
    == ["Earlier change: Dot was changed earlier in the review. Move 2 px right"]
}

test "a move is remembered, and is worked out for a save that has no record of moves" {
  var review = review_of(dot, "S 360x100 / > Dot 320,8 24x24")
  review.move(1, -3, 0)
  review.accept([1])
  saved = stored(review)
  expect saved.contains(`"moved":[1]`)
  text = if each(false, true) { saved.replace(`"moved"`, `"unknown"`) } else { saved }
  expect reasons(opened_from(text)) == ["By hand: Adjusted during the review. Move 3 px left"]
}

test "so is which parts had to follow the other corrections" {
  var review = review_of(
    `S 360x100 / > A 16,16 100x20 "a" / > B 116,16 120x20 "b" / > C 244,16 100x20`,
    `S 360x100 / > A 229,16 130x20 "a" / > B 94,16 150x20 "b" / > C 16,16 100x20`,
  )
  review.accept([1])
  review.fix_all()
  older = stored(review).replace(`"moved"`, `"unknown"`).replace("may_have_needless", "no")
  opened = opened_from(older)
  expect opened.may_have_needless_fixes
  expect reasons(opened)[2] == "Spacing: C has to follow the other corrections. Move 15 px left"
}
