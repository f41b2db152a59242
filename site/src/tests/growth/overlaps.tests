import test_tabs { css }
import ../../report/corrections { list_for }
import ../../report/wording { explain }
import ../../rules/review { Review }
import ../helpers/grown_text {
  arabic_card, arabic_form, arabic_inbox, card, form, form_with, inbox, pay,
}
import ../helpers/page {
  drawn_at, open_with, point_at_pixel, problems, saved_layout, summary, true_mirror,
}
import ../helpers/screens { differences, review_of }

fn told(review: Review) -> List<Text> {
  causes = differences(review)
  List.filled_by(
    causes.size,
    at => "{causes[at]}. {explain(review.pair, review.findings()[at]).problem}",
  )
}

test "a part that has only failed to flow is an overlap, which names what needs the room" {
  expect told(review_of(inbox, arabic_inbox((212, 100), 220)))
    == ["Overlap: Badge. Label needs more room in Row"]
  expect told(pay(182, 114)) == ["Overlap: Icon, Label. Label needs more room in Pay"]
  expect told(form_with(48, 56, 116)) == ["Overlap: Field, Go. Intro needs more room in S"]
}

fn first_remedy(review: Review) -> Text { explain(review.pair, review.findings()[0]).remedy }

test "its advice says which way to move and how far, if its parts all move alike" {
  review = review_of(
    `S 360x640 / > Intro 16,16 328x24 "Hello" / > Field 16,56 328x44 / > Go 16,116 328x44`,
    `S 360x640 / > Intro 16,16 328x48 "مرحبا" / > Field 16,56 328x44 / > Go 16,116 328x44`.replace(
      "116",
      each("116", "116.3"),
    ),
  )
  expect first_remedy(review) == "Move Field and Go 24 px down, to keep the original's gaps."
  expect first_remedy(review_of(inbox, arabic_inbox((212, 100), 220)))
    == "Move Badge 40 px left, to keep the original's gaps."
}

test "and gives no move if they go different ways, or different distances" {
  expect first_remedy(pay(182, 114)) == "Move Icon and Label, to keep the original's gaps."
  review = review_of(
    `S 360x640 / > A 16,16 328x24 "A" / > B 16,48 328x24 "B" / > C 16,80 328x24`,
    `S 360x640 / > A 16,16 328x48 "أ" / > B 16,48 328x26 "ب" / > C 16,80 328x24`,
  )
  expect first_remedy(review) == "Move B and C, to keep the original's gaps."
}

test "one that has done something else is traced by its place, and is no overlap" {
  expect differences(review_of(inbox, arabic_inbox((212, 100), 176))) == ["Spacing: Badge"]
  expect differences(form_with(48, 80, 145)) == ["Spacing: Go"]
}

test "each is named for the nearest text that pushes it" {
  review = review_of(
    `S 360x640 / > A 16,16 328x24 "A" / > B 16,48 328x24 "B" / > C 16,80 328x24 / > D 16,112 328x24`,
    `S 360x640 / > A 16,16 328x48 "أ" / > B 16,48 328x48 "ب" / > C 16,80 328x24 / > D 16,112 328x24`,
  )
  expect told(review)
    == ["Overlap: B. A needs more room in S", "Overlap: C, D. B needs more room in S"]
}

test "text that's only a little taller doesn't split an overlap" {
  review = review_of(
    `S 360x640 / > A 16,16 328x24 "A" / > B 16,48 328x24 "B" / > C 16,80 328x24`,
    `S 360x640 / > A 16,16 328x48 "أ" / > B 16,48 328x26 "ب" / > C 16,80 328x24`,
  )
  expect told(review) == ["Overlap: B, C. A needs more room in S"]
}

test "a run that has to flow out of another's way names that one's text" {
  review = review_of(
    `S 360x100 / > Name 16,8 100x24 "Name" / > Dot 124,8 24x24 / > Sum 284,8 60x24 "Sum"`,
    `S 360x100 / > Name 304,8 40x24 "اسم" / > Dot 212,8 24x24 / > Sum 16,8 220x24 "المبلغ"`,
  )
  expect told(review) == ["Overlap: Dot. Sum needs more room in S"]
}

test "a part that has to flow isn't told to go back to the middle" {
  review = review_of(
    `S 360x100 / > A 16,8 328x24 "A" / > B 16,40 328x20`,
    `S 360x100 / > A 16,8 328x48 "أ" / > B 16,67 328x20`,
  )
  expect first_remedy(review) == "Move 3 px up."
}

test "text that's out of room is told what's in the way, and by how much" {
  expect told(review_of(inbox, arabic_inbox((60, 252), each(28, 220))))[0]
    == "Size: Label. Label is too wide: Arrow is in the way by 12 px"
  lone = review_of(
    `S 400x200 / > Title 100,10 100x20 "Hello"`,
    `S 400x200 / > Title 5,10 390x20 "مرحبا"`,
  )
  expect told(lone) == ["Size: Title. Title is too wide: the side of S is in the way by 90 px"]
}

test "a card that has to hug says so, and needs the room itself" {
  expect told(review_of(card, arabic_card(56, 88))) == [
    "Size: Card. Card is too short for its contents, by 8 px",
    "Overlap: Next. Card needs more room in S",
  ]
}

test "parts that are right until their row is resized have rows that say so" {
  review = review_of(inbox, arabic_inbox((120, 252), 88, icon: 380, row: "0,0 420x40"))
  expect list_for([review]).map(it => "{it.trace.cause.title}: {it.trace.problem}") == [
    "Size: Row is a different size",
    "Size: Label won't fit once Row is resized",
    "Spacing: Badge has to follow the other corrections",
  ]
}

test "a card has to hug what its text will push out of it" {
  review = review_of(
    `S 360x640 / > Card 16,16 328x56 / >> Body 16,8 296x24 "Hello" / >> Note 16,36 296x12 / > Next 16,80 328x44`,
    `S 360x640 / > Card 16,16 328x56 / >> Body 16,8 296x48 "مرحبا" / >> Note 16,36 296x12 / > Next 16,80 328x44`,
  )
  expect list_for([review]).map(it => "{it.trace.cause.title}, {it.part}: {it.change}") == [
    "Size, Card: Resize to 328 × 80",
    "Overlap, Card › Note: Move 24 px down",
    "Overlap, Next: Move 24 px down",
  ]
}

fn fields(tab: test_tabs.BrowserTab) -> List<Text> {
  ["Field", "Go"].map(label => drawn_at(tab, "#arabic .shape", label))
}

test "an overlap is ignored if its slip is, and can be accepted" with test_tabs {
  set_time_limit(120s)
  tab = open_with(form, arabic_form(48, 56, 116))
  tab.click("Ignore 8 px")
  expect summary(tab) == true_mirror
  tab.click("Ignore 4 px")
  expect tab.texts(css(".finding :is(.cause, strong, .remedy)")) == [
    "Overlap",
    "Intro needs more room in S",
    "Move Field and Go 24 px down, to keep the original's gaps.",
  ]
  tab.click("Accept 1")
  tab.reload()
  expect summary(tab) == "All settled: 0 fixed, 1 accepted"
  expect fields(tab) == ["16,56 328x44", "16,116 328x44"]
  tab.click("Export corrections")
  tab.click("Download CSV")
  for part in ["Field", "Go"] {
    expect tab.downloads()[0]
      .text()
      .contains("S,{part},Accepted,Overlap,Intro needs more room in S,")
  }

  tab.click("Copy as a checklist")
  expect (tab.copied() else "").ends_with(
    "## Accepted\n\nS: Intro needs more room in S (Overlap)\n- Field: Leave as it is\n- Go: Leave as it is\n"
  )
}

test "it's fixed, reopened and dragged right" with test_tabs {
  set_time_limit(120s)
  tab = open_with(form, arabic_form(48, 56, 116))
  tab.click("Accept 1")
  tab.click("Reopen 1")
  tab.click("Fix 1")
  expect fields(tab) == ["16,80 328x44", "16,140 328x44"]
  tab.reload()
  tab.click("Reopen 1")
  expect fields(tab) == ["16,56 328x44", "16,116 328x44"]
  point_at_pixel(tab, "#arabic", 200, 90)
  tab.pointer_down()
  point_at_pixel(tab, "#arabic", 202, 111)
  tab.pointer_up()
  expect fields(tab) == ["16,80 328x44", "16,116 328x44"]
  expect problems(tab) == ["Intro needs more room in S"]
}

test "the layout that's saved after Fix all has no difference" with test_tabs {
  set_time_limit(120s)
  tab = open_with(form, arabic_form(48, 56, 116))
  tab.click("Fix all")
  saved = saved_layout(tab)
  tab.click("Edit layouts")
  tab.type("Arabic layout", saved)
  tab.click("Compare")
  expect summary(tab) == true_mirror
}
