import test_tabs { css }
import ../../report/corrections { list_for }
import ../../report/wording { explain }
import ../../rules/review { Review }
import ../helpers/page { open_with }
import ../helpers/screens { differences, review_of }

const group = "S 400x100 / > Group 0,0 100x40 keep / >> A 40,0 20x40 / >> B 80,0 20x40"

fn wider_group(b: Str) -> Text {
  "S 400x100 / > Group 100,0 300x40 / >> A 140,0 20x40 / >> B {b} 20x40"
}

fn problems_listed(review: Review) -> List<Text> {
  list_for([review]).map(it => "{it.part}: {it.trace.problem}")
}

test "a resized group says that its parts have changed places, whatever's decided" with test_tabs {
  set_time_limit(120s)
  tab = open_with(group, wider_group("80,0"))
  decision = each("", "Accept 1", "Fix 1")
  if decision != "" { tab.click(decision) }
  expect tab.texts(css(".finding :is(strong, .swaps)"))
    == ["Group is a different size", "A and B have changed places in Group."]
  tab.click("Export corrections")
  problem = "Group is a different size. A and B have changed places in Group"
  expect tab.is_visible(problem)
  tab.click("Download CSV")
  expect tab.downloads()[0].text().contains(",Size,{problem},")
  tab.click("Copy as a checklist")
  expect (tab.copied() else "").contains("\nS: {problem}\n")
}

test "it doesn't if they haven't" with test_tabs {
  tab = open_with(group, wider_group("280,0"))
  expect tab.texts(css(".finding :is(strong, .swaps)")) == ["Group is a different size"]
}

const bar = "S 360x100 / > Bar 0,0 360x40 / >> Title 140,0 80x40 / >> Menu 320,0 24x40"
const wide_bar = "S 768x100 / > Bar 0,0 768x40 / >> Title 344,0 80x40 / >> Menu 424,0 24x40"
const on_screen = "S: S is a different size. Title and Menu have changed places in Bar"

test "if their container has only stretched, the one around it says so" {
  review = review_of(bar, wide_bar)
  expect differences(review) == ["Size: S"]
  expect problems_listed(review) == [on_screen]
}

test "only the nearest difference says so, and the next takes over when that's fixed" {
  var review = review_of(bar, wide_bar.replace("Bar 0,0", "Bar 0,50"))
  on_bar = "Bar: Bar is out of place in S. Title and Menu have changed places in Bar"
  expect problems_listed(review) == ["S: S is a different size", on_bar]
  review.fix([1])
  expect problems_listed(review) == [on_screen, on_bar]
}

test "the list passes over a container that has no row, since it was only moved on the page" {
  var review = review_of(bar, wide_bar)
  review.move(1, 0, 50)
  expect problems_listed(review) == [on_screen]
}

test "a swap that a move makes is listed" {
  var review = review_of(group, wider_group("280,0"))
  review.accept([1])
  review.move(3, -200, 0)
  expect problems_listed(review)[0]
    == "Group: Group is a different size. A and B have changed places in Group"
}

test "so is one whose part is only too low, but not one that's reported as order" {
  expect problems_listed(review_of(group, wider_group("80,20")))[0]
    == "Group: Group is a different size. A and B have changed places in Group"
  expect problems_listed(review_of(group, wider_group("70,0")))
    == ["Group: Group is a different size", "Group › B: Group should have kept its direction"]
}

test "advice on order in such a group gives the original's order, and not the swapped one" {
  review = review_of(group, wider_group("70,0"))
  expect explain(review.pair, review.findings()[1]).remedy == "From the left, put A and B."
}

test "text that only covers its neighbor isn't said to have changed places" {
  review = review_of(
    `S 400x100 / > Row 0,0 400x40 / >> Name 0,0 40x40 "Name" / >> Icon 50,0 20x40`,
    `S 400x100 / > Row 0,50 400x40 / >> Name 100,0 300x40 "الاسم" / >> Icon 330,0 20x40`,
  )
  expect problems_listed(review)
    == ["Row: Row is out of place in S", "Row › Icon: Name needs more room in Row"]
}
