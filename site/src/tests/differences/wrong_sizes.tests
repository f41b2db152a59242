import test_tabs { css }
import ../../rules/review { Review }
import ../helpers/page { open_with }
import ../helpers/screens { advice, differences, frame_of, review_of }

fn card(source: Str, arabic: Str) -> Review {
  review_of("S 360x640 / > Card {source}", "S 360x640 / > Card {arabic}")
}

test "a card of the wrong width isn't blamed on padding that's right" with test_tabs {
  tab = open_with("S 360x640 / > Card 16,16 328x80", "S 360x640 / > Card 0,16 344x80")
  expect tab.texts(css(".finding :is(.cause, strong, .remedy)"))
    == ["Size", "Card is a different size", "Resize from 344 × 80 to 328 × 80."]
}

test "it's a different size if an edge or its middle is in place, both across and down" {
  (x, y) = (each(0, 8, 16), each(6, 11, 16))
  var review = card("16,16 328x80", "{x},{y} 344x90")
  expect differences(review) == ["Size: Card"]
  review.fix([1])
  expect frame_of(review, 1) == "16,16 328x80"
}

test "even if that isn't the edge that it's held to" {
  expect differences(card("16,16 200x80", "144,16 216x80")) == ["Size: Card"]
}

test "otherwise it's traced by its place, and padding ends at the gap that's left" {
  (frame, sentence) = each(
    ("4,16 344x80", "S has too little right padding. Change it from 12 px to 16 px."),
    ("0,26 344x80", "S has too little left padding. Change it from 0 px to 16 px."),
  )
  var review = card("16,16 328x80", frame)
  expect advice(review) == [sentence]
  review.fix([1])
  expect frame_of(review, 1) == "16,16 328x80"
}

test "padding isn't given a gap that resizing the parent would change" {
  review = review_of(
    "S 360x640 / > Card 16,16 200x80 / >> Rule 16,8 168x1",
    "S 360x640 / > Card 128,16 216x80 / >> Rule 20,8 168x1",
  )
  expect advice(review)[1..] == ["Rule is off center in Card. Center horizontally."]
}

test "nor one that no fix would leave, since that slip is ignored" {
  var review = review_of(
    "S 360x640 / > A 16,16 40x40 / > B 100,16 40x40",
    "S 360x640 / > A 302,16 40x40 / > B 217,16 40x40",
  )
  review.set_tolerance(2)
  expect advice(review) == ["B is out of place in S. Move 3 px right."]
}
