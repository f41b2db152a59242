import test_tabs { css }
import ../../rules/review { Review }
import ../helpers/page { drawn_at, open_with }
import ../helpers/screens { differences, frame_of, review_of }

fn title(source: Str, arabic: Str) -> Review {
  review_of("S 400x200 / > Title {source} \"Hello\"", "S 400x200 / > Title {arabic} \"مرحبا\"")
}

test "text that runs off the screen is a different size" with test_tabs {
  tab = open_with(
    `S 400x200 / > Title 100,10 100x20 "Hello"`,
    `S 400x200 / > Title -90,10 390x20 "مرحبا"`,
  )
  expect tab.texts(css(".finding .cause")) == ["Size"]
  expect tab.texts(css(".finding .remedy")) == ["Resize from 390 × 20 to 100 × 20."]
  tab.click("Fix 1")
  expect drawn_at(tab, "#arabic .shape", "مرحبا") == "200,10 100x20"
}

test "a fix doesn't send text off the screen" {
  var review = title("100,10 100x20", "5,10 390x20")
  expect differences(review).size == 1
  review.fix([1])
  expect frame_of(review, 1) == "200,10 100x20"
}

test "text may reach its parent's edge, give or take half a pixel" {
  expect differences(title("100,10 100x20", each("0,10 300x20", "-0.5,10 300.5x20"))) == []
  expect differences(title("100,10 100x20", each("-1,10 301x20", "-0.51,10 300.51x20")))
    == ["Size: Title"]
}

test "centered text may reach both edges" {
  expect differences(title("150,10 100x20", each("0,10 400x20", "-0.5,10 401x20"))) == []
  expect differences(title("150,10 100x20", "-1,10 402x20")) == ["Size: Title"]
}

test "text may stick out as far as its original did, on that side" {
  expect differences(title("100,10 320x20", "-20,10 320x20")) == []
  expect differences(title("100,10 320x20", "-30,10 330x20")) == ["Size: Title"]
  expect differences(title("-20,10 100x20", "0,10 420x20")) == []
  expect differences(title("-20,10 100x20", "-10,10 430x20")) == ["Size: Title"]
}

test "text may stick out by a slip that's ignored" {
  (frame, count) = each(("-2,10 302x20", 0), ("-3,10 303x20", 1))
  var review = title("100,10 100x20", frame)
  review.set_tolerance(2)
  expect differences(review).size == count
}

fn name_in_narrow_card(frame: Str) -> Review {
  review_of(
    `S 360x640 / > Card 16,16 200x80 / >> Name 16,8 100x24 "Name"`,
    "S 360x640 / > Card 224,16 120x80 / >> Name {frame} \"الاسم\"",
  )
}

test "text isn't blamed for a card that's too narrow" {
  var review = name_in_narrow_card("-36,8 140x24")
  expect differences(review) == ["Size: Card"]
  review.fix_all()
  expect frame_of(review, 1) == "144,16 200x80" and frame_of(review, 2) == "44,8 140x24"
}

test "unless it wouldn't fit a card of the right width either" {
  expect differences(name_in_narrow_card("-80,8 184x24")) == ["Size: Card"]
  expect differences(name_in_narrow_card("-86,8 190x24")) == ["Size: Card", "Size: Name"]
}
