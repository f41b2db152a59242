import test_tabs { css }
import ../helpers/page { open_with, problems }
import ../helpers/screens { differences, frame_of, review_of }

// Each group of digits is a text, or a text in a cell.
fn phone(groups: [(Text, Int)], has_cells: Bool = false) -> Text {
  lines = groups.map(((digits, x)) => if has_cells {
    " / >> Cell {x},0 60x40 / >>> Digits 0,0 60x40 \"{digits}\""
  } else {
    " / >> Digits {x},0 60x40 \"{digits}\""
  })

  "S 360x200 / > Phone 80,20 200x40 keep{lines.join("")}"
}

const in_order: List<(Text, Int)> = [("+971", 0), ("555", 70), ("0100", 140)]
const reversed: List<(Text, Int)> = [("0100", 0), ("555", 70), ("+971", 140)]

test "a reversed phone number is reported, though its layers share a name" with test_tabs {
  tab = open_with(phone(in_order), phone(reversed))
  expect problems(tab) == ["Phone should have kept its direction"]
}

test "its advice tells its digits apart" with test_tabs {
  has_cells = each(false, true)
  tab = open_with(phone(in_order, has_cells: has_cells), phone(reversed, has_cells: has_cells))
  expect tab.texts(css(".finding .remedy")) == ["From the left, put +971, 555 and 0100."]
  tab.click(css(".finding strong"))
  expect tab.texts(css(".finding dl > *"))
    == ["+971", "Move 140 px left", "0100", "Move 140 px right"]
}

test "a fix puts its digits back" {
  var review = review_of(phone(in_order), phone(reversed))
  expect differences(review) == ["Order: Digits, Digits"]
  review.fix([2, 4])
  expect review.pair.tree.parts[2].arabic_words == "+971" and frame_of(review, 2) == "0,0 60x40"
  expect review.pair.tree.parts[4].arabic_words == "0100" and frame_of(review, 4) == "140,0 60x40"
}

test "if its digits are in cells, the cells are reported" {
  expect differences(review_of(phone(in_order, has_cells: true), phone(reversed, has_cells: true)))
    == ["Order: Cell, Cell"]
}

test "a right one passes, though its layers are listed backwards" {
  has_cells = each(false, true)
  (source, arabic) =
    (phone(in_order, has_cells: has_cells), phone(in_order.reversed(), has_cells: has_cells))
  expect differences(review_of(source, arabic)) == []
}

fn pin(digits: [Str]) -> Text {
  lines = List.filled_by(digits.size, at => " / >> D {at * 50},0 40x40 \"{digits[at]}\"")
  "S 360x200 / > Pin 80,20 200x40 keep{lines.join("")}"
}

test "digits that repeat are paired in listed order, if each edition has as many" {
  original = pin(["1", "2", "1", "2"])
  expect differences(review_of(original, pin(["2", "1", "2", "1"]))) == ["Order: D, D, D, D"]
  expect differences(review_of(original, original)) == []
}

test "translated namesakes are paired in listed order" {
  source = `S 360x200 / > Tab 0,0 100x40 "Home" / > Tab 100,0 100x40 "More"`
  arabic = `S 360x200 / > Tab 260,0 100x40 "الرئيسية" / > Tab 160,0 100x40 "المزيد"`
  expect differences(review_of(source, arabic)) == []
}
