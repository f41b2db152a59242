import ../helpers/screens { differences, review_of }

test "a direction mark at either end of a label doesn't make a part missing and extra" {
  mark = each("\u{200e}", "\u{200f}", "\u{61c}")
  label = each("{mark}Card", "Card{mark}")
  review = review_of("S 360x200 / > Card 20,80 100x20", "S 360x200 / > {label} 240,80 100x20")
  expect differences(review) == []
}

test "nor text that's labeled with its own words, whichever of the two has the mark" {
  (label, words) = (each("الحساب", "\u{200f}الحساب"), each("الحساب", "\u{200f}الحساب"))
  source = `S 360x200 / > Account 20,80 100x20 "Account"`
  expect differences(review_of(source, "S 360x200 / > {label} 240,80 100x20 \"{words}\"")) == []
}

test "a mark on a phone number's digits doesn't hide that it's reversed" {
  source = `S 99x20 keep / > D 0,0 40x20 "+971" / > D 50,0 40x20 "555"`
  arabic = "S 99x20 / > D 0,0 40x20 \"\u{200e}555\" / > D 50,0 40x20 \"\u{200e}+971\""
  expect differences(review_of(source, arabic)) == ["Order: D, D"]
}
