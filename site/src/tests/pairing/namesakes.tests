import test_tabs
import ../../report/corrections { list_for }
import ../helpers/page { open_with, problems, summary }
import ../helpers/screens { review_of }

fn bar(tabs: [(Str, Int)]) -> Text {
  "Bar 360x40" + tabs.map(((label, x)) => " / > Tab {x},0 120x40 / >> {label} 48,8 24x24").join("")
}

const original_bar = bar([("Home", 0), ("Search", 120), ("Me", 240)])

test "a row that's flipped by reversing its layers is a true mirror" with test_tabs {
  tab = open_with(original_bar, bar([("Me", 0), ("Search", 120), ("Home", 240)]))
  expect problems(tab) == []
  expect summary(tab) == "A true mirror: Every part is where it should be."
}

test "a row whose layers are reversed, but not moved, is one difference" with test_tabs {
  tab = open_with(original_bar, bar([("Me", 240), ("Search", 120), ("Home", 0)]))
  expect problems(tab) == ["Bar still runs left to right"]
}

test "rows that their contents don't tell apart are paired in order" {
  var source = "S 360x200", arabic = "S 360x200"
  for y in [0, 40, 80] {
    source.add(" / > Row 0,{y} 360x40 / >> Icon 16,8 24x24 / >> Name 48,8 100x24")
    arabic.add(" / > Row 0,{y} 360x40")
    if y > 0 { arabic.add(" / >> Icon 320,8 24x24") }
    arabic.add(" / >> Name 212,8 100x24")
  }

  corrections = list_for([review_of(source, arabic)])
  expect corrections.map(it => "{it.part}: {it.trace.problem}")
    == ["Row › Icon: Icon is missing from Row"]
}

test "Edit layouts doesn't pair translated namesakes afresh" with test_tabs {
  picture = " / > Row 0,0 360x40 / >> Icon 16,8 24x24"
  words = " / > Row 0,40 360x40 / >> Hello 16,0 90x20 \"Hello\" / >> there 16,20 90x20 \"there\""
  translation = " / > Row 0,40 360x40 / >> مرحبا 254,0 90x20 \"مرحبا\""
  tab = open_with("S 360x80{picture}{words}", "S 360x80{translation}")
  missing: List<Text> = ["Row is missing from S", "there is missing from Row"]
  expect problems(tab) == missing
  tab.click("Edit layouts")
  tab.type("Arabic layout", tab.value("Arabic layout").replace("254,0 90x20", "264,0 80x20"))
  tab.click("Compare")
  expect problems(tab) == missing
}

test "Edit layouts keeps the Arabic order where the pairs depend on it" with test_tabs {
  texts = " / > Pay 16,8 80x24 \"Pay\" / > Visa 104,8 60x24 \"Visa\""
  translations = " / > Visa 196,8 60x24 \"Visa\" / > Visa 264,8 80x24 \"Visa\""
  rows = " / > Row 0,40 360x20 / >> Icon 0,0 9x9 / > Row 0,60 360x20 / >> Hi 0,0 9x9 \"Hi\""
  row = " / > Row 0,60 360x20 / >> أهلا 351,0 9x9 \"أهلا\""
  tab = open_with("S 360x99{texts}{rows} / >> you 9,0 9x9 \"you\"", "S 360x99{translations}{row}")
  missing: List<Text> = ["Row is missing from S", "you is missing from Row"]
  expect problems(tab) == missing
  tab.reload()
  tab.click("Edit layouts")
  tab.type("Arabic layout", tab.value("Arabic layout").replace("351,0 9x9", "350,0 10x9"))
  tab.click("Compare")
  expect problems(tab) == missing
}
