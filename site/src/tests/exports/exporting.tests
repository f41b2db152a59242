import test_tabs { css, open_tab }
import ../helpers/page { open_screen, open_with, saved_layout }
import ../helpers/screens { changes, file_of }

with test_tabs

test "the CSV has each decision, measured from the layout as it was loaded" {
  tab = open_tab("/")
  open_screen(tab, "Sign in")
  tab.click("Fix 2")
  tab.click("Keep direction 3")
  tab.click("Accept 3")
  tab.type("Note on 3", "أطول")
  tab.click("Export corrections")
  expect tab.texts(css("td strong")) == ["Open", "Fixed", "Accepted"]
  expect tab.has_text(css("dialog"), " 1 part is still open")
  expect tab.is_visible("x 0, y 44, 200 × 20 → x 112, y 44, 200 × 20")
  tab.click("Download CSV")
  expect tab.downloads()[0].name == "Sign in corrections.csv"
  expect tab.downloads()[0].text().lines()[1..] == [
    `Sign in,Top bar › Help,Open,Missing,Help is missing from Top bar,"Add at 20, 22",absent,"x 20, y 22, 50 × 20",`,
    `Sign in,Intro › Subtitle,Fixed,Alignment,Subtitle is on the wrong side of Intro,Move 112 px right,"x 0, y 44, 200 × 20","x 112, y 44, 200 × 20",`,
    `Sign in,Language,Accepted,Size,Language is a different size,Leave as it is,"x 192, y 572, 144 × 40","x 192, y 572, 144 × 40",أطول`,
  ]
}

test "the checklist can cover every screen" {
  tab = open_tab("/")
  tab.click("Export corrections")
  tab.click("All screens")
  tab.click("Copy as a checklist")
  expect (tab.copied() else "").lines().count(line => line.starts_with("- [ ]")) == 9 + 6 + 9
}

test "each download is named for what's in it" {
  tab = open_tab("/")
  tab.click("Export corrections")
  tab.click("All screens")
  tab.click("Download CSV")
  tab.click("Save this screen's fixed layout")
  expect tab.downloads().map(file => file.name)
    == ["All screens corrections.csv", "Wallet in Arabic.txt"]
}

test "a label isn't taken for a formula in the CSV, and is left as it is in the saved layout" {
  layout = "S 360x100 / > =Sum 16,8 40x24"
  tab = open_with(layout, layout)
  expect saved_layout(tab) == file_of(layout)
  tab.click("Export corrections")
  tab.click("Download CSV")
  expect tab.downloads()[1].text().lines()[1].starts_with(`"S","'=Sum",`)
}

test "the table sorts causes by their names" {
  tab = open_tab("/")
  open_screen(tab, "Sign in")
  tab.click("Export corrections")
  tab.click(css("th button", text: "Cause"))
  expect tab.texts(css("td:nth-child(2)")).map(cell => "{cell[..4]}")
    == ["Alig", "Miss", "Orde", "Orde", "Orde", "Size"]
}

test "the saved layout has the fixes that were made, and no others" {
  tab = open_tab("/")
  tab.click("Fix 5")
  layout = saved_layout(tab)
  expect layout.contains("Pay button 20,568 136x48") and layout.contains("Heading 0,0 112x24")
}

test "text that a fix has added isn't taken for its icon when the saved layout is loaded" {
  source = "S 360x99 / > Home 48,8 60x24 \"Home\" / > Home 16,8 24x24 icon"
  tab = open_with(source, "S 360x99 / > Home 320,8 24x24 icon")
  tab.click("Fix all")
  expect changes(source, saved_layout(tab)) == []
}

test "nor does a translated row come back as its namesake" {
  source = [
    "S 360x80 / > Row 0,0 360x40 / >> Icon 16,8 24x24",
    " / > Row 0,40 360x40 / >> Hello 16,0 90x20 \"Hello\" / >> there 16,20 90x20 \"there\"",
  ].join("")
  arabic = "S 360x80 / > Row 0,40 360x40 / >> مرحبا 254,0 90x20 \"مرحبا\""
  expect changes(source, saved_layout(open_with(source, arabic))) == changes(source, arabic)
}

test "under a container of the wrong size, the list has the page's move" {
  tab = open_with(
    "S 360x640 / > Card 16,16 200x80 / >> Name 50,8 100x24",
    "S 360x640 / > Card 144,16 216x80 / >> Name 50,8 100x24",
  )
  tab.click(css("#finding-2 strong"))
  expect tab.texts(css(".finding dl > *")) == ["Name", "Move 8 px right"]
  tab.click("Export corrections")
  tab.click("Download CSV")
  expect tab.downloads()[0].text().lines()[2..] == [
    `S,Card › Name,Open,Alignment,Name is off center in Card,"Move 8 px right, once Card is resized","x 42, y 8, 100 × 24","x 50, y 8, 100 × 24",`,
  ]
}

test "and it resizes the text that the page and Fix all do" {
  tab = open_with(
    "S 360x640 / > Card 16,16 200x80 / >> Name 16,8 100x24 \"Name\"",
    "S 360x640 / > Card 224,16 120x80 / >> Name -86,8 190x24 \"الاسم\"",
  )
  expect tab.texts(css("#finding-2 .remedy")) == ["Resize from 190 × 24 to 100 × 24."]
  tab.click("Fix all")
  tab.click("Export corrections")
  expect tab.is_visible("x -6, y 8, 190 × 24 → x 84, y 8, 100 × 24")
  tab.click("Save this screen's fixed layout")
  expect tab.downloads()[0].text().contains("Name 84,8 100x24")
}
