import test_tabs { css, open_tab }
import ./helpers { open_screen }

with test_tabs

test "the CSV has each decision, measured from the layout as it was loaded" {
  tab = open_tab("/")
  open_screen(tab, "Sign in")
  tab.click("Fix 2")
  tab.click("Keep direction 3")
  tab.click("Accept 3")
  tab.type("Note on 3", "أطول")
  tab.click("Export corrections")
  expect tab.texts(css("td strong")) == ["Open", "Fixed", "Accepted"]
  expect tab.has_text(css("dialog"), " 1 part is still open")
  expect tab.is_visible("x 0, y 44, 200 × 20 → x 112, y 44, 200 × 20")
  tab.click("Download CSV")
  expect tab.downloads()[0].name == "Sign in corrections.csv"
  expect tab.downloads()[0].text().lines()[1..] == [
    `Sign in,Top bar › Help,Open,Missing,Help is missing from Top bar,"Add at 20, 22",absent,"x 20, y 22, 50 × 20",`,
    `Sign in,Intro › Subtitle,Fixed,Alignment,Subtitle is on the wrong side of Intro,Move 112 px right,"x 0, y 44, 200 × 20","x 112, y 44, 200 × 20",`,
    `Sign in,Language,Accepted,Size,Language is a different size,Leave as it is,"x 192, y 572, 144 × 40","x 192, y 572, 144 × 40",أطول`,
  ]
}

test "the checklist can cover every screen" {
  tab = open_tab("/")
  tab.click("Export corrections")
  tab.click("All screens")
  tab.click("Copy as a checklist")
  expect (tab.copied() else "").lines().count(line => line.starts_with("- [ ]")) == 9 + 6 + 9
}

test "the saved layout has the fixes that were made, and no others" {
  tab = open_tab("/")
  tab.click("Fix 5")
  tab.click("Export corrections")
  tab.click("Save this screen's fixed layout")
  layout = tab.downloads()[0].text()
  expect layout.contains("Pay button 20,568 136x48") and layout.contains("Heading 0,0 112x24")
}
