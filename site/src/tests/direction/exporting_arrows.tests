import test_tabs { css }
import ../helpers/back_arrow { arabic_offers, arrow_on, offers, open_unflipped, open_unturned }
import ../helpers/page { open_with, saved_layout, summary, true_mirror }

with test_tabs

test "both exports have one row for an arrow that hasn't been turned" {
  set_time_limit(120s)
  tab = open_unturned()
  tab.click("Export corrections")
  tab.click("Download CSV")
  expect tab.downloads()[0].text().lines()[1..] == [
    "S,Back,Open,Direction,Back points the wrong way,Turn to point right,pointing left,pointing right,",
  ]
  tab.click("Copy as a checklist")
  expect (tab.copied() else "").lines()[4..] == [
    "## Not yet reviewed",
    "",
    "S: Back points the wrong way (Direction)",
    "- [ ] Back: Turn to point right (pointing left → pointing right)",
  ]
}

test "an accepted direction outlasts Fix all, a reload, and loading the saved layout" {
  set_time_limit(120s)
  tab = open_with(
    "S 360x100 / > Pager 100,8 160x40 / >> Previous 0,8 24x24 left / >> Next 136,8 24x24 right",
    "S 360x100 / > Pager 100,8 160x40 / >> Previous 136,8 24x24 left / >> Next 0,8 24x24 right",
  )
  expect tab.texts(css(".cause")) == ["Direction", "Direction"]
  tab.click("Accept 2")
  tab.click("Fix all")
  expect tab.count(css("#arabic .points-right")) == 2
  tab.reload()
  expect summary(tab) == "All settled: 1 fixed, 1 accepted"
  saved = saved_layout(tab)
  tab.click("Edit layouts")
  expect tab.value("Arabic layout").contains("Previous 136,8 24x24 left")
  tab.type("Arabic layout", saved)
  tab.click("Compare")
  expect summary(tab) == "All settled: 0 fixed, 1 accepted"
  expect tab.texts(css(".finding strong")) == ["Next points the wrong way"]
}

test "the saved layout keeps a direction that only the Arabic gives" {
  set_time_limit(120s)
  tab = open_with(offers.replace(" left", ""), arabic_offers("320,8 24x24 icon left"))
  expect summary(tab) == true_mirror and saved_layout(tab).contains("Back 320,8 24x24 icon left\n")
}

test "an arrow that Fix adds points as it does in the expected mirror" {
  set_time_limit(120s)
  tab = open_with(offers, `S 360x100 / > Title 232,8 80x24 "العروض"`)
  expect tab.texts(css(".cause")) == ["Missing"]
  tab.click("Fix 1")
  expect arrow_on(tab, "#arabic") == "320,8 24x24: Back points right"
  expect saved_layout(tab).contains("Back 320,8 24x24 icon right\n")
}

test "a part with two rows is counted once" {
  set_time_limit(120s)
  tab = open_unflipped()
  tab.click("Export corrections")
  expect tab.texts(css("td strong")) == ["Open", "Open"]
  expect tab.has_text(css("dialog"), " 1 part is still open")
}
