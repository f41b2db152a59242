import test_tabs { css, open_tab }
import ./tests/helpers/page { drawn_at, select_part, summary }

with test_tabs

test "a review can be done from the keyboard" {
  tab = open_tab("/")
  for key in ["f", "n", "f", "a", "p", "a", "f", "n"] { tab.press(key) }
  expect tab.texts(css(".finding.is-fixed .pin")) == ["1"]
  expect tab.texts(css(".finding.is-accepted .pin")) == ["5"]
  expect tab.texts(css(".finding.selected .pin")) == ["2"]
  tab.press("?")
  expect tab.is_visible("Next open difference")
}

test "Ctrl+Z undoes a fix, and Ctrl+Shift+Z makes it again" {
  tab = open_tab("/")
  tab.click("Fix 1")
  tab.press("ctrl+z")
  expect summary(tab) == "5 differences to settle: 0 fixed, 0 accepted"
  tab.press("ctrl+shift+z")
  expect summary(tab) == "4 differences to settle: 1 fixed, 0 accepted"
}

test "a nudged container is one new difference" {
  tab = open_tab("/")
  select_part(tab, "Metro card")
  for key in ["alt+left", "alt+down", "alt+down"] { tab.press(key) }
  expect drawn_at(tab, "#arabic .picked") == "19,420 320x56"
  expect summary(tab) == "6 differences to settle: 0 fixed, 0 accepted"
}

test "the letters of a note aren't taken for shortcuts" {
  tab = open_tab("/")
  tab.click("Accept 1")
  tab.type("Note on 1", "nfnak")
  expect summary(tab) == "4 differences to settle: 0 fixed, 1 accepted"
}

test "in the tree, letters only become keys after Tab, as the help says" {
  tab = open_tab("/")
  select_part(tab, "Heading")
  tab.press("f")
  expect summary(tab) == "5 differences to settle: 0 fixed, 0 accepted"
  for key in ["tab", "f"] { tab.press(key) }
  expect summary(tab) == "4 differences to settle: 1 fixed, 0 accepted"
}
