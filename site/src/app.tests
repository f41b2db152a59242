import test_tabs { css, open_tab }
import ./tests/helpers/page { drawn_at, open_screen, select_part, summary }

with test_tabs

test "each canvas draws its own edition" {
  tab = open_tab("/")
  expect drawn_at(tab, "#original .shape", "Available balance") == "48,92 130x18"
  expect drawn_at(tab, "#arabic .shape", "الرصيد المتاح") == "230,92 100x18"
  open_screen(tab, "Sign in")
  expect drawn_at(tab, "#original .shape", "Welcome back") == "24,200 210x36"
}

test "Mirror flips the original with its logo in one piece, and flips it back" {
  tab = open_tab("/")
  tab.click("Mirror")
  expect tab.is_visible("Expected mirror")
  expect drawn_at(tab, "#original .shape", "Available balance") == "182,92 130x18"
  expect drawn_at(tab, "#original .shape", "◆") == "236,16 32x32"
  expect drawn_at(tab, "#original .shape", "Dinar") == "276,17 64x30"
  tab.click("Mirror")
  expect drawn_at(tab, "#original .shape", "Dinar") == "60,17 64x30"
}

test "the differences are listed with their causes and their moves" {
  tab = open_tab("/")
  expect summary(tab) == "5 differences to settle: 0 fixed, 0 accepted"
  expect tab.texts(css("[role=tab] .badge")) == ["5", "4", "5"]
  expect tab.texts(css(".cause")) == ["Order", "Padding", "Order", "Alignment", "Alignment"]
  tab.click(css("#finding-3 strong"))
  expect tab.texts(css(".finding dl > *"))
    == ["Send", "Move 220 px right", "Bills", "Move 220 px left"]
}

test "Fix moves a container with its contents, and Reopen moves it back" {
  tab = open_tab("/")
  tab.click("Fix 5")
  expect drawn_at(tab, "#arabic .shape", "📷") == "116,578 28x28"
  expect summary(tab) == "4 differences to settle: 1 fixed, 0 accepted"
  tab.click("Reopen 5")
  expect drawn_at(tab, "#arabic .shape", "📷") == "300,578 28x28"
}

test "Fix all leaves what was accepted where it is" {
  tab = open_tab("/")
  tab.click("Accept 5")
  tab.click("Fix all")
  expect summary(tab) == "All settled: 4 fixed, 1 accepted"
  expect tab.texts(css("[role=treeitem]:has(.is-accepted)")) == ["Pay button"]
  expect tab.count(css(".dot.is-fixed")) == 6
  expect drawn_at(tab, "#arabic .shape", "📷") == "300,578 28x28"
  expect tab.texts(css("[role=tab] .badge")) == ["✓", "4", "5"]
}

test "a phone number that keeps its direction is no longer a difference" {
  tab = open_tab("/")
  open_screen(tab, "Sign in")
  tab.click("Keep direction 3")
  expect tab.texts(css(".cause")) == ["Missing", "Alignment", "Size"]
}

test "Undo and Redo go to the screen that they change" {
  tab = open_tab("/")
  expect tab.is_disabled("Undo")
  tab.click("Fix 1")
  open_screen(tab, "Sign in")
  tab.click("Undo")
  expect summary(tab) == "5 differences to settle: 0 fixed, 0 accepted"
  open_screen(tab, "Music player")
  tab.click("Redo")
  expect tab.texts(css(".is-fixed strong")) == ["Logo should have kept its direction"]
}

test "a selected part shows its original, expected and Arabic frames" {
  tab = open_tab("/")
  select_part(tab, "Caption")
  expect tab.texts(css(".inspector dd"))
    == ["x 28, y 20, 130 × 18", "x 192, y 20, 100 × 18", "x 210, y 20, 100 × 18"]
  expect tab.texts(css(".finding.selected .cause")) == ["Padding"]
}

test "taking the mark off a group makes it flip like the rest" {
  tab = open_tab("/")
  select_part(tab, "Card number")
  expect tab.is_checked("Keeps its direction") and tab.count(css("#original .kept")) == 2
  tab.click("Keeps its direction")
  expect tab.is_visible("Card number still runs left to right")
  expect tab.count(css("#original .kept")) == 1
  tab.click("Keeps its direction")
  expect not tab.is_visible("Card number still runs left to right")
}

test "on a phone, everything fits and the panels take turns" {
  tab = open_tab("/")
  tab.resize(360, 740)
  tab.click("Fix 1")
  expect not tab.overflows_horizontally(css("html"))
  tab.click(css("[role=tab]", text: "Parts"))
  expect tab.is_visible("Edit layouts") and not tab.is_visible("Fix all")
}

test "a double click on Fix or Accept decides once" {
  tab = open_tab("/")
  tab.double_click("Fix 1")
  tab.double_click("Accept 2")
  expect summary(tab) == "3 differences to settle: 1 fixed, 1 accepted"
}

test "random use doesn't break the page" {
  set_time_limit(120s)
  open_tab("/").run_random_steps(80)
}
