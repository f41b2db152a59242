import test_tabs { css, open_tab }
import ./helpers { drawn_at }

with test_tabs

test "each canvas draws its own edition" {
  tab = open_tab("/")
  expect drawn_at(tab, "#original .shape", "Available balance") == "48,92 130x18"
  expect drawn_at(tab, "#arabic .shape", "الرصيد المتاح") == "230,92 100x18"
  tab.click(css("[role=tab]:nth-child(2)"))
  expect drawn_at(tab, "#original .shape", "Welcome back") == "24,200 210x36"
}

test "Mirror flips the original with its logo in one piece, and flips it back" {
  tab = open_tab("/")
  tab.click("Mirror")
  expect tab.is_visible("Expected mirror")
  expect drawn_at(tab, "#original .shape", "Available balance") == "182,92 130x18"
  expect drawn_at(tab, "#original .shape", "◆") == "236,16 32x32"
  expect drawn_at(tab, "#original .shape", "Dinar") == "276,17 64x30"
  tab.click("Mirror")
  expect drawn_at(tab, "#original .shape", "Dinar") == "60,17 64x30"
}
