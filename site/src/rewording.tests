import test_tabs { BrowserTab, css, open_tab }
import ./helpers { add_screen, outline, saved_layout, summary, true_mirror }

fn open_offers() -> BrowserTab {
  tab = open_tab("/")
  add_screen(
    tab,
    outline(`S 360x100 / > Offers 16,8 80x24 "Offers"`),
    outline(`S 360x100 / > العروض 264,8 80x24 "العروض"`),
  )
  tab
}

fn edit_layout(tab: BrowserTab, name: Str, from: Str, to: Str) {
  tab.click("Edit layouts")
  tab.type("{name} layout", tab.value("{name} layout").replace(from, to))
  tab.click("Compare")
}

test "text keeps its translation when the original is reworded" with test_tabs {
  set_time_limit(120s)
  tab = open_offers()
  if each(false, true) { tab.reload() }
  edit_layout(tab, "Left-to-right", "Offers", "Deals")
  expect summary(tab) == true_mirror
  expect tab.texts(css("#arabic .shape")).has("العروض")
  expect saved_layout(tab) == "S 360x100\n  Deals 264,8 80x24 \"العروض\"\n"
}

test "and when its translation has been reworded before that" with test_tabs {
  set_time_limit(120s)
  tab = open_offers()
  edit_layout(tab, "Arabic", "العروض", "الصفقات")
  expect summary(tab) == true_mirror
  edit_layout(tab, "Left-to-right", "Offers", "Deals")
  expect summary(tab) == true_mirror
  expect tab.texts(css("#arabic .shape")).has("الصفقات")
}
