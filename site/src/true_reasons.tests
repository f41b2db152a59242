import test_tabs { BrowserTab, css, open_tab }
import ./helpers { add_screen, outline }

fn csv_rows(tab: BrowserTab) -> List<Text> {
  tab.click("Export corrections")
  tab.click("Download CSV")
  tab.click("Close")
  (tab.downloads().last()?.text() else "").lines()[1..].map(line => "{line.cut('"').0}")
}

test "a part that its neighbor's fix puts right says so, and can't be reopened" with test_tabs {
  set_time_limit(120s)
  tab = open_tab("/")
  add_screen(
    tab,
    outline(`S 360x100 / > A 16,8 80x20 "a" / > B 112,8 100x20 "b" / > C 244,8 80x20 "c"`),
    outline(`S 360x100 / > A 264,8 80x20 "a" / > B 112,8 120x20 "b" / > C 6,8 110x20 "c"`),
  )
  tab.click("Fix 1")
  tab.click(css("#finding-2 strong"))
  reason = "Put right by the other corrections"
  expect tab.texts(css("#finding-2 :is(.remedy, dd, .verdict)")) == [reason, reason, "Fixed"]
  expect tab.texts(css("#finding-1 .remedy")) == ["Resize from 120 × 20 to 100 × 20."]
  expect tab.is_visible("Reopen 1") and not tab.is_visible("Reopen 2")
  expect csv_rows(tab)[1].starts_with("S,C,Fixed,Size,") and csv_rows(tab)[1].contains(reason)
  tab.click("Export corrections")
  tab.click("Copy as a checklist")
  expect (tab.copied() else "").ends_with("- C: {reason}\n")
}

test "a part that nobody moved has to follow the other corrections" with test_tabs {
  set_time_limit(120s)
  tab = open_tab("/")
  add_screen(
    tab,
    outline(`S 360x100 / > A 16,16 100x20 "a" / > B 116,16 120x20 "b" / > C 244,16 100x20`),
    outline(`S 360x100 / > A 229,16 130x20 "a" / > B 94,16 150x20 "b" / > C 16,16 100x20`),
  )
  tab.click("Accept 1")
  for status in ["Open", "Fixed"] {
    if status == "Fixed" { tab.click("Fix all") }
    rows = csv_rows(tab)
    expect not rows.any(row => row.contains("resizing"))
    expect rows[2] == "S,C,{status},Spacing,C has to follow the other corrections,Move 15 px left,"
  }
}
