import test_tabs { css, open_tab }
import ../helpers/page { add_screen, open_screen, select_part, summary }
import ../helpers/screens { outline }

with test_tabs

test "fixes, marks, notes and the open screen outlast a reload" {
  tab = open_tab("/")
  open_screen(tab, "Sign in")
  tab.click("Keep direction 3")
  tab.click("Accept 2")
  tab.type("Note on 2", "On purpose")
  tab.click("Fix 1")
  tab.reload()
  expect summary(tab) == "1 difference to settle: 1 fixed, 1 accepted"
  expect tab.value("Note on 2") == "On purpose"
}

test "a note isn't hidden or overwritten when a sibling is accepted for the same reason" {
  tab = open_tab("/")
  source = "S 360x99 / > A 20,10 40x20 / > B 20,60 40x20"
  add_screen(tab, source, source.replace("A 20", "A 300"))
  tab.click("Accept 1")
  tab.type("Note on 1", "Near the thumb")
  tab.click("Edit layouts")
  tab.type("Arabic layout", outline(source))
  tab.click("Compare")
  tab.click("Accept 1")
  tab.type("Note on 1", "To match")
  tab.click("Export corrections")
  expect tab.texts(css("td small[dir]")) == ["To match", "Near the thumb"]
}

test "a note that's still being typed outlasts a reload" {
  tab = open_tab("/")
  tab.click("Accept 1")
  tab.type("Note on 1", "On purpose")
  tab.reload()
  expect tab.value("Note on 1") == "On purpose"
}

test "two tabs share their work, and neither can undo the other's" {
  set_time_limit(120s)
  (first, second) = (open_tab("/"), open_tab("/"))
  first.click("Fix 1")
  second.click("Fix 2")
  expect summary(first) == "3 differences to settle: 2 fixed, 0 accepted"
  expect first.is_disabled("Undo")
}

test "editing a screen that another tab removes overwrites no other" {
  set_time_limit(120s)
  (first, second) = (open_tab("/"), open_tab("/"))
  select_part(first, "Bills")
  first.click("Edit layouts")
  first.type("Arabic layout", "Wallet 360x640")
  second.click("Remove this screen")
  second.click("Remove")
  first.click("Compare")
  expect second.texts(css(".screen-name")) == ["Sign in", "Music player", "Wallet"]
}

test "layouts that are being edited stay open when another tab removes the last screen" {
  set_time_limit(120s)
  (first, second) = (open_tab("/"), open_tab("/"))
  first.click("Edit layouts")
  first.type("Arabic layout", "Wallet 360x640")
  for _ in 0..3 {
    second.click("Remove this screen")
    second.click("Remove")
  }

  first.click("Compare")
  expect second.texts(css(".screen-name")) == ["Wallet"]
}

test "work goes on when storage is full" {
  tab = open_tab("/")
  tab.set_storage_full(true)
  open_screen(tab, "Sign in")
  tab.click("Fix 1")
  expect summary(tab) == "3 differences to settle: 1 fixed, 0 accepted"
}

test "a saved tree in which a part is inside itself is refused" {
  tab = open_tab("/")
  tab.click("Fix 1")
  saved = tab.stored(:local, "screens") else panic("the fix was saved")
  tab.store(:local, "screens", saved.replace(`"parent":1,`, `"parent":2,`))
  tab.reload()
  expect summary(tab) == "5 differences to settle: 0 fixed, 0 accepted"
}
