import test_tabs { BrowserTab, css, open_tab }
import ../helpers/page { add_screen, open_screen }

with test_tabs

fn names(tab: BrowserTab) -> List<Text> { tab.texts(css(".screen-name")) }

fn ask_to_remove(tab: BrowserTab, name: Str) {
  open_screen(tab, name)
  tab.click("Remove this screen")
  expect tab.is_visible("Remove {name}?")
}

fn remove(tab: BrowserTab, name: Str) {
  ask_to_remove(tab, name)
  tab.click("Remove")
}

test "Cancel removes nothing, and leaves nothing to undo" {
  tab = open_tab("/")
  ask_to_remove(tab, "Wallet")
  tab.click("Cancel")
  expect names(tab) == ["Wallet", "Sign in", "Music player"] and tab.is_disabled("Undo")
}

test "Remove takes no other screen, once another tab has removed one" {
  set_time_limit(120s)
  (asked, left) = each(("Wallet", "Sign in, Music player"), ("Sign in", "Music player"))
  (first, second) = (open_tab("/"), open_tab("/"))
  ask_to_remove(first, asked)
  remove(second, "Wallet")
  first.click("Remove")
  expect names(first).join(", ") == left and names(second) == names(first)
}

type Meanwhile =
  | removes_it
  | removes_first
  | changes_it
  | edits_it
  | removes_and_undoes
  | starts_over

test "whatever another tab does meanwhile, just that screen goes, if it's still there" {
  set_time_limit(120s)
  (first, second) = (open_tab("/"), open_tab("/"))
  ask_to_remove(first, "Music player")
  open_screen(second, "Music player")
  left = match each(Meanwhile.all) {
    :removes_it => {
      remove(second, "Music player")
      "Wallet, Sign in"
    }
    :removes_first => {
      remove(second, "Wallet")
      "Sign in"
    }
    :changes_it => {
      second.click("Fix all")
      "Wallet, Sign in"
    }
    :edits_it => {
      second.click("Edit layouts")
      second.type("Arabic layout", "Music player 360x640")
      second.click("Compare")
      "Wallet, Sign in"
    }
    :removes_and_undoes => {
      remove(second, "Music player")
      second.click("Undo")
      "Wallet, Sign in"
    }
    :starts_over => {
      for name in names(second) { remove(second, name) }
      second.click("Bring back the samples")
      "Wallet, Sign in, Music player"
    }
  }

  first.click("Remove")
  expect names(first).join(", ") == left and names(second) == names(first)
}

test "nor is a screen taken for another that's just like it" {
  set_time_limit(120s)
  (first, second) = (open_tab("/"), open_tab("/"))
  for _ in 0..2 { add_screen(second, "Twin 90x90", "Twin 90x90") }
  first.click(css("[role=tab]:last-child"))
  first.click("Remove this screen")
  second.click("Remove this screen")
  second.click("Remove")
  first.click("Remove")
  expect names(first) == ["Wallet", "Sign in", "Music player", "Twin"]
}
