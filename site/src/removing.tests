import test_tabs { BrowserTab, css, open_tab }
import ./helpers { open_screen }

with test_tabs

fn names(tab: BrowserTab) -> List<Text> { tab.texts(css(".screen-name")) }

fn ask_to_remove(tab: BrowserTab, name: Str) {
  open_screen(tab, name)
  tab.click("Remove this screen")
  expect tab.is_visible("Remove {name}?")
}

fn remove(tab: BrowserTab, name: Str) {
  ask_to_remove(tab, name)
  tab.click("Remove")
}

test "Remove takes no other screen, once another tab has removed one" {
  set_time_limit(120s)
  (asked, left) = each(("Wallet", "Sign in, Music player"), ("Sign in", "Music player"))
  (first, second) = (open_tab("/"), open_tab("/"))
  ask_to_remove(first, asked)
  remove(second, "Wallet")
  first.click("Remove")
  expect names(first).join(", ") == left and names(second) == names(first)
}
