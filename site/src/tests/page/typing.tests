// Each place where a person types, against each thing that can interrupt them.
import test_tabs { BrowserTab, open_tab, wait }

with test_tabs

type Interruption = reload | close | narrow_window | other_tab_fixes

// Returns the tab in which the person goes on.
fn interrupted(take tab: BrowserTab, interruption: Interruption) -> BrowserTab {
  match interruption {
    :reload => tab.reload()
    :close => {
      tab.close()
      return open_tab("/")
    }
    :narrow_window => tab.resize(800, 900)
    :other_tab_fixes => open_tab("/").click("Fix 2")
  }

  wait(1s)
  tab
}

test "a note is there after any interruption" {
  set_time_limit(120s)
  tab = open_tab("/")
  tab.click("Accept 1")
  tab.type("Note on 1", "On purpose")
  expect interrupted(tab, each(Interruption.all)).value("Note on 1") == "On purpose"
}

test "a layout is too, unless the browser has asked first" {
  set_time_limit(120s)
  tab = open_tab("/")
  tab.click(each("Add a screen", "Edit layouts"))
  tab.type("Arabic layout", "Home 90x90")
  interruption = each(Interruption.reload, :narrow_window, :other_tab_fixes)
  after = interrupted(tab, interruption)
  if interruption == :reload {
    expect after.browser_messages() == ["Leave site?"]
  } else {
    expect after.value("Arabic layout") == "Home 90x90"
  }
}
