import test_tabs { css }
import ../helpers/page { add_screen, open_with, problems, summary, true_mirror }
import ../helpers/screens { changes }

const welcome = "S 360x99 / > Title 130,8 100x24 \"Welcome\""
const hairline = " / > Line 0,90 360x0.5"

fn title_at(x: Int) -> Text { "S 360x99 / > Title {x},8 121x24 \"أهلا بك\"" }

test "text that's an odd number of pixels wider is centered at either whole pixel" {
  line = each("", hairline)
  expect changes(welcome + line, title_at(each(119, 120)) + line) == []
}

test "so is text that's an odd number of pixels taller" {
  line = each("", hairline)
  arabic = "S 360x100 / > Title 130,{each(35, 36)} 100x29 \"أهلا بك\"{line}"
  expect changes("S 360x100 / > Title 130,38 100x24 \"Welcome\"{line}", arabic) == []
}

test "text that's further out is corrected to the nearer whole pixel" {
  expect changes(welcome, title_at(118)) == ["Title: Move 1 px right"]
  expect changes(welcome, title_at(121)) == ["Title: Move 1 px left"]
  expect changes(welcome + hairline, title_at(118) + hairline) == ["Title: Move 1.5 px right"]
}

test "the page fixes it there, and passes it there" with test_tabs {
  tab = open_with(welcome, title_at(118))
  tab.click(css("#finding-1 strong"))
  expect tab.texts(css(".finding dl > *")) == ["Title", "Move 1 px right"]
  tab.click("Fix 1")
  expect tab.texts(css(".inspector dd"))[1..] == ["x 119, y 8, 121 × 24", "x 119, y 8, 121 × 24"]
  add_screen(tab, welcome, title_at(119))
  expect summary(tab) == true_mirror
}

test "a row that nobody flipped is called that, with its title at either pixel" with test_tabs {
  buttons = " / > Back 8,8 24x24 / > Menu 328,8 24x24"
  tab = open_with(welcome + buttons, title_at(each(119, 120)) + buttons)
  expect problems(tab) == ["S still runs left to right"]
}
