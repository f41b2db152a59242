// Design tools label text with its own words, so a label can be a paragraph.
import test_tabs { css, open_tab }
import ./helpers { add_screen }

with test_tabs

test "a long label doesn't cover its neighbors in the tree" {
  tab = open_tab("/")
  layout = "S 360x99\n By signing up you agree to our terms of use 16,8 300x20\n Go 16,40 90x40"
  add_screen(tab, layout, layout)
  names = tab.bounding_boxes(css(".part-name"))
  expect names[1].height == names[2].height
}
