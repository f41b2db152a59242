// Design tools label text with its own words, so a label can be a paragraph.
import test_tabs { css, open_tab }
import ../helpers/page { add_screen, open_with }

with test_tabs

test "a long label doesn't cover its neighbors in the tree" {
  tab = open_tab("/")
  layout = "S 360x99 / > By signing up you agree to our terms of use 16,8 300x20 / > Go 16,40 90x40"
  add_screen(tab, layout, layout)
  names = tab.bounding_boxes(css(".part-name"))
  expect names[1].height == names[2].height
}

test "however long labels are, rows keep their height and the controls stay on the page" {
  set_time_limit(120s)
  label = each("word ", "w").repeat(300).trim()
  layout = "{label} 360x99 / > {label} 16,8 300x20"
  tab = open_with(layout, layout)
  tab.press("n")
  for name in tab.bounding_boxes(css(".part-name, .screen-name")) { expect name.height < 30.0 }
  for control in ["Keeps its direction", "Edit layouts", "Fix all", "Export corrections"] {
    box = tab.bounding_box(control)
    expect box.x + box.width <= 1280.0 and box.y + box.height <= 800.0
  }

  expect tab.bounding_box(css("[role=tree]")).height > 300.0
  expect not tab.overflows_horizontally(css("html"))
}
