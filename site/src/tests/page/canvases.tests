import test_tabs { BrowserTab, css, open_blank_tab, open_tab, wait }
import ../helpers/page { click_pixel, drawn_at, open_screen, point_at_pixel, summary }

with test_tabs

test "only the parts that are at fault are flagged" {
  tab = open_tab("/")
  expect tab.count(css(".flag")) == 9
  expect drawn_at(tab, ".flag", "5") == "204,568 136x48"
  tab.click("Fix 2")
  expect tab.texts(css(".flag .pin")) == ["1", "3", "4", "5"]
  open_screen(tab, "Sign in")
  expect drawn_at(tab, ".flag.absent") == "20,22 50x20"
  tab.click("Fix 1")
  expect drawn_at(tab, "#arabic .shape", "Help") == "20,22 50x20"
}

test "a selected difference shows its target, and its gaps on both canvases" {
  tab = open_tab("/")
  tab.click("Show difference 4")
  expect drawn_at(tab, ".target") == "228,322 112x24"
  expect drawn_at(tab, "#arabic .parent", "Activity") == "20,322 320x216"
  expect (tab.attribute(css(".arrow path"), "d") else "").starts_with(
    "M76.0,334.0 Q180.0,282.0 284.0,334.0"
  )
  expect drawn_at(tab, "#original .ruler", "180") == "160,346 180x0"
  tab.click("Show difference 2")
  expect tab.texts(css("#original .ruler")) == ["28", "162"]
  expect tab.texts(css("#arabic .ruler")) == ["210", "10"]
}

test "a click picks a protected group whole, and a second one goes into it" {
  tab = open_tab("/")
  click_pixel(tab, "#original", 30, 30)
  expect drawn_at(tab, "#arabic .picked") == "236,16 104x32"
  wait(1s)
  click_pixel(tab, "#original", 30, 30)
  expect drawn_at(tab, "#arabic .picked") == "308,16 32x32"
  click_pixel(tab, "#arabic", 310, 380)
  expect drawn_at(tab, "#original .picked") == "32,364 36x36"
}

// The button is at 204,568 and belongs at 20,568.
fn hold_pay_button(tab: BrowserTab, dx: Int, dy: Int) {
  point_at_pixel(tab, "#arabic", 250, 590)
  tab.pointer_down()
  point_at_pixel(tab, "#arabic", 250 + dx, 590 + dy)
}

test "a part that's dragged near its place snaps there, as one step for Undo" {
  tab = open_tab("/")
  hold_pay_button(tab, -181, 3)
  tab.pointer_up()
  expect drawn_at(tab, "#arabic .picked") == "20,568 136x48"
  expect summary(tab) == "4 differences to settle: 1 fixed, 0 accepted"
  tab.click("Undo")
  expect tab.is_disabled("Undo") and drawn_at(tab, "#arabic .picked") == "204,568 136x48"
}

test "a container that's dropped anywhere else is still one difference" {
  tab = open_tab("/")
  hold_pay_button(tab, -60, -20)
  tab.pointer_up()
  expect tab.texts(css(".finding dl > *")) == ["Pay button", "Move 124 px left, 20 px down"]
  expect summary(tab) == "5 differences to settle: 0 fixed, 0 accepted"
}

test "Escape abandons a drag" {
  tab = open_tab("/")
  hold_pay_button(tab, -60, 0)
  expect drawn_at(tab, "#arabic .shape", "📷") == "240,578 28x28"
  tab.press("escape")
  tab.pointer_up()
  expect tab.is_disabled("Undo") and drawn_at(tab, "#arabic .shape", "📷") == "300,578 28x28"
}

test "Before shows the screen as it was loaded, until the next change" {
  tab = open_tab("/")
  expect tab.is_disabled("Before")
  tab.click("Fix 5")
  tab.click("Before")
  expect drawn_at(tab, "#arabic .shape", "📷") == "300,578 28x28"
  tab.click("Fix 1")
  expect drawn_at(tab, "#arabic .shape", "📷") == "116,578 28x28"
}

test "the canvases zoom together, on the same parts" {
  tab = open_tab("/")
  for key in ["+", "+", "left"] { tab.press_in("The left-to-right screen", key) }
  wait(1s)
  (original, arabic) = (tab.bounding_box(css("#original")), tab.bounding_box(css("#arabic")))
  expect original.width > tab.bounding_boxes(css(".easel"))[0].width
  axis = tab.bounding_box(css(".axis")).x + 0.5
  expect ((axis - original.x) - (arabic.x + arabic.width - axis)).abs() < 1.0
}

test "a fix in the middle of a drag ends the drag" {
  tab = open_tab("/")
  hold_pay_button(tab, -60, 0)
  tab.press("f")
  point_at_pixel(tab, "#arabic", 150, 590)
  tab.pointer_up()
  expect drawn_at(tab, "#arabic .shape", "📷") == "116,578 28x28"
}

test "a finger drags the selected part, and an interrupted touch changes nothing" {
  tab = open_blank_tab()
  tab.add_touch_screen()
  tab.visit("/")
  tab.tap("Show difference 5")
  tab.finger_down(css(".handle.selected"), 60.0, 20.0)
  tab.finger_move(css(".handle.selected"), 20.0, 20.0)
  expect drawn_at(tab, "#arabic .picked") != "204,568 136x48"
  tab.cancel_touch()
  expect tab.is_disabled("Undo") and drawn_at(tab, "#arabic .picked") == "204,568 136x48"
}

test "a click on a flagged part selects it, and the keys then nudge it" {
  tab = open_tab("/")
  click_pixel(tab, "#arabic", 80, 335)
  tab.press("alt+right")
  expect drawn_at(tab, "#arabic .picked") == "21,322 112x24"
}
