import test_tabs { css }
import ../helpers/page { drawn_at, open_with, problems, summary, true_mirror }
import ../helpers/screens { changes }

const welcome = [
  "Welcome 375x400",
  "> Logo 155.5,40 64x64 icon",
  "> Go 87.5,140 200x44 button",
  "> Actions 16,220 343x44",
  ">> No 0,0 167.5x44 button",
  ">> Yes 175.5,0 167.5x44 button",
].join(" / ")

const arabic_welcome = welcome.replace("No 0,0", "No 175.5,0").replace("Yes 175.5,0", "Yes 0,0")

fn node(name: Str, x: F64, y: Int, width: F64, height: Int, children: Str = "") -> Text {
  bounds = "\{\"x\":{x},\"y\":{y},\"width\":{width},\"height\":{height}}"
  "\{\"name\":\"{name}\",\"absoluteBoundingBox\":{bounds},\"children\":[{children}]}"
}

fn figma_welcome(left: F64, no: F64, yes: F64) -> Text {
  buttons = [
    node("No", left + 16.0 + no, 220, 167.5, 44),
    node("Yes", left + 16.0 + yes, 220, 167.5, 44),
  ]
  parts = [
    node("Logo", left + 155.5, 40, 64.0, 64),
    node("Go", left + 87.5, 140, 200.0, 44),
    node("Actions", left + 16.0, 220, 343.0, 44, buttons.join(",")),
  ]
  node("Welcome", left, 0, 375.0, 400, parts.join(","))
}

test "a mirror in half pixels has nothing to correct, even after a reload" with test_tabs {
  tab = open_with(welcome, arabic_welcome)
  expect problems(tab) == []
  tab.reload()
  expect summary(tab) == true_mirror
  expect drawn_at(tab, "#arabic .kind-icon") == "155.5,40 64x64"
  tab.click("Export corrections")
  expect tab.is_visible("There's nothing to correct.")
}

test "it doesn't matter where on the artboard each screen lies" with test_tabs {
  tab = open_with(figma_welcome(100.25, 0.0, 175.5), figma_welcome(600.75, 175.5, 0.0))
  expect summary(tab) == true_mirror
  tab.click("Export corrections")
  expect tab.is_visible("There's nothing to correct.")
}

test "editing one line leaves the fractions on the others" with test_tabs {
  tab = open_with(welcome, arabic_welcome)
  tab.click("Edit layouts")
  tab.type("Arabic layout", tab.value("Arabic layout").replace("Yes 0,0", "Yes 3,0"))
  tab.click("Compare")
  expect problems(tab).size == 1
  tab.click(css("#finding-1 strong"))
  expect tab.texts(css(".finding dl > *")) == ["Yes", "Move 3 px left"]
  expect tab.texts(css("#arabic .ruler")) == ["3", "172.5"]
  tab.click("Fix 1")
  expect tab.texts(css(".inspector dd"))
    == ["x 175.5, y 0, 167.5 × 44", "x 0, y 0, 167.5 × 44", "x 0, y 0, 167.5 × 44"]
}

test "thirds that don't quite add up are a mirror" {
  source = "S 343x40 / > A 0,0 114.33x40 / > B 114.33,0 114.33x40 / > C 228.67,0 114.33x40"
  arabic = "S 343x40 / > A 228.67,0 114.33x40 / > B 114.33,0 114.33x40 / > C 0,0 114.33x40"
  expect changes(source, arabic) == []
}

test "a slip of one pixel is reported, for that part alone" {
  expect changes(welcome, arabic_welcome.replace("155.5", "156.5")) == ["Logo: Move 1 px left"]
  expect changes(welcome, arabic_welcome.replace("155.5", "154.5")) == ["Logo: Move 1 px right"]
  whole = "S 375x400 / > Logo 156,40 64x64"
  expect changes(whole, whole) == ["Logo: Move 1 px left"]
}
