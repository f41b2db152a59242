import test_tabs { css }
import ../helpers/page { open_with, problems, summary, true_mirror }
import ../helpers/screens { changes }

const settings = [
  `Settings 360x640`,
  `> Settings 16,16 100x28 "Settings"`,
  `> Account 16,80 100x20 "Account"`,
  `> Privacy 16,120 100x20 "Privacy"`,
].join(" / ")

const arabic_settings = [
  `Settings 360x640`,
  `> الإعدادات 244,16 100x28 "الإعدادات"`,
  `> الحساب 244,80 100x20 "الحساب"`,
  `> الخصوصية 244,120 100x20 "الخصوصية"`,
].join(" / ")

// A line for text that's labeled with its own words.
fn text(words: Str, frame: Str) -> Text { "{words} {frame} \"{words}\"" }

fn figma_settings(left: Int, x: Int, words: [Str]) -> Text {
  var texts = List<Text>()
  for index, (y, height) in [(16, 28), (80, 20), (120, 20)] {
    bounds = "\{\"x\":{left + x},\"y\":{y},\"width\":100,\"height\":{height}}"
    names = "\"name\":\"{words[index]}\",\"characters\":\"{words[index]}\""
    texts.push("\{{names},\"absoluteBoundingBox\":{bounds}}")
  }

  screen = "\{\"x\":{left},\"y\":0,\"width\":360,\"height\":640}"
  "\{\"name\":\"Settings\",\"absoluteBoundingBox\":{screen},\"children\":[{texts.join(",")}]}"
}

test "a screen that's named after its title has nothing to correct" with test_tabs {
  (source, arabic) = if each(false, true) {
    (
      figma_settings(0, 16, ["Settings", "Account", "Privacy"]),
      figma_settings(500, 244, ["الإعدادات", "الحساب", "الخصوصية"]),
    )
  } else {
    (Text(settings), Text(arabic_settings))
  }

  tab = open_with(source, arabic)
  expect summary(tab) == true_mirror
  tab.reload()
  expect summary(tab) == true_mirror
  tab.click("Export corrections")
  expect tab.is_visible("There's nothing to correct.")
}

test "a text that's moved in Edit layouts is reported alone" with test_tabs {
  set_time_limit(120s)
  tab = open_with(settings, arabic_settings)
  tab.click("Edit layouts")
  tab.type("Arabic layout", tab.value("Arabic layout").replace("244,80", "240,80"))
  tab.click("Compare")
  expect problems(tab).size == 1
  tab.click(css(".finding strong"))
  expect tab.texts(css(".finding dl > *")) == ["Account", "Move 4 px right"]
}

test "a last text that's missing is reported alone" {
  expect changes(settings, arabic_settings.cut_text(" / > الخصوصية").0)
    == ["Privacy: Add at 244, 120"]
}

fn tab_with(x: Int, words: Str, icon: Str, is_icon_first: Bool) -> Text {
  var lines: List<Text> = [text(words, "60,32 60x16"), "{icon} 78,4 24x24 icon"]
  if is_icon_first { lines.reverse() }
  " / > Tab {x},0 180x56 / >> {lines.join(" / >> ")}"
}

test "an icon may be named after the text beside it" {
  (first, second) = (each(false, true), each(false, true))
  source = tab_with(0, "Home", "Home", first) + tab_with(180, "Search", "Search", first)
  arabic = tab_with(0, "بحث", "Search", second) + tab_with(180, "الرئيسية", "Home", second)
  expect changes("Bar 360x56{source}", "Bar 360x56{arabic}") == []
}

test "a button may be named after the text in it" {
  source = "S 360x99 / > Save 16,8 120x40 button / >> {text("Save", "20,8 80x24")}"
  arabic = "S 360x99 / > Save 224,8 120x40 button / >> {text("حفظ", "20,8 80x24")}"
  expect changes(source, arabic) == []
}

test "a text may keep its label in one place and not in another" {
  (help, translated) = (text("Help", "16,8 80x24"), text("مساعدة", "264,8 80x24"))
  source = "S 360x200 / > Top 0,0 360x40 / >> {help} / > Foot 0,160 360x40 / >> {help}"
  foot = "Foot 0,160 360x40 / >> Help 264,8 80x24 \"مساعدة\""
  expect changes(source, "S 360x200 / > Top 0,0 360x40 / >> {translated} / > {foot}") == []
}

test "a text that isn't translated is paired by its label, wherever it's listed" {
  source = "S 360x99 / > {text("Pay", "16,8 80x24")} / > {text("Visa", "104,8 60x24")}"
  arabic = "S 360x99 / > {text("Visa", "196,8 60x24")} / > {text("ادفع", "264,8 80x24")}"
  expect changes(source, arabic) == []
}
