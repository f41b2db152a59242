// Screens that earlier versions of the page saved, which rules/review/saves.stet lists.
import test_tabs { css, open_tab }
import ../helpers/page { drawn_at, select_part, summary }
import ../helpers/screens { file_of }

with test_tabs

// The page saved this when it kept only whole pixels. A is accepted, and B is 3 px out.
const in_whole_pixels = [
  `[{"pair":{"tree":{"parts":[`,
  `{"label":"Old","parent":0,"kind":"box","keeps_direction":false,"source_words":"","arabic_words":""},`,
  `{"label":"A","parent":0,"kind":"box","keeps_direction":false,"source_words":"","arabic_words":""},`,
  `{"label":"B","parent":0,"kind":"box","keeps_direction":false,"source_words":"","arabic_words":""}]},`,
  `"source":[{"x":0,"y":0,"width":400,"height":400},`,
  `{"x":20,"y":10,"width":40,"height":40},{"x":20,"y":60,"width":50,"height":40}],`,
  `"arabic":[{"x":0,"y":0,"width":400,"height":400},`,
  `{"x":20,"y":10,"width":40,"height":40},{"x":327,"y":60,"width":50,"height":40}],"tolerance":2},`,
  `"loaded":[{"x":0,"y":0,"width":400,"height":400},`,
  `{"x":20,"y":10,"width":40,"height":40},{"x":327,"y":60,"width":50,"height":40}],`,
  `"accepted":[[1,{"slip":{"x":-320,"y":0,"width":0,"height":0},"note":""}]]}]`,
].join("")

test "a screen that was saved in whole pixels opens with its decisions" {
  tab = open_tab("/")
  tab.store(:local, "screens", in_whole_pixels)
  tab.reload()
  expect summary(tab) == "1 difference to settle: 0 fixed, 1 accepted"
  tab.click("Fix 2")
  tab.reload()
  expect summary(tab) == "All settled: 1 fixed, 1 accepted"
  expect drawn_at(tab, "#arabic .shape", "B") == "330,60 50x40"
}

fn saved_frame(x: Int, y: Int, width: Int, height: Int) -> Text {
  "\{\"stet_version\":2,\"x\":{x},\"y\":{y},\"width\":{width},\"height\":{height}}"
}

// A screen of 360 by 99 with one accepted part, as an earlier page saved it.
fn saved_screen(parts: Str, source: [Text], arabic: [Text], accepted: Size, slip: Str) -> Text {
  screen = saved_frame(0, 0, 360, 99)
  (before, after) = ("[{screen},{source.join(",")}]", "[{screen},{arabic.join(",")}]")
  pair = "\{\"tree\":\{\"parts\":{parts}},\"source\":{before},\"arabic\":{after}}"
  decision = "[{accepted},\{\"slip\":{slip},\"note\":\"On purpose\"}]"
  "[\{\"pair\":{pair},\"loaded\":{after},\"accepted\":[{decision}]}]"
}

test "a screen that was saved with wrong pairs gets right ones from the same files" {
  parts = [
    `[{"label":"Save"},{"label":"Save","kind":"text","source_words":"Save"},`,
    `{"label":"Logo"},{"label":"حفظ","kind":"text","arabic_words":"حفظ"}]`,
  ].join("")
  logo = saved_frame(8, 50, 20, 20)
  source: List<Text> = [saved_frame(16, 8, 80, 24), logo, "null"]
  arabic: List<Text> = ["null", logo, saved_frame(264, 8, 80, 24)]
  tab = open_tab("/")
  tab.store(:local, "screens", saved_screen(parts, source, arabic, 2, saved_frame(-324, 0, 0, 0)))
  tab.reload()
  expect summary(tab) == "2 differences to settle: 0 fixed, 1 accepted"
  tab.click("Edit layouts")
  expect tab.texts(css("dialog small"))[0].starts_with("This screen was paired by an older rule")
  tab.type("Arabic layout", file_of("Save 360x99 / > Logo 8,50 20x20 / > حفظ 264,8 80x24 \"حفظ\""))
  tab.click("Compare")
  expect summary(tab) == "All settled: 0 fixed, 1 accepted"
}

test "a centered part that was accepted stays so, though its slip is measured anew" {
  // The page measured these from x 120, though 119 is as well centered.
  (x, nudge) = each((116, "alt+left"), (116, "alt+right"), (123, "alt+left"))
  parts = `[{"label":"S"},{"label":"Title","kind":"text"}]`
  (source, arabic) = (saved_frame(130, 8, 100, 24), saved_frame(x, 8, 121, 24))
  tab = open_tab("/")
  tab.store(
    :local,
    "screens",
    saved_screen(parts, [source], [arabic], 1, saved_frame(x - 120, 0, 0, 0)),
  )
  tab.reload()
  expect summary(tab) == "All settled: 0 fixed, 1 accepted"
  tab.click("Ignore 1 px")
  tab.reload()
  expect summary(tab) == "All settled: 0 fixed, 1 accepted"
  select_part(tab, "Title")
  tab.press(nudge)
  expect summary(tab) == "1 difference to settle: 0 fixed, 0 accepted"
}

test "text that was accepted as misplaced is open again, if it's now found not to fit" {
  parts = `[{"label":"S"},{"label":"Title","kind":"text"}]`
  (source, arabic) = (saved_frame(100, 8, 100, 24), saved_frame(5, 8, 350, 24))
  tab = open_tab("/")
  tab.store(:local, "screens", saved_screen(parts, [source], [arabic], 1, saved_frame(95, 0, 0, 0)))
  tab.reload()
  expect summary(tab) == "1 difference to settle: 0 fixed, 0 accepted"
}

test "a screen that was saved with direction marks is paired afresh, and keeps what was accepted" {
  parts = `[{"label":"S"},{"label":"Card"},{"label":"\u200fAd"},{"label":"\u200fCard"}]`
  source: List<Text> = [saved_frame(20, 8, 100, 20), "null", "null"]
  arabic: List<Text> = ["null", saved_frame(0, 50, 9, 9), saved_frame(240, 8, 100, 20)]
  tab = open_tab("/")
  tab.store(:local, "screens", saved_screen(parts, source, arabic, 2, "null"))
  tab.reload()
  expect summary(tab) == "2 differences to settle: 0 fixed, 1 accepted"
  tab.click("Edit layouts")
  expect tab.texts(css("dialog small"))[0].starts_with("This screen was paired by an older rule")
  tab.click("Compare")
  expect summary(tab) == "All settled: 0 fixed, 1 accepted"
}

test "text that was accepted as too wide stays so, though its fix now keeps it clear" {
  // The page measured this from x 36, and the second one has been moved since.
  (x, counts) =
    each((-34, "1 difference to settle: 0 fixed, 1"), (-40, "2 differences to settle: 0 fixed, 0"))
  parts = `[{"label":"S"},{"label":"Name","kind":"text"},{"label":"Price","kind":"text"}]`
  source: List<Text> = [saved_frame(16, 8, 100, 24), saved_frame(124, 8, 200, 24)]
  arabic: List<Text> = [saved_frame(184, 8, 160, 24), saved_frame(x, 8, 210, 24)]
  tab = open_tab("/")
  tab.store(:local, "screens", saved_screen(parts, source, arabic, 2, saved_frame(-70, 0, 10, 0)))
  tab.reload()
  expect summary(tab) == "{counts} accepted"
  tab.click("Ignore 1 px")
  tab.reload()
  expect summary(tab) == "{counts} accepted"
  if x == -34 { expect tab.value("Note on 2") == "On purpose" }
}

test "so does a part that was accepted for two slips, if one of them is now excused" {
  parts = `[{"label":"S"},{"label":"Pay"},{"label":"Icon","parent":1},{"label":"Label","parent":1}]`
  source: List<Text> = [
    saved_frame(16, 8, 328, 48), saved_frame(118, 12, 24, 24), saved_frame(150, 14, 60, 20),
  ]
  arabic: List<Text> = [
    saved_frame(10, 8, 334, 48), saved_frame(189, 17, 24, 24), saved_frame(121, 14, 60, 20),
  ]
  tab = open_tab("/")
  tab.store(:local, "screens", saved_screen(parts, source, arabic, 2, saved_frame(-3, 5, 0, 0)))
  tab.reload()
  expect summary(tab) == "1 difference to settle: 0 fixed, 1 accepted"
}
