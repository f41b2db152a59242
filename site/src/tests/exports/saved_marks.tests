import random
import test_tabs { BrowserTab }
import ../../formats/layer { Layer }
import ../../formats/matching { pair_up }
import ../../formats/writing { fixed_layers, source_layers }
import ../../rules/frame { Frame }
import ../../rules/review { Review }
import ../helpers/drawn_screens { drawn_review }
import ../helpers/page { add_screen, open_with, saved_layout, select_part, summary, true_mirror }

fn contact(phone: Int, play: Int, mark: Str = "") -> Text {
  [
    "S 360x100 / > Phone {phone},8 200x44 field {mark}",
    `>> Code 12,10 48x24 "+971" / >> Number 68,10 120x24 "4 555 0100"`,
    "> Play {play},60 24x24 icon right {mark}",
  ].join(" / ")
}

fn toggle_mark(tab: BrowserTab, label: Str) {
  select_part(tab, label)
  tab.click("Keeps its direction")
}

fn marked_in(layout: Str) -> List<Text> {
  layout.lines().filter(line => line.contains(" keep")).map(line => "{line.trim().cut(' ').0}")
}

test "the saved layout has the marks of either file, or of the page" with test_tabs {
  set_time_limit(120s)
  (in_source, in_arabic) = each(("", "keep"), ("keep", ""), ("", ""))
  tab = open_with(contact(16, 16, mark: in_source), contact(144, 320, mark: in_arabic))
  if in_source == in_arabic {
    for label in ["Phone", "Play"] { toggle_mark(tab, label) }
  }

  saved = saved_layout(tab)
  expect marked_in(saved) == ["Phone", "Play"]
  add_screen(tab, contact(16, 16), saved)
  expect summary(tab) == true_mirror
}

test "but not one that was taken off" with test_tabs {
  tab = open_with(contact(16, 16), contact(144, 320, mark: "keep"))
  toggle_mark(tab, "Play")
  expect marked_in(saved_layout(tab)) == ["Phone"]
}

// The frame and the mark of each part that the Arabic edition has, by its label.
fn described(review: Review) -> Map<Text, (Frame, Bool)> {
  var parts = Map<Text, (Frame, Bool)>()
  for part, it in review.pair.tree.parts {
    if review.pair.arabic[part] is some(frame) { parts[it.label] = (frame, it.keeps_direction) }
  }

  parts
}

test "after any decisions, a saved layout needs no marks from its original" (seed: u32) {
  var rng = random.new(seed)
  for _ in 0..10 {
    var review = drawn_review(edit rng)
    if rng.below(2) == 0 { review.fix_all() }
    unmarked = source_layers(review.pair).map(it => Layer { ..it, keeps_direction: false })
    expect described(Review(pair_up(unmarked, fixed_layers(review)))) == described(review)
  }
}
