import test_tabs { BrowserTab, css }
import ../helpers/back_arrow { arabic_offers, arrow_on, offers, open_unflipped, open_unturned }
import ../helpers/page { drawn_at, open_with, problems, select_part, summary, true_mirror }

with test_tabs

test "both canvases and Mirror show which way a part points" {
  set_time_limit(120s)
  tab = open_with(offers, arabic_offers("320,8 24x24 icon right"))
  expect summary(tab) == true_mirror
  expect arrow_on(tab, "#original") == "16,8 24x24: Back points left"
  expect arrow_on(tab, "#arabic") == "320,8 24x24: Back points right"
  tab.click("Mirror")
  expect arrow_on(tab, "#original") == "320,8 24x24: Back points right"
  select_part(tab, "Back")
  tab.click("Keeps its direction")
  expect arrow_on(tab, "#original") == "320,8 24x24: Back points left"
}

test "a canvas has no arrow that only the other edition gives" {
  set_time_limit(120s)
  tab = open_with(offers, arabic_offers("320,8 24x24 icon"))
  expect summary(tab) == true_mirror and arrow_on(tab, "#arabic") == "none"
}

test "an icon that points shows its arrow in place of its sign" {
  set_time_limit(120s)
  tab = open_with(
    `S 360x100 / > Back 16,8 24x24 icon left "←"`,
    `S 360x100 / > Back 320,8 24x24 "→"`,
  )
  expect tab.count(css("#original bdi")) == 0 and tab.texts(css("#arabic bdi")) == ["→"]
}

test "an arrow that hasn't been turned is a difference, whatever slips are ignored" {
  set_time_limit(120s)
  tab = open_unturned()
  tab.click("Ignore 8 px")
  expect tab.texts(css(".finding :is(.cause, strong, .remedy)"))
    == ["Direction", "Back points the wrong way", "Turn Back to point right."]
  tab.click("Show difference 1")
  expect tab.texts(css(".finding dl > *")) == ["Back", "Turn to point right"]
}

test "Fix turns it, and Before, Reopen and Undo show it as it was" {
  set_time_limit(120s)
  tab = open_unturned()
  (left, right) = ("320,8 24x24: Back points left", "320,8 24x24: Back points right")
  tab.click("Fix 1")
  expect arrow_on(tab, "#arabic") == right
  tab.click("Undo")
  expect arrow_on(tab, "#arabic") == left and tab.is_disabled("Before")
  tab.click("Redo")
  tab.reload()
  expect arrow_on(tab, "#arabic") == right and summary(tab) == "All settled: 1 fixed, 0 accepted"
  tab.click("Before")
  expect arrow_on(tab, "#arabic") == left
  tab.click("Reopen 1")
  expect arrow_on(tab, "#arabic") == left
  expect summary(tab) == "1 difference to settle: 0 fixed, 0 accepted"
}

test "JSON says which way a box points too" {
  set_time_limit(120s)
  source = `{"name":"S","width":360,"height":100,"children":[{"name":"Back","x":16,"y":8,"width":24,"height":24,"points":"left"}]}`
  expect problems(open_with(source, source.replace("16", "320"))) == ["Back points the wrong way"]
}

fn selected_causes(tab: BrowserTab) -> List<Text> { tab.texts(css(".finding.selected .cause")) }

test "each of a part's two differences is selected by its card, its pin and the keys" {
  set_time_limit(120s)
  tab = open_unflipped()
  tab.click(css("#finding-2 strong"))
  expect selected_causes(tab) == ["Direction"] and tab.count(css(".target")) == 0
  tab.click("Show difference 1")
  expect selected_causes(tab) == ["Order"] and drawn_at(tab, ".target") == "320,8 24x24"
  tab.press("n")
  expect selected_causes(tab) == ["Direction"]
  tab.press("p")
  expect selected_causes(tab) == ["Order"]
  tab.click("Show difference 2")
  tab.press("f")
  expect arrow_on(tab, "#arabic") == "16,8 24x24: Back points right"
  expect summary(tab) == "1 difference to settle: 1 fixed, 0 accepted"
  expect tab.count(css(".dot.is-open")) == 1
}

test "selecting the part selects the one that's open, and each has its own note" {
  set_time_limit(120s)
  tab = open_unflipped()
  tab.click("Accept 1")
  tab.type("Note on 1", "Near the thumb")
  select_part(tab, "Back")
  expect selected_causes(tab) == ["Direction"]
  expect tab.texts(css(".inspector dd")) == [
    "x 16, y 8, 24 × 24, pointing left",
    "x 320, y 8, 24 × 24, pointing right",
    "x 16, y 8, 24 × 24, pointing left",
  ]
  tab.click("Accept 2")
  tab.type("Note on 2", "As on Android")
  tab.reload()
  expect [tab.value("Note on 1"), tab.value("Note on 2")] == ["Near the thumb", "As on Android"]
  expect tab.count(css(".dot.is-accepted")) == 1
}
