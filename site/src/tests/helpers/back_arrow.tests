// A screen with one arrow, which the tests of direction share.
import test_tabs { BrowserTab, css }
import ./page { drawn_at, open_with }

pub const offers = `S 360x100 / > Back 16,8 24x24 icon left / > Title 48,8 80x24 "Offers"`

// `back` is what follows the label on Back's line.
pub fn arabic_offers(back: Str) -> Text {
  "S 360x100 / > Back {back} / > Title 232,8 80x24 \"العروض\""
}

pub fn open_unturned() -> BrowserTab { open_with(offers, arabic_offers("320,8 24x24 icon left")) }

// Back is on the wrong side, and points the wrong way.
pub fn open_unflipped() -> BrowserTab { open_with(offers, arabic_offers("16,8 24x24 icon left")) }

// What a canvas shows of its only arrow, as "16,8 24x24: Back points left".
pub fn arrow_on(tab: BrowserTab, canvas: Str) -> Text {
  if tab.count(css("{canvas} .pointer")) == 0 { return "none" }
  way = if tab.count(css("{canvas} .points-left")) == 1 { "left" } else { "right" }
  label = tab.attribute(css("{canvas} .points-{way}"), "aria-label") else ""
  expect label.ends_with(way)
  "{drawn_at(tab, "{canvas} .pointer")}: {label}"
}
