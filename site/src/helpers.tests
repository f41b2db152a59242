import test_tabs { BrowserTab, css }

// Reads back where something is drawn on a canvas, as "x,y widthxheight".
pub fn drawn_at(tab: BrowserTab, selector: Str, text: Str = "") -> Text {
  target = if text.is_empty() { css(selector) } else { css(selector, text: text) }
  style = tab.attribute(target, "style") else ""
  "{variable(style, "x")},{variable(style, "y")} {variable(style, "width")}x{variable(style, "height")}"
}

fn variable(style: Str, name: Str) -> Text {
  rest = style.cut_text("--{name}:").1 else return "?"
  rest.cut(';').0.trim()
}

pub fn summary(tab: BrowserTab) -> Text { tab.texts(css(".findings header :is(h2, p)")).join(": ") }

pub fn open_screen(tab: BrowserTab, name: Str) { tab.click(css(".screen-name", text: name)) }
