// Steps and questions for the tests that open the page.
import test_tabs { BrowserTab, css, open_tab }
import ./screens { outline }

pub const true_mirror = "A true mirror: Every part is where it should be."

// Reads back where something is drawn on a canvas, as "x,y widthxheight".
pub fn drawn_at(tab: BrowserTab, selector: Str, text: Str = "") -> Text {
  target = if text.is_empty() { css(selector) } else { css(selector, text: text) }
  style = tab.attribute(target, "style") else ""
  "{variable(style, "x")},{variable(style, "y")} {variable(style, "width")}x{variable(style, "height")}"
}

fn variable(style: Str, name: Str) -> Text {
  rest = style.cut_text("--{name}:").1 else return "?"
  rest.cut(';').0.trim()
}

pub fn summary(tab: BrowserTab) -> Text { tab.texts(css(".findings header :is(h2, p)")).join(": ") }

pub fn open_screen(tab: BrowserTab, name: Str) { tab.click(css(".screen-name", text: name)) }

// Puts the pointer on a pixel of a screen that's 360 wide.
pub fn point_at_pixel(tab: BrowserTab, canvas: Str, x: Int, y: Int) {
  scale = tab.bounding_box(css(canvas)).width / 360.0
  tab.point_at(css(canvas), (F64(x) + 0.5) * scale, (F64(y) + 0.5) * scale)
}

pub fn click_pixel(tab: BrowserTab, canvas: Str, x: Int, y: Int) {
  point_at_pixel(tab, canvas, x, y)
  tab.pointer_down()
  tab.pointer_up()
}

pub fn select_part(tab: BrowserTab, label: Str) { tab.click(css(".part-name", text: label)) }

// Both layouts may be short outlines.
pub fn add_screen(tab: BrowserTab, source: Str, arabic: Str) {
  tab.add_file("en.txt", "text/plain", outline(source).bytes)
  tab.add_file("ar.txt", "text/plain", outline(arabic).bytes)
  tab.click("Add a screen")
  tab.drop_files(css(".editor:first-child"), ["en.txt"])
  tab.drop_files(css(".editor:last-child"), ["ar.txt"])
  tab.click("Compare")
}

// Opens the page, and adds a screen.
pub fn open_with(source: Str, arabic: Str) -> BrowserTab {
  tab = open_tab("/")
  add_screen(tab, source, arabic)
  tab
}

pub fn problems(tab: BrowserTab) -> List<Text> { tab.texts(css(".finding strong")) }

pub fn saved_layout(tab: BrowserTab) -> Text {
  tab.click("Export corrections")
  tab.click("Save this screen's fixed layout")
  tab.press("escape")
  tab.downloads().last()?.text() else panic("it was just saved")
}
