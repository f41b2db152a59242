import test_tabs { BrowserTab, css, open_tab }
import ../helpers/screens { outline }

with test_tabs

// Puts a line under a screen's in the editor, and then clicks outside that.
fn with_line(line: Str) -> BrowserTab {
  tab = open_tab("/")
  tab.click("Add a screen")
  tab.paste("Arabic layout", outline("S 360x200 / > {line}"))
  tab.click(css("dialog h2"))
  tab
}

// The runs of text that line 2 is drawn in, from the left. A run that's drawn around another is in
// two pieces, and that's never right.
fn from_left(tab: BrowserTab) -> List<Text> {
  target = css(".editor:last-child .code-line + .code-line > *")
  (texts, boxes) = (tab.texts(target), tab.bounding_boxes(target))
  order = List.filled_by(boxes.size, at => at).sorted_by(at => boxes[at].x.to_int_clamped(0, 9999))
  for at in 1..order.size {
    (before, after) = (boxes[order[at - 1]], boxes[order[at]])
    expect before.x + before.width <= after.x + 0.5
  }

  order.map(at => texts[at]).filter(text => text != "")
}

test "a line with an Arabic label shows the label, and then its position and size" {
  tab = with_line("الحساب 240,80 100x20")
  expect from_left(tab) == ["الحساب", "240,80 100x20"]
  expect tab.value("Arabic layout") == outline("S 360x200 / > الحساب 240,80 100x20")
}

test "so does any such line, whatever else it has" {
  set_time_limit(120s)
  (label, rest) = each(
    ("اتصل بنا", "240,80 100x20 keep \"اتصل بنا 24\""),
    ("الحساب 2", "-4.5,80 100×20 button"),
    ("Icon أيقونة 24x24", "0,0 24x24"),
    ("שלום", "240,80 100x20"),
    ("الحساب", "240,80 100x20 kep"),
    ("الحساب", "100x20"),
  )
  expect from_left(with_line("{label} {rest}")) == [label, rest]
}
