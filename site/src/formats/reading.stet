import ./json_layout
import ./layer { Layer, Unreadable }
import ./outline

// What has become of the text that someone gave for one edition.
pub type Reading = blank | readable(List<Layer>) | unreadable(Unreadable)

pub fn read_layout(text: Str) -> Reading {
  if text.is_blank() { return :blank }
  layers = parse(text) catch e { return :unreadable(e) }
  :readable(layers)
}

fn parse(text: Str) -> List<Layer> {
  if is_json(text.trim()) { json_layout.parse(text) } else { outline.parse(text) }
}

// A screen's name may begin with a brace too, but then its line reads as an outline.
fn is_json(text: Str) -> Bool {
  if not text.starts_with("\{") { return false }
  _ = outline.parse(text.cut('\n').0) catch _ { return true }
  false
}
