import ./json_layout
import ./layer { Layer, Unreadable }
import ./outline

// What has become of the text that someone gave for one edition.
pub type Reading = blank | readable(List<Layer>) | unreadable(Unreadable)

pub fn read_layout(text: Str) -> Reading {
  if text.is_blank() { return :blank }
  layers = parse(text) catch e { return :unreadable(e) }
  :readable(layers)
}

fn parse(text: Str) -> List<Layer> {
  if text.trim().starts_with("\{") { json_layout.parse(text) } else { outline.parse(text) }
}
