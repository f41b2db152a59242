// One edition as it's read from a file, before it's matched with the other.
import ../rules/frame { Frame }
import ../rules/pixels { Pixels }
import ../rules/tree { Direction, Kind }

// These are far past any real screen, and keep a wrong file from freezing the page.
pub const max_layers = 3000
pub const max_depth_of_layers = 100
const max_pixels = 1_000_000.0

// In a list of layers, the first is the screen, and each parent comes before its children.
pub data Layer {
  label: Text,
  parent: Size,
  frame: Frame,
  kind: Kind = :box,
  words: Text = "",
  keeps_direction: Bool = false,
  points: Direction? = none,
}

pub fn are_nested(layers: [Layer]) -> Bool {
  claim result
    == (layers.size > 0 and every index in 1..layers.size { layers[index].parent < index })

  for index in 1..layers.size {
    if layers[index].parent >= index { return false }
  }

  not layers.is_empty()
}

pub data Unreadable { reason: Text, line: Size? = none }

pub fn Unreadable.message(self) -> Text {
  if @line is some(line) { "Line {line}: {@reason}" } else { @reason }
}

pub fn to_pixels(number: F64) -> Pixels {
  if not number.abs() <= max_pixels {
    fail Unreadable { reason: "A number is over a million pixels." }
  }

  Pixels.from_float(number, :half_up) else panic("it's within the limit")
}

// Adds a layer that's `depth` levels inside the screen, and returns its index.
pub fn add_layer(edit layers: List<Layer>, take layer: Layer, depth: Int) -> Size {
  if objection(layer, layers.size, depth) is some(reason) { fail Unreadable { reason } }

  // Where the screen lay on its artboard doesn't matter.
  if depth == 0 { layer.frame = Frame { ..layer.frame, x: 0, y: 0 } }
  layers.push(layer)
  layers.size - 1
}

fn objection(layer: Layer, count: Size, depth: Int) -> Text? {
  shortest_side = min(layer.frame.width, layer.frame.height).to_int(:half_up)
  if count >= max_layers {
    return "A layout can have up to {max_layers.with_commas()} boxes."
  }

  if depth > max_depth_of_layers {
    return "Boxes can be nested up to {max_depth_of_layers} deep."
  }

  if depth == 0 and shortest_side < 1 { return "The screen needs a width and a height." }
  if shortest_side < 0 { return "“{layer.label}” has a negative size." }
  none
}
