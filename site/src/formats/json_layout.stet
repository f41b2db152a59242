// Reads nested boxes from JSON. A box has either an x and a y inside its parent, or an
// `absoluteBoundingBox`, as the nodes of Figma's REST API do.
import json
import ../rules/frame { Frame }
import ../rules/tree { Direction, Kind }
import ../rules/words { plain_words }
import ./layer { Layer, Unreadable, add_layer, max_depth_of_layers, to_pixels }

// Each box is an object in an array. The rest is room for Figma's wrapping, and for reading a box
// that's too deep, so as to refuse it in the same words as in an outline.
const options = json.Options { max_depth: max_depth_of_layers * 2 + 10, keep_deeper_raw: true }

// `x` and `y` are the parent's place on the artboard.
data Parent { index: Size = 0, x: F64 = 0.0, y: F64 = 0.0, depth: Int = -1 }

pub fn parse(text: Str) -> List<Layer> fails Unreadable {
  read_layers(text) catch json.Error(e) { fail Unreadable { reason: "{e}" } }
}

fn read_layers(text: Str) -> List<Layer> {
  document = json.parse_with(text, options)
  var layers = List<Layer>()
  if not document.at("nodes").has_value() {
    add_box(edit layers, document.root(), Parent {})
    return layers
  }

  for node in document.at("nodes").entries() {
    if not layers.is_empty() { fail Unreadable { reason: "Export one screen at a time." } }
    add_box(edit layers, node.value.at("document"), Parent {})
  }

  if layers.is_empty() { fail Unreadable { reason: "There are no boxes here." } }
  layers
}

fn add_box(edit layers: List<Layer>, box: json.Node, parent: Parent) fails Unreadable | json.Error {
  is_absolute = box.at("absoluteBoundingBox").has_value()
  bounds = if is_absolute { box.at("absoluteBoundingBox") } else { box }
  x = position(bounds.at("x"), layers.is_empty()) - (if is_absolute { parent.x } else { 0.0 })
  y = position(bounds.at("y"), layers.is_empty()) - (if is_absolute { parent.y } else { 0.0 })
  (width, height) = (bounds.at("width").float(), bounds.at("height").float())
  frame = Frame(to_pixels(x), to_pixels(y), to_pixels(width), to_pixels(height))

  depth = parent.depth + 1
  index = add_layer(edit layers, layer_for(box, frame, parent.index), depth)
  if not box.at("children").has_value() { return }
  for child in box.at("children").items() {
    if is_drawn(child) {
      add_box(edit layers, child, Parent { index, x: parent.x + x, y: parent.y + y, depth })
    }
  }
}

fn position(number: json.Node, is_screen: Bool) -> F64 {
  if is_screen { number.opt_float() else 0.0 } else { number.float() }
}

// Figma gives null bounds to a node that has nothing to show.
fn is_drawn(box: json.Node) -> Bool {
  box.at("visible").as_bool() != false and box.get("absoluteBoundingBox")?.has_value() != false
}

fn layer_for(box: json.Node, frame: Frame, parent: Size) -> Layer {
  label = plain_words(one_line(box.at("label").opt_text() else box.at("name").text()))
  words = one_line(box.at("text").opt_text() else (box.at("characters").opt_text() else ""))
  kind = box.at("kind").opt_text() else (if words.is_empty() { "box" } else { "text" })
  name = if label.is_empty() { "Box" } else { label }
  Layer {
    label: name,
    parent,
    frame,
    kind: Kind.from_name(kind) else fail Unreadable { reason: "“{kind}” isn't a kind of box." },
    words,
    keeps_direction: box.at("keep").opt_bool() else false,
    points: direction_of(box, name),
  }
}

// The error has the box's path as well as its label, since many boxes may share that.
fn direction_of(box: json.Node, label: Str) -> Direction? {
  points = try box.get("points")
  if points.as_text() is some(word) and Direction.from_name(word) is some(way) { return way }
  fail Unreadable {
    reason: "“{label}” can't point that way. {points.error("must be left or right")}",
  }
}

// A layout is later edited as an outline, where line breaks, double quotes and byte order marks
// have a meaning.
fn one_line(text: Str) -> Text {
  text.replace("\u{feff}", "").words().list().join(" ").replace("\"", "”")
}
