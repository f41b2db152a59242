// The outline format has a line for each box, indented under its parent:
//
//     Wallet 360x720
//       Logo 16,12 96x32 keep
//         Name 40,4 56x24 "Dinar"
import ../rules/frame { Frame }
import ../rules/tree { Direction, Kind }
import ../rules/words { is_direction_mark, plain_words }
import ./layer { Layer, Unreadable, add_layer, to_pixels }

// A box that later lines may still be inside.
data OpenBox { indent: Int, index: Size }

pub fn parse(text: Str) -> List<Layer> {
  var layers = List<Layer>(), open = List<OpenBox>()

  // A byte order mark in a label would be lost if that came to begin a file.
  for index, line in text.replace("\u{feff}", "").lines() {
    if line.is_blank() { continue }
    add_line(edit layers, edit open, line) catch e { fail Unreadable { ..e, line: index + 1 } }
  }

  if layers.is_empty() { fail Unreadable { reason: "There are no boxes here." } }
  layers
}

fn add_line(edit layers: List<Layer>, edit open: List<OpenBox>, line: Str) {
  indent = indent_of(line)
  closed = open.filter(box => box.indent >= indent)
  open.truncate(open.size - closed.size)
  is_screen = layers.is_empty()
  if open.is_empty() and not is_screen {
    fail Unreadable { reason: "Indent this box, since everything goes inside the screen." }
  }

  if closed.first() is some(sibling) and sibling.indent != indent {
    fail Unreadable { reason: "This indent doesn't line up with any box above it." }
  }

  layer = parse_line(line, open.last()?.index else 0, is_screen)
  open.push(OpenBox { indent, index: add_layer(edit layers, layer, open.size) })
}

fn indent_of(line: Str) -> Int {
  var indent = 0
  for letter in line.chars {
    match letter {
      ' ' => indent += 1
      '\t' => indent += 2
      else => if not is_direction_mark(letter) { break }
    }
  }

  indent
}

fn parse_line(line: Str, parent: Size, is_screen: Bool) -> Layer {
  (head, quoted) = line.cut('"')
  tokens = head.words().list()
  (size_at, position) = find_numbers(tokens)
    else fail Unreadable { reason: "Give this box a size, such as 120x40." }
  (width, height) = parse_size(tokens[size_at]) else panic("it was just read")
  if position is none and not is_screen {
    fail Unreadable { reason: "Put a position before the size, such as 16,24." }
  }

  label = plain_words(tokens[..if position is none { size_at } else { size_at - 1 }].join(" "))
  if label.is_empty() { fail Unreadable { reason: "Begin the line with a label." } }

  (x, y) = position else (0.0, 0.0)
  frame = Frame(to_pixels(x), to_pixels(y), to_pixels(width), to_pixels(height))
  var layer = Layer { label, parent, frame }
  if quoted is some(rest) {
    layer.words = rest.trim_end().strip_suffix("\"")
      else fail Unreadable { reason: "End the line with the closing quote." }
    layer.kind = :text
  }

  for flag in tokens[size_at + 1..] { apply_flag(edit layer, flag) }
  layer
}

// Which of a line's tokens is its size, and the position before that.
fn find_numbers(tokens: [Str]) -> (Size, (F64, F64)?)? {
  // A label may look like a size, as "Icon 24x24" does, so it's the last one that counts.
  size_at = try tokens.find_last_where(token => parse_size(token) is not none)
  (size_at, if size_at > 0 { parse_numbers(tokens[size_at - 1], ",") } else { none })
}

// The offset in a line of the numbers that follow its label.
pub fn start_of_numbers(line: Str) -> Size? {
  tokens = line.cut('"').0.words().list()
  (size_at, position) = try find_numbers(tokens)
  var rest = line.trim_start()
  for token in tokens[..if position is none { size_at } else { size_at - 1 }] {
    rest = rest.trim_prefix(token).trim_start()
  }

  line.size - rest.size
}

fn apply_flag(edit layer: Layer, flag: Str) {
  if flag == "keep" {
    layer.keeps_direction = true
  } else if Direction.from_name(flag) is some(way) {
    if layer.points is some(earlier) and earlier != way {
      fail Unreadable { reason: "A box can't point both left and right." }
    }

    layer.points = way
  } else {
    layer.kind = Kind.from_name(flag) else fail Unreadable {
      reason: "“{flag}” isn't keep, left, right or a kind of box. Text goes in quotes.",
    }
  }
}

fn parse_size(token: Str) -> (F64, F64)? { parse_numbers(token.replace("×", "x"), "x") }

fn parse_numbers(token: Str, separator: Str) -> (F64, F64)? {
  numbers = plain_words(token)
  (first, some(second)) = numbers.cut_text(separator) else return none
  (try first.to_float(), try second.to_float())
}

pub fn write(layers: [Layer]) -> Text {
  var children = List.filled(layers.size, List<Size>()), text = ""
  for index in 1..layers.size { children[layers[index].parent].push(index) }
  write_branch(edit text, layers, children, 0, 0)
  text
}

fn write_branch(
  edit text: Text,
  layers: [Layer],
  children: [List<Size>],
  index: Size,
  depth: Size,
) {
  text.add("{"  ".repeat(depth)}{line_for(layers[index], depth == 0)}\n")
  for child in children[index] { write_branch(edit text, layers, children, child, depth + 1) }
}

fn line_for(layer: Layer, is_screen: Bool) -> Text {
  frame = layer.frame
  usual_kind = if layer.words.is_empty() { Kind.box } else { Kind.text }
  var line = layer.label

  // A screen needs no position, unless its label could be taken for one.
  if not is_screen or line.has(',') { line.add(" {frame.x.in_full()},{frame.y.in_full()}") }
  line.add(" {frame.width.in_full()}x{frame.height.in_full()}")
  if layer.kind != usual_kind { line.add(" {layer.kind.name}") }
  if layer.points is some(way) { line.add(" {way.name}") }
  if layer.keeps_direction { line.add(" keep") }
  if not layer.words.is_empty() { line.add(" \"{layer.words}\"") }
  line
}
