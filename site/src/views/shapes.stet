// Works out what a canvas draws for a layout.
import ../rules/frame { Frame }
import ../rules/pair { Pair }
import ../rules/slot { Anchor }
import ../rules/tree { Edition, Kind, Tree, root }

// A letter's usual width, and a font's usual share of its line's height.
const letter_width = 0.5
const font_share = 0.72

// `frame` is measured from the corner of the screen.
pub data Shape {
  key part: Size,
  frame: Frame,
  kind: Kind,
  words: Text,
  anchor: Anchor,
  is_on_color: Bool,
  // An empty box has nothing else to show, so it's drawn as a wireframe.
  is_bare: Bool,
}

// `edition` says whose words to show, and `is_mirrored` which way the layout faces.
pub fn shapes_of(pair: Pair, layout: [Frame?], edition: Edition, is_mirrored: Bool) -> List<Shape> {
  original = Pair { ..pair, arabic: pair.source }
  parents = Set.of(pair.tree.parts.map(part => part.parent))
  is_wireframe = pair.tree.parts.all(part => part.kind is :box | :text)
  var shapes = List<Shape>()
  for part in 1..pair.tree.size() {
    frame = pair.tree.on_screen(layout, part) else continue
    details = pair.tree.parts[part]

    // A part that a fix has added has no Arabic words yet.
    shown = if details.words(edition).is_empty() {
      details.words(:source)
    } else {
      details.words(edition)
    }

    is_empty = details.kind == :box and not parents.has(part) and shown.is_empty()
    shapes.push(Shape {
      part,
      frame,
      kind: details.kind,
      words: if is_empty { details.label } else { shown },
      anchor: text_anchor(original, part, is_mirrored),
      is_on_color: is_on_color(pair.tree, part),
      is_bare: is_empty or (is_wireframe and details.kind == :box),
    })
  }

  shapes
}

fn text_anchor(pair: Pair, part: Size, is_mirrored: Bool) -> Anchor {
  slot = pair.slot(part) else return :center
  if not slot.is_text { return :center }
  if is_mirrored or slot.is_protected { slot.anchor() } else { opposite(slot.anchor()) }
}

table opposite(anchor: Anchor) -> Anchor {
  :left   => :right
  :center => :center
  :right  => :left
}

fn is_on_color(parts: Tree, part: Size) -> Bool {
  part != root and match parts.parts[part].kind {
    :banner | :button | :fill => true
    :card | :field => false
    else => is_on_color(parts, parts.parent(part))
  }
}

// Layouts don't give font sizes, so words take as many lines as lets them be largest.
pub fn Shape.line_count(self) -> Int {
  length = F64(@words.char_count()) * letter_width * font_share * F64(@frame.height)
  (length / F64(max(@frame.width, 1))).sqrt().floor().to_int_clamped(1, 100)
}

pub fn Shape.font_size(self) -> F64 {
  lines = F64(@line_count())
  letters = @words.char_count()
  by_height = F64(@frame.height) * font_share / lines
  by_width = F64(@frame.width) * lines / (F64(max(letters, 1)) * letter_width)
  fitting = min(by_height, by_width)
  match @kind {
    :text => fitting
    :icon => fitting * 0.72
    else => min(fitting, if @is_bare { 12.0 } else { 15.0 })
  }
}
