// What a screen is made of. Both editions share one tree, and a part is known by its index in it.
import json { Json }
import ./frame { Frame }

part proofs/tree

// The index of the screen itself, which holds every other part.
pub const root = 0

// A part's kind sets how it's drawn. Only text is checked differently, since it may change size.
pub type Kind = box | text | icon | card | banner | button | field | fill

pub type Edition = source | arabic

// Which way an arrow points.
pub type Direction = left | right

pub fn Direction.opposite(self) -> Direction {
  if self == :left { :right } else { :left }
}

pub data Part {
  label: Text,
  parent: Size = root,
  kind: Kind = :box,
  keeps_direction: Bool = false,
  source_words: Text = "",
  arabic_words: Text = "",
  // This is none unless the Arabic edition has another label for the part.
  arabic_label: Text? = none,
  // Where the Arabic edition lists the part, counting from its screen.
  arabic_index: Size = 0,
  // Each is none unless that edition said which way the part points, as it was loaded.
  source_points: Direction? = none,
  arabic_points: Direction? = none,
}

pub fn Part.words(self, edition: Edition) -> Str {
  if edition == :source { @source_words } else { @arabic_words }
}

pub fn Part.points(self, edition: Edition) -> Direction? {
  if edition == :source { @source_points } else { @arabic_points }
}

// Where one edition puts each part of a tree, or none for a part that it doesn't have.
pub type Layout = List<Frame?>

// `rank` is how many earlier siblings have the same label.
pub data Turn { label: Text, rank: Size }
pub type Route = List<Turn>

// A parent always comes before its children, so no part is inside itself.
pub type Tree { pub readonly parts: List<Part> }
  claim @parts.size > 0
  claim every part in 1..@parts.size { @parts[part].parent < part }

pub Tree is Json

pub fn Tree.new(take screen: Part) -> Tree { Tree { parts: [screen] } }

pub fn Tree.size(self) -> Size { @parts.size }

pub fn Tree.label(self, part: Size) -> Str { @parts[part].label }

// Which way each part points in one edition, as it was loaded.
pub fn Tree.directions(self, edition: Edition) -> List<Direction?> {
  @parts.map(part => part.points(edition))
}

pub fn Tree.parent(self, part: Size) -> Size {
  require part < @parts.size
  claim part == root or result < part

  @parts[part].parent
}

// The way down from the screen to each part. Unlike an index, it outlasts a change to other parts.
pub fn Tree.routes(self) -> List<Route> {
  claim result.size == @parts.size and @has_routes(result)

  var routes: List<Route> = [[]], seen = Map<(Size, Text), Size>()
  for index in 1..@parts.size {
    invariant routes.size == index and @has_routes(routes)
    invariant every key: (Size, Text) {
      (seen.get(key) else 0) == @count_named(key.0, key.1, index)
    }

    part = @parts[index]
    rank = seen.get((part.parent, part.label)) else 0
    seen[(part.parent, part.label)] = rank + 1
    routes.push(routes[part.parent] + [Turn { label: part.label, rank }])
  }

  routes
}

// Whether a part of this tree stands for one of another. They have the same label, as many earlier
// siblings with that label, and parents that stand for each other. A screen's name has no say.
pub spec fn Tree.is_same_part(self, part: Size, other: Tree, twin: Size) -> Bool {
  require part < @parts.size and twin < other.parts.size
  decreases part

  if part == root or twin == root { return part == twin }
  (own, theirs) = (@parts[part], other.parts[twin])
  own.label == theirs.label
    and @count_named(own.parent, own.label, part)
      == other.count_named(theirs.parent, theirs.label, twin)
    and @is_same_part(own.parent, other, theirs.parent)
}

// How many of the parts before `end` have that parent and label.
spec fn Tree.count_named(self, parent: Size, label: Str, end: Size) -> Int {
  require root < end <= @parts.size

  @parts[1..end].count(it => it.parent == parent and it.label == label)
}

// Names each part by its route, as in "List › Row (2) › Icon". Siblings that share a label are
// numbered from the second on. These are for reading, since a label can look like one.
pub fn Tree.paths(self) -> List<Text> {
  @routes().map(route => if route.is_empty() {
    "{@label(root)}"
  } else {
    route.map(turn => turn.name()).join(" › ")
  })
}

pub fn Turn.name(self) -> Text {
  if @rank == 0 { @label } else { "{@label} ({@rank + 1})" }
}

// Returns the new part's index.
pub fn Tree.add(edit self, take part: Part) -> ignorable Size {
  require part.parent < @parts.size

  @parts.push(part)
  @parts.size - 1
}

pub fn Tree.translate(edit self, part: Size, index: Size, label: Str, words: Str) {
  @parts[part].arabic_index = index
  @parts[part].arabic_words = words
  if label != @label(part) { @parts[part].arabic_label = label }
}

pub fn Tree.set_arabic_points(edit self, part: Size, points: Direction?) {
  @parts[part].arabic_points = points
}

pub fn Tree.set_label(edit self, part: Size, label: Str) { @parts[part].label = label }

pub fn Tree.set_keeps_direction(edit self, part: Size, keeps_direction: Bool) {
  @parts[part].keeps_direction = keeps_direction
}

// Whether a part is in a group, at any depth.
pub fn Tree.is_inside(self, part: Size, group: Size) -> Bool {
  require part < @parts.size
  claim if result { group < part }
  claim terminates
  decreases part

  part != root and (@parent(part) == group or @is_inside(@parent(part), group))
}

// Whether a part is inside a group that keeps its direction. The group itself still changes sides.
pub fn Tree.is_protected(self, part: Size) -> Bool {
  require part < @parts.size
  claim terminates
  decreases part

  part != root and (@parts[@parent(part)].keeps_direction or @is_protected(@parent(part)))
}

// The two have the same parts in the same nesting, with the same kinds and marks.
pub spec fn Tree.has_shape_of(self, other: Tree) -> Bool {
  @parts.size == other.parts.size and every part, it in @parts {
    it.parent == other.parts[part].parent
      and it.kind == other.parts[part].kind
      and it.keeps_direction == other.parts[part].keeps_direction
  }
}

// A part's frame, measured from the corner of the screen.
pub fn Tree.on_screen(self, layout: [Frame?], part: Size) -> Frame? {
  require part < @parts.size and layout.size == @parts.size
  claim if result is some(frame) { frame.x.units == @left_edge(layout, part) }
  claim terminates
  decreases part

  frame = try layout[part]
  if part == root { return Frame { ..frame, x: 0, y: 0 } }
  parent = try @on_screen(layout, @parent(part))
  frame.moved(parent.x, parent.y)
}

// How far a part is from the left of the screen, in the units that Pixels are counted in.
pub spec fn Tree.left_edge(self, layout: [Frame?], part: Size) -> Int {
  require part < @parts.size and layout.size == @parts.size
  decreases part

  if part == root {
    0
  } else {
    (layout[part]?.x.units else 0) + @left_edge(layout, @parts[part].parent)
  }
}

// Whether a layout is one of this tree's, in which every part has its parent too.
pub spec fn Tree.has_layout(self, layout: [Frame?]) -> Bool {
  layout.size == @parts.size and every part in 1..layout.size {
    layout[part] is none or layout[@parts[part].parent] is not none
  }
}
