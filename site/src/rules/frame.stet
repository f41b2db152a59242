import json { Json }

// A box's place and size in whole pixels. Unless a name says otherwise, x and y are measured from
// the top left corner of the box's parent, so moving a container carries its contents with it.
pub data Frame { x: Int, y: Int, width: Int, height: Int }

pub Frame is Json

pub fn Frame.new(x: Int, y: Int, width: Int, height: Int) -> Frame { Frame { x, y, width, height } }

pub fn Frame.right(self) -> Int { @x + @width }

pub fn Frame.bottom(self) -> Int { @y + @height }

pub fn Frame.has_size_of(self, other: Frame) -> Bool {
  @width == other.width and @height == other.height
}

pub fn Frame.has_point(self, x: Int, y: Int) -> Bool { @x <= x < @right() and @y <= y < @bottom() }

// Whether two frames are in the same row, with neither over the other.
pub fn Frame.is_beside(self, other: Frame) -> Bool {
  @y < other.bottom() and other.y < @bottom() and (@right() <= other.x or other.right() <= @x)
}

pub fn Frame.moved(self, dx: Int, dy: Int) -> Frame { Frame { ..self, x: @x + dx, y: @y + dy } }

// Swaps the gaps on the left and the right. Nothing is halved, so nothing is ever rounded.
pub fn Frame.flipped_in(self, parent: Frame) -> Frame {
  Frame { ..self, x: parent.width - @right() }
}
