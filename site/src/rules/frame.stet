import json { Json }
import ./fit { Axis }
import ./pixels { Pixels, is_near, is_past }

// A box's place and size. Unless a name says otherwise, x and y are measured from
// the top left corner of the box's parent, so moving a container carries its contents with it.
pub data Frame { x: Pixels, y: Pixels, width: Pixels, height: Pixels }

pub Frame is Json {
  version = 2
  fn upgrade(take old: FrameV1) -> Frame {
    Frame(Pixels(old.x), Pixels(old.y), Pixels(old.width), Pixels(old.height))
  }
}

// Nothing that's saved comes near this, since no number in a layout is over a million.
const far = 1_000_000_000_000

// A frame that was saved in whole pixels. review/saves.stet lists the other older saves.
data FrameV1 { x: Int, y: Int, width: Int, height: Int }
  where -far < x < far and -far < y < far and -far < width < far and -far < height < far

pub FrameV1 is Json

pub fn Frame.new(x: Pixels, y: Pixels, width: Pixels, height: Pixels) -> Frame {
  Frame { x, y, width, height }
}

pub fn Frame.right(self) -> Pixels { @x + @width }

pub fn Frame.bottom(self) -> Pixels { @y + @height }

pub fn Frame.length(self, axis: Axis) -> Pixels {
  if axis == :across { @width } else { @height }
}

pub fn Frame.with_length(self, axis: Axis, length: Pixels) -> Frame {
  if axis == :across { Frame { ..self, width: length } } else { Frame { ..self, height: length } }
}

pub fn Frame.has_size_of(self, other: Frame) -> Bool {
  @width == other.width and @height == other.height
}

// Whether two frames are all but equal, or both absent.
pub fn are_alike(first: Frame?, second: Frame?) -> Bool {
  claim if result and first is some(a) {
    second is some(b)
      and [a.x - b.x, a.y - b.y, a.width - b.width, a.height - b.height].all(
        it => -0.505 < it < 0.505
      )
  }

  claim if result { (first is none) == (second is none) }

  (some(a), some(b)) = (first, second) else return first == second
  is_near(a.x, b.x)
    and is_near(a.y, b.y)
    and is_near(a.width, b.width)
    and is_near(a.height, b.height)
}

pub fn Frame.has_fractions(self) -> Bool { [@x, @y, @width, @height].any(it => it % 1 != 0) }

pub fn Frame.has_point(self, x: Pixels, y: Pixels) -> Bool {
  @x <= x < @right() and @y <= y < @bottom()
}

// Whether two frames are in the same row, with neither over the other.
pub fn Frame.is_beside(self, other: Frame) -> Bool {
  is_past(other.bottom(), @y)
    and is_past(@bottom(), other.y)
    and not (is_past(@right(), other.x) and is_past(other.right(), @x))
}

// Whether two frames overlap by over a pixel, both ways.
pub fn Frame.covers(self, other: Frame) -> Bool {
  min(@right(), other.right()) - max(@x, other.x) > 1
    and min(@bottom(), other.bottom()) - max(@y, other.y) > 1
}

// The smallest frame that holds both.
pub fn Frame.joined(self, other: Frame) -> Frame {
  (x, y) = (min(@x, other.x), min(@y, other.y))
  Frame(x, y, max(@right(), other.right()) - x, max(@bottom(), other.bottom()) - y)
}

pub fn Frame.moved(self, dx: Pixels, dy: Pixels) -> Frame {
  Frame { ..self, x: @x + dx, y: @y + dy }
}

// How far each of a frame's numbers is from another's.
pub fn Frame.minus(self, other: Frame) -> Frame {
  Frame(@x - other.x, @y - other.y, @width - other.width, @height - other.height)
}

pub fn Frame.plus(self, slip: Frame) -> Frame {
  Frame(@x + slip.x, @y + slip.y, @width + slip.width, @height + slip.height)
}

// Swaps the gaps on the left and the right. Nothing is halved, so nothing is ever rounded.
pub fn Frame.flipped_in(self, parent: Frame) -> Frame {
  Frame { ..self, x: parent.width - @right() }
}
