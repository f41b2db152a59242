const row = Frame(0, 0, 300, 60)

fn text_at(source: Frame) -> Slot {
  Slot { mirrored: source.flipped_in(row), source_parent: row, arabic_parent: row, is_text: true }
}

test "translated text keeps the edge or the middle that it was held to" {
  shorter = Frame(0, 5, 40, 20)
  expect text_at(Frame(16, 5, 100, 20)).expected(shorter).right() == 284
  expect text_at(Frame(184, 5, 100, 20)).expected(shorter).x == 16
  expect text_at(Frame(100, 5, 100, 20)).expected(shorter).x == 130
}

test "a long title is held to where reading starts, though it ends nearer the other edge" {
  expect text_at(Frame(60, 5, 230, 20)).expected(Frame(0, 5, 40, 20)).right() == 240
}

test "in a protected group, reading starts on the left" {
  slot = Slot { ..text_at(row), mirrored: Frame(60, 5, 230, 20), is_protected: true }
  expect slot.expected(Frame(0, 5, 40, 20)).x == 60
}

test "text may not stick out of its parent, and other parts keep their size" {
  slot = text_at(Frame(16, 5, 100, 20))
  expect slot.expected(Frame(0, 5, 284, 20)).width == 284
  expect slot.expected(Frame(0, 5, 285, 20)) == Frame(184, 5, 100, 20)
  expect Slot { ..slot, is_text: false }.expected(Frame(0, 5, 90, 25)) == Frame(184, 5, 100, 20)
}

test "a part may stretch with its parent, or follow its edge" {
  slot = Slot {
    ..text_at(Frame(16, 20, 100, 20)),
    arabic_parent: Frame(0, 0, 330, 80),
    is_text: false,
  }

  for frame in [Frame(184, 20, 130, 40), Frame(214, 20, 100, 20), Frame(214, 30, 100, 20)] {
    expect slot.expected(frame) == frame
  }

  expect slot.expected(Frame(184, 40, 100, 20)) == Frame(214, 30, 100, 20)
}

test "an odd pixel is only split on a screen that has fractions" {
  whole = text_at(Frame(100, 5, 100, 20))
  xs: List<Pixels> = [128.5, 129, 129.9, 130, 130.5]
  whole_xs: List<Pixels> = [128, 129, 130, 131]
  expect whole_xs.map(x => whole.place(Frame(x, 5, 41, 20)).x) == [129, 129, 130, 130]
  expect xs.map(x => Slot { ..whole, has_fractions: true }.place(Frame(x, 5, 41, 20)).x)
    == [129.5, 129.5, 129.9, 129.5, 129.5]
}

test "a fraction doesn't stop a part from stretching, or text from fitting" {
  slot = Slot { ..text_at(Frame(16, 20, 100, 20)), arabic_parent: Frame(0, 0, 330, 60) }
  (stretched, full) = (Frame(184.4, 20, 130.4, 20), Frame(-0.4, 20, 314.4, 20))
  expect Slot { ..slot, is_text: false }.expected(stretched) == stretched
  expect slot.expected(full) == full
}

test "a size that's a fraction out excuses no slip" {
  slot = text_at(Frame(16, 5, 100, 20))
  expect Slot { ..slot, is_text: false }.expected(Frame(185, 5, 99.5, 20)).x == 184
  expect slot.expected(Frame(184.5, 5, 100.5, 20)).x == 183.5
}

test "an odd pixel doesn't change what a part in a resized parent is held to" {
  slot = Slot { ..text_at(Frame(100, 5, 100, 20)), arabic_parent: Frame(0, 0, 305, 60) }
  xs: List<Pixels> = [100, 101, 102, 103, 104, 105]
  expect xs.map(x => slot.place(Frame(x, 5, 100, 20)).x) == [102, 102, 102, 103, 105, 105]
  expect xs.map(x => Slot { ..slot, is_protected: true }.place(Frame(x, 5, 100, 20)).x)
    == [100, 102, 102, 103, 103, 103]
}

test "a parent that's a fraction wider doesn't free centered text from its middle" {
  parent = Frame(0, 0, each(300.01, 300.5, 299.5), 60)
  slot = Slot { ..text_at(Frame(100, 5, 100, 20)), arabic_parent: parent, has_fractions: true }
  expect is_near(slot.expected(Frame(160, 5, 40, 20)).x, 130)
}
