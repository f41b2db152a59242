import ./tree { Part }

// A screen with a card, which has an icon.
fn with_arabic(card: Frame?, icon: Frame?, tolerance: Size = 0) -> Pair {
  var parts = Tree(Part { label: "Screen" })
  parts.add(Part { label: "Card" })
  parts.add(Part { label: "Icon", parent: 1 })
  screen = Frame(0, 0, 300, 200)
  Pair {
    tree: parts,
    source: [screen, Frame(10, 10, 200, 50), Frame(8, 5, 20, 20)],
    arabic: [screen, card, icon],
    tolerance,
  }
}

fn differing(pair: Pair) -> List<Bool> { [pair.differs(0), pair.differs(1), pair.differs(2)] }

test "an exact mirror has no differences" {
  expect differing(with_arabic(Frame(90, 10, 200, 50), Frame(172, 5, 20, 20)))
    == [false, false, false]
}

test "a misplaced or resized container doesn't put its child in the wrong" {
  expect differing(with_arabic(Frame(10, 40, 200, 50), Frame(172, 5, 20, 20)))
    == [false, true, false]
  expect differing(with_arabic(Frame(10, 10, 240, 50), Frame(212, 5, 20, 20)))
    == [false, true, false]
}

test "a child whose own mistake cancels its container's still differs" {
  expect differing(with_arabic(Frame(100, 10, 200, 50), Frame(162, 5, 20, 20)))
    == [false, true, true]
}

test "a missing container is one difference" {
  expect differing(with_arabic(none, none)) == [false, true, false]
}

test "a slip of exactly the tolerance is ignored" {
  pair = with_arabic(Frame(92, 8, 200, 50), Frame(169, 5, 20, 20), tolerance: 2)
  expect differing(pair) == [false, false, true]
}

test "half a pixel is always ignored, but isn't added to the tolerance" {
  expect differing(with_arabic(Frame(90.5, 9.5, 200, 50), Frame(172.51, 5, 20, 20)))
    == [false, false, true]
  pair = with_arabic(Frame(92.0001, 10, 200, 50), Frame(174.01, 5, 20, 20), tolerance: 2)
  expect differing(pair) == [false, false, true]
}
