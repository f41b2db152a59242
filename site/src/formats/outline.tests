const wallet = """
  My wallet 360x720
    Logo 16,12 96x32 keep
      Name 40,-4 56x24 "Say "hi""
    Icon 24x24 300,12 24x24 icon "🔔"

  """

fn problem(text: Str) -> Text {
  _ = parse(text) catch e { return e.message() }
  "none"
}

test "an outline is read, and written back the same" {
  expect parse(wallet) == [
    Layer { label: "My wallet", parent: 0, frame: Frame(0, 0, 360, 720) },
    Layer { label: "Logo", parent: 0, frame: Frame(16, 12, 96, 32), keeps_direction: true },
    Layer {
      label: "Name",
      parent: 1,
      frame: Frame(40, -4, 56, 24),
      kind: :text,
      words: `Say "hi"`,
    },
    Layer {
      label: "Icon 24x24",
      parent: 0,
      frame: Frame(300, 12, 24, 24),
      kind: :icon,
      words: "🔔",
    },
  ]
  expect write(parse(wallet)) == wallet
}

test "tabs, Windows line ends and fractions are taken" {
  expect write(parse("S 70,70 100×50\r\n\r\n\tA 1.4,2.6 9.5x3\r\n"))
    == "S 100x50\n  A 1.4,2.6 9.5x3\n"
}

test "a mistake is explained, with its line" {
  expect problem(" \n") == "There are no boxes here."
  expect problem("S") == "Line 1: Give this box a size, such as 120x40."
  expect problem("S 0x9") == "Line 1: The screen needs a width and a height."
  expect problem("S 9x9\n\n A 4x4") == "Line 3: Put a position before the size, such as 16,24."
  expect problem("S 9x9\n 1,1 4x4") == "Line 2: Begin the line with a label."
  expect problem("S 9x9\n A 1,1 -4x4") == "Line 2: “A” has a negative size."
  expect problem("S 9x9\n A 1e30,1 4x4") == "Line 2: A number is over a million pixels."
  expect problem("S 9x9\n A 1,1 4x4 \"Hi") == "Line 2: End the line with the closing quote."
  expect problem("S 9x9 kep")
    == "Line 1: “kep” isn't keep, left, right or a kind of box. Text goes in quotes."
  expect problem("S 9x9\nA 1,1 4x4")
    == "Line 2: Indent this box, since everything goes inside the screen."
  expect problem("S 9x9\n    A 1,1 4x4\n  B 1,1 4x4")
    == "Line 3: This indent doesn't line up with any box above it."
}

test "a layout that's too large or too deep is refused" {
  expect problem("S 9x9" + "\n A 1,1 4x4".repeat(2999)) == "none"
  expect problem("S 9x9" + "\n A 1,1 4x4".repeat(3000))
    == "Line 3001: A layout can have up to 3,000 boxes."
  deep = List.filled_by(102, depth => "{" ".repeat(depth)}A 0,0 9x9").join("\n")
  expect problem(deep) == "Line 102: Boxes can be nested up to 100 deep."
}

test "whatever can be read is written so that it reads back" (label: Text, words: Text, x: i16) {
  layers = parse("{label} 9x9\n {label} {x},1 4x4 \"{words}\"") catch _ { return }
  expect parse(write(layers)) == layers
}

test "a byte order mark is no part of a label, wherever it is" {
  expect parse(" \u{feff}S 9x9\n  \u{feff}A 1,1 4x4") == parse(" S 9x9\n  A 1,1 4x4")
  expect problem("\u{c}\u{feff} 9x9") == "Line 1: Begin the line with a label."
}

test "left or right, among the words after a box's size, says which way it points" {
  flags = each("left icon keep", "icon left keep", "keep left icon left")
  layers = parse("S 360x100 right\n Back 16,8 24x24 {flags} \"right\"")
  expect layers.map(it => it.points) == [:right, :left]
  expect write(layers) == "S 360x100 right\n  Back 16,8 24x24 icon left keep \"right\"\n"
}

test "nothing is guessed from a label or from words" {
  arrow = parse("S 360x100\n Arrow left 16,8 24x24 \"left\"")[1]
  expect arrow.label == "Arrow left" and arrow.points is none
}

test "a box that points both ways, or another way, is refused with its line" {
  expect problem("S 360x100\n Back 16,8 24x24 {each("left right", "right icon left")}")
    == "Line 2: A box can't point both left and right."
  expect problem("S 360x100\n Back 16,8 24x24 up").starts_with("Line 2: “up” isn't")
}
