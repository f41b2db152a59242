import ./outline { write }

fn outcome(text: Str) -> Text {
  write(parse(text)) catch e { e.message() }
}

test "nested boxes are read" {
  logo = `{"label":"Logo","x":8,"y":4.6,"width":40,"height":20,"keep":true,"kind":"card","text":"A\n\"B\""}`
  expect outcome(`{"name":"Home","width":360,"height":640,"children":[` + logo + "]}")
    == "Home 360x640\n  Logo 8,4.6 40x20 card keep \"A ”B”\"\n"
}

fn figma(name: Str, x: F64, rest: Str) -> Text {
  "\{\"name\":\"{name}\",\"absoluteBoundingBox\":\{\"x\":{x},\"y\":{x * 2.0},\"width\":50,\"height\":20},{rest}}"
}

test "Figma's positions are made relative, and its hidden nodes are left out" {
  title = figma("Title", -70.5, `"characters":"Hi"`)
  hidden = figma("Old", 0.0, `"visible":false`) + `,{"name":"Empty","absoluteBoundingBox":null}`
  card = figma("Card", -80.5, "\"children\":[{title},{hidden}]")
  screen = figma("Home", -100.5, "\"children\":[{card}]")
  expect outcome(`{"nodes":{"1:2":{"document":` + screen + "}}}")
    == "Home 50x20\n  Card 20,40 50x20\n    Title 10,20 50x20 \"Hi\"\n"
}

test "a mistake is explained, with its path" {
  expect outcome(`{"name":"S","width":9,"height":9,"children":[{"name":"A"}]}`)
    .starts_with(`"children[0].x"`)
  expect outcome(`{"nodes":{}}`) == "There are no boxes here."
  expect parse(`{"name":`) fails Unreadable { .. }
}

test "boxes may be nested as deep as in an outline, and no deeper" {
  (before, after) = each(("", ""), (`{"nodes":{"1:2":{"document":`, "}}}"))
  depth = each(100, 101, 5000)
  box = `{"name":"A","absoluteBoundingBox":{"x":0,"y":0,"width":9,"height":9},"children":[`
  text = outcome(before + box.repeat(depth + 1) + "]}".repeat(depth + 1) + after)
  if depth == 100 {
    expect text.lines().size == 101
  } else {
    expect text == "Boxes can be nested up to 100 deep."
  }
}

fn with_arrow(points: Str) -> Text {
  back = "\{\"name\":\"Back\",\"x\":16,\"y\":8,\"width\":24,\"height\":24,\"points\":{points}}"
  outcome(`{"name":"S","width":360,"height":100,"children":[` + back + "]}")
}

test "a box may point left or right" {
  way = each("left", "right")
  expect with_arrow("\"{way}\"") == "S 360x100\n  Back 16,8 24x24 {way}\n"
}

test "any other value is refused, with the box's label and path" {
  expect with_arrow(each(`"up"`, `"Left"`, `""`, "true", "1", "null", `["left"]`))
    == `“Back” can't point that way. "children[0].points": must be left or right`
}
