import json
import ./outline { write }

fn named(name: Str) -> Reading {
  box = "\"name\":{json.quote(name)},\"text\":{json.quote(name)},\"x\":1,\"y\":1,\"width\":9,\"height\":9"
  read_layout("\{{box},\"children\":[\{{box}}]}")
}

fn edited(reading: Reading) -> Reading {
  :readable(layers) = reading else panic("it was readable")
  read_layout(write(layers))
}

test "a screen whose name begins with a brace can be edited" {
  expect edited(named("\{Draft} Home")) == named("\{Draft} Home")
}
