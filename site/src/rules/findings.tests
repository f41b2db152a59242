import ../tests/helpers/screens { pair_of }

fn reported(source: Str, arabic: Str) -> List<Text> {
  pair = pair_of(source, arabic)
  find(pair, List.filled(pair.tree.size(), Standing { status: :open })).map(finding => {
    labels = finding.parts.map(part => "{pair.tree.label(part)}").join(" ")
    "{finding.reason.cause().name} in {pair.tree.label(finding.parent)}: {labels}"
  })
}

const card = "Card 20,10 200x80 / > A 8,8 20x20 / > B 40,8 90x20 / >> Dot 2,2 4x4"

test "a misplaced container is reported once, without its children" {
  expect reported(card, "Card 20,10 200x80 / > A 172,8 20x20 / > B 70,8 90x20 / >> Dot 84,2 4x4")
    == ["alignment in Screen: Card"]
}

test "children that are wrong inside a misplaced container get findings of their own" {
  expect reported(card, card)
    == ["alignment in Screen: Card", "order in Card: A B", "alignment in B: Dot"]
}

test "a protected group is right as it was, and wrong when it's flipped" {
  phone = "Phone 0,0 400x40 keep / > Code 0,0 50x40 / > Number 60,0 340x40"
  expect reported(phone, phone) == []
  expect reported(phone, "Phone 0,0 400x40 / > Code 350,0 50x40 / > Number 0,0 340x40")
    == ["order in Phone: Code Number"]
}

test "a missing or an extra container is reported once" {
  expect reported(card, "") == ["missing in Screen: Card"]
  expect reported("", card) == ["extra in Screen: Card"]
}

test "a label that stays beside its icon isn't blamed for a wider button" {
  source = "Button 20,10 120x40 / > Icon 8,6 28x28 / > Label 44,10 60x20"
  arabic = "Button 236,10 144x40 / > Icon 108,6 28x28 / > Label 40,10 60x20"
  expect reported(source, arabic) == ["size in Screen: Button"]
}

test "siblings whose slips differ by a hundredth are reported together" {
  source = "A 0,0 50x9 / B 100,0 33.33x9 / C 133.33,0 33.33x9 / D 350,0 50x9"
  arabic = "A 350,0 50x9 / B 269.67,0 33.33x9 / C 236.33,0 33.33x9 / D 0,0 50x9"
  expect reported(source, arabic) == ["spacing in Screen: B C"]
}
