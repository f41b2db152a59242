import ../../rules/review { Review }
import ../helpers/grown_text { arabic_card, card }
import ../helpers/screens { blamed, changes, differences, frame_of, review_of }

fn frames(review: Review) -> List<Text> {
  List.filled_by(review.loaded.size, part => frame_of(review, part))
}

fn fixed(take review: Review) -> List<Text> {
  review.fix_all()
  expect blamed(review) == []
  frames(review)
}

// The two buttons. If `has_shape`, Save has a background that's its own size.
fn buttons(x: Int, width: Int, label: Int, has_shape: Bool = false) -> Review {
  (shape, arabic_shape) = if has_shape {
    (" / >> Shape 0,0 92x40", " / >> Shape 0,0 {width}x40")
  } else {
    ("", "")
  }

  save = "S 360x100 / > Save 16,8 92x40{shape} / >> Label 16,8 60x24 \"Save\""
  arabic_save = "S 360x100 / > Save {x},8 {width}x40{arabic_shape} / >> Label {label},8 110x24 \"حفظ التغييرات\""
  review_of(
    "{save} / > Back 120,8 92x40 / >> Label 16,8 60x24 \"Back\"",
    "{arabic_save} / > Back 118,8 72x40 / >> Label 16,8 40x24 \"رجوع\"",
  )
}

test "buttons may hug their labels, and push each other, with or without a background" {
  expect differences(buttons(202, 142, 16, has_shape: each(false, true))) == []
}

test "one that nearly hugs is resized until it does, and its contents follow" {
  var review = buttons(198, 146, 20)
  expect differences(review) == ["Size: Save"]
  review.fix([1])
  expect frames(review)[1..] == ["202,8 142x40", "16,8 110x24", "118,8 72x40", "16,8 40x24"]
  review.reopen(review.findings()[0])
  expect review.pair.arabic == review.loaded

  with_shape = buttons(198, 146, 20, has_shape: true)
  expect differences(with_shape) == ["Size: Save"]
  expect fixed(with_shape)[1..4] == ["202,8 142x40", "0,0 142x40", "16,8 110x24"]
}

test "a wrong size goes to the nearer of the original and the hugging one" {
  (width, right) = each((100, "252,8 92x40"), (102, "232,8 112x40"), (104, "232,8 112x40"))
  review = review_of(
    `S 360x100 / > Save 16,8 92x40 / >> Label 16,8 60x24 "Save"`,
    "S 360x100 / > Save {344 - width},8 {width}x40 / >> Label {width / 2 - 40},8 80x24 \"حفظ\"",
  )
  expect differences(review) == ["Size: Save"]
  expect fixed(review)[1] == right
}

test "a background that's nearly its hugging parent's size is given that" {
  review = review_of(
    `S 360x100 / > Save 16,8 92x40 / >> Shape 0,0 92x40 / >> Label 16,8 60x24 "Save"`,
    `S 360x100 / > Save 202,8 142x40 / >> Shape 0,0 138x40 / >> Label 16,8 110x24 "حفظ"`,
  )
  expect differences(review) == ["Size: Shape"]
  expect fixed(review)[2] == "0,0 142x40"
}

// A card whose title has those gaps, and which is 16 px wider, as its title is.
fn widened(width: Int, before: Int, after: Int) -> Review {
  title = width - before - after
  review_of(
    "S 360x100 / > Card 16,8 {width}x40 / >> Title {before},8 {title}x24 \"Hello\"",
    "S 360x100 / > Card {328 - width},8 {width + 16}x40 / >> Title {after},8 {title + 16}x24 \"مرحبا\"",
  )
}

test "a container only hugs across if it's narrow, and its contents came near both sides" {
  expect differences(widened(240, 32, 32)) == []
  (width, before, after) = each((241, 16, 16), (200, 33, 16), (200, 16, 33))
  expect differences(widened(width, before, after)) == ["Size: Card"]

  wide = review_of(
    `S 360x100 / > Card 16,8 328x40 / >> Title 16,8 296x24 "Hello"`,
    `S 360x100 / > Card 8,8 344x40 / >> Title 16,8 312x24 "مرحبا"`,
  )
  expect differences(wide) == ["Size: Card"]
  expect fixed(wide)[1..] == ["16,8 328x40", "16,8 296x24"]
}

test "the screen may hug down, but needn't" {
  source = `S 360x640 / > Intro 16,16 328x24 "Hello" / > Field 16,56 328x44 / > Go 16,116 328x44 / > Footer 0,584 360x56`
  start = `Intro 16,16 328x48 "مرحبا" / > Field 16,80 328x44 / > Go 16,140 328x44`
  expect differences(review_of(source, "S 360x664 / > {start} / > Footer 0,608 360x56")) == []
  expect differences(review_of(source, "S 360x640 / > {start} / > Footer 0,608 360x56")) == []
  short = review_of(source, "S 360x660 / > {start} / > Footer 0,604 360x56")
  expect differences(short) == ["Size: S"]
  expect fixed(short)
    == ["0,0 360x664", "16,16 328x48", "16,80 328x44", "16,140 328x44", "0,608 360x56"]
}

test "a card may hug text that has wrapped, and needn't while that's inside it" {
  expect differences(review_of(card, arabic_card(80, 112))) == []
  expect differences(review_of(card, arabic_card(56, 88, body: 40))) == []
}

test "it has to once the text hangs out, and the text isn't blamed" {
  review = review_of(card, arabic_card(each(56, 60), 88))
  expect blamed(review) == ["Card", "Next"] and differences(review)[0] == "Size: Card"
  expect fixed(review)[1..] == ["16,16 328x80", "16,16 296x48", "16,112 328x44"]
  expect changes(card, arabic_card(56, 88)) == ["Card: Resize to 328 × 80", "Next: Move 24 px down"]
}

test "its parent hugs in turn, and its background follows" {
  review = review_of(
    `S 360x640 / > List 0,0 360x72 / >> Card 16,8 328x56 / >>> Shape 0,0 328x56 / >>> Body 16,16 296x24 "Hello"`,
    `S 360x640 / > List 0,0 360x72 / >> Card 16,8 328x56 / >>> Shape 0,0 328x56 / >>> Body 16,16 296x48 "مرحبا"`,
  )
  expect differences(review) == ["Size: List", "Size: Card"]
  expect fixed(review)[1..] == ["0,0 360x96", "16,8 328x80", "0,0 328x80", "16,16 296x48"]
}

test "a card may stretch to match the one beside it, whatever its own text has done" {
  review = review_of(
    `S 360x640 / > Row 0,0 360x120 / >> A 0,0 170x120 / >>> Body 8,8 154x104 "A" / >> B 190,0 170x120 / >>> Body 8,8 154x24 "B"`,
    `S 360x640 / > Row 0,0 360x144 / >> A 190,0 170x144 / >>> Body 8,8 154x128 "أ" / >> B 0,0 170x144 / >>> Body 8,8 154x64 "ب"`,
  )
  expect differences(review) == []
}

test "what's left outside a card that hugs shorter text has to flow" {
  review = review_of(
    `S 360x640 / > Card 16,16 328x120 / >> Body 16,8 296x48 "Hello" / >> Go 16,72 296x40`,
    `S 360x640 / > Card 16,16 328x96 / >> Body 16,8 296x24 "مرحبا" / >> Go 16,72 296x40`,
  )
  expect blamed(review) == ["Go"]
  expect fixed(review)[3] == "16,48 296x40"
}

test "what has only stretched with a card that hugs mustn't leave its own contents covered" {
  review = review_of(
    "S 360x640 / > Card 16,16 328x100 / >> Body 0,0 190x100 \"Hello\" / >> Side 200,10 128x60 / >>> Top 8,4 24x24 / >>> Bottom 8,32 24x24",
    "S 360x640 / > Card 16,16 328x80 / >> Body 138,0 190x80 \"مرحبا\" / >> Side 0,10 128x40 / >>> Top 96,4 24x24 / >>> Bottom 96,12 24x24",
  )
  expect blamed(review) == ["Bottom"]
  expect fixed(review)[5] == "96,32 24x24"
}
