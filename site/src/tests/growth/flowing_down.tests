import ../helpers/grown_text { form, form_with }
import ../helpers/screens { blamed, frame_of, review_of }

test "fields may flow below text that has wrapped, while the footer stays" {
  expect blamed(form_with(48, 80, 140)) == []
}

test "a part that's out of place is measured from where it flows to" {
  var review = form_with(48, 80, 145)
  expect blamed(review) == ["Go"]
  review.fix([3])
  expect frame_of(review, 3) == "16,140 328x44"
}

test "fields that text covers have to flow, and the footer needn't" {
  var review = form_with(48, 56, 116)
  expect blamed(review) == ["Field", "Go"]
  review.fix_all()
  expect [1, 2, 3, 4].map(part => frame_of(review, part))
    == ["16,16 328x48", "16,80 328x44", "16,140 328x44", "0,584 360x56"]
}

test "they may stay if there's room, down to the last half pixel" {
  expect blamed(form_with(each(12, 32, 40), 56, 116)) == []
  expect blamed(form_with(41, 56, 116)) != []
}

test "a part may only flow if all above it do" {
  expect blamed(form_with(32, 64, 116)) == []
  expect blamed(form_with(32, 56, 124)) == ["Go"]
}

test "text doesn't cover a part that's below it and to one side" {
  review = review_of(
    `S 360x640 / > Intro 16,16 100x24 "Hello" / > Art 200,56 100x44`,
    `S 360x640 / > Intro 244,16 100x72 "مرحبا" / > Art 60,56 100x44`,
  )
  expect blamed(review) == []
}

test "a part flows below the lowest of those that ended above it" {
  (intro, next) = each((40, 80), (72, 104))
  var review = review_of(
    `S 360x640 / > Art 16,16 48x48 / > Intro 80,16 264x24 "Hello" / > Next 16,80 328x44`,
    "S 360x640 / > Art 296,16 48x48 / > Intro 16,16 264x{intro} \"مرحبا\" / > Next 16,{next + 3} 328x44",
  )
  review.fix_all()
  expect frame_of(review, 3) == "16,{next} 328x44"
}

test "a part that's missing is added where it flows to" {
  var review = review_of(
    form,
    `S 360x640 / > Intro 16,16 328x48 "مرحبا" / > Go 16,140 328x44 / > Footer 0,584 360x56`,
  )
  expect blamed(review) == ["Field"]
  review.fix([2])
  expect frame_of(review, 2) == "16,80 328x44"
}

test "slips that are each too small to count don't leave a part covered by over a pixel" {
  var review = review_of(
    `S 360x640 / > Intro 16,16 328x24 "Hello" / > Field 16,56 328x44`,
    `S 360x640 / > Intro 16,16.3 328x40.4 "مرحبا" / > Field 16,55.6 328x44`,
  )
  review.fix_all()
  expect frame_of(review, 2) == "16,72.4 328x44"
}

test "a list of 3,000 boxes makes room for one title" {
  set_time_limit(120s)
  var source = `S 360x50000 / > Title 16,0 328x24 "Hello"`
  var arabic = `S 360x50000 / > Title 16,0 328x48 "مرحبا"`
  for row in 0..1499 {
    y = 32 + row * 32
    source.add(" / > Name{row} 16,{y} 60x24 \"Name\" / > Dot{row} 84,{y} 24x24")
    arabic.add(" / > Name{row} 264,{y} 80x24 \"الاسم\" / > Dot{row} 252,{y} 24x24")
  }

  var review = review_of(source, arabic)
  review.fix_all()
  expect frame_of(review, 2998) == "264,47992 80x24" and frame_of(review, 2999) == "232,47992 24x24"
}
