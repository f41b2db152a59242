// Screens whose text is a different size in Arabic, which several tests share.
import ../../rules/review { Review }
import ./screens { review_of }

pub const inbox = [
  "S 360x100 / > Row 0,0 360x40 / >> Icon 16,8 24x24",
  `>> Label 48,8 60x24 "Inbox" / >> Badge 116,8 24x24 / >> Arrow 320,8 24x24`,
].join(" / ")

// `label` is its x and its width.
pub fn arabic_inbox(
  label: (Int, Int),
  badge: Int,
  icon: Int = 320,
  arrow: Int = 16,
  row: Str = "0,0 360x40",
) -> Text {
  start = "S 360x100 / > Row {row} / >> Icon {icon},8 24x24"
  text = "Label {label.0},8 {label.1}x24 \"صندوق الوارد\""
  "{start} / >> {text} / >> Badge {badge},8 24x24 / >> Arrow {arrow},8 24x24"
}

pub fn pay(icon: Int, label: Int, width: Int = 100, mark: Str = "") -> Review {
  review_of(
    "S 360x100 / > Pay 20,20 320x48 {mark} / >> Icon 114,12 24x24 / >> Label 146,12 60x24 \"Pay\"",
    "S 360x100 / > Pay 20,20 320x48 / >> Icon {icon},12 24x24 / >> Label {label},12 {width}x24 \"ادفع الآن\"",
  )
}

pub const form = `S 360x640 / > Intro 16,16 328x24 "Hello" / > Field 16,56 328x44 / > Go 16,116 328x44 / > Footer 0,584 360x56`

pub fn arabic_form(intro: Int, field: Int, go: Int) -> Text {
  top = "S 360x640 / > Intro 16,16 328x{intro} \"مرحبا\" / > Field 16,{field} 328x44"
  "{top} / > Go 16,{go} 328x44 / > Footer 0,584 360x56"
}

pub fn form_with(intro: Int, field: Int, go: Int) -> Review {
  review_of(form, arabic_form(intro, field, go))
}

pub const card =
  `S 360x640 / > Card 16,16 328x56 / >> Body 16,16 296x24 "Hello" / > Next 16,88 328x44`

pub fn arabic_card(height: Int, next: Int, body: Int = 48) -> Text {
  "S 360x640 / > Card 16,16 328x{height} / >> Body 16,16 296x{body} \"مرحبا\" / > Next 16,{next} 328x44"
}
