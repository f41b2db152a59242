// Builds screens from short outlines, and reads back what the rules make of them.
import json
import ../../formats/layer { Layer }
import ../../formats/matching { pair_up }
import ../../formats/outline { parse }
import ../../report/corrections { list_for }
import ../../report/wording { explain }
import ../../rules/arranging/arrangement { arranged }
import ../../rules/pair { Pair }
import ../../rules/review { Review, SavedScreen }

const indents = ascii_set(">")

// Spells out a short outline, in which " / " starts a line and each ">" that leads one is a level
// of indent. Any other layout comes back as it is.
pub fn outline(short: Str) -> Text {
  lines = short.split_text(" / ").list()
  var text = Text(lines[0])
  for line in lines[1..] {
    depth = line.bytes.skip(0, indents)
    text.add("\n{"  ".repeat(depth)}{line[depth..].trim_start()}")
  }

  text
}

// Just what the page writes for those boxes.
pub fn file_of(short: Str) -> Text { "{outline(short)}\n" }

pub fn layers(short: Str) -> List<Layer> { parse(outline(short)) }

pub fn layers_in(screen: Str, boxes: Str) -> List<Layer> {
  parse("{screen}\n{outline(boxes)}".replace("\n", "\n  "))
}

pub fn review_of(source: Str, arabic: Str) -> Review {
  Review(pair_up(layers(source), layers(arabic)))
}

// Two editions of a screen of 400 by 400, from short outlines of just what's inside it.
pub fn pair_of(source: Str, arabic: Str) -> Pair {
  arranged(pair_up(layers_in("Screen 400x400", source), layers_in("Screen 400x400", arabic)))
}

// The correction list for two outlines.
pub fn changes(source: Str, arabic: Str) -> List<Text> {
  list_for([review_of(source, arabic)]).map(it => "{it.part}: {it.change}")
}

// Each difference, as "Size: Card".
pub fn differences(review: Review) -> List<Text> {
  review.findings().map(finding => {
    labels = finding.parts.map(part => "{review.pair.tree.label(part)}")
    "{finding.reason.cause().title}: {labels.join(", ")}"
  })
}

// A part's Arabic frame, as an outline gives it.
pub fn frame_of(review: Review, part: Size) -> Text {
  it = review.pair.arabic[part] else return "absent"
  "{it.x.shown()},{it.y.shown()} {it.width.shown()}x{it.height.shown()}"
}

// The labels of the parts that differ now.
pub fn blamed(review: Review) -> List<Text> {
  parts = review.findings().filter(it => it.status != :fixed).flat_map(it => it.parts)
  parts.sorted().map(part => "{review.pair.tree.label(part)}")
}

// The problem and the remedy of each difference.
pub fn advice(review: Review) -> List<Text> {
  review.findings().map(finding => {
    explanation = explain(review.pair, finding)
    "{explanation.problem}. {explanation.remedy}"
  })
}

pub fn stored(review: Review) -> Text { json.encode(review.saved()) }

// The screen that a page opens from that text, less the id that it would be given.
pub fn opened_from(text: Str) -> Review {
  var review = (json.try_decode<SavedScreen>(text) else panic("it can't be read")).opened(0)
  review.id = ""
  review
}
