import random { Rng }
import test_tabs { BrowserTab, css }
import ../../formats/editing { pair_up_again }
import ../../formats/layer { Layer }
import ../../formats/matching { pair_up }
import ../../formats/outline { parse, write }
import ../../formats/writing { arabic_layers_to_edit, source_layers }
import ../../rules/frame { Frame }
import ../../rules/pair { Pair }
import ../../rules/pixels { Pixels }
import ../helpers/page { open_with, problems, saved_layout, summary, true_mirror }
import ../helpers/screens { file_of, layers }

const offers = `S 360x100 / > Offers 16,8 80x24 "Offers"`
const arabic_offers = `S 360x100 / > العروض 264,8 80x24 "العروض"`

fn edit_layout(tab: BrowserTab, name: Str, from: Str, to: Str) {
  tab.click("Edit layouts")
  tab.type("{name} layout", tab.value("{name} layout").replace(from, to))
  tab.click("Compare")
}

test "text keeps its translation when the original is reworded" with test_tabs {
  set_time_limit(120s)
  tab = open_with(offers, arabic_offers)
  if each(false, true) { tab.reload() }
  edit_layout(tab, "Left-to-right", "Offers", "Deals")
  expect summary(tab) == true_mirror
  expect tab.texts(css("#arabic .shape")).has("العروض")
  expect saved_layout(tab) == file_of(`S 360x100 / > Deals 264,8 80x24 "العروض"`)
}

test "and when its translation has been reworded before that" with test_tabs {
  set_time_limit(120s)
  tab = open_with(offers, arabic_offers)
  edit_layout(tab, "Arabic", "العروض", "الصفقات")
  expect summary(tab) == true_mirror
  edit_layout(tab, "Left-to-right", "Offers", "Deals")
  expect summary(tab) == true_mirror
  expect tab.texts(css("#arabic .shape")).has("الصفقات")
}

test "rewording one text leaves another accepted, with its note" with test_tabs {
  set_time_limit(120s)
  tab = open_with(
    offers + ` / > News 16,40 80x24 "News"`,
    arabic_offers + ` / > الأخبار 16,40 80x24 "الأخبار"`,
  )
  tab.click("Accept 1")
  tab.type("Note on 1", "Agreed")
  edit_layout(tab, "Left-to-right", "Offers", "Deals")
  expect summary(tab) == "All settled: 0 fixed, 1 accepted"
  expect problems(tab) == ["News is on the wrong side of S"] and tab.value("Note on 1") == "Agreed"
  expect saved_layout(tab).contains(`Deals 264,8 80x24 "العروض"`)
}

fn texts(words: [Str]) -> Text {
  "S 9x9" + words.map(it => " / > {it} 0,0 9x9 \"{it}\"").join("")
}

// The Arabic words of each part, once the original has been edited to have those texts.
fn words_after(pair: Pair, words: [Str], added: Str = "") -> List<Text> {
  arabic = write(arabic_layers_to_edit(pair)) + added
  pair_up_again(pair, layers(texts(words)), layers(arabic)).tree.parts[1..]
    .map(it => it.arabic_words)
}

test "texts that are added, removed or reordered in the original still go by their labels" {
  pair = pair_up(layers(texts(["A", "B"])), layers(texts(["أ", "ب"])))
  expect words_after(pair, ["New", "A", "B"]) == ["", "أ", "ب"]
  expect words_after(pair, ["B"]) == ["ب", "أ"]
  expect words_after(pair, ["B", "A"]) == ["ب", "أ"]

  longer = pair_up_again(pair, layers(texts(["New", "A", "B"])), arabic_layers_to_edit(pair))
  expect words_after(longer, ["New", "A", "B"], added: ` / > ج 0,0 9x9 "ج"`) == ["ج", "أ", "ب"]
}

test "a translation that came with its original's label doesn't follow a rewording" {
  pair = pair_up(layers(texts(["A"])), layers("S 9x9 / > A 0,0 9x9 \"أ\""))
  expect words_after(pair, ["B"]) == ["", "أ"]
}

test "an original may have its words changed, and later its label" {
  var pair = pair_up(layers(texts(["A", "B"])), layers(texts(["أ", "ب"])))
  for source in [texts(["A", "B"]), texts(["A", "D"])] {
    pair = pair_up_again(pair, layers(source.replace(`"A"`, `"C"`)), arabic_layers_to_edit(pair))
  }

  expect words_after(pair, ["C", "D"]) == ["أ", "ب"]
}

const english: List<Text> = ["Offers", "Deals", "News", "Row"]
const translated: List<Text> = ["العروض", "الصفقات", "الأخبار"]

// Texts that are labeled with their own words, some in rows that are namesakes. A box's x says
// which it is. Each edition may lack the last one.
fn editions(edit rng: Rng) -> (List<Layer>, List<Layer>) {
  screen = Layer { label: "S", parent: 0, frame: Frame(0, 0, 9, 9) }
  var source: List<Layer> = [screen], arabic: List<Layer> = [screen], parent: Size = 0
  for index in 1..3 + rng.below(8) {
    if rng.below(4) == 0 { parent = 0 }
    box = Layer { label: "Row", parent, frame: Frame(Pixels(index), 0, 9, 9) }
    if rng.below(4) == 0 {
      parent = index
      source.push(box)
      arabic.push(box)
    } else {
      source.push(worded(box, english[rng.below(english.size)]))
      arabic.push(worded(box, translated[rng.below(translated.size)]))
    }
  }

  // An extra row would be paired with text that's called Row, by its label and not its words.
  if source.last()?.kind == :text { source.truncate(source.size - rng.below(2)) }
  (source, arabic[..arabic.size - rng.below(2)])
}

fn worded(box: Layer, words: Str) -> Layer { Layer { ..box, label: words, words, kind: :text } }

// Changes the box at `x`, if it's text.
fn changed(boxes: [Layer], x: Pixels, change: fn(Layer) -> Layer) -> List<Layer> {
  boxes.map(it => if it.frame.x == x and it.kind == :text { change(it) } else { it })
}

fn translations(pair: Pair) -> List<(Frame?, Frame?, Text)> {
  List.filled_by(
    pair.tree.size(),
    part => (pair.source[part], pair.arabic[part], pair.tree.parts[part].arabic_words),
  )
}

test "after any rewordings, Edit layouts pairs texts as Add a screen would" (seed: u32) {
  var rng = random.new(seed)
  for _ in 0..5 {
    var (source_file, arabic_file) = editions(edit rng)
    var pair = pair_up(source_file, arabic_file)
    for _ in 0..4 {
      var source = source_layers(pair), arabic = arabic_layers_to_edit(pair)
      x = Pixels(rng.below(source.size))
      if rng.below(3) > 0 {
        words = english[rng.below(english.size)]
        source = changed(source, x, it => worded(it, words))
        source_file = copy source
      }

      // Where the editor shows the original's label, only the words need changing.
      if rng.below(3) == 0 {
        (words, keeps_label) = (translated[rng.below(translated.size)], rng.below(2) == 0)
        arabic_file = changed(arabic_file, x, it => worded(it, words))
        arabic = changed(arabic, x, it => if keeps_label and it.label != it.words {
          Layer { ..it, words }
        } else {
          worded(it, words)
        })
      }

      pair = pair_up_again(pair, parse(write(source)), parse(write(arabic)))
      expect translations(pair) == translations(pair_up(source_file, arabic_file))
    }
  }
}
