import ../formats/matching { pair_up }
import ../formats/outline { parse }
import ./pair { Pair }

// Two editions of a screen of 400 by 400. Their outlines have "|" between lines, to keep tests
// short.
pub fn pair_of(source: Str, arabic: Str) -> Pair {
  pair_up(parse(in_screen(source)), parse(in_screen(arabic)))
}

fn in_screen(boxes: Str) -> Text { "Screen 400x400|{boxes}".replace("|", "\n ") }
