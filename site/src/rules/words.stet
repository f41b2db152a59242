// How labels are kept, and how a box's words are compared.

pub fn is_direction_mark(letter: Char) -> Bool { letter is '\u{200e}' | '\u{200f}' | '\u{61c}' }

// Leaves out extra spaces, and invisible direction marks at either end.
pub fn plain_words(words: Str) -> Text {
  spaced = words.words().list().join(" ")
  var plain = spaced[..]
  loop {
    var (from_start, from_end) = (plain, plain)
    if is_unseen(from_start.next_char()) {
      plain = from_start
    } else if is_unseen(from_end.next_back()) {
      plain = from_end
    } else {
      return plain
    }
  }
}

fn is_unseen(letter: Char?) -> Bool { letter is some(it) and (it == ' ' or is_direction_mark(it)) }
