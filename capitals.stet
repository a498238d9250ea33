// The capital that begins a sentence.

import unicode
import ./conventions { Conventions, SpecialCapital }
import ./typed { is_in_word, is_invisible, is_quote_mark }

// What's left of a special capital for the next parts of a cut word, as the J is in "<i>i</i>js".
pub type Respelling { small: Text, capital: Text } where not small.has('.')

// Returns the text with a capital on its first word, looking past any marks that can open a
// sentence. A word that doesn't begin with a letter ("3rd", "@ann") is left alone, and so is one
// that has its own capitals ("iPhone"). `cut_off` is the rest of a word that a tag cut at the end.
pub fn capitalized(text: Str, cut_off: Str, conventions: Conventions) -> (Text, Respelling?) {
  claim if text.ends_with(".") and conventions.are_usual() { result.0.ends_with(".") }

  (opening, words) = unicode.split_prefix_where(text, can_open_sentence)
  whole: Str = if cut_off.is_empty() { words } else { words + cut_off }
  letters = unicode.split_prefix_where(whole, is_in_word).0
  if letters.chars.any(unicode.is_upper) { return (text, none) }

  for SpecialCapital { small, capital } in conventions.special_capitals {
    if words.strip_prefix(small) is some(rest) { return ("{opening}{capital}{rest}", none) }

    // No part of the word may be left without a letter, or lose the period that ends it.
    if whole.starts_with(small)
        and capital.char_count() >= small.char_count()
        and not small.has('.') {
      (start, left) = Respelling { small, capital }.applied_to(words)
      return (opening + start, left)
    }
  }

  var rest = words
  first = rest.next_char() else return (text, none)
  ("{opening}{unicode.title_char(first)}{rest}", none)
}

// Returns the next part of the word with its share of the capital, and what's left after that.
pub fn Respelling.applied_to(self, part: Str) -> (Text, Respelling?) {
  claim if part.ends_with(".") { result.0.ends_with(".") }

  if part.strip_prefix(@small) is some(rest) { return (@capital + rest, none) }

  small = @small.strip_prefix(part) else panic("the parts of the word begin with these letters")
  var share = "", capital: Str = @capital
  for _ in part.chars {
    share.push_char(capital.next_char() else panic("the capital has enough letters"))
  }

  (share, Respelling { small, capital })
}

pub fn can_open_sentence(c: Char) -> Bool {
  is_opening = is_quote_mark(c) or unicode.category(c) is :open_punctuation
  is_opening or is_invisible(c) or c is '¿' | '¡' | '—' | '–' | '…'
}
