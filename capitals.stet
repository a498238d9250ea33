// The capital that begins a sentence.

import unicode
import ./conventions { Conventions }
import ./typed { is_in_word, is_invisible, is_quote_mark }

// Returns the text with a capital on its first word, looking past any marks that can open a
// sentence. A word that doesn't begin with a letter ("3rd", "@ann") is left alone, and so is one
// that has its own capitals ("iPhone").
pub fn capitalized(text: Str, conventions: Conventions) -> Text {
  claim if text.ends_with(".") and conventions.are_usual() { result.ends_with(".") }

  (opening, words) = unicode.split_prefix_where(text, can_open_sentence)
  letters = unicode.split_prefix_where(words, is_in_word).0
  if letters.chars.any(unicode.is_upper) { return text }

  for special in conventions.special_capitals {
    if words.strip_prefix(special.small) is some(rest) { return "{opening}{special.capital}{rest}" }
  }

  var rest = words
  first = rest.next_char() else return text
  "{opening}{unicode.title_char(first)}{rest}"
}

pub fn can_open_sentence(c: Char) -> Bool {
  is_opening = is_quote_mark(c) or unicode.category(c) is :open_punctuation
  is_opening or is_invisible(c) or c is '¿' | '¡' | '—' | '–' | '…'
}
