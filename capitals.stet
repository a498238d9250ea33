// The capital that begins a sentence, and the capitals of an `uppercase`.

import unicode
import ./characters { is_in_word, is_invisible, is_quote_mark }
import ./conventions { Conventions, SpecialCapital }

// What's left of a special capital for the next parts of a cut word, as the J is in "<i>i</i>js".
pub type Respelling { small: Text, capital: Text } where not small.has('.')

// Returns the text with a capital on its first word, looking past any marks that can open a
// sentence. A word that doesn't begin with a letter ("3rd", "@ann") is left alone, and so is one
// that has its own capitals ("iPhone", "m6A"). `cut_off` is the rest of a word that a tag cut at
// the end.
pub fn capitalized(text: Str, cut_off: Str, conventions: Conventions) -> (Text, Respelling?) {
  claim if text.ends_with(".") and conventions.are_usual() { result.0.ends_with(".") }

  (opening, words) = unicode.split_prefix_where(text, can_open_sentence)
  whole: Str = if cut_off.is_empty() { words } else { words + cut_off }
  first_word = unicode.split_prefix_where(whole, is_in_name).0
  if first_word.chars.any(unicode.is_upper) { return (text, none) }

  for SpecialCapital { small, capital } in conventions.special_capitals {
    if words.strip_prefix(small) is some(rest) { return ("{opening}{capital}{rest}", none) }

    if whole.starts_with(small) and can_be_shared(small, capital) {
      (start, left) = Respelling { small, capital }.applied_to(words)
      return (opening + start, left)
    }
  }

  var rest = words
  first = rest.next_char() else return (text, none)
  ("{opening}{unicode.title_char(first)}{rest}", none)
}

// A digit doesn't end a name, even if it's raised, as in "m⁶A". A hyphen does.
fn is_in_name(c: Char) -> Bool {
  is_in_word(c) or unicode.category(c) is :decimal_number | :other_number
}

// Returns the text all in capitals. If it's part of a cut word, `begun` is what the earlier parts
// left of a special capital, and `cut_off` has enough of the later ones to finish another.
pub fn in_capitals(
  text: Str,
  begun: Respelling?,
  cut_off: Str,
  conventions: Conventions,
) -> (Text, Respelling?) {
  claim if text.ends_with(".") and conventions.are_usual() { result.0.ends_with(".") }

  if conventions.special_capitals.is_empty() { return (with_full_capitals(text), none) }

  (respelled, left) = with_special_capitals(text, begun, cut_off, conventions)
  (with_full_capitals(respelled), left)
}

fn with_full_capitals(text: Str) -> Text {
  claim if text.ends_with(".") { result.ends_with(".") } by {
    utf8_chars_cut(text, text.size - 1)
    prove utf8_chars(text).last() == some(Int('.'))
  }

  unicode.upper(text)
}

fn with_special_capitals(
  text: Str,
  begun: Respelling?,
  cut_off: Str,
  conventions: Conventions,
) -> (Text, Respelling?) {
  claim if text.ends_with(".") and conventions.are_usual() { result.0.ends_with(".") }

  var out = "", rest = text
  if begun is some(respelling) {
    rest = text.strip_prefix(respelling.small) else return respelling.applied_to(text)
    out.add(respelling.capital)
  }

  while not rest.is_empty() {
    invariant if text.ends_with(".") and conventions.are_usual() {
      if rest.is_empty() { out.ends_with(".") } else { rest.ends_with(".") }
    }

    SpecialCapital { small, capital } = special_capital_at(rest, cut_off, conventions) else {
      out.push_char(rest.next_char() else panic("the rest isn't empty"))
      continue
    }

    rest = rest.strip_prefix(small) else {
      (share, left) = Respelling { small, capital }.applied_to(rest)
      return (out + share, left)
    }

    out.add(capital)
  }

  (out, none)
}

// Returns the first special capital that `text` begins with, or can share with what's cut off.
fn special_capital_at(text: Str, cut_off: Str, conventions: Conventions) -> read SpecialCapital? {
  conventions.special_capitals.first_where(special => {
    if text.starts_with(special.small) { return true }

    missing = special.small.strip_prefix(text) else return false
    cut_off.starts_with(missing) and can_be_shared(special.small, special.capital)
  })
}

// No part of a cut word may be left without a letter, or lose the period that ends it.
fn can_be_shared(small: Str, capital: Str) -> Bool {
  capital.char_count() >= small.char_count() and not small.has('.')
}

// Returns the next part of the word with its share of the capital, and what's left after that.
pub fn Respelling.applied_to(self, part: Str) -> (Text, Respelling?) {
  claim if part.ends_with(".") { result.0.ends_with(".") }

  if part.strip_prefix(@small) is some(rest) { return (@capital + rest, none) }

  small = @small.strip_prefix(part) else panic("the parts of the word begin with these letters")
  var share = "", capital: Str = @capital
  for _ in part.chars {
    share.push_char(capital.next_char() else panic("the capital has enough letters"))
  }

  (share, Respelling { small, capital })
}

pub fn can_open_sentence(c: Char) -> Bool {
  is_opening = is_quote_mark(c) or unicode.category(c) is :open_punctuation
  is_opening or is_invisible(c) or c is '¿' | '¡' | '—' | '–' | '…'
}
