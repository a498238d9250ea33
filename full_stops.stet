// Tells a full stop from the period of an abbreviation, which is known by the locale's list or by
// its shape.

import unicode
import ./characters { is_in_word, without_last_invisibles }
import ./ignorable { as_seen, can_be_in_edge, ignorables_in, last_seen, without_last_ignorables }

// Returns the text without its last period, if that looks like a full stop, and none if it belongs
// to a known abbreviation or an ellipsis.
pub fn without_full_stop(text: Str, abbreviations: [Text]) -> Text? {
  claim if result is some(words) { last_seen(text) == '.' and not words.ends_with(".") }
  claim every listed in abbreviations {
    if text == listed or text.ends_with(" " + listed) { result is none }
  }

  if last_seen(text) != '.' { return none }

  words = try before_last_period(text)
  if words.is_empty() or words.ends_with(".") or words.ends_with("…") { return none }
  if ends_in_abbreviation(text, abbreviations) { none } else { without_last_period(text) }
}

// Returns the text without its last period and the spaces around that, if it ends in one.
pub fn without_last_period(text: Str) -> Text? {
  claim if result is some(rest) and rest.ends_with(".") {
    before_last_period(text) is some(before) and before.ends_with(".")
  }

  words = try before_last_period(text)
  words + ignorables_in(text[words.size..])
}

fn before_last_period(text: Str) -> Str? {
  without_last_invisibles(try without_last_invisibles(text).strip_suffix("."))
}

fn ends_in_abbreviation(text: Str, abbreviations: [Text]) -> Bool {
  claim every listed in abbreviations {
    if text == listed or text.ends_with(" " + listed) { result }
  }

  if abbreviations.any(listed => ends_with_whole(text, listed)) { return true }
  if ends_with_respelled(text, abbreviations) { return true }

  seen = as_seen(text)
  (before, last_word) = unicode.split_suffix_where(seen, is_in_abbreviation)
  composed = unicode.nfc(last_word)
  is_dotted(composed) or is_initial(before, composed)
}

// Returns true if the text ends with an abbreviation, however each encodes its accents, and
// whatever ignorable characters are at its edges.
fn ends_with_respelled(text: Str, abbreviations: [Text]) -> Bool {
  if text.is_ascii() { return false }

  composed = unicode.nfc(as_seen(text))
  abbreviations.any(listed => if listed.is_ascii() {
    ends_with_whole(composed, listed)
  } else {
    ends_with_whole(composed, unicode.nfc(as_seen(listed)))
  })
}

// Returns true if the text ends with `end`, and that doesn't begin in the middle of a word.
fn ends_with_whole(text: Str, end: Str) -> Bool {
  claim if text == end or text.ends_with(" " + end) { result }

  // This runs for a whole list, and the first byte rules out nearly all of it.
  if end.size > text.size or (end.size > 0 and text[text.size - end.size] != end[0]) {
    return false
  }

  var before = text.strip_suffix(end) else return false
  if before.chars.all(can_be_in_edge) { before = without_last_ignorables(before) }
  not (before.next_back() is some(c) and is_in_abbreviation(c))
}

fn is_in_abbreviation(c: Char) -> Bool { c is '.' or is_in_word(c) }

// Matches "U.S.", "e.g." and "Ph.D.", but not "example.com.".
fn is_dotted(word: Str) -> Bool {
  parts = word.trim_suffix(".").split('.').list()
  parts.size > 1 and parts.all(part => 1 <= part.char_count() <= 2)
}

// Matches the last letter of "J.", "Smith, J.", "J. R." and "J.-P.", but not of "plan B.".
fn is_initial(before: Str, word: Str) -> Bool {
  name = unicode.trim(before).trim_suffix("-")
  word.char_count() == 2 and (name.is_empty() or name.ends_with(",") or name.ends_with("."))
}
