// Reads the marks that are typed at the edges of the caller's text, so that a title such as "Who
// Goes There?" follows the same rules as words with a `question_mark` after them.

import unicode
import ./marks { Mark }

// The marks that end some text and have to stay in it.
pub data Ending {
  marks: List<Mark> = [],
  // Whether a typed closing quote comes after them.
  is_quoted: Bool = false,
}

// Splits off a mark that stands alone at the start, as in ", and" but not ".NET" or ". . . and".
pub fn split_leading_mark(text: Str) -> (Mark?, Str) {
  var rest = text
  first = rest.next_char() else return (none, text)
  mark = Mark.of_glyph(first) else return (none, text)

  (gap, words) = unicode.split_prefix_where(rest, c => c.is_space())
  stands_alone = words.is_empty() or (not gap.is_empty() and not words.starts_with("."))
  if stands_alone { (mark, words) } else { (none, text) }
}

// Splits off a separator that ends the text and has words before it.
pub fn split_trailing_separator(text: Str) -> (Str, Mark?) {
  claim if text.ends_with(".") { result.0 == text and result.1 is none }

  var rest = text
  last = rest.next_back() else return (text, none)
  mark = Mark.of_glyph(last) else return (text, none)

  words = unicode.trim(rest)
  if mark.is_separator and not words.is_empty() { (words, mark) } else { (text, none) }
}

// Returns the text without its last period, if that looks like a full stop, and none if it belongs
// to a known abbreviation or an ellipsis.
pub fn without_full_stop(text: Str, abbreviations: [Text]) -> Str? {
  from text
  claim if result is some(words) { text.ends_with(".") and not words.ends_with(".") }
  claim every listed in abbreviations {
    if text == listed or text.ends_with(" " + listed) { result is none }
  }

  words = unicode.trim(try text.strip_suffix("."))
  if words.is_empty() or words.ends_with(".") or words.ends_with("…") { return none }

  if abbreviations.any(listed => ends_with_whole(text, listed)) { return none }

  (before, last_word) = unicode.split_suffix_where(text, is_in_word)
  if is_dotted(last_word) or is_initial(before, last_word) { none } else { words }
}

// Returns true if the text ends with `end`, and that doesn't begin in the middle of a word.
fn ends_with_whole(text: Str, end: Str) -> Bool {
  claim if text == end or text.ends_with(" " + end) { result }

  // This runs for a whole list, and the first byte rules out nearly all of it.
  if end.size > text.size or (end.size > 0 and text[text.size - end.size] != end[0]) {
    return false
  }

  var before = text.strip_suffix(end) else return false
  not (before.next_back() is some(c) and is_in_word(c))
}

fn is_in_word(c: Char) -> Bool { unicode.is_letter(c) or c is '.' }

// Matches "U.S.", "e.g." and "Ph.D.", but not "example.com.".
fn is_dotted(word: Str) -> Bool {
  parts = word.trim_suffix(".").split('.').list()
  parts.size > 1 and parts.all(part => 1 <= part.char_count() <= 2)
}

// Matches the last letter of "J.", "Smith, J.", "J. R." and "J.-P.", but not of "plan B.".
fn is_initial(before: Str, word: Str) -> Bool {
  name = unicode.trim(before).trim_suffix("-")
  word.char_count() == 2 and (name.is_empty() or name.ends_with(",") or name.ends_with("."))
}

pub fn ending_of(text: Str) -> Ending {
  claim if text.ends_with(".") { result.marks.has(:period) }

  (inside, after) = unicode.split_suffix_where(text, c => is_quote_mark(c) or is_invisible(c))
  (_, run) = unicode.split_suffix_where(inside, c => counts_as(c) is not none)

  prove if text.ends_with(".") { run.ends_with(".") }
  var ending = Ending { is_quoted: after.chars.any(is_quote_mark) }
  for c in run.chars {
    invariant if text.ends_with(".") { ending.marks.has(:period) or _rest.ends_with(".") }

    if counts_as(c) is some(mark) { ending.marks.push_unique(mark) }
  }

  ending
}

// An ellipsis can end a sentence, as a period does.
fn counts_as(c: Char) -> Mark? {
  match c {
    '…' => :period
    '—' | '–' => :dash
    else => Mark.of_glyph(c)
  }
}

// Any of these may close a quotation, since German closes with what English opens with.
pub fn is_quote_mark(c: Char) -> Bool {
  c is '"' | '\'' or unicode.category(c) is :initial_punctuation | :final_punctuation
}

pub fn is_invisible(c: Char) -> Bool { c.is_space() or unicode.is_default_ignorable(c) }
