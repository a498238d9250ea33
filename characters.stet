// The kinds of character that the rules tell apart.

import unicode
import ./marks { Mark }

pub fn is_mark(c: Char) -> Bool { Mark.of_glyph(c) is not none }

pub fn is_separator(c: Char) -> Bool { Mark.of_glyph(c) is some(mark) and mark.is_separator }

// An ellipsis can end a sentence, as a period does.
pub fn counts_as(c: Char) -> Mark? {
  match c {
    '…' => :period
    '—' | '–' => :dash
    else => Mark.of_glyph(c)
  }
}

// Any of these may close a quotation, since German closes with what English opens with.
pub fn is_quote_mark(c: Char) -> Bool {
  c is '"' | '\'' or unicode.category(c) is :initial_punctuation | :final_punctuation
}

pub fn is_letter_or_digit(c: Char) -> Bool { unicode.is_letter(c) or unicode.is_digit(c) }

// A combining accent or a soft hyphen doesn't end a word.
pub fn is_in_word(c: Char) -> Bool {
  unicode.is_letter(c) or c is '\u{ad}' or unicode.category(c) is :nonspacing_mark | :spacing_mark
}

// A word that a tag can cut runs up to a space, a dash, an ellipsis or any mark but a period.
pub fn is_in_unbroken_word(c: Char) -> Bool {
  c is '.' or not (c.is_space() or counts_as(c) is not none)
}

pub fn is_invisible(c: Char) -> Bool { c.is_space() or unicode.is_default_ignorable(c) }

// Returns the text up to its last visible character.
pub fn without_last_invisibles(text: Str) -> Str {
  unicode.split_suffix_where(text, is_invisible).0
}
