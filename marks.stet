// The punctuation marks that can pile up where pieces meet.

// A separator stands between words, and so has no place at the end of a sentence.
pub table Mark | glyph: Char | is_separator: Bool {
  comma        | ','         | true
  semicolon    | ';'         | true
  colon        | ':'         | true
  period       | '.'         | false
  question     | '?'         | false
  exclamation  | '!'         | false
}
