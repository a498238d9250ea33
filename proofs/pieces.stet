// Lemmas for the claims in pieces.stet.

part of pieces

proof fn separators_of_marks(marks: [Mark]) {
  claim without_last_separators(marks.map(mark => Token.mark(mark)))
    == marks.filter(mark => not mark.is_separator).map(mark => Token.mark(mark))

  if marks.size > 0 { separators_of_marks(marks[..marks.size - 1]) }
}

// Nothing is dropped ahead of the last words.
proof fn separators_after_words(front: [Token], back: [Token]) {
  require words_in(back) != []

  claim without_last_separators(front + back) == front + without_last_separators(back)

  if back.last() is some(last) and last is not :words(_) {
    separators_after_words(front, back[..back.size - 1])
  }
}

proof fn tones_of_marks(marks: [Mark]) {
  claim tones_in(marks.filter(mark => mark.is_tone()).map(mark => Token.mark(mark)))
    == tones_in(marks.map(mark => Token.mark(mark)))

  if marks.size > 0 { tones_of_marks(marks[..marks.size - 1]) }
}

proof fn separators_are_no_tones(tokens: [Token]) {
  claim tones_in(without_last_separators(tokens)) == tones_in(tokens)

  if tokens.size > 0 { separators_are_no_tones(tokens[..tokens.size - 1]) }
}

proof fn blank_adds_no_tones(separator: Piece, row: [Piece]) {
  require separator.is_blank()

  claim separated(separator, row).flat_map(piece => piece.tones())
    == row.flat_map(piece => piece.tones())

  if row.size > 0 { blank_adds_no_tones(separator, row[..row.size - 1]) }
}

proof fn uppercase_keeps_shape(tokens: [Token]) {
  spec marked = tokens.map(marked_as_uppercase)

  claim left_open(marked) == left_open(tokens) and words_in(marked).size == words_in(tokens).size
  claim verbatim_in(marked) == verbatim_in(tokens)

  if tokens.size > 0 { uppercase_keeps_shape(tokens[..tokens.size - 1]) }
}
