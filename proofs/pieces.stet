// Lemmas for the claims in pieces.stet.

part of pieces

proof fn separators_of_marks(marks: [Mark]) {
  claim without_last_separators(marks.map(mark => Token.mark(mark)))
    == marks.filter(mark => not mark.is_separator).map(mark => Token.mark(mark))

  if marks.size > 0 { separators_of_marks(marks[..marks.size - 1]) }
}

// Nothing is dropped ahead of the last words.
proof fn separators_after_words(front: [Token], back: [Token]) {
  require words_in(back) != []

  claim without_last_separators(front + back) == front + without_last_separators(back)

  if back.last() is some(last) and last is not :words(_) {
    separators_after_words(front, back[..back.size - 1])
  }
}
