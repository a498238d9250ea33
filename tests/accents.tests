// Words that look the same, but have combining accents or soft hyphens in them.

import punctuate { Piece, comma, quote, sentence, text }
import ./helpers { fr, us }

fn said(words: Str) -> Piece { sentence([quote([text(words)]), comma, text("x")]) }

test "an abbreviation isn't found in the middle of such a word" {
  word = each("Montre\u{301}al", "Want\u{ad}ed")
  expect us(said("{word}.")) == "“{word},” x."
}

test "an abbreviation with a combining accent keeps its period" {
  words = each("Zola, E\u{301}.", "La 2e e\u{301}d.", "Les E\u{301}.U.")
  expect fr(said(words)) == "«~{words}~», x."
}

test "such a word keeps its own capitals" {
  word = each("e\u{301}Bay", "i\u{ad}Phone")
  expect us(sentence([text(word)])) == "{word}."
}
