// Rule 5 for the builders that read words, which the proofs leave out.

import punctuate { sentence, text }
import unicode
import ./helpers { us }
import ./outlines { Reader, read_by }

test "a symbol is a word" {
  expect us(sentence([text("it costs"), text("5"), text("€")])) == "It costs 5 €."

  symbol = each("€", "$", "+", "≤", "©", "😀", "^", "%", "&", "-", "½")
  expect us(read_by(each(Reader.text, :abbreviation, :title), symbol)) == symbol
}

test "any character that can be seen is kept, even as a whole text" {
  // The planes after these have only more ideographs, and private or invisible characters.
  for code in 0..0x20000 {
    c = Char.of(u32(code)) else continue
    if c.is_space() or unicode.is_default_ignorable(c) or ",;:.?!".contains("{c}") { continue }

    for reader in Reader.all {
      expected = if reader is :quoted_title { "“{c}”" } else { "{c}" }
      expect us(read_by(reader, "{c}")) == expected
    }
  }
}
