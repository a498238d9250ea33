// Rule 5 for the builders that read words, which the proofs leave out.

import punctuate { comma, group, joined, quoted_title, sentence, text, title, verbatim }
import unicode
import ./helpers { html, us }
import ./outlines { Reader, Sign, glyph, read_by }

test "a symbol is a word" {
  expect us(sentence([text("it costs"), text("5"), text("€")])) == "It costs 5 €."

  symbol = each("€", "$", "+", "≤", "©", "😀", "^", "%", "&", "-", "½")
  expect us(read_by(each(Reader.text, :abbreviation, :title), symbol)) == symbol
}

test "any character that can be seen is kept, even as a whole text" {
  // The planes after these have only more ideographs, and private or invisible characters.
  for code in 0..0x20000 {
    c = Char.of(u32(code)) else continue
    if c.is_space() or unicode.is_default_ignorable(c) or ",;:.?!".contains("{c}") { continue }

    for reader in Reader.all {
      expected = if reader is :quoted_title { "“{c}”" } else { "{c}" }
      expect us(read_by(reader, "{c}")) == expected
    }
  }
}

test "a mark that begins a title stays in it" {
  band = "? and the Mysterians"
  expect html(sentence([text("we played"), title(band)])) == "We played <i>{band}</i>."
  expect us(sentence([text("we played"), quoted_title(band)])) == "We played “{band}.”"
}

test "a lone mark that begins a text can be lost, unless it's verbatim" {
  band = "? and the Mysterians"
  expect us(joined(comma, [text(band), text("b")])) == "and the Mysterians, b"
  expect us(joined(comma, [verbatim(band), text("b")])) == "{band}, b"
}

test "no mark moves out of the start of a title or an abbreviation" (marks: List<(Sign, Bool)>) {
  start = marks.map(((sign, is_spaced)) => "{glyph(sign, '—')}{if is_spaced { " " } else { "" }}")
  name = start.join("") + "b"
  reader = each(Reader.title, :quoted_title, :abbreviation)
  expected = match reader {
    :title => "a <i>{name}</i>"
    :quoted_title => "a “{name}”"
    else => "a {name}"
  }

  expect html(group([text("a"), read_by(reader, name)])) == expected
}
