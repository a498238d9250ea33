import punctuate { Conventions, american, aside, colon, comma, group, italic, question_mark, quote }
import punctuate { quoted_title, render, semicolon, sentence, text, title, verbatim }
import ./helpers { de, html, uk, us }

test "a comma or a period after a quotation moves inside where the style asks" {
  piece = sentence([quote([text("A")]), comma, quote([text("b"), quoted_title("C")])])
  expect us(piece) == "“A,” “b ‘C.’”"
  expect uk(piece) == "‘A’, ‘b “C”’."
  expect de(piece) == "„A“, „b ‚C‘“."
}

test "other marks stay outside" {
  a = quoted_title("A")
  expect us(group([a, semicolon, a, colon, a, question_mark])) == "“A”; “A”: “A”?"
}

test "a comma at the end of a quotation moves outside where the style asks" {
  piece = group([quote([quote([text("Ja"), comma])]), text("sagte er")])
  expect de(piece) == "„‚Ja‘“, sagte er"
  expect uk(piece) == "‘“Ja,”’ sagte er"
}

test "no mark moves across a bracket" {
  expect us(sentence([quote([text("A"), aside([quoted_title("B")])])])) == "“A (‘B’).”"
  expect us(sentence([aside([quoted_title("B")])])) == "(“B”)."
  expect de(aside([quote([text("a"), comma])])) == "(„a“,)"
  expect de(sentence([quote([text("er kam"), aside([text("spät,")])]), text("x")]))
    == "„Er kam (spät,)“ x."
}

test "a mark enters italics only on its way into a quotation" {
  expect html(sentence([title("Dune")])) == "<i>Dune</i>."
  expect html(sentence([quote([title("Dune")])])) == "“<i>Dune</i>.”"
  expect html(sentence([italic([text("On"), quoted_title("If")])])) == "<i>On “If.”</i>"
}

test "no mark moves into a quotation that's all verbatim" {
  expect us(sentence([text("Type"), quote([verbatim("rm x")])])) == "Type “rm x”."
  expect us(sentence([quote([text("Type"), quote([verbatim("rm x")])])])) == "“Type ‘rm x’.”"
  expect us(sentence([quote([text("My"), verbatim("iPod")])])) == "“My iPod.”"
}

test "a comma moves out of a quotation that's all verbatim" {
  expect de(sentence([quote([verbatim("rm x"), comma]), text("dann")])) == "„rm x“, dann."
}

test "a style can keep the comma after a quoted question" {
  piece = sentence([quote([text("Wer"), question_mark]), comma, text("fragte er")])
  expect us(piece) == "“Wer?” fragte er."
  expect de(piece) == "„Wer?“, fragte er."

  bibliography = Conventions { ..american, keeps_comma_after_question: true }
  expect render(piece, bibliography).text() == "“Wer?,” fragte er."
}

test "a mark doesn't move past the one before it" {
  piece = group([quote([quoted_title("A"), question_mark]), comma, text("b")])
  bibliography = Conventions { ..american, keeps_comma_after_question: true }
  expect render(piece, bibliography).text() == "“‘A’?,” b"
}
