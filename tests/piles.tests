import punctuate { aside, between_commas, colon, comma, empty, exclamation_mark, group, italic }
import punctuate { joined, period, question_mark, quote, quoted_title, semicolon, sentence, text }
import punctuate { title }
import ./helpers { uk, us }

test "of two marks side by side, the stronger absorbs the weaker" {
  rising = [comma, each(semicolon, colon), period, each(question_mark, exclamation_mark)]
  strong = each(0..4)
  weak = each(0..=strong)
  alone = uk(group([text("A"), rising[strong]]))
  expect uk(group([text("A"), rising[weak], rising[strong]])) == alone
  expect uk(group([text("A"), rising[strong], rising[weak]])) == alone
}

test "of a semicolon and a colon, the first stays" {
  expect uk(group([text("A"), colon, empty, semicolon, text("b")])) == "A: b"
  expect uk(group([text("A"), semicolon, empty, colon, text("b")])) == "A; b"
}

test "a mark that's both inside and after an inner piece still absorbs a weaker one" {
  inner = italic([text("A"), each(empty, period), semicolon])
  expect uk(group([inner, semicolon, comma, text("b")])) == "A; b"
}

test "a weaker mark replaces the last one of italics" {
  rest = group([between_commas([text("however")]), text("x")])
  expect us(group([title("Note:"), rest])) == "Note, however, x"
  expect us(group([text("Note:"), rest])) == "Note: however, x"
}

test "a question mark and an exclamation mark both stay, once each" {
  expect uk(group([text("A"), question_mark, exclamation_mark, question_mark])) == "A?!"
  expect uk(sentence([quote([text("Fire"), exclamation_mark]), question_mark])) == "‘Fire!’?"
}

test "a sentence ends with one mark" {
  expect uk(sentence([text("A")])) == "A."
  expect uk(sentence([text("A"), each(comma, colon, period)])) == "A."
  expect uk(sentence([text("A"), question_mark])) == "A?"
  expect uk(sentence([each(empty, period, question_mark)])) == ""
}

test "a quoted question absorbs a period, a comma or another question mark" {
  who = quote([text("Who"), question_mark])
  expect uk(sentence([who, each(empty, question_mark, semicolon)])) == "‘Who?’"
  expect uk(sentence([who, comma, text("she asked")])) == "‘Who?’ she asked."
  expect uk(sentence([who, semicolon, text("nobody knew")])) == "‘Who?’; nobody knew."
}

test "a sentence's last separator goes, even after a question" {
  asked = sentence([quoted_title("Who?"), semicolon])
  expect us(group([asked, sentence([text("nobody knew")])])) == "“Who?” Nobody knew."
}

test "a quoted sentence keeps its period only where the outer sentence ends" {
  here = quote([sentence([text("I am here")])])
  expect uk(sentence([text("He said"), here])) == "He said ‘I am here.’"
  expect uk(sentence([here, comma, text("he said")])) == "‘I am here’, he said."
  expect uk(sentence([text("Did he say"), here, question_mark])) == "Did he say ‘I am here’?"
  expect uk(sentence([italic([here, text("and")]), text("left")])) == "‘I am here’ and left."
  expect uk(group([here, sentence([text("He left")])])) == "‘I am here.’ He left."
}

test "sentences in one quotation keep their periods" {
  both = quote([sentence([text("Go")]), sentence([text("Run")])])
  expect uk(sentence([both, comma, text("he said")])) == "‘Go. Run’, he said."
  expect uk(sentence([quote([sentence([text("Go")])]), both])) == "‘Go.’ ‘Go. Run.’"
}

test "a separator between sentences takes the place of a period" {
  expect uk(joined(semicolon, [sentence([text("A")]), sentence([text("B")])])) == "A; B."
}

test "a mark in brackets doesn't end the sentence around them" {
  expect uk(sentence([text("He left"), aside([text("why"), question_mark])])) == "He left (why?)."
  expect uk(sentence([text("He left"), aside([sentence([text("I ran")])])])) == "He left (I ran)."
  expect uk(group([sentence([text("Go")]), aside([sentence([text("Run")])])])) == "Go. (Run.)"
}
