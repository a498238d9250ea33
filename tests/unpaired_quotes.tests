// The end of a sentence whose last marks are followed by a tag, and then by unpaired quote marks.

import punctuate { aside, comma, group, question_mark, rich_text, sentence, text }
import ./helpers { starred }

fn said(typed: Str) -> Text { starred(sentence([rich_text(typed)])) }

test "an italic abbreviation before a quote mark ends its sentence" {
  expect said("<i>Acme Inc.</i>”") == "*Acme Inc.*”"
  expect said(`he said:"see <i>Smith et al.</i>"`) == `He said:"see *Smith et al.*"`
  expect said("Acme Inc.<i>”</i> ’") == "Acme Inc.*”* ’"
}

test "so does a question mark, which is written once" {
  expect said("<i>Who?</i>”") == "*Who?*”"
  expect starred(sentence([rich_text("<i>Who?</i>”"), question_mark])) == "*Who?*”"
}

test "other words there still get a period" {
  expect said("<i>Acme</i>”") == "*Acme*”."
  expect said("<i>Acme Inc.</i>”s") == "*Acme Inc.*”s."
  expect said("<i></i>? ”") == "”."
}

test "the marks before the tag absorb no separator" {
  expect starred(group([rich_text("<i>Who?</i>”"), comma, text("x")])) == "*Who?*”, x"
  expect said("<i>Who?</i>”, <i>x</i>") == "*Who?*”, *x*."
}

test "a period in typed brackets doesn't end a sentence, but one in a bracketed sentence does" {
  expect starred(sentence([text("Smith, J. (Ed.)")])) == "Smith, J. (Ed.)."
  expect starred(sentence([text("He left. (See above.)")])) == "He left. (See above.)."

  pieces = [sentence([text("He left.")]), aside([sentence([text("See above.")])])]
  expect starred(group(pieces)) == "He left. (See above.)"
}
