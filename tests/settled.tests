// The questions that the owner has settled, in the order that NOTES.md gives them.

import punctuate { between_commas, comma, dash, empty, group, joined, quote, quoted_title }
import punctuate { rich_text, semicolon, sentence, text, title, verbatim }
import punctuate { Conventions, SpecialCapital, american, glued, question_mark, uppercase }
import ./helpers { fr, starred, uk, us }

test "a sentence's last separator goes, even after a question" {
  asked = sentence([quoted_title("Who?"), semicolon])
  expect us(group([asked, sentence([text("nobody knew")])])) == "“Who?” Nobody knew."
}

test "a text of ?! is words" { expect us(group([text("What"), text("?!")])) == "What ?!" }

test "a typed dash is part of the words" {
  expect uk(text("a – b")) == "a – b"
  expect us(group([text("a—"), text("b")])) == "a— b"
}

test "a weaker mark replaces the last one of italics" {
  rest = group([between_commas([text("however")]), text("x")])
  expect us(group([title("Note:"), rest])) == "Note, however, x"
  expect us(group([text("Note:"), rest])) == "Note: however, x"
}

test "a blank field drops a separator inside the quotation before it" {
  expect us(group([quote([text("I was"), dash]), empty])) == "“I was”"
}

test "a mark in a verbatim quotation stands in for one outside" {
  expect us(joined(comma, [quote([verbatim(",")]), text("x")])) == "“,” x"
  expect us(sentence([text("type"), quote([verbatim("cd ..")])])) == "Type “cd ..”"
}

test "an abbreviation can begin after a digit or a hyphen" {
  words = each("50p.", "co-ed.", "No, I.")
  expect us(group([quoted_title(words), comma, text("x")])) == "“{words},” x"
}

test "an address gets a capital unless it's verbatim" {
  expect us(sentence([text("https://example.org")])) == "Https://example.org."
  expect us(sentence([verbatim("https://example.org")])) == "https://example.org."
}

test "a zero-width space stays with the words" {
  expect fr(group([text("quoi :\u{200b}"), text("x")])) == "quoi\u{200b}~: x"
}

test "two periods stay as typed if the first doesn't end a word" {
  words = each("Smith, . .", "Smith . .", "Who?..")
  expect us(sentence([text(words)])) == words
}

test "only 'n' is exempt from pairing" {
  expect us(rich_text("Rock 'n' Roll")) == "Rock ’n’ Roll"
  expect us(rich_text("Rock 'N' Roll")) == "Rock “N” Roll"
  expect us(rich_text("Rock ’N’ Roll")) == "Rock ’N’ Roll"
}

test "rich text drops an invisible character with no words" {
  expect us(rich_text("<i>a\u{200f}</i>\u{200e}")) == "a\u{200f}"
  expect us(rich_text("<i>et al</i>.\u{200e}")) == "et al."
}

test "a space between a pair and a mark goes" { expect us(rich_text("<i>a</i> . b")) == "a. b" }

test "a cut word is read without any of the tags before it" {
  (typed, shown) = each(
    ("<i>Plan</i> <i>B</i>.", "“*Plan* *B*,” x"),
    ("<i>Zea mays</i> <i>L</i>.", "“*Zea mays* *L*,” x"),
    ("<i>Zea mays</i> L.", "“*Zea mays* L.,” x"),
  )

  expect starred(sentence([quote([rich_text(typed)]), comma, text("x")])) == "{shown}."
}

test "a second period after an end tag stays if more words follow" {
  expect starred(rich_text("<i>Acme Inc.</i>. Next")) == "*Acme Inc.*. Next"
}

test "a lone period between a pair and an italic word goes with the pair" {
  expect starred(rich_text(`"Java" .<i>NET</i>`)) == "“Java.”*NET*"
  expect starred(rich_text(`"Java" .NET`)) == "“Java” .NET"
}

test "verbatim text keeps its case in an uppercase" {
  expect us(uppercase([text("an"), each(verbatim("iPhone"), rich_text("<code>iPhone</code>"))]))
    == "AN iPhone"
}

test "a word in an uppercase is an abbreviation as it's typed" {
  expect us(sentence([uppercase([text("ed.")]), question_mark])) == "ED.?"
  expect us(sentence([uppercase([text("Ed.")]), question_mark])) == "ED?"
}

test "a special capital doesn't span two glued pieces" {
  special = SpecialCapital { small: "ij", capital: "XY" }
  style = Conventions { ..american, special_capitals: [special] }
  word = glued([text("i"), text("js")])
  expect starred(uppercase([word]), style) == "IJS"
  expect starred(sentence([word]), style) == "Ijs."
  expect starred(uppercase([rich_text("<i>i</i>js")]), style) == "*X*YS"
}
