import punctuate { Conventions, abbreviation, american, aside, between_commas, colon, comma, empty }
import punctuate { group, joined, period, question_mark, quote, quoted_title, render, semicolon }
import punctuate { sentence, text, title, verbatim }
import ./helpers { de, html, starred, uk, us }

test "a title's question mark ends a quoted sentence, and the sentence around that" {
  read = sentence([text("I read"), quoted_title("Who Goes There?"), each(empty, question_mark)])
  expect us(sentence([text("She said,"), quote([read])])) == "She said, “I read ‘Who Goes There?’”"
  expect html(sentence([text("We saw"), title("Oklahoma!")])) == "We saw <i>Oklahoma!</i>"
}

test "an abbreviation's period also ends the sentence" {
  acme = each(abbreviation("Acme Inc."), text("Acme Inc."), verbatim("Acme Inc."))
  expect us(sentence([acme])) == "Acme Inc."
  expect us(sentence([acme, each(period, comma, text("."))])) == "Acme Inc."
  expect uk(sentence([quote([acme])])) == "‘Acme Inc.’"
  expect uk(sentence([quote([sentence([acme])]), text("is it")])) == "‘Acme Inc.’ is it."
  expect us(sentence([aside([acme])])) == "(Acme Inc.)."
}

test "an invisible character after a mark doesn't hide it" {
  expect us(sentence([abbreviation("Inc.\u{200e}")])) == "Inc.\u{200e}"
  expect us(sentence([title("Who?\u{200b}")])) == "Who?\u{200b}"
}

test "an abbreviation's period absorbs no other mark" {
  expect us(group([abbreviation("Wm."), comma, abbreviation("Wm."), question_mark])) == "Wm., Wm.?"
  expect us(group([quoted_title("Monsters, Inc."), comma, text("a film")]))
    == "“Monsters, Inc.,” a film"
  expect us(sentence([abbreviation("Mr")])) == "Mr."
  expect us(sentence([text("Figs etc.,")])) == "Figs etc."
}

test "abbreviations in ordinary text are known by the locale's list, or by their shape" {
  name = each("and so on, Etc.", "the U.S.", "a Ph.D.", "Smith, J.", "J. R.", "Sartre, J.-P.", "É.")
  expect us(joined(comma, [text(name), text("x")])) == "{name}, x"
  expect us(group([quote([text(name)]), comma, text("x")])) == "“{name},” x"
  expect de(group([quote([text("a usw.")]), comma, text("x")])) == "„a usw.“, x"
  expect de(joined(comma, [text("a usw."), text("z. B."), text("x")])) == "a usw., z. B., x"
}

test "a listed abbreviation can have spaces, hyphens or digits in it" {
  listed = Conventions { ..american, abbreviations: ["op. cit.", "c.-à-d.", "4to."] }
  name = each("op. cit.", "see op. cit.", "c.-à-d.", "in 4to.")
  expect render(group([quote([text(name)]), comma, text("x")]), listed).text() == "“{name},” x"
  expect render(group([text("shop. cit."), question_mark]), listed).text() == "shop. cit?"
}

test "an abbreviation can begin after a digit or a hyphen" {
  words = each("50p.", "co-ed.", "No, I.")
  expect us(group([quoted_title(words), comma, text("x")])) == "“{words},” x"
}

test "any other typed period is a full stop only in the last words" {
  words = each(
    "I said no",
    "Use plan B",
    "See example.com",
    "See example.co",
    "It is 3.5",
    "I can’t",
    "I met Ed",
  )
  expect us(group([quote([text("{words}.")]), comma, text("he said")])) == "“{words},” he said"
  expect us(group([text("{words}."), comma, text("X")])) == "{words}., X"
  expect us(group([text("{words}."), question_mark])) == "{words}?"
}

test "an abbreviation that isn't recognized loses its period as the last words, unless it's marked" {
  word = each("nuts...etc", "J-P", "ACME INC")
  expect us(sentence([text("any {word}."), question_mark])) == "Any {word}?"
  expect us(sentence([abbreviation("any {word}."), question_mark])) == "Any {word}.?"
}

test "words are last through marks, empty pieces, italics and remarks" {
  ed = each(title("Ed."), between_commas([text("Ed.")]), group([text("Ed."), comma, empty]))
  expect us(group([quote([ed]), comma, text("she said")])) == "“Ed,” she said"
  expect us(group([sentence([ed, question_mark]), text("Yes")])) == "Ed? Yes"
  expect us(group([ed, empty, question_mark])) == "Ed?"
}

test "an aside keeps its last typed period, unless a sentence or a quotation ends there" {
  press = text("Univ. Pr.")
  expect us(sentence([aside([press]), text("has it")])) == "(Univ. Pr.) has it."
  expect us(sentence([quote([aside([press])]), question_mark])) == "“(Univ. Pr.)”?"
  expect us(sentence([aside([sentence([press])]), text("has it")])) == "(Univ. Pr) has it."
  expect us(sentence([aside([quote([press])]), text("has it")])) == "(“Univ. Pr”) has it."
}

test "a period in typed brackets doesn't end a sentence, but one in a bracketed sentence does" {
  expect starred(sentence([text("Smith, J. (Ed.)")])) == "Smith, J. (Ed.)."
  expect starred(sentence([text("He left. (See above.)")])) == "He left. (See above.)."

  pieces = [sentence([text("He left.")]), aside([sentence([text("See above.")])])]
  expect starred(group(pieces)) == "He left. (See above.)"
}

test "an ellipsis is kept whole, and ends a sentence" {
  dots = each("Wait...", "Wait…", "Wait . . .", ". . . Wait . . .")
  expect us(sentence([text(dots)])) == dots
  expect us(group([quote([text(dots)]), comma, text("he said")])) == "“{dots},” he said"
}

test "a typed run of marks is kept whole" {
  expect us(sentence([text("What?!"), question_mark])) == "What?!"
  expect us(sentence([quoted_title("!!!")])) == "“!!!”"
  expect us(sentence([quoted_title("?")])) == "“?”"
  expect us(sentence([quoted_title("Who?."), comma, text("he said")])) == "“Who?” he said."
}

test "a text of ?! is words" { expect us(group([text("What"), text("?!")])) == "What ?!" }

test "marks inside typed quotes aren't doubled" {
  expect us(sentence([text("He wrote \"etc.\"")])) == "He wrote \"etc.\""
  expect us(sentence([text("He asked “why?”")])) == "He asked “why?”"
  expect us(group([text("“Why?”"), semicolon, text("the dogs’"), period])) == "“Why?”; the dogs’."
}

test "an abbreviation's period ends the sentence from inside any typed quote marks" {
  expect us(sentence([text("he wrote 'etc.'")])) == "He wrote 'etc.'"

  closing = each("'", "\"", "’", "”", "‘", "“", "»", "«", "›", "‹")
  words = "He wrote etc.{closing}{each("", "'", "\"", "”")}"
  expect us(sentence([each(text(words), abbreviation(words), title(words))])) == words
}

test "a typed separator is treated as a piece of its own" {
  expect us(joined(text(", "), [text("a,"), empty, text("b;"), text("c")])) == "a, b; c"
  expect us(joined(text(", "), [text("a"), text("b")])) == "a, b"
  expect us(group([quoted_title("A"), text(", and"), text(".NET")])) == "“A,” and .NET"
  expect us(group([empty, text(": a"), text("by,"), text("")])) == "a by"
}

test "the marks that end verbatim text are never absorbed, and swallow no separator" {
  expect us(sentence([verbatim("x = 1;")])) == "x = 1;."
  expect us(sentence([verbatim("Yahoo!"), comma, verbatim("Yahoo!")])) == "Yahoo!, Yahoo!"
  expect us(group([verbatim("C:"), colon, verbatim("ls ."), comma, verbatim(",")])) == "C: ls ., ,"
}

test "a mark in a verbatim quotation stands in for one outside" {
  expect us(joined(comma, [quote([verbatim(",")]), text("x")])) == "“,” x"
  expect us(sentence([text("type"), quote([verbatim("cd ..")])])) == "Type “cd ..”"
}
