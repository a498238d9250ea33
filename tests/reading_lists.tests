// Entries made from catalogue fields, any of which may end in a period.

import punctuate { abbreviation, aside, between_commas, colon, comma, german, joined, period }
import punctuate { quote, quoted_title, rich_text, sentence, text, tied, title, uppercase }
import punctuate { verbatim }
import ./helpers { de, html, starred, uk }

test "a field's period doesn't swallow the separator after it" {
  fields = [text("Kennedy, John F."), title("Profiles in Courage"), text("1956")]
  expect html(sentence([joined(comma, fields)]))
    == "Kennedy, John F., <i>Profiles in Courage</i>, 1956."

  imprint = aside([joined(colon, [text("Cambridge, Mass."), text("Harvard Univ. Pr.")])])
  expect html(sentence([title("Works"), imprint]))
    == "<i>Works</i> (Cambridge, Mass.: Harvard Univ. Pr.)."
}

test "a title keeps its period before more words" {
  expect html(sentence([title("J. Am. Chem. Soc."), text("12"), aside([text("1999")])]))
    == "<i>J. Am. Chem. Soc.</i> 12 (1999)."
  expect html(sentence([joined(comma, [title("Phys. Rev. Lett."), title("Ann. Math.")])]))
    == "<i>Phys. Rev. Lett.</i>, <i>Ann. Math.</i>"
  expect html(sentence([title("Profiles."), comma, text("1956")])) == "<i>Profiles.</i>, 1956."
}

test "an ordinal keeps its period before a remark, and at the end of one" {
  born = between_commas([text("geboren am 5.")])
  expect de(sentence([text("Ludwig XIV."), born, text("regierte lange")]))
    == "Ludwig XIV., geboren am 5., regierte lange."
}

test "fields that are joined by periods get one each" {
  fields = [text("Lee, Ann B."), quoted_title("On courage."), title("Profiles."), text("1956")]
  entry = sentence([joined(period, fields)])
  expect html(entry) == "Lee, Ann B. “On courage.” <i>Profiles.</i> 1956."
  expect uk(entry) == "Lee, Ann B. ‘On courage.’ Profiles. 1956."
}

test "an entry with every kind of field follows its locale" {
  fields = [
    uppercase([text("Müller, J.")]),
    quote([rich_text("on <i>Faust</i>'s 'Why?'")]),
    title("Ann. Phil."),
    text(""),
    tied([abbreviation("p."), text("7")]),
  ]

  entry = sentence([joined(comma, fields)])
  expect starred(entry) == "MÜLLER, J., “on *Faust*’s ‘Why?’” *Ann. Phil.*, p.~7."
  expect starred(entry, german) == "MÜLLER, J., „on *Faust*’s ‚Why?‘“, *Ann. Phil.*, p.~7."
}

test "a name that ends in ! takes a list's comma, unless it's verbatim" {
  expect starred(joined(comma, [text("Yahoo!"), text("Google")])) == "Yahoo! Google"
  expect starred(joined(comma, [verbatim("Yahoo!"), text("Google")])) == "Yahoo!, Google"
}

test "the dash of an open range stands in for a field's period" {
  expect starred(sentence([joined(period, [text("Smith, 1950–"), title("Works")])]))
    == "Smith, 1950– *Works*."
}
