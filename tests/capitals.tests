import punctuate { Conventions, SpecialCapital, abbreviation, american, aside, comma, empty, glued }
import punctuate { group, question_mark, quote, render, rich_text, sentence, text, title, verbatim }
import ./helpers { starred, us }

test "a sentence's first word gets a capital, however deep it is" {
  expect us(sentence([empty, comma, quote([aside([title("émile")])]), text("won")]))
    == "“(Émile)” won."
  expect us(sentence([abbreviation("e.g."), text("this")])) == "E.g. this."
}

test "a quotation gets a capital only if it's a sentence" {
  expect us(sentence([text("he said"), quote([text("no")])])) == "He said “no.”"
  expect us(sentence([text("he said,"), quote([sentence([text("no")])])])) == "He said, “No.”"
  expect us(group([text("no")])) == "no"
}

test "the capital looks past typed opening marks" {
  expect us(sentence([text("’tis so")])) == "’Tis so."
  expect us(sentence([text("¿qué?")])) == "¿Qué?"
  expect us(sentence([text("—¡ay!")])) == "—¡Ay!"
  expect us(sentence([text("… (and) so")])) == "… (And) so."
  expect us(sentence([text("l’Europe")])) == "L’Europe."
  expect us(sentence([text("ǆep")])) == "ǅep."
}

test "a word that has its own form keeps it, and the next word doesn't take the capital" {
  word = each("3rd", "@ann", ".net", "iPhone", "東京")
  expect us(sentence([text(word), text("won")])) == "{word} won."
  expect us(sentence([verbatim("bell hooks"), text("won")])) == "bell hooks won."
}

test "a word's own capital counts after a digit, but not after a hyphen" {
  expect us(sentence([text("m6A levels rose")])) == "m6A levels rose."
  expect us(sentence([text("m⁶A levels rose")])) == "m⁶A levels rose."
  expect starred(sentence([rich_text("<i>p</i>38MAPK rose")])) == "*p*38MAPK rose."
  expect us(sentence([text("anti-NATO talk")])) == "Anti-NATO talk."
}

test "a name with no capital of its own gets one, unless it's verbatim" {
  (name, changed) = each(("p53", "P53"), ("α-Synuclein", "Α-Synuclein"))
  expect us(sentence([text(name)])) == "{changed}."
  expect us(sentence([verbatim(name)])) == "{name}."
}

test "an address gets a capital unless it's verbatim" {
  expect us(sentence([text("https://example.org")])) == "Https://example.org."
  expect us(sentence([verbatim("https://example.org")])) == "https://example.org."
}

test "a ligature gets no capital" { expect us(sentence([text("\u{fb01}n")])) == "\u{fb01}n." }

test "a locale can have capitals of its own" {
  dutch = Conventions {
    ..american,
    special_capitals: [SpecialCapital { small: "ij", capital: "IJ" }],
  }

  expect render(sentence([text("ijs")]), dutch).text() == "IJs."
  expect render(sentence([text("ik")]), dutch).text() == "Ik."
}

test "the capital looks past an opening mark that's a text of its own, and past either dash" {
  expect us(sentence([glued([text("¿"), text("qué")]), question_mark])) == "¿Qué?"
  expect us(sentence([text("…"), title("and so")])) == "… And so."
  expect us(sentence([text("– und so")])) == "– Und so."
}

table Opener | typed: Str {
  asks       | "¿"
  shouts     | "¡"
  quotes     | "«"
  brackets   | "["
  fades      | "…"
  long_dash  | "—"
  short_dash | "–"
}

test "the first word gets the capital, however the marks before it are cut into texts" (
  texts: List<List<Opener>>,
) {
  typed = texts.map(openers => openers.map(opener => opener.typed).join(""))
  opening = glued(typed.map(marks => text(marks)))
  word = each(text("so"), title("so"))
  expect us(sentence([glued([opening, word]), word])) == "{typed.join("")}So so."

  // Marks that are set apart stand for a word, as the dashes for a repeated author do.
  if opening.is_empty() { return }
  apart = each(group([opening, comma]), quote([opening]), sentence([opening]))
  expect us(sentence([apart, word])).ends_with(" so.")
}

table Glyph | typed: Str | is_capital: Bool {
  small     | "b"        | false
  accented  | "e\u{301}" | false
  capital   | "A"        | true
  greek     | "Δ"        | true
  digit     | "6"        | false
  arabic    | "٣"        | false
  raised    | "⁶"        | false
  lowered   | "₂"        | false
}

test "a first word is left alone just if it has a capital, wherever in it that is" (
  glyphs: List<Glyph>,
) {
  rest = glyphs.map(glyph => glyph.typed).join("") + each("", " NATO", "-NATO")
  first = if glyphs.any(glyph => glyph.is_capital) { "m" } else { "M" }
  piece = each(text("m{rest}"), title("m{rest}"), rich_text("<i>m</i>{rest}"))
  expect us(sentence([piece])) == "{first}{rest}."
}
