import punctuate { abbreviation, between_commas, comma, glued, group, joined, question_mark, quote }
import punctuate { quoted_title, rich_text, sentence, text, title, uppercase, verbatim }
import ./helpers { de, fr, she_said, starred, uk, us }

test "a surname is set in capitals, and the words around it aren't" {
  surname = uppercase([text("de Gaulle")])
  fields = [surname, text("Charles"), title("Le Fil de l’épée"), text("1932")]
  expect starred(sentence([joined(comma, fields)]))
    == "DE GAULLE, Charles, *Le Fil de l’épée*, 1932."
  expect us(joined(uppercase([text("or")]), [text("a"), text("b")])) == "a OR b"
}

test "marks meet across the edges of an uppercase as they do a group's" {
  sign = uppercase([quote([text("keep out")]), comma])
  line = sentence([text("the sign said"), sign, text("so we left")])
  expect us(line) == "The sign said “KEEP OUT,” so we left."
  expect uk(line) == "The sign said ‘KEEP OUT’, so we left."
  expect us(group([uppercase([text("note:")]), comma, text("x")])) == "NOTE: x"
  expect us(group([text("a"), uppercase([between_commas([text("b")])]), text("c")])) == "a, B, c"
}

test "the capitals are Unicode's full ones, and a second uppercase changes nothing" {
  greeting = uppercase([text("Grüße aus der Straße 12b")])
  expect de(sentence([each(greeting, uppercase([greeting]))])) == "GRÜSSE AUS DER STRASSE 12B."
  expect de(uppercase([sentence([greeting])])) == "GRÜSSE AUS DER STRASSE 12B."
  expect us(sentence([uppercase([text("ǆep ﬁn e\u{301} 東京")])])) == "ǄEP FIN E\u{301} 東京."
}

test "capitals reach any depth, and keep the locale's spaces" {
  heading = uppercase([sentence([text("où est"), quoted_title("l’été"), question_mark])])
  expect fr(heading) == "OÙ EST «~L’ÉTÉ~»^?"
}

test "rich text gets capitals, and keeps its italics" {
  expect starred(uppercase([rich_text(`Keats's "Ode" and <i>un</i>happy iPhones`)]))
    == "KEATS’S “ODE” AND *UN*HAPPY IPHONES"
  expect us(uppercase([rich_text("a &amp; <i>b")])) == "A &AMP; <I>B"
}

test "a blank uppercase leaves nothing behind" {
  fields = [uppercase([text("")]), text("anonymous"), text("1932")]
  expect us(sentence([joined(comma, fields)])) == "Anonymous, 1932."
}

test "a sentence's capital goes to the word that would have it anyway" {
  expect us(sentence([uppercase([text("de Gaulle")]), text("spoke")])) == "DE GAULLE spoke."
  expect us(sentence([uppercase([text("…")]), text("and so")])) == "… And so."
  expect us(sentence([glued([text("mc"), uppercase([text("coy")]), text("’s")])])) == "McCOY’s."
}

test "verbatim text and code keep their case" {
  expect us(uppercase([text("the"), verbatim("pH"), rich_text("of <code>rm x</code>")]))
    == "THE pH OF rm x"
  expect us(uppercase([text("an"), each(verbatim("iPhone"), rich_text("<code>iPhone</code>"))]))
    == "AN iPhone"
}

test "a unit gets capitals too, unless it's verbatim" {
  expect us(uppercase([text("5 \u{b5}g")])) == "5 \u{39c}G"
  expect us(uppercase([text("take"), verbatim("5 \u{b5}g")])) == "TAKE 5 \u{b5}g"
}

test "an abbreviation keeps its period in capitals" {
  expect she_said(uppercase([text("figs, etc.")])) == "“FIGS, ETC.,” she said."
  expect she_said(uppercase([abbreviation("Mass.")])) == "“MASS.,” she said."
  expect she_said(uppercase([rich_text("Smith <i>et al</i>.")])) == "“SMITH *ET AL*.,” she said."
  expect she_said(uppercase([text("Smith, ß.")])) == "“SMITH, SS.,” she said."
}

test "a word in an uppercase is an abbreviation as it's typed" {
  expect us(sentence([uppercase([text("ed.")]), question_mark])) == "ED.?"
  expect us(sentence([uppercase([text("Ed.")]), question_mark])) == "ED?"
}

test "a typed dash or ellipsis still ends a sentence in capitals" {
  (typed, shown) = each(("was–", "WAS–"), ("wait…", "WAIT…"))
  expect us(sentence([uppercase([text(typed)])])) == shown
}

test "a full stop is still one in capitals" {
  expect she_said(uppercase([text("I met Ed.")])) == "“I MET ED,” she said."
  expect she_said(uppercase([rich_text("Two <i>Hamlet</i>s.")])) == "“TWO *HAMLET*S,” she said."

  // French lists "MM.", but not "mm.".
  expect fr(sentence([uppercase([text("12 mm.")]), question_mark])) == "12 MM^?"
}
