import punctuate { colon, comma, exclamation_mark, group, question_mark, quote, quoted_title }
import punctuate { abbreviation, empty, glued, semicolon, sentence, text, tied, title, verbatim }
import punctuate { Conventions, american, between_commas, dash, french, render }
import unicode
import ./helpers { fr, html, us, visible }
import ./outlines { Sign, build, glyph }

test "French puts nonbreaking spaces inside guillemets and before tall marks" {
  asked = quote([sentence([text("As-tu lu"), quoted_title("Qui va là ?")])])
  expect fr(sentence([text("Elle dit"), colon, asked])) == "Elle dit~: «~As-tu lu “Qui va là^?”~»"
  expect fr(group([quoted_title("A"), semicolon, quoted_title("B"), comma, text("c")]))
    == "«~A~»^; «~B~», c"
}

test "a run of marks gets one space" {
  expect fr(group([text("Quoi"), question_mark, exclamation_mark])) == "Quoi^?!"
  expect fr(group([text("Quoi?"), exclamation_mark])) == "Quoi^?!"
  expect fr(text("Quoi ?! Rien")) == "Quoi^?! Rien"
  expect fr(text("Quoi ? ! Rien ( ? )")) == "Quoi^?^! Rien (^? )"
}

test "a typed mark gets the right space, whichever was typed" {
  gap = each("", " ", "  ", "\u{a0}", "\u{202f}")
  expect fr(text("Titre{gap}: «{gap}quoi{gap}?{gap}», etc.{gap}; non{gap}!"))
    == "Titre~: «~quoi^?~», etc.^; non^!"
  expect fr(group([text("Titre{gap}:"), text("suite")])) == "Titre~: suite"
}

test "a typed mark gets its space even if the words beside it are another piece" {
  expect fr(group([text("«"), title("Dune"), text("» dit-il")])) == "«~Dune~» dit-il"
  expect fr(group([text("Quoi"), each(text("?! Rien"), title("?! Rien"))])) == "Quoi^?! Rien"
  expect fr(group([text("Quoi"), sentence([text("?! Rien")])])) == "Quoi^?! Rien."
  expect fr(group([text("Quoi"), between_commas([text("?! Rien")])])) == "Quoi,^?! Rien"
  expect fr(group([text("Lire"), quoted_title("?! Rien")])) == "Lire «~?! Rien~»"
  expect fr(group([text("voir"), text(":memory"), verbatim("? «"), text("a")]))
    == "voir :memory ? « a"
}

test "a typed mark gets its space before another mark, and a guillemet before anything" {
  after = each("…", "—non", ", non")
  expect fr(text("quoi?{after}")) == "quoi^?{after}"
  expect fr(text("«oui»s")) == "«~oui~»s"
}

test "a locale can have spaces on just one side of its marks" {
  words = text("«quoi?»")
  expect visible(render(words, Conventions { ..french, space_after: Map() }).text()) == "«quoi^?~»"
  expect visible(render(words, Conventions { ..french, space_before: Map() }).text()) == "«~quoi?»"
}

test "a mark inside a word gets no space" {
  words = each("à 10:30", "https://example.org/?q=1", "std::vector", "en 1502 (?)")
  expect fr(text(words)) == words
}

test "verbatim text gets no spaces" {
  expect fr(group([verbatim("a: «b» ?"), semicolon, verbatim("c!")])) == "a: «b» ?^; c!"
}

test "a locale without such spaces leaves typed ones alone" {
  expect us(text("Quoi ? «a»")) == "Quoi ? «a»"
}

test "tied pieces have a nonbreaking space between them, and nowhere else" {
  page = tied([empty, abbreviation("p."), empty, text("12"), empty])
  expect visible(us(group([text("see"), page, text("now")]))) == "see p.~12 now"
  expect visible(us(tied([quoted_title("A"), comma, quoted_title("B C")]))) == "“A,”~“B C”"
}

test "glued pieces have no space between them" {
  expect html(sentence([glued([title("Dune"), text("’s")]), text("end")])) == "<i>Dune</i>’s end."
  expect fr(sentence([glued([text("l’"), quoted_title("Ode")])])) == "L’«~Ode~»."
  expect us(group([text("a"), glued([empty, text("b")])])) == "a b"
}

table Fragment | typed: Str {
  word         | "mot "
  gap          | " "
  opening      | "«"
  closing      | "»"
  asks         | "? "
  shouts       | "! "
  colon        | ": "
  semicolon    | "; "
}

test "French text never has a breaking space before a tall mark, or inside guillemets" (
  texts: List<(List<Fragment>, Bool)>,
) {
  row = texts.map(((fragments, is_title)) => {
    typed = fragments.map(fragment => fragment.typed).join("")
    if is_title { title(typed) } else { text(typed) }
  })

  output = fr(group(row))
  for breakable in ["« ", " »", " ?", " !", " :", " ;"] { expect not output.contains(breakable) }
}

test "a typed mark gets its space before a note's sign, an en dash or an invisible character" {
  after = each("¹", "*", "– non", "\u{200e}")
  expect fr(text("quoi ?{after}")) == "quoi^?{after}"
}

test "the space before a tall mark is nonbreaking, unless the mark begins a word" (next: Char) {
  if unicode.is_letter(next) or unicode.is_digit(next) { return }

  mark = each("?", "!", "?!", ":", ";")
  rest = "{mark}{next} mot"
  output = fr(each(text("mot {rest}"), group([text("mot"), title(rest)])))
  expect output.starts_with(if mark == ":" { "mot~:" } else { "mot^{mark}" })
}

test "a house style's spaces go beside a dash, and after any mark, but not inside a word" {
  around_dash = Map.of_pairs([('—', '\u{202f}')])
  airy = Conventions { ..american, space_before: around_dash, space_after: around_dash }
  expect visible(render(group([text("a"), dash, text("b—c")]), airy).text()) == "a^—^b^—^c"

  labels = Conventions { ..american, space_after: Map.of_pairs([(':', '\u{a0}')]) }
  expect visible(render(group([text("Note:"), text("at: 10:30")]), labels).text())
    == "Note:~at:~10:30"
}

test "any mark gets a style's spaces, whether it's a piece or is typed anywhere in a text" (
  before: List<Sign>,
  after: List<Sign>,
  is_dash_spaced: Bool,
) {
  style = Conventions {
    ..american,
    is_dash_spaced,
    space_before: Map.of(before, sign => (glyph(sign, '—'), '\u{202f}')),
    space_after: Map.of(after, sign => (glyph(sign, '—'), '\u{a0}')),
  }

  sign = each(Sign.all)
  mark = glyph(sign, '—')
  piece = each(
    group([text("a"), build(:sign(sign)), text("b")]),
    group([text("a{mark}"), text("b")]),
    group([text("a"), text("{mark} b")]),
    text("a{mark} b"),
  )

  output = visible(render(piece, style).text())
  expect output.starts_with("a^{mark}") == before.has(sign)
  expect output.ends_with("{mark}~b") == after.has(sign)
  if sign is not :dash { expect render(text("1{mark}2"), style).text() == "1{mark}2" }
}
