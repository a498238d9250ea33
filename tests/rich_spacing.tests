// A locale's spaces beside the marks that are next to a tag.

import punctuate { Conventions, exclamation_mark, french, glued, group, render, rich_text, text }
import punctuate { uppercase }
import random
import ./helpers { pick, rich, starred, visible, with_tags }

test "a tag adds no space inside a word" {
  expect rich("10:<i>30</i>", french) == "10:*30*"
  expect rich("doi:<code>10.1/x</code>", french) == "doi:10.1/x"
  expect rich("std::<i>vector</i>", french) == "std::*vector*"
  expect rich("<i>10:</i>30, <i>a</i>:<i></i>b, c:<i>:</i>d", french) == "*10:*30, *a*:b, c:*:*d"
}

test "a tag takes no space from a mark that ends a word" {
  expect rich("<i>Quoi</i>?!", french) == "*Quoi*^?!"
  expect rich("(<i>Quoi</i>?)", french) == "(*Quoi*^?)"
  expect rich("Titre<i>: suite</i>", french) == "Titre*~: suite*"
  expect rich("<i>Titre</i>: <i>suite</i>", french) == "*Titre*~: *suite*"
  expect rich("«<i>Dune</i>", french) == "«*~Dune*"
  expect rich("«<code>ls</code>", french) == "«~ls"
}

test "the spaces are the same in an uppercase" {
  heading = uppercase([rich_text("<i>quoi</i>?! à 10:<i>30</i>, doi:<code>10.1/x</code>")])
  expect starred(heading, french) == "*QUOI*^?! À 10:*30*, DOI:10.1/x"
}

test "code counts as a letter, whatever it holds" {
  code = each("x", "(", "?", " ", ")")
  expect rich("<code>{code}</code>:<code>{code}</code>", french) == "{code}:{code}"
  expect rich("<code>{code}</code>! a", french) == "{code}^! a"
  expect rich("<code>{code}</code>!?", french) == "{code}^!?"
}

test "empty code is a blank field, and no letter" {
  expect rich("a:<code></code> b:<code></code>c", french) == "a~: b:c"
  expect rich("<code></code>?! a", french) == "?! a"
}

test "a pair that holds only marks gets no space" {
  expect rich("Quoi<i>?</i> Quoi?<i>!</i> non", french) == "Quoi*?* Quoi^?*!* non"
}

test "a mark that touches no word of its rich text is spaced as a piece or a text is" {
  expect rich("Titre :<i>suite</i>", french) == "Titre~:*suite*"
  expect rich("«a»:<i>b</i> «c»?!", french) == "«~a~»~:*b* «~c~»?!"
  expect starred(glued([rich_text("<i>10</i>:"), text("30")]), french) == "*10*~:30"
  expect starred(glued([text("Quoi"), rich_text("<i>?! a</i>")]), french) == "Quoi*?! a*"
  expect starred(group([rich_text("<code>a?</code>"), exclamation_mark]), french) == "a?!"
}

// W stands for a word that may be code.
const words: List<Text> = ["W", "W", "10", "(W", "W)", "&amp;", "é"]

const marks: List<Text> = [
  "", ":", "::", ";", "?", "!", "?!", "!!", ",", ".", "…", "—", "»", "”", "/",
]

// Draws words, each with the marks that touch it, and perhaps a space.
fn draw_text(edit rng: random.Rng) -> Text {
  var text = ""
  for _ in 0..=rng.below(3) {
    text.add(pick(edit rng, words))
    for _ in 0..=rng.below(2) { text.add(pick(edit rng, marks)) }
    text.add(pick(edit rng, ["", " "]))
  }

  text
}

// Both spaces are the same, since no rule says which wins where two marks each ask for one.
const airy = Conventions {
  ..french,
  space_before: Map.of(",;:.?!—".char_list(), c => (c, '\u{202f}')),
  space_after: Map.of(":—".char_list(), c => (c, '\u{202f}')),
}

fn without_spaces(output: Str) -> Text { output.replace("~", "").replace("^", "") }

test "a mark that touches a word has the space that it would have with no tags" (seed: u64) {
  var rng = random.new(seed), compared = 0
  for _ in 0..100 {
    plain = draw_text(edit rng)
    code = pick(edit rng, ["\{", "?\}", "\}", "\{ "])
    is_code = rng.below(2) == 0
    typed =
      with_tags(edit rng, plain).replace("W", if is_code { "<code>{code}</code>" } else { "W" })
    style = if rng.below(4) == 0 { airy } else { french }
    prose = render(rich_text(typed), style)
    found = visible(prose.text().replace(code, "W"))
    expected = visible(render(rich_text(plain), style).text())

    // A pair of only marks is verbatim, and marks that meet at a tag may absorb each other.
    if prose.spans.any(span => span.role is :verbatim and span.text != code) { continue }
    if without_spaces(found) != without_spaces(expected) { continue }

    expect (typed, found) == (typed, expected)
    compared += 1
  }

  expect compared > 30
}
