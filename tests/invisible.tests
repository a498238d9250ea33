// Text that's pasted from web pages, with characters at its edges that can't be seen.

import punctuate { Conventions, Piece, abbreviation, american, comma, empty, exclamation_mark }
import punctuate { group, quote, render, rich_text, sentence, text, title, verbatim }
import random
import ./helpers { fr, pick, she_said, us }
import ./outlines { Locale, Reader, Sign, Wrapper, build, conventions_of, read_by, wrap }

test "an invisible character doesn't hide a typed mark, and stays with the words" {
  expect us(sentence([text("Smith,\u{200e}"), text("")])) == "Smith\u{200e}."
  expect she_said(text("Done.\u{200b}")) == "“Done\u{200b},” she said."
  expect us(sentence([text("Smith"), text("\u{feff}, Jr.")])) == "Smith, \u{feff}Jr."
  expect us(sentence([abbreviation("Inc.\u{200e}, .\u{200f}")])) == "Inc.\u{200e}\u{200f}"
}

test "an invisible character doesn't keep a space at an edge" {
  expect us(sentence([text("I"), title("\u{200e} ❤\u{fe0f} \u{200f}")]))
    == "I \u{200e}❤\u{fe0f}\u{200f}."
}

test "an abbreviation or an ellipsis is known through invisible characters" {
  words = each("Acme Inc.\u{200e}", "Acme Inc\u{200e}.", "\u{feff}J.", "Wait.\u{200b}.\u{200b}.")
  expect she_said(text(words)) == "“{words},” she said."
}

test "French spaces go beside marks that have an invisible character next to them" {
  expect fr(text("quoi?\u{200e}")) == "quoi^?\u{200e}"
  expect fr(text("«\u{200e} quoi \u{200f}»")) == "«~\u{200e}quoi\u{200f}~»"
  expect fr(group([text("quoi ?\u{200e}"), exclamation_mark])) == "quoi^?\u{200e}!"
}

test "a zero-width space stays with the words" {
  expect fr(group([text("quoi :\u{200b}"), text("x")])) == "quoi\u{200b}~: x"
}

test "invisible characters alone are empty, and verbatim text keeps what they follow" {
  expect title("\u{200e} \u{feff}").is_empty()
  expect us(sentence([verbatim("Smith, \u{200e}"), text("")])) == "Smith, \u{200e}."
}

test "rich text drops an invisible character with no words" {
  expect us(rich_text("<i>a\u{200f}</i>\u{200e}")) == "a\u{200f}"
  expect us(rich_text("<i>et al</i>.\u{200e}")) == "et al."
}

test "a listed abbreviation can have an invisible character of its own" {
  listed = Conventions { ..american, abbreviations: ["abc\u{200d}."] }
  words = each("abc\u{200d}.", "(abc\u{200d}.\u{200f}")
  expect render(group([quote([text(words)]), comma]), listed).text() == "“{words},”"
}

// Unicode counts the last three as part of a word, and the very last as a letter.
const invisibles = "\u{200e}\u{200b}\u{feff}\u{202c}\u{e0067}\u{ad}\u{fe0f}\u{3164}"

const edge_marks = ".....,,;::??!    \u{a0}…—«»”'()"
const cores: List<Text> = ["so", "etc", "J", "U.S", "Smith, J", "éd", "5", "€", ""]

// Returns a few marks and spaces, with invisible characters among them.
fn draw_edge(edit rng: random.Rng) -> Text {
  var edge = ""
  for _ in 0..rng.below(7) {
    choices = if rng.below(3) == 0 { invisibles } else { edge_marks }
    edge.push_char(pick(edit rng, choices.char_list()))
  }

  edge
}

fn draw_neighbor(edit rng: random.Rng) -> Piece {
  sign = build(:sign(pick(edit rng, Sign.all)))
  pick(edit rng, [empty, text("x"), sign, group([sign, text("x")])])
}

// Returns the characters that can be seen, and those that can't.
fn sorted_out(typed: Str) -> (Text, Text) {
  var seen = "", unseen = ""
  for c in typed.chars {
    if invisibles.contains("{c}") { unseen.push_char(c) } else { seen.push_char(c) }
  }

  (seen, unseen)
}

test "invisible characters at an edge change no mark or space, and stay in order" (seed: u64) {
  var rng = random.new(seed)
  for _ in 0..100 {
    pasted = draw_edge(edit rng) + pick(edit rng, cores) + draw_edge(edit rng)
    (seen, unseen) = sorted_out(pasted)
    reader = pick(edit rng, Reader.all)
    wrapper = pick(edit rng, Wrapper.all)
    before = draw_neighbor(edit rng)
    after = draw_neighbor(edit rng)
    conventions = conventions_of(pick(edit rng, Locale.all))
    outputs = [pasted, seen].map(typed => {
      middle = wrap(wrapper, [before, read_by(reader, typed)])
      render(sentence([text("a"), middle, after]), conventions).text()
    })

    kept = if read_by(reader, seen).is_empty() { "" } else { unseen }
    expect (pasted, sorted_out(outputs[0])) == (pasted, (outputs[1], kept))
  }
}

test "verbatim text is never changed, whatever is at its edges" (seed: u64, locale: Locale) {
  var rng = random.new(seed)
  exact = draw_edge(edit rng) + pick(edit rng, cores) + draw_edge(edit rng) + each("", ".", ", .")
  row = [draw_neighbor(edit rng), verbatim(exact), draw_neighbor(edit rng)]
  spans = render(wrap(each(Wrapper.all), row), conventions_of(locale)).spans
  expect spans.filter(span => span.role is :verbatim).map(span => span.text).join("") == exact
}
