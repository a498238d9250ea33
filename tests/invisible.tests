// Text that's pasted from web pages, with characters at its edges that can't be seen.

import punctuate { abbreviation, comma, exclamation_mark, group, quote, sentence, text, title }
import punctuate { verbatim }
import ./helpers { fr, us }

fn said(words: Str) -> Text { us(sentence([quote([text(words)]), comma, text("he said")])) }

test "an invisible character doesn't hide a typed mark, and stays with the words" {
  expect us(sentence([text("Smith,\u{200e}"), text("")])) == "Smith\u{200e}."
  expect said("Done.\u{200b}") == "“Done\u{200b},” he said."
  expect us(sentence([text("Smith"), text("\u{feff}, Jr.")])) == "Smith, \u{feff}Jr."
  expect us(sentence([abbreviation("Inc.\u{200e}, .\u{200f}")])) == "Inc.\u{200e}\u{200f}"
}

test "an invisible character doesn't keep a space at an edge" {
  expect us(sentence([text("I"), title("\u{200e} ❤\u{fe0f} \u{200f}")]))
    == "I \u{200e}❤\u{fe0f}\u{200f}."
}

test "an abbreviation or an ellipsis is known through invisible characters" {
  words = each("Acme Inc.\u{200e}", "Acme Inc\u{200e}.", "\u{feff}J.", "Wait.\u{200b}.\u{200b}.")
  expect said(words) == "“{words},” he said."
}

test "French spaces go beside marks that have an invisible character next to them" {
  expect fr(text("quoi?\u{200e}")) == "quoi^?\u{200e}"
  expect fr(text("«\u{200e} quoi \u{200f}»")) == "«~\u{200e}quoi\u{200f}~»"
  expect fr(group([text("quoi ?\u{200e}"), exclamation_mark])) == "quoi^?\u{200e}!"
}

test "invisible characters alone are empty, and verbatim text keeps what they follow" {
  expect title("\u{200e} \u{feff}").is_empty()
  expect us(sentence([verbatim("Smith, \u{200e}"), text("")])) == "Smith, \u{200e}."
}
