// Marks that are typed at the edges of a text, as they are when a template has blank fields.

import punctuate { Piece, colon, comma, empty, group, joined, semicolon, sentence, text }
import ./helpers { us }
import ./outlines { Wrapper, wrap }

test "several separators at one edge all follow the rules" {
  expect us(sentence([text("Smith, , ")])) == "Smith."
  expect us(group([text("Smith, ,"), empty])) == "Smith"
  expect us(sentence([text(", , paris")])) == "Paris."
  expect us(joined(comma, [text("a"), text(", ,"), text("b")])) == "a, b"
}

test "a mark at the start is read, whatever comes after its space" {
  expect us(group([text("Java"), text(", .NET")])) == "Java, .NET"
  expect us(group([empty, text(", ... and")])) == "... and"
  expect us(group([text("Acme Inc."), text(". .NET is next")])) == "Acme Inc. .NET is next"
  expect us(joined(text(", \u{200e}"), [text("a"), text("b")])) == "a, b"
}

test "a double colon stays whole" {
  expect us(group([text("std::"), text("or"), text(":: alone")])) == "std:: or :: alone"
}

table Separator | typed: Str {
  comma         | ","
  semicolon     | ";"
  colon         | ": "
}

table Core  | typed: Str {
  plain     | "one"
  shortened | "etc."
  stopped   | "done."
  asking    | "why?"
  dotted    | ".NET"
  fraction  | ".5"
  fading    | "... so ..."
  spaced    | ". . . so"
  invisible | "\u{200e}"
  blank     | ""
}

// Separators, each with whether a space follows it.
type Edge = List<(Separator, Bool)>

fn typed(edge: Edge) -> Text {
  edge.map(((separator, is_spaced)) => separator.typed + if is_spaced { " " } else { "" }).join("")
}

fn as_pieces(edge: Edge) -> List<Piece> {
  edge.map(((separator, _)) => match separator {
    :comma => comma
    :semicolon => semicolon
    :colon => colon
  })
}

test "any separators at the edges of a text act as they would if each were a piece" (
  start: Edge,
  core: Core,
  end: Edge,
  wrapper: Wrapper,
) {
  words = text(core.typed)
  middle: List<Piece> = if words.is_empty() { [] } else { [words] }
  apart = group(as_pieces(start) + middle + as_pieces(end))
  together = text("{typed(start)} {core.typed}{typed(end)}")

  neighbor = each(empty, text("x"))
  expect us(wrap(wrapper, [neighbor, together, neighbor]))
    == us(wrap(wrapper, [neighbor, apart, neighbor]))
}
