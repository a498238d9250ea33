// Marks that are typed at the edges of a text, as they are when a template has blank fields.

import punctuate { comma, empty, group, joined, sentence, text }
import ./helpers { us }

test "several separators at one edge all follow the rules" {
  expect us(sentence([text("Smith, , ")])) == "Smith."
  expect us(group([text("Smith, ,"), empty])) == "Smith"
  expect us(sentence([text(", , paris")])) == "Paris."
  expect us(joined(comma, [text("a"), text(", ,"), text("b")])) == "a, b"
}

test "a mark at the start is read, whatever comes after its space" {
  expect us(group([text("Java"), text(", .NET")])) == "Java, .NET"
  expect us(group([empty, text(", ... and")])) == "... and"
  expect us(group([text("Acme Inc."), text(". .NET is next")])) == "Acme Inc. .NET is next"
  expect us(joined(text(", \u{200e}"), [text("a"), text("b")])) == "a, b"
}

test "a double colon stays whole" {
  expect us(group([text("std::"), text("or"), text(":: alone")])) == "std:: or :: alone"
}
