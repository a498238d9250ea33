// The period that a template puts after its last field, whatever that field ends with.

import punctuate { abbreviation, joined, period, quoted_title, sentence, text, title, verbatim }
import ./helpers { html, us }

test "a template's last period isn't doubled, and doesn't follow a comma" {
  acme = each("Acme Inc..", "Acme Inc. .", "Acme Inc., .")
  expect us(sentence([each(text(acme), title(acme), abbreviation(acme))])) == "Acme Inc."
  expect us(sentence([text(each("Smith, .", "Smith, , ."))])) == "Smith."
}

test "an ellipsis and verbatim text keep all their periods" {
  dots = each("Wait...", "Wait. . .", "Smith, ...")
  expect us(sentence([text(dots)])) == dots
  expect us(sentence([verbatim("Acme Inc..")])) == "Acme Inc.."
}

test "fields that bring their own last period get one each" {
  fields = [text("Smith, ."), quoted_title("Who?."), title("Ann. Math.."), text("1999")]
  expect html(sentence([joined(period, fields)])) == "Smith. “Who?” <i>Ann. Math.</i> 1999."
}

test "a template whose fields are all blank leaves just its marks" {
  expect us(sentence([text("Smith"), text(each(",.", ", ."))])) == "Smith."
  expect us(sentence([text("who"), text(each("?.", "? ."))])) == "Who?"
}
