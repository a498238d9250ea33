// A locale's spaces beside the marks that are next to a tag.

import punctuate { exclamation_mark, french, glued, group, rich_text, text }
import ./helpers { starred }

fn shown(typed: Str) -> Text { starred(rich_text(typed), french) }

test "a tag adds no space inside a word" {
  expect shown("10:<i>30</i>") == "10:*30*"
  expect shown("doi:<code>10.1/x</code>") == "doi:10.1/x"
  expect shown("std::<i>vector</i>") == "std::*vector*"
  expect shown("<i>10:</i>30, <i>a</i>:<i></i>b, c:<i>:</i>d") == "*10:*30, *a*:b, c:*:*d"
}

test "a tag takes no space from a mark that ends a word" {
  expect shown("<i>Quoi</i>?!") == "*Quoi*^?!"
  expect shown("(<i>Quoi</i>?)") == "(*Quoi*^?)"
  expect shown("Titre<i>: suite</i>") == "Titre*~: suite*"
  expect shown("<i>Titre</i>: <i>suite</i>") == "*Titre*~: *suite*"
  expect shown("«<i>Dune</i>") == "«*~Dune*"
}

test "code counts as a letter, whatever it holds" {
  code = each("x", "(", "?", " ", ")")
  expect shown("<code>{code}</code>:<code>{code}</code>") == "{code}:{code}"
  expect shown("<code>{code}</code>! a") == "{code}^! a"
  expect shown("<code>{code}</code>!?") == "{code}^!?"
}

test "empty code is a blank field, and no letter" {
  expect shown("a:<code></code> b:<code></code>c") == "a~: b:c"
  expect shown("<code></code>?! a") == "?! a"
}

test "a pair that holds only marks gets no space" {
  expect shown("Quoi<i>?</i> Quoi?<i>!</i> non") == "Quoi*?* Quoi^?*!* non"
}

test "a mark that touches no word of its rich text is spaced as a piece or a text is" {
  expect shown("Titre :<i>suite</i>") == "Titre~:*suite*"
  expect shown("«a»:<i>b</i> «c»?!") == "«~a~»~:*b* «~c~»?!"
  expect starred(glued([rich_text("<i>10</i>:"), text("30")]), french) == "*10*~:30"
  expect starred(glued([text("Quoi"), rich_text("<i>?! a</i>")]), french) == "Quoi*?! a*"
  expect starred(group([rich_text("<code>a?</code>"), exclamation_mark]), french) == "a?!"
}
