// A period that's typed in rich text, and has more of the same text after it.

import punctuate { aside, comma, joined, rich_text, sentence, text }
import ./helpers { de, starred, us }

fn said(typed: Str) -> Text { starred(sentence([rich_text(typed)])) }

test "a typed period stays before more of its rich text, but not before other words" {
  expect us(sentence([rich_text("he said 'Go.' She said 'No.'"), aside([text("Lee 1999")])]))
    == "He said “Go.” She said “No” (Lee 1999)."
  expect us(sentence([rich_text("'Go.' <i></i> "), rich_text("'No.' x")])) == "“Go” “No.” x."
}

test "it stays at any depth, whatever words follow" {
  expect said("'a \"b.\"' 'c.' <i>'d.'</i> <code>e</code> ('f.')")
    == "“A ‘b.’” “c.” *“d.”* e (“f.”)."
  expect said("'<i>a</i>.' b <i>c, .</i> d") == "“*A*.” b *c.* d."
}

test "it still meets other marks by the old rules" {
  expect said("'Go.', he said") == "“Go,” he said."
  expect said("'Go.'? No") == "“Go”? No."
  expect said("'Go.'. 'Who?'. 'Inc.'. No") == "“Go.” “Who?” “Inc.” No."
  expect said("'Inc.,' he said") == "“Inc.,” he said."
}

test "a word's period and a separator right after it both stay" {
  expect us(rich_text(`"Made in Mass.," he said`)) == "“Made in Mass.,” he said"
  expect de(rich_text(`"Made in Mass.," he said`)) == "„Made in Mass.“, he said"
  expect us(rich_text(`"Go.," he said`)) == "“Go.,” he said"
  expect said("'<i>Mass.</i>;' '<i>Mass</i>.:' <code>x</code>") == "“*Mass.*;” “*Mass*.:” x."
}

test "they don't if anything comes between them, or the rich text has no more words" {
  expect us(rich_text(`"Go.", he said`)) == "“Go,” he said"
  expect us(rich_text("'Go{each(". ,", " .,", "..,")}' he said")) == "“Go.” he said"
  expect us(sentence([rich_text("'Go.,'{each("", " <i></i>", " <code></code>.")}")])) == "“Go.”"
  expect us(sentence([rich_text("'Go.,'"), text("he said")])) == "“Go,” he said."
}

test "a word's period is its own, on either side of an end tag" {
  expect starred(joined(comma, [rich_text("<i>et al</i>."), text("x")])) == "*et al*., x"
  expect starred(joined(comma, [rich_text("<i>et al.</i>"), text("x")])) == "*et al.*, x"
}
