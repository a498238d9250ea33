// A period that's typed in rich text, and has more of the same text after it.

import punctuate { aside, comma, joined, rich_text, sentence, text }
import random
import ./helpers { de, pick, rich_sentence, starred, us }
import ./outlines { Locale, conventions_of, surrounded }

test "a typed period stays before more of its rich text, but not before other words" {
  expect us(sentence([rich_text("he said 'Go.' She said 'No.'"), aside([text("Lee 1999")])]))
    == "He said “Go.” She said “No” (Lee 1999)."
  expect us(sentence([rich_text("'Go.' <i></i> "), rich_text("'No.' x")])) == "“Go” “No.” x."
}

test "it stays at any depth, whatever words follow" {
  expect rich_sentence("'a \"b.\"' 'c.' <i>'d.'</i> <code>e</code> ('f.')")
    == "“A ‘b.’” “c.” *“d.”* e (“f.”)."
  expect rich_sentence("'<i>a</i>.' b <i>c, .</i> d") == "“*A*.” b *c.* d."
}

test "it meets other marks as any quotation's period does" {
  expect rich_sentence("'Go.', he said") == "“Go,” he said."
  expect rich_sentence("'Go.'? No") == "“Go”? No."
  expect rich_sentence("'Go.'. 'Who?'. 'Inc.'. No") == "“Go.” “Who?” “Inc.” No."
  expect rich_sentence("'Inc.,' he said") == "“Inc.,” he said."
}

test "a word's period and a separator right after it both stay" {
  expect us(rich_text(`"Made in Mass.," he said`)) == "“Made in Mass.,” he said"
  expect de(rich_text(`"Made in Mass.," he said`)) == "„Made in Mass.“, he said"
  expect us(rich_text(`"Go.," he said`)) == "“Go.,” he said"
  expect rich_sentence("'<i>Mass.</i>;' '<i>Mass</i>.:' <code>x</code>")
    == "“*Mass.*;” “*Mass*.:” x."
  expect us(rich_text(`"Go.,"; he said`)) == "“Go.”; he said"
}

test "they don't if anything comes between them, or the rich text has no more words" {
  expect us(rich_text(`"Go.", he said`)) == "“Go,” he said"
  expect us(rich_text("'Go{each(". ,", " .,", "..,")}' he said")) == "“Go.” he said"
  expect us(sentence([rich_text("'Go.,'{each("", " <i></i>", " <code></code>.")}")])) == "“Go.”"
  expect us(sentence([rich_text("'Go.,'"), text("he said")])) == "“Go,” he said."
}

test "a word's period is its own, on either side of an end tag" {
  expect starred(joined(comma, [rich_text("<i>et al</i>."), text("x")])) == "*et al*., x"
  expect starred(joined(comma, [rich_text("<i>et al.</i>"), text("x")])) == "*et al.*, x"
}

test "a sentence gets a period after code and a quote mark, a pair of marks, or an unpaired tag" {
  expect rich_sentence("<code>v1.</code>”") == "v1.”."
  expect rich_sentence("Inc.<i>,</i>") == "Inc.*,*."
  expect rich_sentence("Inc.</i>") == "Inc.</i>."
}

// Ways to type a word's period and a separator, which stand for W and S.
const endings = """
  W.S <i>W.S</i> <i>W.</i>S <i>W</i>.S W.<i></i>S W.\u{200e}S W\u{200e}.S W.S<i></i> W.S; W.S.
  """

test "with a separator after it and more words, any word's period acts as that of U.S." (
  seed: u64,
) {
  var rng = random.new(seed)
  for _ in 0..100 {
    word = pick(edit rng, ["Mass", "Go", "No 5", "A.com", "(Ed.)", "Caf&eacute;"])
    ending = pick(edit rng, endings.words().list()).replace("S", pick(edit rng, [",", ";", ":"]))
    (start, end) = pick(edit rng, [("“", "”"), ("a «b ", " »"), ("“‘", "’”"), ("<i>“", "”</i>")])
    outside = pick(edit rng, ["", "", "", ",", ";", ".", "?", " <i></i>"])
    more = pick(edit rng, [" he said", " <i>x</i>", " “y”", " <code>z</code>", "—"])
    conventions = conventions_of(pick(edit rng, Locale.all))
    place = u64(rng.below(1 << 32))

    typed = "{start}{ending}{end}{outside}{more}"
    outputs = [word, "U.S"].map(
      name => starred(surrounded(rich_text(typed.replace("W", name)), place), conventions)
    )

    expect (typed, outputs[0].lower_ascii())
      == (typed, outputs[1].replace("U.S", word).lower_ascii())
  }
}
