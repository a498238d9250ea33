// One word that's cut half a million times. These take under a second each, and would take minutes
// if each part read all the others.

import punctuate { Conventions, SpecialCapital, american, render, rich_text, sentence, uppercase }

// Returns the text as a sentence, and in capitals, of which a special one spans the cuts.
fn said(typed: Str) -> (Text, Text) {
  piece = rich_text(typed)
  special_capitals: List<SpecialCapital> = [SpecialCapital { small: "aba", capital: "XYZ" }]
  heading = render(uppercase([piece]), Conventions { ..american, special_capitals })
  (render(sentence([piece]), american).text(), heading.text())
}

fn main() -> u8 {
  for (first, repeated) in [
    ("", "a<i>b</i>"),
    ("a", ".<i></i>"),
    ("", "(<i>(</i>"),
    ("a", "<i></i>"),
  ] {
    typed = first + repeated.repeat(250_000) + "s."
    start = Clock.monotonic()
    output = said(typed)
    if Clock.monotonic() - start > 20s
        or output != said(typed.replace("<i>", "").replace("</i>", "")) {
      Log.line("the tags in {repeated} changed the word, or took too long")
      return 1
    }
  }

  0
}
