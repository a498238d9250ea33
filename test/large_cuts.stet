// One word that's cut half a million times. These take under a second each, and would take minutes
// if each part read all the others.

import punctuate { Conventions, Piece, SpecialCapital, american, render, sentence, uppercase }
import ./support/tags { compare_without_tags }

// The heading has a special capital that spans the cuts.
fn as_sentence_and_heading(piece: Piece) -> List<Text> {
  special_capitals: List<SpecialCapital> = [SpecialCapital { small: "aba", capital: "XYZ" }]
  heading = render(uppercase([piece]), Conventions { ..american, special_capitals })
  [render(sentence([piece]), american).text(), heading.text()]
}

fn main() -> u8 {
  cases = [
    ("", "a<i>b</i>", "s."),
    ("a", ".<i></i>", "s."),
    ("", "(<i>(</i>", "s."),
    ("a", "<i></i>", "s."),
  ]

  compare_without_tags(cases, as_sentence_and_heading)
}
