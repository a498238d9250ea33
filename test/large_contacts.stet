// Entities, marks and quote marks that are cut or repeated a quarter of a million times, in French.
// These take under a second each, and would take minutes if each part read all the others.

import punctuate { french, render, sentence }
import ./support/tags { compare_without_tags }

fn main() -> u8 {
  cases = [
    ("a &", "a<i>b</i>", "; c"),
    ("a ", "&amp<i>; </i>", "c"),
    ("a ", "&<i>&</i>", "amp;"),
    ("a", "?!<i></i>", "b"),
    ("a", ";<i>b</i>", ""),
    ("Inc.", "<i>”</i>", ""),
    ("", "«Go.<i></i>,» ", "c"),
    ("«Go.,» ", "<i></i> ", "c"),
  ]

  compare_without_tags(cases, piece => [render(sentence([piece]), french).text()])
}
