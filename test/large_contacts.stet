// Entities, marks and quote marks that are cut or repeated a quarter of a million times, in French.
// These take under a second each, and would take minutes if each part read all the others.

import punctuate { french, render, rich_text, sentence }

fn said(typed: Str) -> Text { render(sentence([rich_text(typed)]), french).text() }

fn main() -> u8 {
  for (first, repeated, last) in [
    ("a &", "a<i>b</i>", "; c"),
    ("a ", "&amp<i>; </i>", "c"),
    ("a ", "&<i>&</i>", "amp;"),
    ("a", "?!<i></i>", "b"),
    ("a", ";<i>b</i>", ""),
    ("Inc.", "<i>”</i>", ""),
    ("", "«Go.<i></i>,» ", "c"),
    ("«Go.,» ", "<i></i> ", "c"),
  ] {
    typed = first + repeated.repeat(250_000) + last
    start = Clock.monotonic()
    output = said(typed)
    if Clock.monotonic() - start > 20s
        or output != said(typed.replace("<i>", "").replace("</i>", "")) {
      Log.line("the tags in {repeated} changed the text, or took too long")
      return 1
    }
  }

  0
}
