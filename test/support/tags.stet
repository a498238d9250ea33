// Compares long rich texts with the same texts without their italic tags.

import punctuate { Piece, rich_text }

// Each case is a start, a middle that's repeated a quarter of a million times, and an end. Returns
// the script's exit code, which is 0 if no tag changes what `show` gives, or makes it slow.
pub fn compare_without_tags(cases: [(Str, Str, Str)], show: fn(Piece) -> List<Text>) -> u8 {
  for (first, repeated, last) in cases {
    typed = first + repeated.repeat(250_000) + last
    start = Clock.monotonic()
    outputs = show(rich_text(typed))
    if Clock.monotonic() - start > 20s
        or outputs != show(rich_text(typed.replace("<i>", "").replace("</i>", ""))) {
      Log.line("the tags in {repeated} changed the text, or took too long")
      return 1
    }
  }

  0
}
