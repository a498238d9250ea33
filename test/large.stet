// Half a million marks or tags that never pair. These take well under a second each, and would take
// minutes if each one searched all the others.

import punctuate { american, render, rich_text }

fn main() -> u8 {
  half = 250_000
  halves = [("“", "’"), (" \"a", "»"), ("<i>", "</em>"), ("<code>", "<code>"), ("<i>\u{200e}", "”")]
  for (first, second) in halves {
    typed = "a " + first.repeat(half) + second.repeat(half)
    start = Clock.monotonic()
    output = render(rich_text(typed), american).text()
    if output != typed or Clock.monotonic() - start > 10s {
      Log.line("{first} and {second} were changed, or took too long")
      return 1
    }
  }

  0
}
