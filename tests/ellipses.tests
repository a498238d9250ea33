// Separators on both sides of an ellipsis, as in "1,…,n".

import punctuate { comma, group, rich_text, text, verbatim }
import random
import ./helpers { pick, starred, us }
import ./outlines { Locale, Reader, conventions_of, read_by, surrounded }

test "a comma before an ellipsis doesn't stand in for one after it" {
  expect starred(rich_text("for <i>i</i> = 1,…,<i>n</i>")) == "for *i* = 1,…,*n*"
  expect starred(rich_text("<i>a</i>,..., <i>z</i>")) == "*a*,..., *z*"
  expect us(group([text("1, 2,…"), comma, text("n")])) == "1, 2,…, n"
}

test "in verbatim text it does" {
  expect us(group([verbatim("1, 2,…"), comma, text("n")])) == "1, 2,… n"
  expect us(rich_text("<code>1,...</code>, n")) == "1,... n"
}

test "a comma that's typed after the ellipsis still stands in" {
  expect us(group([text("“1,…,”"), comma, text("n")])) == "“1,…,” n"
}

test "separators before an ellipsis change no mark after it" (seed: u64) {
  var rng = random.new(seed)
  for _ in 0..100 {
    separators = pick(edit rng, [",", ";", ":", ",;", "::", ".,", ",—", ",\u{200e}"])
    ellipsis = pick(edit rng, ["…", "...", "....", "……", ".\u{200e}.."])
    after = pick(edit rng, ["", "", "?", "”", ",”", " »"]) + pick(edit rng, ["", ",", ";", ":"])
    reader: Reader? = if rng.below(3) > 0 { pick(edit rng, Reader.all) } else { none }
    rest = if reader is none { pick(edit rng, ["<i>n</i>", " <i>n</i>", " 'n m'"]) } else { "" }
    conventions = conventions_of(pick(edit rng, Locale.all))
    place = u64(rng.below(1 << 32))

    // A dash in that run does stand in for another.
    bare = if separators.contains("—") { "—" } else { "" }
    outputs = [separators, bare].map(before => {
      typed = "1{before}{ellipsis}{after}{rest}"
      piece = if reader is some(plain) { read_by(plain, typed) } else { rich_text(typed) }
      starred(surrounded(piece, place), conventions)
    })

    ends = outputs.map(output => Text(output.cut_text(ellipsis).1 else panic("it's kept whole")))
    expect (outputs[0], ends[0]) == (outputs[0], ends[1])
  }
}
