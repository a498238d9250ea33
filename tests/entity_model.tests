// Compares text that has entities with the same text, where each is spelled with symbols that no
// rule knows.

import punctuate { Conventions, Piece, SpecialCapital, french, rich_text }
import random
import ./helpers { pick, starred, with_tags }
import ./outlines { Locale, Reader, conventions_of, read_by, surrounded }

// Returns an entity, with $, % and § in place of its &, # and ;.
fn draw_disguised(edit rng: random.Rng) -> Text {
  (start, choices) = match rng.below(4) {
    0 => ("%", "0123456789")
    1 => (pick(edit rng, ["%x", "%X"]), "09afAF")
    else => (pick(edit rng, ["a", "i", "x", "Z"]), "aizAZ09")
  }

  var name: Text = start
  for _ in 0..=rng.below(4) { name.push_char(pick(edit rng, choices.char_list())) }
  "${name}§"
}

fn undisguised(text: Str) -> Text { text.replace("$", "&").replace("%", "#").replace("§", ";") }

const others: List<Text> = [
  "caf", "etc.", " ", " ", ",", ";", ";", ":", ".", ".", "?", "…", "”", ")",
]

fn draw_text(edit rng: random.Rng) -> Text {
  var text = ""
  for _ in 0..=rng.below(6) {
    text.add(if rng.below(3) == 0 { draw_disguised(edit rng) } else { pick(edit rng, others) })
  }

  text
}

// This has a space for each place in an entity where a house style could ask for one.
const airy = Conventions {
  ..french,
  space_before: Map.of_pairs([(';', '\u{202f}'), ('?', '\u{202f}'), ('#', '\u{a0}')]),
  space_after: Map.of_pairs([(';', '\u{a0}'), ('&', '\u{a0}'), ('#', '\u{a0}')]),
  special_capitals: [SpecialCapital { small: "i", capital: "İ" }],
}

fn read(reader: Reader?, typed: Str) -> Piece {
  if reader is some(plain) { read_by(plain, typed) } else { rich_text(typed) }
}

test "an entity is read as any other word is, with no mark or space in it" (seed: u64) {
  var rng = random.new(seed)
  for _ in 0..100 {
    reader: Reader? = if rng.below(2) == 0 { pick(edit rng, Reader.all) } else { none }
    plain = draw_text(edit rng)
    disguised = if reader is none { with_tags(edit rng, plain) } else { plain }
    typed = undisguised(disguised)
    style = if rng.below(3) == 0 { airy } else { conventions_of(pick(edit rng, Locale.all)) }
    place = u64(rng.below(1 << 32))

    found = starred(surrounded(read(reader, typed), place), style)
    expected = undisguised(starred(surrounded(read(reader, disguised), place), style))
    expect (typed, found) == (typed, expected)
  }
}
