// A locale's special capitals, in an `uppercase`.

import punctuate { Conventions, SpecialCapital, american, glued, render, rich_text, sentence, text }
import punctuate { uppercase }
import random
import ./helpers { pick, starred, us, with_tags }

fn with_specials(pairs: [(Str, Str)]) -> Conventions {
  special_capitals = pairs.map(((small, capital)) => SpecialCapital { small, capital })
  Conventions { ..american, special_capitals }
}

test "a special capital is applied wherever its letters stand" {
  turkish = with_specials([("i", "İ")])
  words = uppercase([text("bilgi ırmak")])
  expect us(words) == "BILGI IRMAK"
  expect starred(words, turkish) == "BİLGİ IRMAK"
  expect starred(sentence([uppercase([text("iPhone")]), text("iyi")]), turkish) == "İPHONE iyi."
}

test "the first special capital that matches is used, and then gets Unicode's capitals" {
  conventions = with_specials([("ij", "Ĳ"), ("i", "İ"), ("ik", "?"), ("dzs", "Dzs"), ("ß", "ẞ")])
  expect starred(uppercase([text("bijt ik lándzsa groß")]), conventions) == "BĲT İK LÁNDZSA GROẞ"
}

test "neither a second uppercase nor a sentence applies a special capital again" {
  once = uppercase([text("aha")])
  piece = each(once, uppercase([once]))
  expect starred(sentence([piece]), with_specials([("a", "Aa"), ("A", "X")])) == "AAHAA."
}

test "a special capital is shared out among the parts of a cut word, if it has enough letters" {
  conventions = with_specials([("άι", "ΑΪ"), ("ij", "Ĳ")])
  expect starred(uppercase([rich_text("<i>Μά</i>ιος, τσά<i>ι</i>")]), conventions)
    == "*ΜΑ*ΪΟΣ, ΤΣΑ*Ϊ*"
  expect starred(uppercase([rich_text("bi<i>j</i> w<i>ij</i>")]), conventions) == "BI*J* W*Ĳ*"
}

test "a special capital doesn't reach into code or another piece" {
  conventions = with_specials([("ab", "XY")])
  expect starred(uppercase([rich_text("<i>a</i><code>b</code>")]), conventions) == "*A*b"
  expect starred(uppercase([glued([text("a"), text("b")])]), conventions) == "AB"
  expect starred(glued([uppercase([rich_text("c<i>a</i>")]), text("b")]), conventions) == "C*A*b"
}

test "a special capital doesn't span two glued pieces" {
  style = with_specials([("ij", "XY")])
  word = glued([text("i"), text("js")])
  expect starred(uppercase([word]), style) == "IJS"
  expect starred(sentence([word]), style) == "Ijs."
  expect starred(uppercase([rich_text("<i>i</i>js")]), style) == "*X*YS"
}

fn draw_letters(edit rng: random.Rng, letters: Str, count: Size) -> Text {
  List.filled_by(count, _ => "{pick(edit rng, letters.char_list())}").join("")
}

// A slow model of the rule, for ASCII words.
fn modeled(words: Str, specials: [SpecialCapital]) -> Text {
  if words.is_empty() { return "" }

  for SpecialCapital { small, capital } in specials {
    if words.strip_prefix(small) is some(rest) {
      return capital.upper_ascii() + modeled(rest, specials)
    }
  }

  words[..1].upper_ascii() + modeled(words[1..], specials)
}

test "special capitals are as the model says, however tags cut the words" (seed: u64) {
  var rng = random.new(seed)
  for _ in 0..50 {
    special_capitals = List.filled_by(rng.below(4), _ => {
      small = draw_letters(edit rng, "ab", 1 + rng.below(4))
      SpecialCapital { small, capital: draw_letters(edit rng, "aXYz", small.size + rng.below(2)) }
    })

    words = List.filled_by(2, _ => draw_letters(edit rng, "aabbA", 1 + rng.below(8))).join(" ")
    typed = with_tags(edit rng, words, :dense)
    piece = sentence([glued([uppercase([rich_text(typed)]), text("ab")])])
    output = render(piece, Conventions { ..american, special_capitals }).text()
    expect (typed, output) == (typed, modeled(words, special_capitals) + "ab.")
  }
}
