// The end of a sentence whose last marks are followed by a tag, and then by unpaired quote marks.

import punctuate { comma, group, question_mark, render, rich_text, sentence, text }
import random
import ./helpers { pick, rich_sentence, starred, with_tags }
import ./outlines { Locale, Outline, Sign, Wrapper, build, conventions_of, wrap }

test "an italic abbreviation before a quote mark ends its sentence" {
  expect rich_sentence("<i>Acme Inc.</i>”") == "*Acme Inc.*”"
  expect rich_sentence(`he said:"see <i>Smith et al.</i>"`) == `He said:"see *Smith et al.*"`
  expect rich_sentence("Acme Inc.<i>”</i> ’") == "Acme Inc.*”* ’"
}

test "so does a question mark, which is written once" {
  expect rich_sentence("<i>Who?</i>”") == "*Who?*”"
  expect starred(sentence([rich_text("<i>Who?</i>”"), question_mark])) == "*Who?*”"
}

test "other words there still get a period" {
  expect rich_sentence("<i>Acme</i>”") == "*Acme*”."
  expect rich_sentence("<i>Acme Inc.</i>”s") == "*Acme Inc.*”s."
  expect rich_sentence("<i></i>? ”") == "”."
}

test "the marks before the tag absorb no separator" {
  expect starred(group([rich_text("<i>Who?</i>”"), comma, text("x")])) == "*Who?*”, x"
  expect rich_sentence("<i>Who?</i>”, <i>x</i>") == "*Who?*”, *x*."
}

const last_words =
  "Inc. U.S. J. done. plain so, Inc., Who? ho! What?! wait… wait... was— (ed.) &amp;"

// Leaves out the spaces that French adds, and the invisible character, which goes if it's alone in
// its pair.
fn unspaced(output: Str) -> Text {
  output.replace("\u{a0}", "").replace("\u{202f}", "").replace("\u{200e}", "")
}

test "a sentence that has quote marks last ends as it would without its tags" (seed: u64) {
  var rng = random.new(seed)
  for _ in 0..100 {
    word = pick(edit rng, last_words.words().list())
    var quotes = ""
    for _ in 0..rng.below(3) {
      quotes.add(pick(edit rng, ["”", "’", "›", " ”", "”\u{200e}"]))
    }

    quotes.add(pick(edit rng, ["”", "'", "\"", "»"]))

    // A mark that's alone in its pair is verbatim, and two marks meet by other rules across a tag.
    letters = word.trim_chars(ascii_set(",.?!"))
    marks = word[letters.size..]
    tagged = match rng.below(3) {
      0 => "<i>{word}</i>{with_tags(edit rng, quotes)}"
      1 => word + with_tags(edit rng, quotes)
      else => "<i>{letters}</i>{marks}{with_tags(edit rng, quotes)}"
    }

    tail = pick(edit rng, ["", "", "", ".", ",", ", ."])
    wrapper = pick(edit rng, [Wrapper.group, :group, :quote, :italic, :sentence, :uppercase])
    end = build(pick(edit rng, [Outline.blank, :sign(pick(edit rng, Sign.all))]))
    conventions = conventions_of(pick(edit rng, Locale.all))
    outputs = [tagged, word + quotes].map(typed => {
      piece = sentence([wrap(wrapper, [rich_text("see {typed}{tail}")]), end])
      unspaced(render(piece, conventions).text())
    })

    expect (tagged + tail, outputs[0]) == (tagged + tail, outputs[1])
  }
}
