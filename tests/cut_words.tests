// Words that italic tags cut, which are read as they would be without the tags.

import punctuate { Conventions, SpecialCapital, abbreviation, american, aside, comma, glued, group }
import punctuate { joined, question_mark, quote, rich_text, semicolon, sentence, text, verbatim }
import ./helpers { rich_sentence, she_said, starred }

fn dated(typed: Str) -> Text { starred(joined(comma, [rich_text(typed), text("1999")])) }

test "a period after an end tag doesn't absorb a comma" {
  fields = [rich_text("Smith <i>et al</i>."), rich_text("<em>J. Chem. Soc</em>."), text("1999")]
  expect starred(sentence([joined(comma, fields)])) == "Smith *et al*., *J. Chem. Soc*., 1999."
  expect dated("<i>Hamlet (1603)</i>.") == "*Hamlet (1603)*., 1999"
  expect dated("et al<i></i>.") == "et al., 1999"
}

test "an abbreviation keeps the period after its end tag" {
  reply = quote([rich_text("Reply to Smith <i>et al</i>.")])
  expect starred(sentence([reply, comma, text("1999")])) == "“Reply to Smith *et al*.,” 1999."
  expect starred(sentence([text("is it"), rich_text("<i>Made in U.S.A</i>."), question_mark]))
    == "Is it *Made in U.S.A*.?"
  expect starred(sentence([text("it is known"), aside([rich_text("Smith <i>et al</i>.")])]))
    == "It is known (Smith *et al*.)."
  expect rich_sentence("figs, e<i>tc.</i>?") == "Figs, e*tc.*?"
  expect rich_sentence("figs, e<i>tc.\u{200e}</i>?") == "Figs, e*tc.\u{200e}*?"
}

test "a cut abbreviation ends a sentence with one period" {
  expect rich_sentence("Smith <i>et al</i>{each(".", "..", ".,", "., .")}") == "Smith *et al*."
  expect rich_sentence("Smith <i>et al.</i>.") == "Smith *et al.*"
  expect rich_sentence("done.<i>\u{200e}</i>.") == "Done."
}

test "the end of a cut word isn't taken for an abbreviation" {
  expect she_said(rich_text("Two <i>Hamlet</i>s.")) == "“Two *Hamlet*s,” she said."
  expect she_said(rich_text("<i>Google</i>ed.")) == "“*Google*ed,” she said."
  expect she_said(rich_text("On <i>Hamlet</i>.")) == "“On *Hamlet*,” she said."
}

test "the words before a cut word say whether it's an initial" {
  expect she_said(rich_text("Smith, <i>J</i>.")) == "“Smith, *J*.,” she said."
  expect she_said(rich_text("Plan <i>B{each("", ".")}</i>.")) == "“Plan *B*,” she said."
  expect she_said(rich_text("<i>Plan</i> <i>B</i>.")) == "“*Plan* *B*,” she said."
  expect she_said(rich_text("<i>Zea mays</i> <i>L</i>.")) == "“*Zea mays* *L*,” she said."
  expect she_said(rich_text("'A'; <i>B</i>.")) == "“‘A’; *B*.,” she said."
}

test "a listed abbreviation keeps its period if a tag stands between its words" {
  latin = Conventions { ..american, abbreviations: ["op. cit."] }
  expect she_said(rich_text("See <i>op.</i> cit."), latin) == "“See *op.* cit.,” she said."
  expect she_said(rich_text("See op. <i>cit.</i>?"), latin) == "“See op. *cit.*?” she said."
}

test "all the periods that touch a cut word are read with it" {
  expect rich_sentence("<i>wait..</i>.") == "*Wait..*."
  expect rich_sentence("C#, .<i>NET</i>") == "C#, .*NET*."
  expect rich_sentence("<i>Inc.</i>. b") == "*Inc.*. b."
}

test "a second period after an end tag stays if more words follow" {
  expect starred(rich_text("<i>Acme Inc.</i>. Next")) == "*Acme Inc.*. Next"
}

test "a lone period between a pair and an italic word goes with the pair" {
  expect starred(rich_text(`"Java" .<i>NET</i>`)) == "“Java.”*NET*"
  expect starred(rich_text(`"Java" .NET`)) == "“Java” .NET"
}

test "a full stop absorbs a comma after a pair that began in its word" {
  expect starred(group([rich_text("Ham<i>let.</i>"), comma])) == "Ham*let.*"
  expect starred(group([rich_text("<i>Ham<em>let</em>.</i>"), comma])) == "*Ham*let,"
}

test "a word that no tag cuts is read by itself" {
  expect she_said(rich_text("<i>Zea mays</i> L.")) == "“*Zea mays* L.,” she said."
  expect she_said(rich_text("Maize—<i>L.</i>")) == "“Maize—*L.*,” she said."
  expect rich_sentence("un<i>happy days.</i>?") == "Un*happy days*?"
  expect dated("<i>et al</i> .") == "*et al*. 1999"
}

test "code and quote marks don't join a word to its period" {
  expect dated("<i><code>etc</code></i>.") == "*etc*. 1999"
  expect dated("<i>'etc'</i>.") == "*“etc.”* 1999"
}

test "a period that's alone in its pair stays, and still counts in its word" {
  expect she_said(rich_text("Hamlet<i>.{each("", "<em></em>")}</i>")) == "“Hamlet*.*,” she said."
  expect she_said(rich_text("A B<i>.</i>Sc.")) == "“A B*.*Sc.,” she said."
}

test "the words and marks beside a cut word's full stop keep their own periods" {
  hamlet = quote([rich_text("On <i>Hamlet</i>.")])
  place = quote([each(abbreviation("Inc."), text("Inc."), verbatim("Inc."))])
  expect starred(sentence([place, semicolon, hamlet, semicolon, place]))
    == "“Inc.”; “On *Hamlet*”; “Inc.”"
}

test "a cut word gets no capital if it has its own" {
  expect rich_sentence("<i>p</i>H of soil") == "*p*H of soil."
  expect rich_sentence("m<i>RNA</i> decay") == "m*RNA* decay."
  expect rich_sentence("s<i>i</i><i></i>RNA") == "s*i*RNA."
}

test "any other cut word gets a capital" {
  expect rich_sentence("<i>un</i>happy days") == "*Un*happy days."
  expect rich_sentence("<i>anti</i>-Semitism") == "*Anti*-Semitism."
  expect rich_sentence("<i>’</i>tis") == "*’*Tis."
}

test "a capital in code, or in another piece, isn't the word's own" {
  expect rich_sentence("<i>p</i><code>H</code>") == "*P*H."
  expect starred(sentence([glued([rich_text("<i>p</i>"), rich_text("H")])])) == "*P*H."
}

test "a special capital is shared out among the parts of a cut word, if it has enough letters" {
  (capital, shown) = each(("IJ", "*I*Js."), ("IJJ", "*I*JJs."), ("Ĳ", "*I*js."))
  dutch = Conventions { ..american, special_capitals: [SpecialCapital { small: "ij", capital }] }
  expect starred(sentence([rich_text("<i>i</i>js")]), dutch) == shown
  expect starred(sentence([rich_text("<i>i</i>k ja")]), dutch) == "*I*k ja."
}
