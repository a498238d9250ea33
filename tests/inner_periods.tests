// The period that ends a quotation or another inner piece, when the sentence around it goes on.

import punctuate { aside, colon, comma, dash, group, period, question_mark, quote, semicolon }
import punctuate { between_commas, between_dashes, italic, quoted_title, sentence, text, verbatim }
import ./helpers { de, uk, us }

test "a period after a quoted sentence is written once" {
  piece = sentence([quote([sentence([text("go")])]), period, text("Then he left")])
  expect us(piece) == "“Go.” Then he left."
  expect uk(piece) == "‘Go.’ Then he left."
}

test "a period after a quotation acts the same whether or not one was typed inside" {
  work = quoted_title(each("On courage.", "On courage"))
  expect us(sentence([work, period, comma, text("1956")])) == "“On courage.” 1956."
  expect us(sentence([work, period, dash, text("1956")])) == "“On courage.”—1956."
  expect us(sentence([italic([work, period]), text("1956")])) == "“On courage.” 1956."
  expect us(sentence([quote([sentence([work])]), text("x")])) == "“‘On courage’” x."
}

test "a period after a verbatim quotation is written, even at the end of italics" {
  expect us(sentence([italic([quote([verbatim("rm x")]), period]), text("Then go")]))
    == "“rm x”. Then go."
}

test "a separator after a dropped period is written, and placed as usual" {
  piece = sentence([quote([text("I am here."), comma]), text("she said")])
  expect us(piece) == "“I am here,” she said."
  expect de(piece) == "„I am here“, she said."

  go = sentence([text("go")])
  expect us(sentence([quote([text("go."), semicolon]), text("x")])) == "“Go;” x."
  expect us(sentence([quote([go, period, colon]), text("x")])) == "“Go:” x."
}

test "a separator before a dropped period is written too" {
  expect us(sentence([quote([sentence([text("go,")])]), text("x")])) == "“Go,” x."
  expect us(sentence([quote([sentence([text("figs etc.,")])]), text("x")])) == "“Figs etc.,” x."
  expect us(sentence([quote([sentence([text("I was"), dash])]), text("x")])) == "“I was—” x."
}

test "verbatim text swallows no separator when a period is dropped" {
  said = quote([sentence([text("we use"), verbatim("Yahoo!"), comma])])
  expect us(sentence([said, text("she said")])) == "“We use Yahoo!,” she said."
}

test "a dropped period uncovers a remark's last mark only if that has words to set off" {
  commas = between_commas([text("b")])
  dashes = between_dashes([text("b")])
  expect us(sentence([quote([sentence([text("a"), commas])]), text("c")])) == "“A, b” c."
  expect us(sentence([aside([text("a"), dashes, period]), text("c")])) == "(A—b) c."
  expect us(sentence([quote([text("a"), dashes, period, comma]), text("c")])) == "“A—b,” c."
  expect us(sentence([text("a"), italic([commas, period]), text("c")])) == "A, b, c."
  expect us(sentence([text("a"), between_dashes([text("why?")]), period, text("C")])) == "A—why? C."
}

test "a full stop gives way to a later mark, and goes if there's none" {
  ed = text("I met Ed.")
  expect us(sentence([quote([ed]), comma, text("she said")])) == "“I met Ed,” she said."
  expect us(sentence([quote([sentence([ed])]), aside([text("Smith 1999")])]))
    == "“I met Ed” (Smith 1999)."
  expect us(sentence([text("he came."), question_mark])) == "He came?"
}

test "a period that a question mark absorbs takes no separator with it" {
  who = quote([text("Who?")])
  expect us(group([who, semicolon, period, text("x")])) == "“Who?”; x"
  expect us(group([sentence([who, semicolon]), sentence([text("x")])])) == "“Who?” X."
}

test "an abbreviation before the question mark doesn't make that period count as written" {
  rest = group([semicolon, period, text("x")])
  expect us(group([quoted_title("Figs, etc.?"), rest])) == "“Figs, etc.?”; x"
  expect us(group([quote([aside([text("etc.")]), question_mark]), rest])) == "“(etc.)?”; x"
  expect us(group([quoted_title("Figs, etc."), rest])) == "“Figs, etc.” x"
}

test "a sentence goes on even if an aside, or a quotation after one, begins with a sentence" {
  here = quote([sentence([text("I am here")])])
  original = aside([quote([sentence([text("je suis là")])])])
  expect us(sentence([here, original, text("was all")])) == "“I am here” (“Je suis là”) was all."
  expect us(sentence([text("he said"), aside([sentence([text("I heard him")])]), here]))
    == "He said (I heard him) “I am here.”"
}

test "a sentence goes on inside its own asides and quotations" {
  sign = group([text("the sign"), quote([sentence([text("go")])]), text("fell")])
  expect us(sentence([text("he left"), aside([sign])])) == "He left (the sign “Go” fell)."
  expect us(sentence([text("he said"), quote([sign])])) == "He said “the sign ‘Go’ fell.”"
}

test "a quoted passage keeps the periods between its own sentences" {
  noises = group([aside([sentence([text("laughter")])]), aside([sentence([text("applause")])])])
  passage = quote([sentence([text("yes")]), noises, sentence([text("thanks")])])
  expect us(sentence([text("it read"), passage]))
    == "It read “Yes. (Laughter.) (Applause.) Thanks.”"
}
