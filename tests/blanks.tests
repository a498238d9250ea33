// What's left of a row's marks when one of its fields is blank.

import punctuate { aside, comma, group, period, question_mark, sentence, text, title }
import ./helpers { html, us }

fn asked(name: Str) -> Text {
  us(sentence([text("are you there"), group([comma, text(name), question_mark])]))
}

test "a question stays one if the name in it is blank" {
  expect asked("Ann") == "Are you there, Ann?"
  expect asked(each("", " ")) == "Are you there?"
}

test "a blank field takes its period with it" {
  expect html(sentence([title("Works"), group([period, text("")]), aside([text("1999")])]))
    == "<i>Works</i> (1999)."
}
