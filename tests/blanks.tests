// What's left of a row's marks when one of its fields is blank.

import punctuate { aside, comma, dash, empty, group, period, question_mark, quote, sentence, text }
import punctuate { title, verbatim }
import ./helpers { html, us }
import ./outlines { Locale, Outline, Sign, Step, Wrapper, outline_of, text_of }

fn asked(name: Str) -> Text {
  us(sentence([text("are you there"), group([comma, text(name), question_mark])]))
}

test "a question stays one if the name in it is blank" {
  expect asked("Ann") == "Are you there, Ann?"
  expect asked(each("", " ")) == "Are you there?"
}

test "a blank field takes its period with it" {
  expect html(sentence([title("Works"), group([period, text("")]), aside([text("1999")])]))
    == "<i>Works</i> (1999)."
}

test "a blank field drops a separator inside the quotation before it" {
  expect us(group([quote([text("I was"), dash]), empty])) == "“I was”"
}

test "an aside of only a ? vanishes, unless that's verbatim" {
  expect us(sentence([text("born 1452"), aside([text("?")])])) == "Born 1452."
  expect us(sentence([text("born 1452"), aside([verbatim("?")])])) == "Born 1452 (?)."
}

test "no blank field takes a ? or ! from the words before it, however rows are nested" (
  steps: List<Step>,
  locale: Locale,
) {
  in_rows = steps.filter(
    step => step is :words(:plain | :leading | :trailing) | :sign(_) | :blank
      or step is :wrap_last(:group | :tied | :glued | :listed | :uppercase, _)
  )

  output = text_of(:wrap(:sentence, [:words(:plain), outline_of(in_rows)]), locale)
  expect output.contains("?") == in_rows.has(:sign(:question))
  expect output.contains("!") == in_rows.has(:sign(:exclamation))
}

fn as_row(signs: [Sign]) -> List<Outline> { signs.map(sign => Outline.sign(sign)) }

fn between_words(middle: Outline) -> Text {
  text_of(:wrap(:group, [:words(:plain), middle, :words(:plain)]), :us)
}

test "a row with a blank field and no words leaves just its ? and !, unless it's enclosed" (
  before: List<Sign>,
  after: List<Sign>,
) {
  wrapper = each(Wrapper.all)
  is_enclosed = wrapper is not :group | :tied | :glued | :listed | :uppercase
  left = (before + after).filter(sign => sign is :question | :exclamation and not is_enclosed)
  expect between_words(:wrap(wrapper, as_row(before) + [Outline.blank] + as_row(after)))
    == between_words(:wrap(:group, as_row(left)))
}
