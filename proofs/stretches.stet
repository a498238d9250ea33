// Lemmas about the rules in stretches.stet, for the claims of `render`.

part of stretches

spec fn Given.without_periods(self) -> Given {
  Given { ..self, asked: @asked.filter(asked => asked.mark is not :period) }
}

proof fn stretches_of_essentials(tokens: [Token]) {
  spec whole = given_in(tokens)
  spec bare = given_in(essentials_of(tokens))

  claim bare.size == whole.size
  claim every at in 0..whole.size { bare[at] == whole[at].without_periods() }

  if tokens.last() is some(last) {
    front = tokens[..tokens.size - 1]
    stretches_of_essentials(front)
    if last is :joint(_) | :mark(:period) | :remark_end(:period) {
      prove essentials_of(tokens) == essentials_of(front)
      prove every given: Given {
        given.then(last).without_periods() == given.without_periods()
      }
    } else {
      prove essentials_of(tokens) == essentials_of(front) + [last]
      prove every given: Given {
        given.then(last).without_periods() == given.without_periods().then(last)
      }
    }
  }
}

proof fn periods_change_no_rule(given: Given, written: Written, conventions: Conventions) {
  claim given.without_periods().may_show_as(written, conventions)
    == given.may_show_as(written, conventions)

  bare = given.without_periods()
  ending = given.ending(conventions)
  prove bare.ending(conventions) == ending
  prove bare.allows(written.marks, ending) == given.allows(written.marks, ending)
}

pub proof fn rules_go_by_essentials(
  first: [Token],
  second: [Token],
  shown: [Written],
  conventions: Conventions,
) {
  require essentials_of(first) == essentials_of(second)

  claim if may_all_show_as(given_in(first), shown, conventions) {
    may_all_show_as(given_in(second), shown, conventions)
  }

  stretches_of_essentials(first)
  stretches_of_essentials(second)
  if may_all_show_as(given_in(first), shown, conventions) {
    prove every at, given in given_in(second) { given.may_show_as(shown[at], conventions) } by {
      periods_change_no_rule(given, shown[at], conventions)
      periods_change_no_rule(given_in(first)[at], shown[at], conventions)
    }
  }
}

proof fn settled_stretch_may_show(
  given: Given,
  settled: Written,
  shown: Written,
  conventions: Conventions,
) {
  require given.comes_out_as(settled, conventions), shown.marks == settled.marks
  require if settled.text.ends_with(".") { shown.text.ends_with(".") }

  claim given.may_show_as(shown, conventions)
}

pub proof fn settled_stretches_may_show(
  asked: [Given],
  settled: [Written],
  shown: [Written],
  conventions: Conventions,
) {
  require settled.size == asked.size
  require every at, given in asked { given.comes_out_as(settled[at], conventions) }

  claim if shows(shown, settled) { may_all_show_as(asked, shown, conventions) } by {
    prove every at, given in asked { given.may_show_as(shown[at], conventions) } by {
      settled_stretch_may_show(given, settled[at], shown[at], conventions)
    }
  }
}
