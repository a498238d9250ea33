// Lemmas about the rules in stretches.stet, for the claims of `render`.

part of stretches

spec fn Given.without_periods(self) -> Given {
  Given { ..self, asked: @asked.filter(asked => asked.mark is not :period) }
}

proof fn stretches_of_essentials(tokens: [Token]) {
  spec whole = given_in(tokens)
  spec bare = given_in(essentials_of(tokens))

  claim bare.size == whole.size
  claim every at in 0..whole.size { bare[at] == whole[at].without_periods() }

  if tokens.size > 0 { stretches_of_essentials(tokens[..tokens.size - 1]) }
}

proof fn periods_change_no_rule(given: Given, written: Written, conventions: Conventions) {
  claim given.without_periods().may_show_as(written, conventions)
    == given.may_show_as(written, conventions)

  bare = given.without_periods()
  ending = given.ending(conventions)
  prove bare.ending(conventions) == ending
  prove bare.allows(written.marks, ending) == given.allows(written.marks, ending)
}

pub proof fn rules_go_by_essentials(
  first: [Token],
  second: [Token],
  shown: [Written],
  conventions: Conventions,
) {
  require essentials_of(first) == essentials_of(second)

  claim if may_all_show_as(given_in(first), shown, conventions) {
    may_all_show_as(given_in(second), shown, conventions)
  }

  stretches_of_essentials(first)
  stretches_of_essentials(second)
  if may_all_show_as(given_in(first), shown, conventions) {
    prove every at, given in given_in(second) { given.may_show_as(shown[at], conventions) } by {
      periods_change_no_rule(given, shown[at], conventions)
    }
  }
}

pub proof fn settled_stretches_may_show(
  asked: [Given],
  settled: [Written],
  shown: [Written],
  conventions: Conventions,
) {
  require settled.size == asked.size
  require every at, given in asked { given.comes_out_as(settled[at], conventions) }

  claim if shows(shown, settled) { may_all_show_as(asked, shown, conventions) }
}
