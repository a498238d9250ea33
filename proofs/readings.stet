// Lemmas about the terms in readings.stet.

part of readings

pub proof fn reads_as_given(tokens: [Token], abbreviations: [Text]) {
  claim if not tokens.any(token => token is :passage(_)) {
    as_read(tokens, abbreviations) == tokens
  }
}

pub proof fn others_keep_the_rules(tokens: [Token], shown: [Written], conventions: Conventions) {
  spec changed = as_read(tokens, conventions.abbreviations)
  claim if may_all_show_as(given_in(changed), shown, conventions) {
    others_may_show_as(tokens, shown, conventions)
  }

  prove every at in 0..tokens.size {
    if is_clear_of_passage_end(tokens, at) {
      given_in(tokens).get(stretch_number(tokens, at)) is some(given)
        and given_in(changed).get(stretch_number(changed, at)) == given
    }
  } by {
    stretch_is_untouched(tokens, at, conventions.abbreviations)
  }
}

proof fn stretch_is_untouched(tokens: [Token], at: Int, abbreviations: [Text]) {
  require 0 <= at < tokens.size

  spec changed = as_read(tokens, abbreviations)
  claim if is_clear_of_passage_end(tokens, at) {
    stretch_number(tokens, at) < given_in(tokens).size
      and stretch_number(changed, at) < given_in(changed).size
      and given_in(changed)[stretch_number(changed, at)]
        == given_in(tokens)[stretch_number(tokens, at)]
  }

  if is_clear_of_passage_end(tokens, at) {
    same_tokens_make_same_stretch(tokens, changed, at, tokens.size)
  }
}

// A stretch depends only on the tokens from its words to the next.
proof fn same_tokens_make_same_stretch(first: [Token], second: [Token], at: Int, end: Int) {
  decreases end
  require 0 <= at < end <= first.size, second.size == first.size, first[at] is :words(_)
  require every next in at..end {
    if is_one_stretch(first, at, next) {
      first[next] == second[next]
        or (next > at and first[next] is :words(_) and second[next] is :words(_))
    }
  }

  spec ours = given_in(first[..end])
  spec theirs = given_in(second[..end])
  spec our_number = stretch_number(first, at)
  spec their_number = stretch_number(second, at)

  claim our_number < ours.size and their_number < theirs.size
  claim (ours.size == our_number + 1) == is_one_stretch(first, at, end)
  claim (theirs.size == their_number + 1) == is_one_stretch(first, at, end)
  claim ours[our_number] == theirs[their_number]

  if end > at + 1 { same_tokens_make_same_stretch(first, second, at, end - 1) }
}
