// The terms in which `render` states its rules about marks. A stretch is one run of words, and all
// that comes before the next.

part proofs/stretches

import ./conventions { Conventions }
import ./endings { Ending, ending_of }
import ./full_stops { without_full_stop }
import ./marks { Mark }
import ./tokens { Enclosure, Token, Words, ends_in_separator }

// A mark in a piece. `level` is how many enclosures close between the words and the mark.
pub spec data Asked { mark: Mark, level: Int, ends_remark: Bool }

// A stretch as the caller gave it. `has_more` says whether more words follow.
pub spec data Given { words: Words, asked: List<Asked>, closed: List<Enclosure>, has_more: Bool }

// A stretch as it comes out.
pub spec data Written { text: Text, marks: List<Mark> }

pub spec fn given_in(tokens: [Token]) -> [Given] {
  claim every at in 0..result.size - 1 { result[at].has_more }

  token = tokens.last() else return []
  before = given_in(tokens[..tokens.size - 1])
  earlier: [Given] = if before.last() is some(last) {
    before[..before.size - 1] + [last.then(token)]
  } else {
    []
  }

  :words(words) = token else return earlier
  earlier + [Given { words, asked: [], closed: [], has_more: false }]
}

pub spec fn Given.then(self, token: Token) -> Given {
  match token {
    :mark(mark) | :remark_end(mark) => {
      new = Asked { mark, level: @closed.size, ends_remark: token is :remark_end(_) }
      Given { ..self, asked: @asked + [new] }
    }
    :close(enclosure) => Given { ..self, closed: @closed + [enclosure] }
    :words(_) | :open(_) => Given { ..self, has_more: true }
    :joint(_) | :seam | :passage(_) => self
  }
}

pub spec fn written_in(tokens: [Token]) -> [Written] {
  token = tokens.last() else return []
  before = written_in(tokens[..tokens.size - 1])
  match token {
    :words(words) => before + [Written { text: words.text, marks: [] }]
    :mark(mark) | :remark_end(mark) => with_marks(before, [mark])
    else => before
  }
}

// The stretches, with more marks at the end of the last.
pub spec fn with_marks(stretches: [Written], marks: [Mark]) -> [Written] {
  last = stretches.last() else return []
  stretches[..stretches.size - 1] + [Written { ..last, marks: last.marks + marks }]
}

// True if these are the last words of a quotation, a sentence or the whole text.
pub spec fn Given.is_last(self) -> Bool {
  end = @closed.first_where(enclosure => enclosure is not :italic | :remark)
  if end is some(enclosure) { enclosure is not :aside } else { not @has_more }
}

// True if the words before `after` are last, as `are_last_words` has to find.
pub spec fn ends_here(after: [Token]) -> Bool {
  first = after.first() else return true
  match first {
    :words(_) | :open(_) | :close(:aside) => false
    :close(:quote | :exact_quote | :sentence) => true
    else => ends_here(after[1..])
  }
}

// The words, less a full stop. Only ordinary words have one, and only if they're last.
pub spec fn Given.kept_text(self, conventions: Conventions) -> Text {
  if @words.kind is not :ordinary or not @is_last() { return @words.text }
  without_full_stop(@words.text, conventions.abbreviations) else @words.text
}

// True if the words end in a period that can't be a full stop.
pub spec fn Given.has_fixed_period(self, conventions: Conventions) -> Bool {
  text = @words.text
  is_listed =
    conventions.abbreviations.any(listed => text == listed or text.ends_with(" " + listed))
  text.ends_with(".") and (@words.kind is not :ordinary or not @is_last() or is_listed)
}

// Rules 3 and 7: such a period stays, and no second one follows unless a bracket closes there.
pub spec fn Given.keeps_typed_period(self, written: Written, conventions: Conventions) -> Bool {
  if @has_fixed_period(conventions) {
    written.text.ends_with(".") and (not written.marks.has(:period) or @closed.has(:aside))
  }
}

// The marks that are typed at the end of the words, and stay there.
pub spec fn Given.ending(self, conventions: Conventions) -> Ending {
  ending_of(@kept_text(conventions), @words)
}

// Rule 5: each ? and ! is written, unless the words end in one already.
pub spec fn Given.keeps_tones(self, marks: [Mark], ending: Ending) -> Bool {
  every asked in @asked {
    if asked.mark is :question | :exclamation and not asked.ends_remark {
      marks.has(asked.mark) or ending.marks.has(asked.mark)
    }
  }
}

// Rule 4: no mark but a period comes from nowhere, or from another stretch.
pub spec fn Given.accounts_for(self, marks: [Mark]) -> Bool {
  every mark in marks { mark is :period or @asked.any(asked => asked.mark == mark) }
}

// Rule 4: however many empty pieces were between them, separators never stand side by side.
pub spec fn has_one_separator_at_most(marks: [Mark]) -> Bool {
  marks.count(mark => mark.is_separator) <= 1
}

// Rule 3: a stretch has one period at most, but for one inside a bracket and one after it.
pub spec fn Given.has_one_period_at_most(self, marks: [Mark], ending: Ending) -> Bool {
  most = if ending.marks.has(:period) and not @closed.has(:aside) { 0 } else { 1 }
  marks.count(mark => mark is :period) <= most
}

// Rule 8: a separator that only a period could absorb is written, or else a period is. The period
// may be the words' own. The exception is a sentence that ends after it with another mark.
pub spec fn Given.keeps_separators(self, marks: [Mark], ending: Ending) -> Bool {
  has_tone = marks.any(mark => mark is :question | :exclamation)
  has_period = marks.has(:period) or (ending.marks.last() is some(:period) and not has_tone)
  every mine in @asked {
    if @has_more and @is_unrivaled(mine, ending) {
      ends_sentence = (has_tone or ending.marks.size > 0)
        and any level in mine.level..@closed.size { @closed.get(level) is some(:sentence) }
      marks.has(mine.mark) or has_period or ends_sentence
    }
  }
}

// True for a separator of the caller's that no mark but a period has the right to absorb.
pub spec fn Given.is_unrivaled(self, mine: Asked, ending: Ending) -> Bool {
  mine.mark.is_separator
    and not mine.ends_remark
    and not @asked.any(other => other.is_rival_of(mine))
    and not @is_typed_rival(ending, mine)
}

// A mark gives way to one further out, or to one as strong beside it, and a comma to any ? or !.
pub spec fn Asked.is_rival_of(self, mine: Asked) -> Bool {
  is_stronger = @level == mine.level and @mark != mine.mark and @mark.strength >= mine.mark.strength
  @mark is not :period
    and (@level > mine.level
      or is_stronger
      or (@mark is :question | :exclamation and mine.mark is :comma))
}

// The end of the words stands in for the same mark. A ? or ! there that isn't verbatim also absorbs
// a comma, or a semicolon or a colon that touches it. A borrowed mark does neither.
pub spec fn Given.is_typed_rival(self, ending: Ending, mine: Asked) -> Bool {
  has_tone =
    @words.kind is not :verbatim and (has_own(ending, :question) or has_own(ending, :exclamation))
  touches = mine.level == 0 and not ending.is_quoted
  has_own(ending, mine.mark)
    or (has_tone and (mine.mark is :comma or (touches and mine.mark is not :dash)))
}

spec fn has_own(ending: Ending, mark: Mark) -> Bool {
  ending.marks.has(mark) and not ending.borrowed.has(mark)
}

// All the rules above about the marks after the words.
pub spec fn Given.allows(self, marks: [Mark], ending: Ending) -> Bool {
  opaque

  @keeps_tones(marks, ending)
    and @accounts_for(marks)
    and has_one_separator_at_most(marks)
    and @has_one_period_at_most(marks, ending)
    and @keeps_separators(marks, ending)
}

// All the rules above, about the words and the marks after them.
pub spec fn Given.may_show_as(self, written: Written, conventions: Conventions) -> Bool {
  opaque

  claim if result { @accounts_for(written.marks) }

  @keeps_typed_period(written, conventions) and @allows(written.marks, @ending(conventions))
}

pub spec fn may_all_show_as(asked: [Given], shown: [Written], conventions: Conventions) -> Bool {
  shown.size == asked.size
    and every at, given in asked { given.may_show_as(shown[at], conventions) }
}

// What `settle` makes of a stretch. The last line repeats the claim of `ending_of`, which holds
// only of a call that's known to return. The one in a spec function isn't, so the fact has to be
// carried from the real call, through here, to `settled_stretches_may_show`.
pub spec fn Given.comes_out_as(self, written: Written, conventions: Conventions) -> Bool {
  written.text == @kept_text(conventions)
    and @allows(written.marks, @ending(conventions))
    and if written.text.ends_with(".") { @ending(conventions).marks.has(:period) }
}

// True if each stretch is shown with the same marks, and with any period that ends its words.
pub spec fn shows(shown: [Written], written: [Written]) -> Bool {
  shown.size == written.size and every at in 0..shown.size {
    shown[at].marks == written[at].marks
      and if written[at].text.ends_with(".") { shown[at].text.ends_with(".") }
  }
}

pub proof fn last_stretch_has_no_separator(tokens: [Token]) {
  claim if not ends_in_separator(tokens) and given_in(tokens).last() is some(last) {
    last.asked.all(asked => not asked.mark.is_separator)
  }

  if tokens.size > 0 { last_stretch_has_no_separator(tokens[..tokens.size - 1]) }
}

// The tokens, less the joints and the period marks, which no rule here depends on.
pub spec fn essentials_of(tokens: [Token]) -> [Token] {
  tokens.filter(token => token is not :joint(_) | :mark(:period) | :remark_end(:period))
}
