// Resolves the marks that pile up between one run of words and the next.

part proofs/piles

import ./conventions { Conventions }
import ./endings { Ending, ending_of }
import ./full_stops { without_full_stop }
import ./marks { Between, Mark, Survivor, stands_in_for, survivor }
import ./stretches { Asked, Given, Written, ends_here, given_in, with_marks, written_in }
import ./tokens { Enclosure, Token, Words, is_anchored, left_open, verbatim_in }

// `level` is how many of the pile's enclosures close before the mark. If it has absorbed the same
// mark further out, `reach` is that one's level, and it meets later marks as if it stood there.
type Placed { mark: Mark, level: Size, reach: Size }

// All that has come since the last words.
type Pile {
  ending: Ending = Ending {},
  follows_verbatim: Bool = false,
  marks: List<Placed> = [],
  // The enclosures that have closed, innermost first.
  closed: List<Enclosure> = [],
  // The level just outside the last closing bracket.
  bracket_level: Size = 0,
  // The level of the last period, even an absorbed one, unless a mark has come further out.
  period_level: Size? = none,
}
  claim every placed in @marks { placed.level <= placed.reach <= @closed.size }
  claim @marks.count(placed => placed.mark.is_separator) <= 1
  claim @marks.count(placed => placed.mark is :period) <= 1
  claim if @period_level is some(level) { level <= @closed.size }
  claim @bracket_level == 0
    or (@bracket_level <= @closed.size and @closed[@bracket_level - 1] is :aside)
  // A second period comes only after a bracket.
  claim every placed in @marks {
    if placed.mark is :period and @ending.marks.has(:period) { @closed[..placed.level].has(:aside) }
  }

// Returns the same tokens, with only the marks that survive, each where the conventions put it.
pub fn settle(tokens: [Token], conventions: Conventions) -> List<Token> {
  proved require is_anchored(tokens)

  claim is_anchored(result)
  claim left_open(result) == left_open(tokens)
  claim verbatim_in(result) == verbatim_in(tokens)
  claim if tokens.is_empty() { result.is_empty() }
  claim written_in(result).size == given_in(tokens).size
  claim every at, given in given_in(tokens) {
    given.comes_out_as(written_in(result)[at], conventions)
  }

  var out = List<Token>(), open = List<Enclosure>(), pile = Pile {}, is_at_seam = false
  for at, token in tokens {
    invariant left_open(out) - pile.closed.size == left_open(tokens[..at])
    invariant verbatim_in(out) == verbatim_in(tokens[..at])
    invariant is_anchored(out)
    invariant if out.last() is none | some(:open(_)) {
      (at == 0 or tokens[at - 1] is :open(_)) and pile.is_empty()
    }

    spec given = given_in(tokens[..at])
    spec written = written_in(out)

    invariant written.size == given.size
    invariant every i in 0..given.size {
      if given[i].has_more { given[i].comes_out_as(written[i], conventions) }
    }

    // The last line carries the claim of `ending_of` to `Given.comes_out_as`, which says why.
    invariant if given.last() is some(last) and not last.has_more {
      text = text_so_far(last, tokens[at..], conventions)
      written.last() == Written { text, marks: [] }
        and pile.ending == ending_of(text, last.words)
        and pile.stands_for(last)
        and if text.ends_with(".") { pile.ending.marks.has(:period) }
    }

    invariant if given.size == 0 or given[given.size - 1].has_more {
      (at == 0 or tokens[at - 1] is :open(_)) and pile.is_empty()
    }

    prove verbatim_in(tokens[..at + 1]) == verbatim_in(tokens[..at]) + verbatim_in([token])
    match token {
      :mark(mark) => pile.add(mark, conventions)
      :remark_end(mark) => if are_words_next(tokens[at + 1..]) { pile.add(mark, conventions) }
      :joint(_) => out.push(token)
      :seam => is_at_seam = true
      :passage(_) => {}
      :close(enclosure) => {
        _ = open.pop() else panic("a piece closes only what it opened")
        pile.close(enclosure)
      }
      :words(_) | :open(_) => {
        if pile.leaves_period_out(open, tokens[at..], is_at_seam) {
          pile.forget_periods(tokens[..at], conventions)
        }

        proof is_allowed(pile, given_in(tokens[..at]).last(), true)
        pile.flush(edit out, conventions)
        is_at_seam = false
        if token is :open(enclosure) { open.push(enclosure) }
        if token is :words(words) {
          pile = pile_after(words, tokens[at + 1..], edit out, conventions)
        } else {
          out.push(token)
        }
      }
    }
  }

  proof is_allowed(pile, given_in(tokens).last(), false)
  pile.flush(edit out, conventions)
  out
}

// Writes the words out and starts the next pile, which takes over a full stop that's typed in them.
// Only last words can end in a full stop. Any other typed period stays, as an abbreviation's does.
fn pile_after(
  words: Words,
  after: [Token],
  edit out: List<Token>,
  conventions: Conventions,
) -> Pile {
  claim left_open(out) == left_open(old out) and result.closed.is_empty()
  claim verbatim_in(out) == verbatim_in(old out) + verbatim_in([:words(words)])

  spec given = Given { words, asked: [], closed: [], has_more: false }
  spec text = text_so_far(given, after, conventions)
  claim written_in(out) == written_in(old out) + [Written { text, marks: [] }]
  claim result.ending == ending_of(text, words) and result.stands_for(given)

  if words.kind is :ordinary
      and are_last_words(after)
      and without_full_stop(words.text, conventions.abbreviations) is some(rest) {
    out.push(:words(Words { ..words, text: rest }))
    var pile = Pile { ending: ending_of(rest, words) }
    pile.add(:period, conventions)
    return pile
  }

  out.push(:words(words))
  Pile { ending: ending_of(words.text, words), follows_verbatim: words.kind is :verbatim }
}

// Returns true if the words before `after` are the last of a quotation, a sentence or the whole
// text.
pub fn are_last_words(after: [Token]) -> Bool {
  claim result == ends_here(after)

  for token in after {
    match token {
      :words(_) | :open(_) | :close(:aside) => return false
      :close(:quote | :exact_quote | :sentence) => return true
      :mark(_) | :remark_end(_) | :joint(_) | :seam | :passage(_) | :close(:italic | :remark) => {}
    }
  }

  true
}

// Returns true if more words come before anything but italics closes.
fn are_words_next(rest: [Token]) -> Bool {
  next = rest.first_where(
    token => token is not :mark(_)
      | :remark_end(_)
      | :joint(_)
      | :seam
      | :passage(_)
      | :close(:italic)
  )
  next is some(:words(_) | :open(_))
}

// Returns true if the next words continue a sentence that's already open. `ended` has the
// enclosures that have closed since the period.
fn sentence_goes_on(ended: [Enclosure], open: [Enclosure], rest: [Token]) -> Bool {
  is_enclosed = ended.any(enclosure => enclosure is :quote | :exact_quote | :aside)
  is_directly_inside =
    open.last_where(enclosure => enclosure is not :italic | :remark) is some(:sentence)

  words_at = rest.find_where(token => token is :words(_)) else panic("no enclosure is empty")
  sentence_at = rest[..words_at].find(:open(:sentence))
    else return is_directly_inside or (is_enclosed and open.has(:sentence))

  // Between two inner sentences it goes on only if one is bracketed, and neither is bare.
  begun = rest[..sentence_at]
  is_quoted = begun.any(token => token is :open(:quote | :exact_quote))
  is_directly_inside
    and ((is_enclosed and begun.has(:open(:aside))) or (ended.has(:aside) and is_quoted))
}

// Returns true if the pile had a period, but none is to be written before the words in `rest`.
fn Pile.leaves_period_out(self, open: [Enclosure], rest: [Token], is_at_seam: Bool) -> Bool {
  claim result or @is_final()

  level = @period_level else return false
  period_at = @marks.find_where(placed => placed.mark is :period)

  // An inner period is dropped, unless its rich text goes on or a dash has stayed after it.
  if not is_at_seam
      and @ends_inner_piece(level)
      and sentence_goes_on(@closed[level..], open, rest) {
    return period_at is none or period_at == @marks.size - 1
  }

  // Any other is left out only if it was absorbed. Even then, a sentence still has to end.
  period_at is none and not @ends_in_own_period() and not @closed[level..].has(:sentence)
}

// Returns true if the words end in a period that no ? or ! follows. It counts as the written one.
fn Pile.ends_in_own_period(self) -> Bool {
  @ending.marks.last() is some(:period) and not @marks.any(placed => placed.mark.is_tone())
}

// Returns true if a period at `level` ends an inner piece, such as a quoted sentence. One that
// follows a quotation doesn't, if only italics end after it.
fn Pile.ends_inner_piece(self, level: Size) -> Bool {
  follows_quote = @closed[..level].any(enclosure => enclosure is :quote | :exact_quote)
  @closed[level..].any(enclosure => enclosure is not :italic or not follows_quote)
}

// Resolves the pile again without its periods, which brings back the marks that they absorbed. Its
// tokens are those at the end of `seen`.
fn Pile.forget_periods(edit self, seen: [Token], conventions: Conventions) {
  // What's left keeps every rule for the stretch, and no period can have taken a mark from it.
  claim @ending == old @ending and @follows_verbatim == old @follows_verbatim
  claim if given_in(seen).last() is some(given) and (old self).stands_for(given) {
    @stands_for(given)
  }

  claim not @written().has(:period) and @period_level is none

  words_at =
    seen.find_last_where(token => token is :words(_)) else panic("no piece begins with a mark")

  var again = Pile { ending: copy @ending, follows_verbatim: @follows_verbatim }
  for at, token in seen[words_at + 1..] {
    invariant given_in(seen[..words_at + 1 + at]).last() is some(given)
      and if @follows_verbatim == (given.words.kind is :verbatim) { again.stands_for(given) }
    invariant again.ending == @ending and again.follows_verbatim == @follows_verbatim
    invariant again.marks.all(placed => placed.mark is not :period) and again.period_level is none

    still_open = @closed[again.closed.size..]
    match token {
      :close(enclosure) => again.close(enclosure)
      :mark(:period) | :remark_end(:period) => {}
      :mark(mark) => again.add(mark, conventions)
      // A remark has no mark before a period, unless all that the period ended was italics.
      :remark_end(mark) => if not still_open.is_empty() and still_open.all(end => end is :italic) {
        again.add(mark, conventions)
      }
      else => {}
    }
  }

  self = again
}

fn Pile.add(edit self, mark: Mark, conventions: Conventions) {
  claim (old self).grows_to(self, mark, conventions)
  claim every given: Given {
    if (old self).stands_for(given) {
      @stands_for(given.then(:mark(mark))) and @stands_for(given.then(:remark_end(mark)))
    }
  } by {
    still_stands(old self, self, mark, given, :mark(mark), conventions)
    still_stands(old self, self, mark, given, :remark_end(mark), conventions)
  }

  // What the new mark absorbs goes even if it's absorbed in turn, as in “Who?”; and then a period.
  @marks = @marks.filter(earlier => @meet(earlier, mark, conventions) is not :later)
  if not @ending_absorbs(mark, conventions)
      and @marks.all(earlier => @meet(earlier, mark, conventions) is :both) {
    @marks.push(Placed { mark, level: @closed.size, reach: @closed.size })
  }

  // A ? or ! never gives way, so it can't take an absorbed mark with it.
  for edit placed in @marks {
    if placed.mark == mark and not mark.is_tone() { placed.reach = @closed.size }
  }

  if @period_level is some(level) and level < @closed.size { @period_level = none }
  if mark is :period { @period_level = @closed.size }
}

fn Pile.meet(self, earlier: Placed, later: Mark, conventions: Conventions) -> Survivor {
  survivor(earlier.mark, @since(earlier.reach), later, conventions)
}

fn Pile.ending_absorbs(self, later: Mark, conventions: Conventions) -> Bool {
  between: Between = if @ending.is_quoted and @since(0) is :nothing { :end } else { @since(0) }
  @ending.marks.any(mark => {
    if later.is_separator and @ending.borrowed.has(mark) { return false }
    if @follows_verbatim or not mark.is_tone() { return stands_in_for(mark, between, later) }
    survivor(mark, between, later, conventions) is :earlier
  })
}

// Returns what stands between `level` and the end of the pile.
fn Pile.since(self, level: Size) -> Between {
  if level < @bracket_level { return :bracket }
  if level < @closed.size { :end } else { :nothing }
}

fn Pile.close(edit self, enclosure: Enclosure) {
  @closed.push(enclosure)
  if enclosure is :aside { @bracket_level = @closed.size }
}

// Writes the pile out, and empties it.
fn Pile.flush(edit self, edit out: List<Token>, conventions: Conventions) {
  claim left_open(out) == left_open(old out) - old @closed.size and @closed.is_empty()
  claim verbatim_in(out) == verbatim_in(old out)
  claim @is_empty()
  claim written_in(out) == with_marks(written_in(old out), (old self).written())
  claim if (old self).is_empty() { out == old out }
  claim if is_anchored(old out) and (old out).last() is some(last) and last is not :open(_) {
    is_anchored(out)
  }

  var level = 0
  for at, placed in @marks {
    invariant written_in(out)
      == with_marks(written_in(old out), @marks[..at].map(each => each.mark))
    invariant left_open(out) == left_open(old out) - level and 0 <= level <= @closed.size

    target = @final_level(placed, level, conventions)
    while level < target {
      out.push(:close(@closed[level]))
      level += 1
    }

    out.push(:mark(placed.mark))
  }

  for enclosure in @closed[level..] { out.push(:close(enclosure)) }
  self = Pile {}
}

// Returns where a mark belongs. It can't go below `lowest`, where the mark before it is.
fn Pile.final_level(self, placed: Placed, lowest: Int, conventions: Conventions) -> Int {
  // Only a comma or a period moves, and never across a bracket or into an exact quotation.
  claim result == placed.level or placed.mark is :comma | :period
  claim every level in result..placed.level {
    @closed.get(level) is not some(:aside | :exact_quote)
  }

  claim every level in placed.level..result { @closed.get(level) is not some(:aside) }

  match placed.mark {
    :comma => match conventions.comma_placement {
      :inside => @inside_quotes(placed.level, lowest)
      :outside => @outside_quotes(placed.level)
      :as_written => placed.level
    }
    :period if conventions.moves_period_inside => @inside_quotes(placed.level, lowest)
    else => placed.level
  }
}

// Returns the level inside the innermost quote that a mark at `start` can reach.
fn Pile.inside_quotes(self, start: Int, lowest: Int) -> Int {
  var target = start
  for level in reverse lowest..start {
    if @closed[level] is :aside | :exact_quote { break }
    if @closed[level] is :quote { target = level }
  }

  target
}

// Returns the level outside the outermost quote that a mark at `start` can reach.
fn Pile.outside_quotes(self, start: Int) -> Int {
  var target = start
  for level in start..@closed.size {
    if @closed[level] is :aside { break }
    if @closed[level] is :quote | :exact_quote { target = level + 1 }
  }

  target
}
