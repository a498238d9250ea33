// What's known of a pile while it grows, for the claims in piles.stet.

part of piles

// True if the words before `after` are last, as `are_last_words` has to find.
spec fn ends_here(after: [Token]) -> Bool {
  first = after.first() else return true
  match first {
    :words(_) | :open(_) | :close(:aside) => false
    :close(:quote | :exact_quote | :sentence) => true
    else => ends_here(after[1..])
  }
}

// The words of a stretch that isn't over yet, less any full stop. `rest` decides if they're last.
spec fn text_so_far(given: Given, rest: [Token], conventions: Conventions) -> Text {
  Given { ..given, has_more: not ends_here(rest) }.kept_text(conventions)
}

spec fn Pile.is_empty(self) -> Bool {
  @marks.is_empty() and @closed.is_empty() and @period_level is none
}

spec fn Pile.written(self) -> [Mark] { @marks.map(placed => placed.mark) }

// True if the pile was started for words of this kind and text.
spec fn Pile.follows(self, words: Words, text: Text) -> Bool {
  @ending == typed.ending_of(text) and @follows_verbatim == (words.kind is :verbatim)
}

// True if the pile is fit to be what's left of the stretch.
spec fn Pile.stands_for(self, given: Given) -> Bool {
  opaque

  claim if result { @closed == given.closed }

  @closed == given.closed and @has_tones(given.asked) and @comes_from(given.asked)
}

spec fn Pile.has_tones(self, asked: [Asked]) -> Bool {
  every mine in asked {
    if mine.mark.is_tone() and not mine.ends_remark {
      @marks.any(placed => placed.mark == mine.mark) or @ending.marks.has(mine.mark)
    }
  }
}

spec fn Pile.comes_from(self, asked: [Asked]) -> Bool {
  every placed in @marks {
    placed.mark is :period
      or asked.any(mine => mine.mark == placed.mark and mine.level == placed.reach)
  }
}

proof fn is_allowed(pile: Pile, last: Given?, has_more: Bool) {
  claim if last is some(given) and pile.stands_for(given) {
    Given { ..given, has_more }.allows(pile.written(), pile.ending)
  }
}
