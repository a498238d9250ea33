// What's known of a pile while it grows, for the claims in piles.stet.

part of piles

// The words of a stretch that isn't over yet, less any full stop. `rest` decides if they're last.
spec fn text_so_far(given: Given, rest: [Token], conventions: Conventions) -> Text {
  Given { ..given, has_more: not ends_here(rest) }.kept_text(conventions)
}

spec fn Pile.is_empty(self) -> Bool {
  @marks.is_empty() and @closed.is_empty() and @period_level is none
}

spec fn Pile.written(self) -> [Mark] { @marks.map(placed => placed.mark) }

// True if the pile is fit to be what's left of the stretch.
spec fn Pile.stands_for(self, given: Given) -> Bool {
  opaque

  claim if result { @closed == given.closed }

  @closed == given.closed
    and @follows_verbatim == (given.words.kind is :verbatim)
    and given.asked.all(mine => 0 <= mine.level <= @closed.size)
    and @has_tones(given.asked)
    and @comes_from(given.asked)
    and @has_separators(given)
    and @knows_its_period()
}

spec fn Pile.has_tones(self, asked: [Asked]) -> Bool {
  every mine in asked {
    if mine.mark.is_tone() and not mine.ends_remark {
      @marks.any(placed => placed.mark == mine.mark) or @ending.marks.has(mine.mark)
    }
  }
}

spec fn Pile.comes_from(self, asked: [Asked]) -> Bool {
  every placed in @marks {
    placed.mark is :period
      or asked.any(mine => mine.mark == placed.mark and mine.level == placed.reach)
  }
}

// Only a period that the pile remembers can have taken an unrivaled separator.
spec fn Pile.has_separators(self, given: Given) -> Bool {
  every mine in given.asked {
    if given.is_unrivaled(mine, @ending) {
      @marks.any(placed => placed.mark == mine.mark and placed.reach == mine.level)
        or (@period_level is some(level) and level >= mine.level)
    }
  }
}

spec fn Pile.knows_its_period(self) -> Bool {
  @marks.all(placed => placed.mark is not :period or @period_level == placed.reach)
    and (@period_level is none
      or @ending.marks.size > 0
      or @marks.any(placed => not placed.mark.is_separator))
}

// True if the pile has no period to forget, as far as rule 8 goes.
spec fn Pile.is_final(self) -> Bool {
  level = @period_level else return true
  @marks.any(placed => placed.mark is :period)
    or (@ending.marks.last() is some(:period) and not @marks.any(placed => placed.mark.is_tone()))
    or any outer in level..@closed.size { @closed[outer] is :sentence }
}

// True if `after` is the pile with one more mark, by the rule for two marks.
spec fn Pile.grows_to(self, after: Pile, mark: Mark, conventions: Conventions) -> Bool {
  level = @closed.size
  is_there =
    after.marks.any(placed => placed.mark == mark and (mark.is_tone() or placed.reach == level))
  is_absorbed = @ending_absorbs(mark, conventions)
    or @marks.any(earlier => earlier.mark != mark and @meet(earlier, mark, conventions) is :earlier)
  has_period = mark is :period or @period_level == level

  after.closed == @closed
    and after.ending == @ending
    and after.follows_verbatim == @follows_verbatim
    and (if has_period { after.period_level == level } else { after.period_level is none })
    and (is_there or is_absorbed)
    and @marks.all(
      earlier => @meet(earlier, mark, conventions) is :later
        or after.marks.has(earlier)
        or (earlier.mark == mark and is_there)
    )
    and after.marks.all(
      placed => (placed.mark == mark and placed.reach == level)
        or (@marks.has(placed)
          and @meet(placed, mark, conventions) is not :later
          and (placed.mark != mark or mark.is_tone()))
    )
}

proof fn still_stands(
  before: Pile,
  after: Pile,
  mark: Mark,
  given: Given,
  token: Token,
  conventions: Conventions,
) {
  require before.grows_to(after, mark, conventions), before.stands_for(given)
  require token == :mark(mark) or token == :remark_end(mark)

  claim after.stands_for(given.then(token))

  next = given.then(token)
  prove after.has_tones(next.asked)
  prove after.comes_from(next.asked)
  prove after.knows_its_period()
  new = next.asked[given.asked.size]
  prove every mine in given.asked {
    if next.is_unrivaled(mine, after.ending) {
      given.is_unrivaled(mine, before.ending) and not new.is_rival_of(mine)
    }
  }

  prove if next.is_unrivaled(new, after.ending) { not before.ending_absorbs(mark, conventions) }
  prove if next.is_unrivaled(new, after.ending) {
    every earlier in before.marks {
      if earlier.mark != mark and before.meet(earlier, mark, conventions) is :earlier {
        earlier.mark is :period and earlier.reach == new.level
      }
    }
  }

  prove after.has_separators(next)
}

proof fn is_allowed(pile: Pile, last: Given?, has_more: Bool) {
  claim if last is some(given) and pile.stands_for(given) and (pile.is_final() or not has_more) {
    Given { ..given, has_more }.allows(pile.written(), pile.ending)
  }
}
