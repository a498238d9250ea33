// What differs from one locale or house style to the next.

pub data Pair { open: Char, close: Char }

// The marks for each depth, outermost first. Deeper levels start over from the first.
pub type Pairs = List<Pair> where it.size > 0

// Where a comma goes when it meets a closing quote mark.
pub type CommaPlacement = inside | outside | as_written

pub data Conventions {
  quotes: Pairs,
  brackets: Pairs = [Pair { open: '(', close: ')' }, Pair { open: '[', close: ']' }],
  comma_placement: CommaPlacement = :as_written,
  // Whether a period that follows a closing quote mark moves inside it.
  moves_period_inside: Bool = false,
  // Whether a comma stays after a quotation or a title that ends in ? or !, as in „Wer?“, fragte
  // er.
  keeps_comma_after_question: Bool = false,
}

pub const american = Conventions {
  quotes: [Pair { open: '“', close: '”' }, Pair { open: '‘', close: '’' }],
  comma_placement: :inside,
  moves_period_inside: true,
}

pub const british = Conventions {
  quotes: [Pair { open: '‘', close: '’' }, Pair { open: '“', close: '”' }],
}

pub const german = Conventions {
  quotes: [Pair { open: '„', close: '“' }, Pair { open: '‚', close: '‘' }],
  comma_placement: :outside,
  keeps_comma_after_question: true,
}
