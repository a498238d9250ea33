// What differs from one locale or house style to the next.

pub data Pair { open: Char, close: Char }

// The marks for each depth, outermost first. Deeper levels start over from the first.
pub type Pairs = List<Pair> where it.size > 0

pub data Conventions {
  quotes: Pairs,
  brackets: Pairs = [Pair { open: '(', close: ')' }, Pair { open: '[', close: ']' }],
}

pub const american = Conventions {
  quotes: [Pair { open: '“', close: '”' }, Pair { open: '‘', close: '’' }],
}

pub const british = Conventions {
  quotes: [Pair { open: '‘', close: '’' }, Pair { open: '“', close: '”' }],
}

pub const german = Conventions {
  quotes: [Pair { open: '„', close: '“' }, Pair { open: '‚', close: '‘' }],
}
