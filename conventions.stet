// What differs from one locale or house style to the next.

pub const no_break_space: Char = '\u{a0}'
pub const narrow_no_break_space: Char = '\u{202f}'

pub data Pair { open: Char, close: Char }

// The marks for each depth, outermost first. Deeper levels start over from the first.
pub type Pairs = List<Pair> where it.size > 0

// Letters whose capital isn't Unicode's usual one, such as "ij" and "IJ" in Dutch, or "i" and "İ"
// in Turkish.
pub data SpecialCapital { small: Text, capital: Text } where small.size > 0 and capital.size > 0

// Where a comma goes when it meets a closing quote mark.
pub type CommaPlacement = inside | outside | as_written

pub data Conventions {
  quotes: Pairs,
  brackets: Pairs = [Pair { open: '(', close: ')' }, Pair { open: '[', close: ']' }],
  dash: Char = '—',
  // Whether a dash has a nonbreaking space before it, and an ordinary one after.
  is_dash_spaced: Bool = false,
  comma_placement: CommaPlacement = :as_written,
  // Whether a period that follows a closing quote mark moves inside it.
  moves_period_inside: Bool = false,
  // Whether a comma stays after a quotation or a title that ends in ? or !, as in German:
  // „Wer?“, fragte er.
  keeps_comma_after_question: Bool = false,
  // Words whose period stays even at the end of a quotation, a sentence or the whole text. Case
  // matters, so that "ed." isn't "Ed.". Initials and forms such as "U.S." needn't be listed.
  abbreviations: List<Text> = [],
  // The space that a mark needs before or after it, by the mark's character. A quote mark or a
  // bracket that the package writes gets only the one on its inner side.
  space_before: Map<Char, Char> = Map(),
  space_after: Map<Char, Char> = Map(),
  // The first of these that a sentence begins with is used. `uppercase` tries them at every letter.
  special_capitals: List<SpecialCapital> = [],
}

// True unless the dash looks like another mark, or a special capital replaces a last period. The
// claims about what a reader sees can't hold for those.
pub spec fn Conventions.are_usual(self) -> Bool {
  @dash is not ',' | ';' | ':' | '.' | '?' | '!'
    and @special_capitals.all(special => not special.small.ends_with("."))
}

claim american.are_usual() and british.are_usual() and german.are_usual() and french.are_usual()

// These lists leave out abbreviations that are also words, such as "No.".
const english_abbreviations = """
  al. approx. Assn. Ave. Blvd. Bros. cf. Co. Corp. Dept. Dr. ed. eds. Esq. etc. Etc. ibid. Ibid.
  Inc. Jr. Ltd. Mr. Mrs. Ms. Mt. p. pp. Prof. Rd. Sr. St. trans. viz. vol. Vol. vols. vs.
  """

const german_abbreviations = """
  Abb. al. Aufl. Bd. bzw. ca. Co. Dr. ebd. Ebd. etc. evtl. f. ff. ggf. Hg. Hrsg. inkl. Jh. Nr. Prof.
  S. St. Str. usw. vgl.
  """

const french_abbreviations = """
  al. apr. av. cf. chap. coll. dir. éd. env. etc. ibid. Ibid. Inc. M. MM. p. pp. trad.
  """

fn word_list(words: Str) -> List<Text> { words.words().map(word => Text(word)) }

pub const american = Conventions {
  quotes: [Pair { open: '“', close: '”' }, Pair { open: '‘', close: '’' }],
  comma_placement: :inside,
  moves_period_inside: true,
  abbreviations: word_list(english_abbreviations),
}

pub const british = Conventions {
  quotes: [Pair { open: '‘', close: '’' }, Pair { open: '“', close: '”' }],
  dash: '–',
  is_dash_spaced: true,
  abbreviations: word_list(english_abbreviations),
}

pub const german = Conventions {
  quotes: [Pair { open: '„', close: '“' }, Pair { open: '‚', close: '‘' }],
  dash: '–',
  is_dash_spaced: true,
  comma_placement: :outside,
  keeps_comma_after_question: true,
  abbreviations: word_list(german_abbreviations),
}

pub const french = Conventions {
  quotes: [Pair { open: '«', close: '»' }, Pair { open: '“', close: '”' }],
  is_dash_spaced: true,
  comma_placement: :outside,
  abbreviations: word_list(french_abbreviations),
  space_before: Map.of_pairs([
    (';', narrow_no_break_space),
    ('?', narrow_no_break_space),
    ('!', narrow_no_break_space),
    (':', no_break_space),
    ('»', no_break_space),
  ]),
  space_after: Map.of_pairs([('«', no_break_space)]),
}
