// Turns tokens into spans, by choosing each enclosure's marks and putting in the spaces.

import ./capitals { Respelling, can_open_sentence, capitalized, in_capitals }
import ./conventions { Conventions, Pair, no_break_space }
import ./entities { ends_in_entity, stand_in }
import ./ignorable { last_seen }
import ./marks { Mark }
import ./prose { Role, Span, awaits_words, has_stray_mark, open_pairs, verbatim_shown }
import ./prose { mark_shown, stretches_shown }
import ./spacing { Neighbors, are_one_run, space_after, space_after_text, space_before_text }
import ./spacing { space_between, with_required_spaces }
import ./stretches { Written, shows, with_marks, written_in }
import ./tokens { Enclosure, Joint, Token, Words, is_anchored, left_open, verbatim_in }

// An enclosure that's open, with the marks that were chosen for it, if it has any.
type Frame { enclosure: Enclosure, pair: Pair? }

type Typesetter {
  spans: List<Span> = [],
  frames: List<Frame> = [],
  quote_depth: Size = 0,
  aside_depth: Size = 0,
  is_italic: Bool = false,
  needs_capital: Bool = false,
  respelling: Respelling? = none,
  // What to write before the next words or opening mark.
  next_space: Char? = none,
  joint: Joint? = none,
  // Whether the last span ends in part of a word, though that may look like a mark.
  ends_in_stand_in: Bool = false,
  // The mark that links the last words to the next, if one does. It gets no space before it.
  link: Char? = none,
}

pub fn typeset(tokens: [Token], conventions: Conventions) -> List<Span> {
  claim if left_open(tokens) == 0 { open_pairs(result) == some([]) }
  claim verbatim_shown(result) == verbatim_in(tokens)
  claim if tokens.is_empty() { result.is_empty() }
  claim if is_anchored(tokens) { not has_stray_mark(result) }
  claim if conventions.are_usual() { shows(stretches_shown(result), written_in(tokens)) }

  var setter = Typesetter {}
  for at, token in tokens {
    invariant setter.frames.size == left_open(tokens[..at]) and setter.is_paired()
    invariant verbatim_shown(setter.spans) == verbatim_in(tokens[..at])
    invariant if conventions.are_usual() {
      shows(stretches_shown(setter.spans), written_in(tokens[..at]))
    }

    invariant if is_anchored(tokens) { not has_stray_mark(setter.spans) }
    invariant if is_anchored(tokens) and awaits_words(setter.spans) {
      at == 0 or tokens[at - 1] is :open(_)
    }

    if token is :words(_) | :open(_) { setter.start_word(tokens[at..], conventions) }
    match token {
      :words(words) => setter.write_words(words, tokens[at + 1..], conventions)
      :mark(mark) | :remark_end(mark) => setter.write_mark(mark, conventions)
      :joint(joint) => setter.joint = joint
      :seam | :passage(_) => {}
      :open(enclosure) => setter.open(enclosure, conventions)
      :close(_) => setter.close(conventions)
    }
  }

  setter.spans
}

fn Typesetter.write_words(edit self, words: Words, after: [Token], conventions: Conventions) {
  claim @frames == old @frames
  claim @spans.last() is some(span)
    and @spans == old @spans + [span]
    and span.role == (if words.kind is :verbatim { :verbatim } else { :words })
    and (words.kind is not :verbatim or span.text == words.text)
    and if words.text.ends_with(".") and conventions.are_usual() { span.text.ends_with(".") }

  @link = link_to_next_words(after, conventions)
  match words.kind {
    :verbatim => {
      @write(words.text, :verbatim)
      @ends_in_stand_in = words.context.is_touched_code
      @needs_capital = false
      @next_space = ' '
    }
    :ordinary | :abbreviation => {
      cased = if words.is_in_uppercase {
        @with_all_capitals(words.text, after, conventions)
      } else {
        @with_due_capital(words.text, after, conventions)
      }

      touched: Char? = if words.context.contact is :apart { none } else { @last_char() }
      neighbors = Neighbors { touched, link: @link }
      @write(with_required_spaces(cased, words, neighbors, conventions), :words)
      @ends_in_stand_in = ends_in_entity(words.text, words.context.entity_cuts)
      @next_space = if @ends_in_stand_in {
        ' '
      } else {
        space_after_text(words.text, conventions) else ' '
      }
    }
  }
}

fn link_to_next_words(after: [Token], conventions: Conventions) -> Char? {
  :words(next) = try after.first_where(token => token is :words(_)) else return none
  if next.context.contact is :linked_by(mark) { mark.glyph(conventions) } else { none }
}

fn Typesetter.with_due_capital(
  edit self,
  text: Str,
  after: [Token],
  conventions: Conventions,
) -> Text {
  // After a text of only opening marks, the capital waits for words that come straight after it.
  (cased, left) = if @needs_capital and not text.chars.all(can_open_sentence) {
    capitalized(text, rest_of_word(after), conventions)
  } else if @respelling is some(respelling) {
    respelling.applied_to(text)
  } else {
    return text
  }

  @needs_capital = false
  @respelling = left
  cased
}

fn Typesetter.with_all_capitals(
  edit self,
  text: Str,
  after: [Token],
  conventions: Conventions,
) -> Text {
  // These words use up a sentence's capital just as they would in small letters.
  if not text.chars.all(can_open_sentence) { @needs_capital = false }

  // Every part of a cut word looks ahead, so none may read all the others.
  longest = conventions.special_capitals.max_by(special => special.small.size)?.small.size else 0
  (cased, left) = in_capitals(text, @respelling, rest_of_word(after, longest), conventions)
  @respelling = left
  cased
}

// Returns what italic tags cut off from the words before `after`, up to any that's verbatim. It
// stops early once it has `enough` bytes.
fn rest_of_word(after: [Token], enough: Size? = none) -> Text {
  var rest = "", is_at_cut = false
  for token in after {
    if enough is some(size) and rest.size >= size { break }

    match token {
      :open(:italic) | :close(:italic) => {}
      :joint(:cut) => is_at_cut = true
      :words(words) if is_at_cut and words.kind is not :verbatim => {
        rest.add(words.text)
        is_at_cut = false
      }
      else => break
    }
  }

  rest
}

fn Typesetter.write_mark(edit self, mark: Mark, conventions: Conventions) {
  glyph = mark.glyph(conventions)
  if mark is :dash and not conventions.space_before.has(glyph) {
    if conventions.is_dash_spaced { @write_space(no_break_space) }
  } else if @link is some(link) and are_one_run(glyph, link) {
    @write_space(space_after(@last_char(), true, conventions))
  } else {
    @write_space(space_between(@last_char(), glyph, conventions))
  }

  @write("{glyph}", :punctuation)
  @needs_capital = false
  usual: Char? = if mark is :dash and not conventions.is_dash_spaced { none } else { ' ' }
  @next_space = conventions.space_after.get(glyph) else usual
}

fn Typesetter.open(edit self, enclosure: Enclosure, conventions: Conventions) {
  pair: Pair? = match enclosure {
    :quote | :exact_quote => conventions.quotes[@quote_depth % conventions.quotes.size]
    :aside => conventions.brackets[@aside_depth % conventions.brackets.size]
    :italic | :sentence | :remark => none
  }

  match enclosure {
    :quote | :exact_quote => @quote_depth += 1
    :aside => @aside_depth += 1
    :italic => @is_italic = not @is_italic
    :sentence => @needs_capital = true
    :remark => {}
  }

  @frames.push(Frame { enclosure, pair })
  if pair is some(marks) {
    @write("{marks.open}", :opening(marks))
    @write_space(conventions.space_after.get(marks.open))
  }
}

fn Typesetter.close(edit self, conventions: Conventions) {
  frame = @frames.pop() else panic("a piece closes only what it opened")
  match frame.enclosure {
    :quote | :exact_quote => @quote_depth -= 1
    :aside => @aside_depth -= 1
    :italic => @is_italic = not @is_italic
    :sentence | :remark => {}
  }

  if @joint is not some(:cut) { @needs_capital = false }
  if frame.pair is some(marks) {
    @write_space(conventions.space_before.get(marks.close))
    @write("{marks.close}", :closing(marks))
    @next_space = ' '
  }
}

fn Typesetter.last_char(self) -> Char {
  if @ends_in_stand_in { return stand_in }

  var last: Str = (@spans.last() else panic("no piece begins with a mark")).text
  last_seen(last) else last.next_back() else panic("no span is empty")
}

// Writes the space that comes before the words or the opening mark that `rest` begins with.
fn Typesetter.start_word(edit self, rest: [Token], conventions: Conventions) {
  usual = @next_space.take()
  match @joint.take() {
    none => if usual is some(space) {
      @write_space(space_for_typed_mark(rest, conventions) else space)
    }
    some(:no_break) => if usual is not none { @write_space(no_break_space) }
    some(:no_space | :cut) => {}
  }

  // Other words have this space put in them, with those for their own marks.
  if rest.first() is some(:words(words))
      and words.kind is :verbatim
      and words.context.contact is not :apart {
    @write_space(space_after(@last_char(), true, conventions))
  }
}

// Returns the space that the locale needs, if the first thing to show in `rest` is a typed mark.
fn space_for_typed_mark(rest: [Token], conventions: Conventions) -> Char? {
  first = try rest.first_where(token => token is not :open(:italic | :sentence | :remark))
  :words(words) = first else return none
  if words.kind is :verbatim { none } else { space_before_text(words.text, conventions) }
}

fn Typesetter.write_space(edit self, space: Char?) {
  if space is some(c) { @write("{c}", :space) }
}

fn Typesetter.write(edit self, take text: Text, role: Role) {
  @spans.push(Span { text, role, is_italic: @is_italic })
  @ends_in_stand_in = false
}

spec fn Typesetter.is_paired(self) -> Bool {
  open_pairs(@spans) == some(@frames.filter_map(frame => frame.pair))
}
