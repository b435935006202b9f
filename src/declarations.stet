// Finds the words that a job declares as positions.
part proofs/declarations

import bitset { BitSet }
import ./languages { Language }
import ./lines { find_on_line, line_end_in, line_end_of }
import ./names { is_in_word, name_bytes, starts_word, visible, word_at }
import ./sieve { Sieve }
import ./syntax

pub data Declarations {
  starts: BitSet,      // Where each declared word starts.
  own: Set<List<u8>>,  // The job's own variables, which are declared with no value.
}

const blanks = ascii_set(" \t")

// Just spaces or tabs part the word at `at`, or its list, from a position type in code.
pub spec fn is_declared(text: [u8], at: Int, language: Language) -> Bool {
  opaque

  any start in 0..text.size { declares(text, start, at, language) }
}

spec fn declares(text: [u8], start: Int, at: Int, language: Language) -> Bool {
  opaque

  starts_word(text, start)
    and (any name in language.position_types { name == word_at(text, start) })
    and not syntax.is_in_string(text, start)
    and is_in_list(text, after_word(text, start), at, language)
}

// It's the word at `first`, or in KRL one that's joined on to that by commas.
spec fn is_in_list(text: [u8], first: Int, at: Int, language: Language) -> Bool {
  decreases max(text.size - first, 0)

  if not is_in_word(text, first) { return false }
  at == first
    or (language is :krl
      and after_comma(text, first) is some(next)
      and is_in_list(text, next, at, language))
}

// Where a list goes on after the word that starts here, any size that it has, and a comma.
spec fn after_comma(text: [u8], start: Int) -> Int? {
  require 0 <= start <= text.size

  claim if result is some(next) { start < next <= text.size }

  next = after_word(text, start)
  comma = if text.get(next) == '[' { try after_size(text, next) } else { next }
  if text.get(comma) == ',' { text.skip(comma + 1, ascii_set(" \t")) } else { none }
}

// Where the size that opens here ends, and any spaces or tabs after it. What follows a ] in a
// string isn't code.
spec fn after_size(text: [u8], open: Int) -> Int? {
  opaque

  require 0 <= open <= text.size

  claim if result is some(next) { open < next <= text.size }

  close = close_of(text, open)
  if text.get(close) != ']' or syntax.is_in_string(text, close) { return none }
  text.skip(close + 1, ascii_set(" \t"))
}

// The place of the next ] or line end, or the text's size if there's neither.
spec fn close_of(text: [u8], at: Int) -> Int {
  require 0 <= at <= text.size

  decreases text.size - at
  claim at <= result <= text.size

  if at == text.size or text[at] == ']' or text[at] == line_end_of(text) { return at }
  close_of(text, at + 1)
}

// Where this word ends, and any spaces or tabs after it.
spec fn after_word(text: [u8], start: Int) -> Int {
  require 0 <= start <= text.size

  text.skip(text.skip(start, name_bytes), ascii_set(" \t"))
}

// The job declares this word somewhere, and neither := nor = comes next.
pub spec fn is_own(text: [u8], word: [u8], language: Language) -> Bool {
  opaque

  any at in 0..text.size { is_declared(text, at, language) and is_bare(text, at, word) }
}

spec fn is_bare(text: [u8], at: Int, word: [u8]) -> Bool {
  if not 0 <= at <= text.size { return false }
  next = text.skip_out(text.skip(at, name_bytes), visible)
  word_at(text, at) == word
    and text.get(next) != '='
    and not (text.get(next) == ':' and text.get(next + 1) == '=')
}

pub spec fn Declarations.are_of(self, text: [u8], language: Language) -> Bool {
  (every at: Int { @starts.has(at) == is_declared(text, at, language) })
    and every word: List<u8> { @own.has(word) == is_own(text, word, language) }
}

// The text has to be in lower case and without comments.
pub fn Declarations.of(text: [u8], strings: BitSet, language: Language) -> Declarations {
  proved require every at: Int { strings.has(at) == syntax.is_in_string(text, at) }

  claim result.are_of(text, language)

  var found = Declarations { starts: BitSet.new(), own: Set() }
  var sizes = SizeReader { line_end: line_end_in(text) }
  types = Sieve.of_words(language.position_types)
  candidates = types.starts_in(text).list()
  for done, start in candidates {
    invariant sizes.is_right(text) and found.have_whole_lists(text, language)

    // What's been found is just what the candidates so far declare.
    invariant found.own_their_bare_words(text) and every at: Int {
      found.starts.has(at) == any i in 0..done { declares(text, candidates[i], at, language) }
    }

    end = text.skip(start, name_bytes)
    is_type =
      language.position_types.any(name => name == text[start..end]) and not strings.has(start)
    first = text.skip(end, blanks)
    prove starts_word(text, start) and first == after_word(text, start)
    prove every at: Int {
      declares(text, start, at, language) == (is_type and is_in_list(text, first, at, language))
    }

    if is_type { found.add_list(text, first, language, strings, edit sizes) }
    proof lists_are_whole(text, first, language)
  }

  proof candidates_declare_all(found, types, candidates, text, language)
  found
}

// Adds the word that starts here, if one does, and in KRL those that are joined on by commas.
fn Declarations.add_list(
  edit self,
  text: [u8],
  first: Size,
  language: Language,
  strings: BitSet,
  edit sizes: SizeReader,
) {
  proved require every at: Int { strings.has(at) == syntax.is_in_string(text, at) }
  proved require sizes.is_right(text) and @have_whole_lists(text, language)

  claim sizes.is_right(text)
  claim every at: Int {
    @starts.has(at) == ((old self).starts.has(at) or is_in_list(text, first, at, language))
  }

  claim if (old self).own_their_bare_words(text) { @own_their_bare_words(text) }

  var start = first
  loop {
    invariant sizes.is_right(text)
    invariant every at: Int {
      if @starts.has(at) { (old self).starts.has(at) or at < start }
    }

    invariant every at: Int {
      if (old self).starts.has(at) { @starts.has(at) }
    }

    invariant if (old self).own_their_bare_words(text) { @own_their_bare_words(text) }
    invariant every at: Int {
      (@starts.has(at) or is_in_list(text, start, at, language))
        == ((old self).starts.has(at) or is_in_list(text, first, at, language))
    }

    // A list that begins inside another's size shares the rest of it, which needn't be read again.
    if @starts.has(start) { return }
    end = text.skip(start, name_bytes)
    if end == start { return }
    proof list_goes_on(text, start, language)
    @starts.add(start)
    if not is_given_value(text, end) { @own.add(text[start..end]) }

    if language is not :krl { return }
    after = text.skip(end, blanks)
    prove after == after_word(text, start)
    next = if text.get(after) == '[' {
      sizes.skip(text, after, strings)
    } else {
      skip_comma(text, after)
    }

    prove next == after_comma(text, start)
    start = next else return
  }
}

// Many sizes on a long line may end at one place, so the last stretch that was searched is kept,
// along with where a list goes on after it.
type SizeReader { line_end: u8, open: Size = 0, close: Size = 0, next: Size? = none }

// Skips the size that opens here, and the comma after it. Returns none if code doesn't close it on
// its line, or there's no comma.
inline fn SizeReader.skip(edit self, text: [u8], at: Size, strings: BitSet) -> Size? {
  proved require every other: Int { strings.has(other) == syntax.is_in_string(text, other) }
  proved require @is_right(text) and text.get(at) == '['

  claim @is_right(text)
  claim result == after_size_and_comma(text, at)

  if not @open <= at < @close {
    (@open, @close) = (at, find_on_line(text, at, ']', @line_end))
    is_closed = text.get(@close) == ']' and not strings.has(@close)
    @next = if is_closed { skip_comma(text, text.skip(@close + 1, blanks)) } else { none }
  }

  proof {
    close_is_next(text, at, @close)
    close_is_next(text, @open, @close)
  }

  @next
}

// Skips the comma that's here, if there is one, and the spaces or tabs after it.
inline fn skip_comma(text: [u8], at: Size) -> Size? {
  if text.get(at) == ',' { text.skip(at + 1, blanks) } else { none }
}

fn is_given_value(text: [u8], end: Size) -> Bool {
  next = text[end + text[end..].find_in_or_end(visible)..]
  next.starts_with(":=") or next.starts_with("=")
}
