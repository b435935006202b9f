// Finds the words that a job declares as positions.
part proofs/declarations

import bitset { BitSet }
import ./languages { Language }
import ./names { is_in_word, name_bytes, starts_word, word_at }
import ./sieve { Sieve }
import ./syntax

pub data Declarations {
  starts: BitSet,      // Where each declared word starts.
  own: Set<List<u8>>,  // The job's own variables, which are declared with no value.
}

const blanks = ascii_set(" \t")

// Just spaces or tabs part the word at `at`, or its list, from a position type in code.
pub spec fn is_declared(text: [u8], at: Int, language: Language) -> Bool {
  opaque

  any start in 0..text.size { declares(text, start, at, language) }
}

spec fn declares(text: [u8], start: Int, at: Int, language: Language) -> Bool {
  opaque

  starts_word(text, start)
    and (any name in language.position_types { name == word_at(text, start) })
    and not syntax.is_in_string(text, start)
    and is_in_list(text, after_word(text, start), at, language)
}

// It's the word at `first`, or in KRL one that's joined on to that by commas.
spec fn is_in_list(text: [u8], first: Int, at: Int, language: Language) -> Bool {
  decreases max(text.size - first, 0)

  if not is_in_word(text, first) { return false }
  comma = after_word(text, first)
  at == first
    or (language is :krl
      and text.get(comma) == ','
      and is_in_list(text, text.skip(comma + 1, ascii_set(" \t")), at, language))
}

// Where this word ends, and any spaces or tabs after it.
spec fn after_word(text: [u8], start: Int) -> Int {
  require 0 <= start <= text.size

  text.skip(text.skip(start, name_bytes), ascii_set(" \t"))
}

// The job declares this word somewhere, and neither := nor = comes next.
pub spec fn is_own(text: [u8], word: [u8], language: Language) -> Bool {
  opaque

  any at in 0..text.size { is_declared(text, at, language) and is_bare(text, at, word) }
}

spec fn is_bare(text: [u8], at: Int, word: [u8]) -> Bool {
  if not 0 <= at <= text.size { return false }
  next = text.skip_out(text.skip(at, name_bytes), syntax.visible)
  word_at(text, at) == word
    and text.get(next) != '='
    and not (text.get(next) == ':' and text.get(next + 1) == '=')
}

pub spec fn Declarations.are_of(self, text: [u8], language: Language) -> Bool {
  (every at: Int { @starts.has(at) == is_declared(text, at, language) })
    and every word: List<u8> { @own.has(word) == is_own(text, word, language) }
}

// The text has to be in lower case and without comments.
pub fn Declarations.of(text: [u8], strings: BitSet, language: Language) -> Declarations {
  proved require every at: Int { strings.has(at) == syntax.is_in_string(text, at) }

  claim result.are_of(text, language)

  var found = Declarations { starts: BitSet.new(), own: Set() }
  types = Sieve.of_words(language.position_types)
  candidates = types.starts_in(text).list()
  for done, start in candidates {
    // What's been found is just what the candidates so far declare.
    invariant found.own_their_bare_words(text) and every at: Int {
      found.starts.has(at) == any i in 0..done { declares(text, candidates[i], at, language) }
    }

    end = text.skip(start, name_bytes)
    is_type =
      language.position_types.any(name => name == text[start..end]) and not strings.has(start)
    first = text.skip(end, blanks)
    prove starts_word(text, start) and first == after_word(text, start)
    prove every at: Int {
      declares(text, start, at, language) == (is_type and is_in_list(text, first, at, language))
    }

    if is_type { found.add_list(text, first, language) }
  }

  proof candidates_declare_all(found, types, candidates, text, language)
  found
}

// Adds the word that starts here, if one does, and in KRL those that are joined on by commas.
fn Declarations.add_list(edit self, text: [u8], first: Size, language: Language) {
  claim every at: Int {
    @starts.has(at) == ((old self).starts.has(at) or is_in_list(text, first, at, language))
  }

  claim if (old self).own_their_bare_words(text) { @own_their_bare_words(text) }

  var start = first
  loop {
    invariant if (old self).own_their_bare_words(text) { @own_their_bare_words(text) }
    invariant every at: Int {
      (@starts.has(at) or is_in_list(text, start, at, language))
        == ((old self).starts.has(at) or is_in_list(text, first, at, language))
    }

    end = text.skip(start, name_bytes)
    if end == start { return }
    proof list_goes_on(text, start, language)
    @starts.add(start)
    if not is_given_value(text, end) { @own.add(text[start..end]) }

    comma = text.skip(end, blanks)
    if language is not :krl or text.get(comma) != ',' { return }
    start = text.skip(comma + 1, blanks)
  }
}

fn is_given_value(text: [u8], end: Size) -> Bool {
  next = text[end + text[end..].find_in_or_end(syntax.visible)..]
  next.starts_with(":=") or next.starts_with("=")
}
