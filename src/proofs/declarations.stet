part of declarations

spec fn Declarations.own_their_bare_words(self, text: [u8]) -> Bool {
  every word: List<u8> {
    @own.has(word) == any at in 0..text.size { @starts.has(at) and is_bare(text, at, word) }
  }
}

proof fn type_passes(types: Sieve, text: [u8], start: Int, language: Language) {
  require every name in language.position_types {
    types.has_name(name.bytes[..min(name.size, sieve.depth)], true)
  }

  require starts_word(text, start),
    any name in language.position_types { name == word_at(text, start) }
  claim types.passes_name(text, start)

  word = word_at(text, start)
  sieve.passes_its_prefixes(types, text, start, word[..min(word.size, sieve.depth)], true)
}

proof fn candidates_declare_all(
  found: Declarations,
  types: Sieve,
  candidates: [Size],
  text: [u8],
  language: Language,
) {
  require every name in language.position_types {
    types.has_name(name.bytes[..min(name.size, sieve.depth)], true)
  }

  require every at in 0..text.size {
    if starts_word(text, at) and types.passes_name(text, at) {
      any start in candidates { start == at }
    }
  }

  require found.own_their_bare_words(text)
  require every at: Int {
    found.starts.has(at)
      == any i in 0..candidates.size { declares(text, candidates[i], at, language) }
  }

  claim found.are_of(text, language)

  prove every at: Int {
    every start in 0..text.size {
      if declares(text, start, at, language) { found.starts.has(at) }
    }
  } by {
    type_passes(types, text, start, language)
  }
}

proof fn list_goes_on(text: [u8], first: Int, language: Language) {
  require is_in_word(text, first)

  claim every at: Int {
    is_in_list(text, first, at, language)
      == (at == first
        or (language is :krl
          and after_comma(text, first) is some(next)
          and is_in_list(text, next, at, language)))
  }
}

// Each word that's been found has the rest of its list with it.
spec fn Declarations.have_whole_lists(self, text: [u8], language: Language) -> Bool {
  every word: Int {
    every at: Int {
      if @starts.has(word) and is_in_list(text, word, at, language) { @starts.has(at) }
    }
  }
}

proof fn lists_are_whole(text: [u8], first: Int, language: Language) {
  decreases max(text.size - first, 0)
  claim every word: Int {
    every at: Int {
      if is_in_list(text, first, word, language) and is_in_list(text, word, at, language) {
        is_in_list(text, first, at, language)
      }
    }
  }

  if is_in_word(text, first) {
    if after_comma(text, first) is some(next) { lists_are_whole(text, next, language) }
  }
}

spec fn is_next_close(text: [u8], open: Int, close: Int) -> Bool {
  0 <= open <= close <= text.size
    and (close == text.size or text[close] == ']' or text[close] == line_end_of(text))
    and every at in open..close { text[at] != ']' and text[at] != line_end_of(text) }
}

spec fn SizeReader.is_right(self, text: [u8]) -> Bool {
  @line_end == line_end_of(text)
    and if @open < @close {
      is_next_close(text, @open, @close) and @next == after_size_and_comma(text, @open)
    }
}

spec fn after_size_and_comma(text: [u8], open: Int) -> Int? {
  require 0 <= open <= text.size

  comma = try after_size(text, open)
  if text.get(comma) == ',' { text.skip(comma + 1, blanks) } else { none }
}

proof fn close_is_next(text: [u8], open: Int, close: Int) {
  require is_next_close(text, open, close)
  decreases close - open
  claim close_of(text, open) == close

  if open < close { close_is_next(text, open + 1, close) }
}
