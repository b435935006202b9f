part of declarations

spec fn Declarations.own_their_bare_words(self, text: [u8]) -> Bool {
  every word: List<u8> {
    @own.has(word) == any at in 0..text.size { @starts.has(at) and is_bare(text, at, word) }
  }
}

proof fn type_passes(types: Sieve, text: [u8], start: Int, language: Language) {
  require every name in language.position_types {
    types.has_name(name.bytes[..min(name.size, sieve.depth)], true)
  }

  require starts_word(text, start),
    any name in language.position_types { name == word_at(text, start) }
  claim types.passes_name(text, start)

  word = word_at(text, start)
  sieve.passes_its_prefixes(types, text, start, word[..min(word.size, sieve.depth)], true)
}

proof fn candidates_declare_all(
  found: Declarations,
  types: Sieve,
  candidates: [Size],
  text: [u8],
  language: Language,
) {
  require every name in language.position_types {
    types.has_name(name.bytes[..min(name.size, sieve.depth)], true)
  }

  require every at in 0..text.size {
    if starts_word(text, at) and types.passes_name(text, at) {
      any start in candidates { start == at }
    }
  }

  require found.own_their_bare_words(text)
  require every at: Int {
    found.starts.has(at)
      == any i in 0..candidates.size { declares(text, candidates[i], at, language) }
  }

  claim found.are_of(text, language)

  prove every at: Int {
    every start in 0..text.size {
      if declares(text, start, at, language) { found.starts.has(at) }
    }
  } by {
    type_passes(types, text, start, language)
  }
}

proof fn list_goes_on(text: [u8], first: Int, language: Language) {
  require is_in_word(text, first)

  spec comma = text.skip(text.skip(first, name_bytes), blanks)
  claim every at: Int {
    is_in_list(text, first, at, language)
      == (at == first
        or (language is :krl
          and text.get(comma) == ','
          and is_in_list(text, text.skip(comma + 1, blanks), at, language)))
  } by {
    unfold is_in_list(text, first, at, language)
  }
}
