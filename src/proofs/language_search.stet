part of scanner

spec fn Layout.is_of(self, text: [u8], language: Language, extra_moves: [Name]) -> Bool {
  @declarations.are_of(text, language)
    and (every at: Int { @strings.has(at) == syntax.is_in_string(text, at) })
    and (every at: Int {
      @named.has(at) == points.is_named(text, at, language, extra_moves)
    })
    and every at: Int {
      if @named.has(at) { starts_word(text, at) }
    }
}

// A word that's no candidate is no reference.
proof fn others_are_covered(
  scope: Scope,
  finder: Finder,
  language: Language,
  layout: Layout,
  candidates: BitSet,
  found: References,
) {
  spec text = scope.job.text

  require scope.is_in(finder, language), layout.is_of(text, language, finder.extra_moves)
  require every at: Int {
    if layout.named.has(at) or (starts_word(text, at) and finder.sieve.passes_name(text, at)) {
      candidates.has(at)
    }
  }

  claim every at: Int {
    if not candidates.has(at) { scope.covers(found, at) }
  } by {
    prove every id: Id { not scope.vocabulary.is_use(text, at, id) } by {
      use_is_picked(finder, text, at, id)
    }

    if scope.vocabulary.is_missing(text, at) { series_is_picked(finder, text, at) }
  }
}
