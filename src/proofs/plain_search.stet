part of scanner

// `text` is the job, and then spaces.
spec fn Scope.is_of(self, finder: Finder, text: [u8]) -> Bool {
  @is_in(finder, none)
    and @job.text.is_prefix_of(text)
    and text.size > @job.text.size
    and every at in @job.text.size..text.size { text[at] == ' ' }
}

proof fn padding_changes_nothing(scope: Scope, finder: Finder, text: [u8], at: Int) {
  require scope.is_of(finder, text)

  spec job = scope.job.text
  claim starts_word(text, at) == starts_word(job, at)
  claim if starts_word(text, at) {
    word_at(text, at) == word_at(job, at) and line_of(text, at) == line_of(job, at)
  }

  claim scope.vocabulary.is_missing(text, at) == scope.vocabulary.is_missing(job, at)

  if starts_word(job, at) {
    end = job.skip(at, name_bytes)
    moves.padding_keeps_target(job, text, at, end, moves.built_in + finder.extra_moves)
  }
}

// The size of the word that starts here, up to a window's.
spec fn window_size(text: [u8], at: Int) -> Int {
  opaque

  min(word_at(text, at).size, name_set.window)
}

proof fn measures_word(picks: Picks, text: [u8], from: Int, sifted: Int, at: Int, size: Int) {
  require picks.describes(text, from, sifted), 0 <= at < sifted, starts_word(text, from + at)
  require 0 <= size <= name_set.window, size == name_set.window or not picks.is_in_word(at + size)
  require every inside in at..at + size { picks.is_in_word(inside) }
  claim size == window_size(text, from + at)
  claim size == min(word_at(text, from + at).size, name_set.window)

  names.word_is_whole(text, from + at)
}

proof fn window_is_word(text: [u8], from: Int, at: Int) {
  require from >= 0, at >= 0, starts_word(text, from + at)

  spec size = window_size(text, from + at)
  claim size > 0 and from + at + size <= text.size and names.is_word(text[from..][at..at + size])
  claim if size < name_set.window { text[from..][at..at + size] == word_at(text, from + at) }
}

proof fn other_word_is_covered(
  scope: Scope,
  finder: Finder,
  text: [u8],
  at: Int,
  found: References,
) {
  require scope.is_of(finder, text), not scope.vocabulary.is_missing(text, at)
  require every id: Id { not scope.vocabulary.is_use(text, at, id) }
  claim scope.covers(found, at)

  padding_changes_nothing(scope, finder, text, at)
}

proof fn stretch_is_covered(
  scope: Scope,
  finder: Finder,
  text: [u8],
  picks: Picks,
  from: Int,
  length: Int,
  sifted: Int,
  unsettled: [u16],
  found: References,
) {
  require scope.is_of(finder, text), length <= sifted, scope.is_covered(found, from)
  require finder.sieve.has_picked(picks.starts, picks.count, text, from, sifted)
  require every i in 0..picks.count {
    scope.covers(found, from + picks.starts[i]) or unsettled.has(picks.starts[i])
  }

  require every start in unsettled { scope.covers(found, from + start) }
  claim scope.is_covered(found, from + length)

  prove every at in from..from + length { scope.covers(found, at) } by {
    if finder.sieve.must_pick(text, from + (at - from)) {} else {
      prove every id: Id { not scope.vocabulary.is_use(text, at, id) } by {
        use_is_picked(finder, text, at, id)
      }

      if finder.vocabulary().is_missing(text, at) { missing_name_is_picked(finder, text, at) }
      other_word_is_covered(scope, finder, text, at, found)
    }
  }
}
