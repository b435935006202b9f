part of finder

spec fn first_bytes(word: [u8]) -> [u8] { word[..min(word.size, sieve.depth)] }

spec fn series_prefix(series: [u8]) -> [u8] {
  first_bytes(series[..min(series.size, series.find_or_end('#') + 1)])
}

// These are the shapes of the names whose Ids are in from..to, and have no series that no name has.
spec fn Shapes.are_of(self, list: NameList, from: Int, to: Int) -> Bool {
  (every series in @series { mentions.is_series_in(series, list) }) and every id in from..to {
    if list.get(id) is some(listed) {
      if has_number(listed.name) {
        @series.has(series_of(listed.name))
      } else {
        @plain_starts.has(first_bytes(listed.name))
      }
    }
  }
}

spec fn are_all_series(all: Set<List<u8>>, list: NameList) -> Bool {
  (every series in all { mentions.is_series_in(series, list) }) and every id: Id {
    if list.get(id) is some(listed) and has_number(listed.name) { all.has(series_of(listed.name)) }
  }
}

spec fn sifts_for(filter: Sieve, list: NameList, all: Set<List<u8>>, instructions: [Name]) -> Bool {
  (every series in all { filter.has_name(series_prefix(series), true) })
    and (every name in instructions { filter.has_move(first_bytes(name), true) })
    and every id: Id {
      if list.get(id) is some(listed) and not has_number(listed.name) {
        filter.has_name(first_bytes(listed.name), false)
      }
    }
}

proof fn has_each_series(finder: Finder, series: [u8]) {
  claim finder.series.has(series) == mentions.is_series_in(series, finder.names.index.list)
}

proof fn series_begins_as_word(word: [u8], count: Int) {
  require 0 <= count < word.size, every k in 0..count { word[k] is not '0'..='9' }
  decreases word.size
  claim count < series_of(word).size
  claim if word.size == count + 1 { series_of(word).size == count + 1 }
  claim series_of(word)[count]
    == if word[count] is '0'..='9' { '#' } else { word[count].lower_ascii() }

  before = word[..word.size - 1]
  if count < before.size {
    series_begins_as_word(before, count)
  } else if count > 0 {
    series_begins_as_word(before, count - 1)
  }
}

proof fn word_has_its_series_prefix(word: [u8]) {
  require names.is_word(word)
  claim sieve.begins_with(word, 0, series_prefix(series_of(word)), true)

  prefix = series_prefix(series_of(word))
  if prefix.size > 0 { series_begins_as_word(word, 0) }
  if prefix.size > 1 { series_begins_as_word(word, 1) }
  if prefix.size > 2 { series_begins_as_word(word, 2) }
}

proof fn follows_the_last_start(filter: Sieve, text: [u8], move_start: Int, at: Int) {
  require move_start < at, names.starts_word(text, move_start), filter.passes_move(text, move_start)
  require every between in move_start + 1..at { not names.starts_word(text, between) }
  decreases at - move_start
  claim filter.follows_move(text, at)

  if at - 1 > move_start { follows_the_last_start(filter, text, move_start, at - 1) }
}

pub proof fn series_is_picked(finder: Finder, text: [u8], at: Int) {
  spec word = names.word_at(text, at)

  require names.starts_word(text, at),
    mentions.is_series_in(series_of(word), finder.names.index.list)

  claim finder.sieve.passes_name(text, at)

  has_each_series(finder, series_of(word))
  word_has_its_series_prefix(word)
  sieve.passes_its_prefixes(finder.sieve, text, at, series_prefix(series_of(word)), true)
}

// The sieve passes over no use of a name.
pub proof fn use_is_picked(finder: Finder, text: [u8], at: Int, id: Id) {
  require finder.vocabulary().is_use(text, at, id)
  claim finder.sieve.must_pick(text, at) and finder.sieve.passes_name(text, at)

  word = names.word_at(text, at)
  if has_number(word) {
    series_is_picked(finder, text, at)
  } else {
    sieve.passes_its_prefixes(finder.sieve, text, at, first_bytes(word), false)
  }
}

// Nor does it pass over a missing name.
pub proof fn missing_name_is_picked(finder: Finder, text: [u8], at: Int) {
  require finder.language is none, finder.vocabulary().is_missing(text, at)
  claim finder.sieve.must_pick(text, at)

  word = names.word_at(text, at)
  instructions = moves.built_in + finder.extra_moves
  if moves.goes_to(text, at, at + word.size, instructions) {
    move_start = moves.instruction_start(text, at)
    moves.target_follows_instruction(text, at, at + word.size, instructions)
    prove every name in instructions {
      if move_start + name.size <= text.size and names.is_word(name) and every k in 0..name.size {
        text[move_start + k].lower_ascii() == name[k].lower_ascii()
      } {
        finder.sieve.passes_move(text, move_start)
      }
    } by {
      sieve.passes_its_prefixes(finder.sieve, text, move_start, first_bytes(name), true)
    }

    follows_the_last_start(finder.sieve, text, move_start, at)
  } else {
    series_is_picked(finder, text, at)
  }
}
