// What counts as a reference, a word at a time. Only claims use this, so none of it is built.
import ./declarations
import ./ignored { Pattern }
import ./languages { Language }
import ./lines { line_of }
import ./moves
import ./name_set { Id, NameList }
import ./names { Name, starts_word, word_at }
import ./places { Place }
import ./points
import ./syntax

// A job's text as it's audited, and its index in the order that the jobs were given.
pub spec data Job { index: Int, text: List<u8> }

pub spec fn Job.is_place_of(self, place: Place, at: Int) -> Bool {
  place.job == @index and place.line == line_of(@text, at)
}

// The table's names, and what --move, --language and --ignore were given. With a language, the
// names are in lower case.
pub spec data Vocabulary {
  names: NameList,
  extra_moves: List<Name>,
  language: Language?,
  patterns: List<Pattern>,
}

pub spec fn Vocabulary.has_names_of(self, table: NameList) -> Bool {
  if @language is none { @names == table } else { @names.is_lower_case_of(table) }
}

// How a table's name stands in a job's text.
pub spec fn Vocabulary.word_for(self, name: [u8]) -> [u8] {
  if @language is none { name } else { name.lower_ascii() }
}

// With a language, it's in lower case and has no comments.
pub spec fn Vocabulary.text_of(self, file: [u8]) -> [u8] {
  if @language is some(language) { syntax.text_to_audit(file, language) } else { file }
}

// A whole word starts here, and isn't being declared.
pub spec fn Vocabulary.is_mention(self, text: [u8], at: Int) -> Bool {
  starts_word(text, at)
    and if @language is some(language) { not declarations.is_declared(text, at, language) }
}

// The whole word at `at` is the name that has this Id. So P12 isn't used by P123, or by XP12.
pub spec fn Vocabulary.is_use(self, text: [u8], at: Int, id: Int) -> Bool {
  @is_mention(text, at) and @names.has_name(id, word_at(text, at))
}

// With a language, case doesn't matter.
pub spec fn Vocabulary.ignores(self, word: [u8]) -> Bool {
  ignored.any_covers(@patterns, @language is not none, word)
}

// The whole word at `at` isn't in the table or ignored, but is numbered like a name there, or a
// move goes to it. With a language, it's also in code, and isn't the job's own variable.
pub spec fn Vocabulary.is_missing(self, text: [u8], at: Int) -> Bool {
  word = word_at(text, at)
  is_numbered = has_number(word) and is_series_in(series_of(word), @names)
  @is_mention(text, at) and not @names.has_word(word) and not @ignores(word) and match @language {
    none => is_numbered or moves.goes_to(text, at, at + word.size, moves.built_in + @extra_moves)
    some(language) => (is_numbered or points.is_named(text, at, language, @extra_moves))
      and not syntax.is_in_string(text, at)
      and not declarations.is_own(text, word, language)
  }
}

// Some job uses the name that has this Id: anywhere, or else on the line that's given.
pub spec fn Vocabulary.is_used_in(self, jobs: [Job], id: Int, place: Place?) -> Bool {
  opaque

  any job in jobs {
    any at in 0..job.text.size {
      @is_use(job.text, at, id) and if place is some(line) { job.is_place_of(line, at) }
    }
  }
}

pub spec fn Vocabulary.is_missing_in(self, jobs: [Job], name: [u8], place: Place) -> Bool {
  opaque

  any job in jobs {
    any at in 0..job.text.size {
      @is_missing(job.text, at) and word_at(job.text, at) == name and job.is_place_of(place, at)
    }
  }
}

pub spec fn is_series_in(series: [u8], list: NameList) -> Bool {
  opaque

  any id: Id {
    list.get(id) is some(listed) and has_number(listed.name) and series_of(listed.name) == series
  }
}

pub spec fn has_number(word: [u8]) -> Bool {
  any byte in word { byte is '0'..='9' }
}

// Names are in one series if they differ only in their numbers and their case. The series of
// ST12_Pick is st#_pick.
pub spec fn series_of(word: [u8]) -> [u8] {
  claim result.size <= word.size

  last = word.last() else return []
  before = word[..word.size - 1]
  if last is not '0'..='9' { return series_of(before) + [last.lower_ascii()] }
  if before.last() is some('0'..='9') { series_of(before) } else { series_of(before) + ['#'] }
}

pub proof fn more_jobs_keep_mentions(vocabulary: Vocabulary, few: [Job], many: [Job]) {
  require every job in few { many.has(job) }
  claim every id: Id {
    every place: Place? {
      if vocabulary.is_used_in(few, id, place) { vocabulary.is_used_in(many, id, place) }
    }
  }

  claim every name: Text {
    every place: Place {
      if vocabulary.is_missing_in(few, name, place) { vocabulary.is_missing_in(many, name, place) }
    }
  }
}
