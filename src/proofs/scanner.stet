part of scanner

spec fn Search.is_for(self, vocabulary: Vocabulary) -> Bool {
  match self {
    :plain(search) => vocabulary == search.finder.vocabulary() and vocabulary.language is none
    :in_language(search) =>
      vocabulary == search.finder.vocabulary() and vocabulary.language == search.language
  }
}

// The job that's being scanned, among those of its batch.
spec data Scope { vocabulary: Vocabulary, jobs: List<Job>, job: Job }

spec fn Scope.is_in(self, finder: Finder, language: Language?) -> Bool {
  @vocabulary == finder.vocabulary() and finder.language == language and @jobs.has(@job)
}

spec fn Scope.covers(self, found: References, at: Int) -> Bool {
  found.cover(@vocabulary, @job, at)
}

spec fn Scope.is_covered(self, found: References, size: Int) -> Bool {
  every at in 0..size { @covers(found, at) }
}

spec fn Scope.has_grown(self, was: References, now: References) -> Bool {
  now.keep(was) and now.are_real(@vocabulary, @jobs)
}

proof fn Scope.growing_keeps_words(self, was: References, now: References) {
  require now.keep(was)
  claim every at: Int {
    if @covers(was, at) { @covers(now, at) }
  }
}

proof fn growing_keeps_jobs(was: References, now: References, vocabulary: Vocabulary, jobs: [Job]) {
  require now.keep(was),
    every job in jobs {
      every at in 0..job.text.size { was.cover(vocabulary, job, at) }
    }

  claim every job in jobs {
    every at in 0..job.text.size { now.cover(vocabulary, job, at) }
  }
}

proof fn Scope.adds_use(self, at: Int, id: Id, was: References, now: References) {
  require @jobs.has(@job), @vocabulary.is_use(@job.text, at, id), @vocabulary.names.has_no_repeats()
  require was.are_real(@vocabulary, @jobs), now.missing == was.missing
  require every other: Id {
    now.used.contains(other) == (was.used.contains(other) or other == id)
  }

  require if @vocabulary.names.has_flag(id) {
    now.flagged.last() is some(use)
      and now.flagged == was.flagged + [use]
      and use.id == id
      and @job.is_place_of(use.place, at)
  } else {
    now.flagged == was.flagged
  }

  claim @has_grown(was, now) and @covers(now, at)
}

proof fn Scope.adds_missing(self, at: Int, was: References, now: References) {
  require @jobs.has(@job), @vocabulary.is_missing(@job.text, at)
  require was.are_real(@vocabulary, @jobs), now.flagged == was.flagged, now.used == was.used
  require now.missing.last() is some(missing)
    and now.missing == was.missing + [missing]
    and missing.name == word_at(@job.text, at)
    and @job.is_place_of(missing.place, at)
  claim @has_grown(was, now) and @covers(now, at)
}
