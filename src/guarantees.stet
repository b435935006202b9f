// What a user can rely on in an audit. Each lemma states one rule, and is proved of every Audit.
part of audit

// A position counts as used if and only if a job has its name as a whole word.
pub proof fn uses_are_whole_names(audit: Audit, row: Int) {
  require audit.has_own_batches, 0 <= row < audit.table.rows.size
  claim audit.used.contains(audit.table.ids[row]) == any job in audit.jobs {
    any at in 0..job.text.size { audit.is_use_of(job, at, row) }
  }
}

// A pose has an entry if and only if it breaks a rule, and the entry says which joints do.
pub proof fn entries_are_broken_rules(audit: Audit, row: Int) {
  require 0 <= row < audit.table.rows.size
  claim audit.flagged.has(audit.table.ids[row]) == audit.breaks_a_rule(row)
  claim if audit.flagged.get(audit.table.ids[row]) is some(entry) {
    entry.describes(audit.table.rows[row], audit.limits, audit.tolerance)
  }
}

// An entry lists each job and line that has the pose's name as a whole word, and no others.
pub proof fn entries_list_their_uses(audit: Audit, row: Int, entry: Entry) {
  require audit.has_own_batches
  require 0 <= row < audit.table.rows.size, audit.flagged.get(audit.table.ids[row]) == entry
  claim every job in audit.jobs {
    every at in 0..job.text.size {
      if audit.is_use_of(job, at, row) { lists(entry.places, job, at) }
    }
  }

  claim every place in entry.places.added {
    any job in audit.jobs {
      any at in 0..job.text.size { audit.is_use_of(job, at, row) and job.is_place_of(place, at) }
    }
  } by {
    unfold audit.vocabulary.is_used_in(audit.jobs, audit.table.ids[row], place)
  }
}

// A name is reported as missing only if no row has it. Each word that the rules take for a missing
// name is reported with its line, and nothing else is.
pub proof fn missing_names_are_absent(audit: Audit) {
  require audit.has_own_batches
  claim every name, _ in audit.missing {
    every row in audit.table.rows { audit.vocabulary.word_for(row.name) != name }
  } by {
    missing_name_is_in_a_job(audit, name)
    names_are_the_rows(audit.table, audit.vocabulary, name)
  }

  claim every name, places in audit.missing {
    every place in places.added { audit.vocabulary.is_missing_in(audit.jobs, name, place) }
  }

  claim every job in audit.jobs {
    every at in 0..job.text.size {
      if audit.vocabulary.is_missing(job.text, at) { lists_missing(audit.missing, job, at) }
    }
  } by {
    unfold cover(audit.used, audit.flagged, audit.missing, audit.vocabulary, job, at)
  }
}

// An ignored word is never reported as missing.
pub proof fn ignored_words_are_not_missing(audit: Audit) {
  require audit.has_own_batches
  claim every name, _ in audit.missing { not audit.vocabulary.ignores(name) }
}

// Whatever is ignored, even its own name, a position is used or not alike, at the same lines.
pub proof fn ignoring_keeps_uses(a: Audit, b: Audit, row: Int, place: Place) {
  require differ_only_in_patterns(a, b), 0 <= row < a.table.rows.size

  spec id = a.table.ids[row]
  claim a.used.contains(id) == b.used.contains(id)
  claim has_use(a.flagged, id, place) == has_use(b.flagged, id, place)

  uses_are_whole_names(a, row)
  uses_are_whole_names(b, row)

  // A line that either audit lists is in the jobs, so the other can't have overlooked it.
  if has_use(a.flagged, id, place) { use_is_in_both(a, b, id, place) }
  if has_use(b.flagged, id, place) { use_is_in_both(b, a, id, place) }
}

// A word that neither audit ignores is missing from both or from neither, at the same lines.
pub proof fn ignoring_keeps_other_words(a: Audit, b: Audit, name: Text) {
  require differ_only_in_patterns(a, b)
  require not a.vocabulary.ignores(name), not b.vocabulary.ignores(name)

  claim a.missing.has(name) == b.missing.has(name)
  claim every place: Place {
    has_missing(a.missing, name, place) == has_missing(b.missing, name, place)
  }

  missing_name_is_in_both(a, b, name)
  missing_name_is_in_both(b, a, name)
}

// The terms that are used above, and in the verdict that Audit.passes claims.

// Some job has a missing name, or the name of a position in the table.
pub spec fn Audit.has_a_reference(self) -> Bool {
  opaque

  any job in @jobs {
    any at in 0..job.text.size {
      @vocabulary.is_missing(job.text, at)
        or any row in 0..@table.rows.size { @is_use_of(job, at, row) }
    }
  }
}

// No job has a missing name, or the name of a pose that's out of limits or near a singularity.
pub spec fn Audit.has_clean_jobs(self) -> Bool {
  opaque

  every job in @jobs {
    every at in 0..job.text.size {
      not @vocabulary.is_missing(job.text, at) and every row in 0..@table.rows.size {
        not (@is_use_of(job, at, row) and @breaks_a_rule(row))
      }
    }
  }
}

// The whole word at `at` is the name of the row that has this index. With a language, that's in any
// case, outside comments, and other than where it's declared.
pub spec fn Audit.is_use_of(self, job: Job, at: Int, row: Int) -> Bool {
  0 <= row < @table.rows.size
    and @vocabulary.is_mention(job.text, at)
    and word_at(job.text, at) == @vocabulary.word_for(@table.rows[row].name)
}

pub spec fn Audit.breaks_a_rule(self, row: Int) -> Bool {
  0 <= row < @table.rows.size and not is_sound(@table.rows[row], @limits, @tolerance)
}

// These audits are of the same table and jobs, and differ at most in the words that they ignore.
pub spec fn differ_only_in_patterns(a: Audit, b: Audit) -> Bool {
  a.has_own_batches
    and b.has_own_batches
    and identical(a.table, b.table)
    and a.jobs == b.jobs
    and b.vocabulary == Vocabulary { ..a.vocabulary, patterns: b.vocabulary.patterns }
}

pub spec fn has_use(flagged: Map<Id, Entry>, id: Id, place: Place) -> Bool {
  flagged.get(id) is some(entry) and entry.places.added.has(place)
}

pub spec fn has_missing(missing: Map<Text, Places>, name: Text, place: Place) -> Bool {
  missing.get(name) is some(places) and places.added.has(place)
}

pub spec fn lists(places: Places, job: Job, at: Int) -> Bool {
  any place in places.added { job.is_place_of(place, at) }
}

pub spec fn lists_missing(missing: Map<Text, Places>, job: Job, at: Int) -> Bool {
  any name, places in missing { name == word_at(job.text, at) and lists(places, job, at) }
}
