part of audit

spec fn has_same_findings(a: Entry?, b: Entry?) -> Bool {
  one = a else return b is none
  b is some(other)
    and one.name == other.name
    and one.out_of_limits == other.out_of_limits
    and one.singular_wrist == other.singular_wrist
}

spec fn have_same_findings(a: Map<Id, Entry>, b: Map<Id, Entry>) -> Bool {
  every id: Id { has_same_findings(a.get(id), b.get(id)) }
}

spec fn all_have_places(missing: Map<Text, Places>) -> Bool {
  every _, places in missing { places.added.size > 0 }
}

spec fn has_added_uses(was: Map<Id, Entry>, uses: [Use], now: Map<Id, Entry>) -> Bool {
  have_same_findings(now, was) and every id: Id {
    every place: Place {
      has_use(now, id, place) == (has_use(was, id, place) or uses.has(Use { id, place }))
    }
  }
}

spec fn has_added_missing(
  was: Map<Text, Places>,
  found: [Missing],
  now: Map<Text, Places>,
) -> Bool {
  (not all_have_places(was) or all_have_places(now)) and every name: Text {
    every place: Place {
      has_missing(now, name, place)
        == (has_missing(was, name, place) or found.has(Missing { name, place }))
    }
  }
}

// All that's recorded is in the jobs.
spec fn are_real(
  used: IdSet,
  flagged: Map<Id, Entry>,
  missing: Map<Text, Places>,
  vocabulary: Vocabulary,
  jobs: [Job],
) -> Bool {
  all_have_places(missing)
    and (every id: Id {
      if used.contains(id) { vocabulary.is_used_in(jobs, id, none) }
    })
    and (every id: Id {
      every place: Place {
        if has_use(flagged, id, place) { vocabulary.is_used_in(jobs, id, place) }
      }
    })
    and every name: Text {
      every place: Place {
        if has_missing(missing, name, place) { vocabulary.is_missing_in(jobs, name, place) }
      }
    }
}

// If a reference starts at `at`, it's recorded.
spec fn cover(
  used: IdSet,
  flagged: Map<Id, Entry>,
  missing: Map<Text, Places>,
  vocabulary: Vocabulary,
  job: Job,
  at: Int,
) -> Bool {
  opaque

  (every id: Id {
    if vocabulary.is_use(job.text, at, id) {
      used.contains(id) and if flagged.get(id) is some(entry) { lists(entry.places, job, at) }
    }
  }) and if vocabulary.is_missing(job.text, at) { lists_missing(missing, job, at) }
}

proof fn entries_start_unused(table: CheckedTable) {
  claim every id: Id {
    table.names.has_flag(id) == table.flagged.has(id)
      and if table.flagged.get(id) is some(entry) { entry.places.added == [] }
  }
}

proof fn names_are_the_rows(table: CheckedTable, vocabulary: Vocabulary, word: [u8]) {
  require vocabulary.has_names_of(table.names)
  claim vocabulary.names.has_word(word)
    == any row in table.rows { vocabulary.word_for(row.name) == word }
}

proof fn row_has_its_id(audit: Audit, row: Int) {
  require 0 <= row < audit.table.rows.size

  spec id = audit.table.ids[row]
  claim audit.vocabulary.names.has_name(id, audit.vocabulary.word_for(audit.table.rows[row].name))
  claim audit.flagged.has(id) == audit.breaks_a_rule(row)
  claim if audit.flagged.get(id) is some(entry) {
    entry.describes(audit.table.rows[row], audit.limits, audit.tolerance)
  }
}

proof fn missing_name_is_in_a_job(audit: Audit, name: Text) {
  require audit.has_own_batches, audit.missing.has(name)
  claim any job in audit.jobs {
    any at in 0..job.text.size {
      audit.vocabulary.is_missing(job.text, at) and word_at(job.text, at) == name
    }
  }
}

spec fn has_added(
  audit: Audit,
  batch: Batch,
  used: IdSet,
  flagged: Map<Id, Entry>,
  missing: Map<Text, Places>,
) -> Bool {
  batch.vocabulary == audit.vocabulary
    and (every id: Id {
      used.contains(id) == (audit.used.contains(id) or batch.found.used.contains(id))
    })
    and has_added_uses(audit.flagged, batch.found.flagged, flagged)
    and has_added_missing(audit.missing, batch.found.missing, missing)
}

proof fn adding_keeps_claims(
  audit: Audit,
  batch: Batch,
  used: IdSet,
  flagged: Map<Id, Entry>,
  missing: Map<Text, Places>,
) {
  require audit.has_own_batches, has_added(audit, batch, used, flagged, missing)

  spec jobs = audit.jobs + batch.jobs
  claim have_same_findings(flagged, audit.table.flagged)
  claim are_real(used, flagged, missing, audit.vocabulary, jobs)
  claim every job in jobs {
    every at in 0..job.text.size { cover(used, flagged, missing, audit.vocabulary, job, at) }
  } by {
    if audit.jobs.has(job) {
      earlier_word_is_kept(audit, batch, used, flagged, missing, job, at)
    } else {
      new_word_is_added(audit, batch, used, flagged, missing, job, at)
    }
  }

  mentions.more_jobs_keep_mentions(audit.vocabulary, audit.jobs, jobs)
  mentions.more_jobs_keep_mentions(audit.vocabulary, batch.jobs, jobs)
}

proof fn earlier_word_is_kept(
  audit: Audit,
  batch: Batch,
  used: IdSet,
  flagged: Map<Id, Entry>,
  missing: Map<Text, Places>,
  job: Job,
  at: Int,
) {
  require has_added(audit, batch, used, flagged, missing)
  require cover(audit.used, audit.flagged, audit.missing, audit.vocabulary, job, at)
  claim cover(used, flagged, missing, audit.vocabulary, job, at)

  prove every id, entry in audit.flagged {
    every place in entry.places.added { has_use(flagged, id, place) }
  } by {
    prove has_use(audit.flagged, id, place)
  }

  prove every name, places in audit.missing {
    every place in places.added { has_missing(missing, name, place) }
  } by {
    prove has_missing(audit.missing, name, place)
  }
}

proof fn new_word_is_added(
  audit: Audit,
  batch: Batch,
  used: IdSet,
  flagged: Map<Id, Entry>,
  missing: Map<Text, Places>,
  job: Job,
  at: Int,
) {
  require has_added(audit, batch, used, flagged, missing),
    batch.found.cover(audit.vocabulary, job, at)
  claim cover(used, flagged, missing, audit.vocabulary, job, at)

  prove every id: Id { flagged.has(id) == audit.vocabulary.names.has_flag(id) }
  prove every use in batch.found.flagged { has_use(flagged, use.id, use.place) }
  prove every each in batch.found.missing { has_missing(missing, each.name, each.place) }
}

proof fn verdict_is_right(audit: Audit) {
  require audit.has_own_batches

  spec are_flagged_unused = every id, _ in audit.flagged { not audit.used.contains(id) }
  claim audit.has_clean_jobs() == (audit.missing.size == 0 and are_flagged_unused)

  if audit.has_clean_jobs() {
    prove every name, _ in audit.missing { false } by { missing_name_is_in_a_job(audit, name) }
    prove every id, _ in audit.flagged { not audit.used.contains(id) } by {
      if audit.table.ids.find_where(each => each == id) is some(row) {
        uses_are_whole_names(audit, row)
      }
    }
  } else {
    prove every row in 0..audit.table.rows.size {
      if are_flagged_unused and audit.breaks_a_rule(row) {
        every job in audit.jobs {
          every at in 0..job.text.size { not audit.is_use_of(job, at, row) }
        }
      }
    } by {
      row_has_its_id(audit, row)
      uses_are_whole_names(audit, row)
    }
  }
}

proof fn references_are_found(audit: Audit) {
  require audit.has_own_batches

  spec is_all_unused = every id: Id { not audit.used.contains(id) }
  claim audit.has_a_reference() == (audit.missing.size > 0 or not is_all_unused)

  if audit.has_a_reference() {
    prove every row in 0..audit.table.rows.size {
      if is_all_unused {
        every job in audit.jobs {
          every at in 0..job.text.size { not audit.is_use_of(job, at, row) }
        }
      }
    }
  } else {
    prove every name, _ in audit.missing { false } by { missing_name_is_in_a_job(audit, name) }
    prove every id: Id { not audit.used.contains(id) } by {
      if audit.table.ids.find_where(each => each == id) is some(row) {
        uses_are_whole_names(audit, row)
      }
    }
  }
}

proof fn use_is_in_both(a: Audit, b: Audit, id: Id, place: Place) {
  require differ_only_in_patterns(a, b), has_use(a.flagged, id, place)
  claim has_use(b.flagged, id, place)

  prove a.vocabulary.is_used_in(a.jobs, id, place)
  prove every job in b.jobs {
    every at in 0..job.text.size {
      if a.vocabulary.is_use(job.text, at, id) and job.is_place_of(place, at) {
        has_use(b.flagged, id, place)
      }
    }
  } by {
    unfold cover(b.used, b.flagged, b.missing, b.vocabulary, job, at)
  }
}

proof fn missing_name_is_in_both(a: Audit, b: Audit, name: Text) {
  require differ_only_in_patterns(a, b), not b.vocabulary.ignores(name)
  claim every place: Place {
    if has_missing(a.missing, name, place) { has_missing(b.missing, name, place) }
  }

  claim if a.missing.has(name) { b.missing.has(name) }

  if a.missing.get(name) is some(places) { missing_line_is_in_both(a, b, name, places.added[0]) }
}

proof fn missing_line_is_in_both(a: Audit, b: Audit, name: Text, place: Place) {
  require differ_only_in_patterns(a, b),
    not b.vocabulary.ignores(name),
    has_missing(a.missing, name, place)
  claim has_missing(b.missing, name, place)

  prove a.vocabulary.is_missing_in(a.jobs, name, place)
  prove every job in b.jobs {
    every at in 0..job.text.size {
      if a.vocabulary.is_missing(job.text, at)
          and word_at(job.text, at) == name
          and job.is_place_of(place, at) {
        has_missing(b.missing, name, place)
      }
    }
  } by {
    unfold cover(b.used, b.flagged, b.missing, b.vocabulary, job, at)
  }
}
