// Joins what the rules say of each position with where the jobs use it.
part guarantees, proofs/audit

import ./arm { Limits, Tolerance }
import ./checked_table { CheckedTable, Entry, is_sound }
import ./finder { Finder }
import ./mentions { Job, Vocabulary }
import ./name_set { Id, IdSet }
import ./names { word_at }
import ./places { Place, Places }
import ./references { Missing, Use }
import ./scanner { Batch }

pub type Audit {
  pub readonly limits: Limits,
  pub readonly tolerance: Tolerance,
  pub readonly flagged: Map<Id, Entry>,  // In the table's order.
  pub readonly used: IdSet,
  pub readonly missing: Map<Text, Places> = Map(),  // In the order first seen.
  pub readonly reference_count: Size = 0,
  spellings: Map<Text, Text> = Map(),

  // What was audited. The lemmas in guarantees.stet say what an Audit holds, in terms of these.
  pub readonly table: ProofOnly<CheckedTable>,
  pub readonly vocabulary: ProofOnly<Vocabulary>,
  pub readonly jobs: ProofOnly<List<Job>> = proof_only([]),

  // Whether each batch was scanned with this vocabulary. A fold on several cores can't be proved to
  // meet a `proved require` in `add`, so `passes` asks for this instead.
  pub readonly has_own_batches: ProofOnly<Bool> = proof_only(true),
}
  claim @vocabulary.has_names_of(@table.names) and @table.has_rules(@limits, @tolerance)
  claim have_same_findings(@flagged, @table.flagged)
  claim if @has_own_batches { are_real(@used, @flagged, @missing, @vocabulary, @jobs) }
  claim if @has_own_batches {
    every job in @jobs {
      every at in 0..job.text.size { cover(@used, @flagged, @missing, @vocabulary, job, at) }
    }
  }

// `flagged` and the finder's names have to be the table's.
pub fn Audit.new(
  finder: Finder,
  take flagged: Map<Id, Entry>,
  limits: Limits,
  tolerance: Tolerance,
  table: ProofOnly<CheckedTable>,
) -> Audit {
  proved require finder.names.as_spelled() == table.names and identical(flagged, table.flagged)
  proved require table.has_rules(limits, tolerance)

  claim identical(result.table, table)
    and result.vocabulary == finder.vocabulary()
    and result.jobs == []
  claim result.has_own_batches

  proof entries_start_unused(table)
  vocabulary: ProofOnly<Vocabulary> = proof_only(finder.vocabulary())
  Audit {
    limits,
    tolerance,
    flagged,
    used: IdSet.new(finder.names.as_spelled()),
    table,
    vocabulary,
  }
}

// Jobs have to be added in the order that they were given.
pub fn Audit.add(edit self, batch: Batch) {
  claim @has_own_batches == (old @has_own_batches and batch.vocabulary == @vocabulary)
  claim @jobs == old @jobs + batch.jobs
  claim @vocabulary == old @vocabulary and identical(@table, old @table)

  spec before = self
  @used.add_all(batch.found.used)
  add_uses(edit @flagged, batch.found.flagged)
  add_missing(edit @missing, batch.found.missing)
  @has_own_batches = proof_only(@has_own_batches and batch.vocabulary == @vocabulary)
  proof if @has_own_batches {
    adding_keeps_claims(before, batch, @used, @flagged, @missing)
  }

  for name, spelling in batch.found.spellings {
    if not @spellings.has(name) { @spellings[name] = spelling }
  }

  @reference_count += batch.found.count
  @jobs = proof_only(@jobs + batch.jobs)
}

fn add_uses(edit flagged: Map<Id, Entry>, uses: [Use]) {
  claim has_added_uses(old flagged, uses, flagged)

  for done, use in uses {
    invariant has_added_uses(old flagged, uses[..done], flagged)

    edit entry = flagged.get(use.id) else panic("a name is marked only if it has an entry")
    entry.places.add(use.place)
  }
}

fn add_missing(edit missing: Map<Text, Places>, found: [Missing]) {
  claim has_added_missing(old missing, found, missing)

  for done, each in found {
    invariant has_added_missing(old missing, found[..done], missing)

    missing.get_or_insert(each.name, Places.new()).add(each.place)
  }
}

// With a language, a missing name is kept in lower case, and is shown as it was first reported.
pub fn Audit.spelling_of(self, missing: Str) -> Text { @spellings.get(missing) else missing }

pub fn Audit.found_a_reference(self) -> Bool {
  proved require @has_own_batches

  claim result == @has_a_reference()

  proof references_are_found(self)
  not (@used.is_empty() and @missing.is_empty())
}

// A position that no job uses can't stop a changeover, whatever its pose.
pub fn Audit.passes(self) -> Bool {
  proved require @has_own_batches

  claim result == (@has_a_reference() and @has_clean_jobs())

  proof verdict_is_right(self)
  @found_a_reference() and @missing.is_empty() and not @flagged.any((id, _) => @used.has(id))
}
