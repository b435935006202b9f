// Joins what the rules say of each position with where the jobs use it.
part proofs/audit

import ./arm { Limits, Tolerance }
import ./finder { Finder }
import ./mentions { Job, Vocabulary }
import ./name_set { Id, IdSet, Listed, NameList }
import ./names { Name, word_at }
import ./places { Place, Places }
import ./references { Missing, Use }
import ./scanner { Batch }
import ./tables { Position, WrittenRow }

// A joint's index, and its angle as it was written.
pub data Joint { index: Size, angle: Text }

// What the report says of a position.
pub data Entry {
  name: Name,
  out_of_limits: List<Joint>,
  singular_wrist: Text?,  // The angle of joint 5, if it's near a singularity.
  places: Places = Places.new(),
}

pub fn Entry.is_out_of_limits(self) -> Bool { not @out_of_limits.is_empty() }

pub fn Entry.is_near_singularity(self) -> Bool { @singular_wrist is not none }

fn Entry.is_flagged(self) -> Bool { @is_out_of_limits() or @is_near_singularity() }

// The entry has the row's name, and just the joints that break a rule, with their angles.
pub spec fn Entry.describes(self, row: WrittenRow, limits: Limits, tolerance: Tolerance) -> Bool {
  listed = @out_of_limits
  @name == row.name
    and (every joint in 0..limits.size {
      row.angle(joint) is some(angle)
        and arm.is_outside(angle, limits[joint]) == any each in listed { each.index == joint }
    })
    and (every each in listed {
      each.index < limits.size and row.angles.get(each.index) == each.angle.bytes
    })
    and (every i in 1..listed.size { listed[i - 1].index < listed[i].index })
    and row.angle(4) is some(joint_5)
    and (@singular_wrist is not none) == arm.is_singular(joint_5, tolerance)
    and if @singular_wrist is some(angle) { angle == row.angles[4] }
}

// Every joint has an angle, and none of them breaks a rule.
pub spec fn is_sound(row: WrittenRow, limits: Limits, tolerance: Tolerance) -> Bool {
  every joint in 0..limits.size {
    row.angle(joint) is some(angle) and arm.is_sound(angle, joint, limits, tolerance)
  }
}

// A row's name is listed. It's flagged, and has an entry, if and only if it breaks a rule.
pub spec fn is_recorded(
  row: WrittenRow,
  listed: Listed?,
  entry: Entry?,
  limits: Limits,
  tolerance: Tolerance,
) -> Bool {
  opaque

  is_flagged = not is_sound(row, limits, tolerance)
  listed == Listed { name: row.name, is_flagged }
    and (entry is not none) == is_flagged
    and if entry is some(found) {
      found.describes(row, limits, tolerance) and found.places.added == []
    }
}

// A table whose poses have been checked. Only the flagged ones are kept, in the table's order.
pub type CheckedTable {
  pub readonly limits: Limits,
  pub readonly tolerance: Tolerance,
  pub readonly names: NameList = NameList.new(),
  pub readonly flagged: Map<Id, Entry> = Map(),
  pub readonly rows: ProofOnly<List<WrittenRow>> = proof_only([]),
  pub readonly ids: ProofOnly<List<Id>> = proof_only([]),
}
  // This covers every row, whether it was checked exactly or passed by the skim.
  claim @ids.size == @rows.size
  claim every i, id in @ids {
    is_recorded(@rows[i], @names.get(id), @flagged.get(id), @limits, @tolerance)
  }

  // There's no name or entry that isn't a row's.
  claim every id in @ids { id < @names.id_limit }
  claim every id: Id { @names.get(id) is none or @ids.has(id) }
  claim every id, _ in @flagged { @names.get(id) is not none }

pub spec fn CheckedTable.has_rules(self, limits: Limits, tolerance: Tolerance) -> Bool {
  @limits == limits and @tolerance == tolerance
}

pub fn CheckedTable.new(limits: Limits, tolerance: Tolerance) -> CheckedTable {
  claim result.rows == [] and result.has_rules(limits, tolerance)

  CheckedTable { limits, tolerance }
}

pub fn CheckedTable.of(
  positions: [Position],
  limits: Limits,
  tolerance: Tolerance,
) -> CheckedTable {
  claim result.rows == positions.map(position => position.written())
  claim result.has_rules(limits, tolerance)

  var table = CheckedTable.new(limits, tolerance)
  for position in positions { table.add(position) }
  table
}

pub fn CheckedTable.add(edit self, position: Position) {
  claim @rows == old @rows + [position.written()]

  entry = check(position, @limits, @tolerance)
  prove entry.is_flagged() == not is_sound(position.written(), @limits, @tolerance)
  id = @names.id_limit
  @names.push(position.name)
  if entry.is_flagged() {
    @names.flag(id)
    @flagged[id] = entry
  }

  (@rows, @ids) = (proof_only(@rows + [position.written()]), proof_only(@ids + [id]))
}

// Adds a position whose pose is known to break neither rule.
pub inline fn CheckedTable.add_sound(edit self, name: [u8], row: ProofOnly<WrittenRow>) {
  proved require names.is_word(name) and row.name == name and is_sound(row, @limits, @tolerance)

  claim @rows == old @rows + [row]

  (@rows, @ids) = (proof_only(@rows + [row]), proof_only(@ids + [@names.id_limit]))
  @names.push(name)
}

pub fn CheckedTable.append(edit self, more: CheckedTable) {
  require more.limits == @limits, more.tolerance == @tolerance

  claim @rows == old @rows + more.rows

  offset = @names.id_limit
  for id, entry in more.flagged {
    invariant every other in 0..offset { @flagged.get(other) == (old @flagged).get(other) }
    invariant every other: Id {
      other < offset
        or @flagged.get(other)
          == if _rest.has(other - offset) { none } else { more.flagged.get(other - offset) }
    }

    @flagged[offset + id] = entry
  }

  @names.append(more.names)
  @rows = proof_only(@rows + more.rows)
  @ids = proof_only(@ids + more.ids.map(id => Id(offset + id)))
}

fn check(position: Position, limits: Limits, tolerance: Tolerance) -> Entry {
  require position.pose.size == limits.size

  claim result.is_out_of_limits()
    == any joint in 0..limits.size { arm.is_outside(position.pose[joint].value(), limits[joint]) }
  claim result.is_near_singularity() == arm.is_near_singularity(position.pose, tolerance)
  claim result.name == position.name
  claim result.describes(position.written(), limits, tolerance)
  claim result.places.added == []

  pose = position.pose
  out_of_limits =
    arm.joints_out_of_limits(pose, limits).map(index => Joint { index, angle: "{pose[index]}" })
  singular_wrist: Text? = if arm.is_near_singularity(pose, tolerance) {
    "{arm.wrist_angle(pose)}"
  } else {
    none
  }

  Entry { name: position.name, out_of_limits, singular_wrist }
}

pub type Audit {
  pub readonly limits: Limits,
  pub readonly tolerance: Tolerance,
  pub readonly flagged: Map<Id, Entry>,  // In the table's order.
  pub readonly used: IdSet,
  pub readonly missing: Map<Text, Places> = Map(),  // In the order first seen.
  pub readonly reference_count: Size = 0,
  spellings: Map<Text, Text> = Map(),

  // What was audited. The lemmas below say what an Audit holds, in terms of these.
  pub readonly table: ProofOnly<CheckedTable>,
  pub readonly vocabulary: ProofOnly<Vocabulary>,
  pub readonly jobs: ProofOnly<List<Job>> = proof_only([]),

  // Whether each batch was scanned with this vocabulary. A fold on several cores can't be proved to
  // meet a `proved require` in `add`, so `passes` asks for this instead.
  pub readonly has_own_batches: ProofOnly<Bool> = proof_only(true),
}
  claim @vocabulary.has_names_of(@table.names) and @table.has_rules(@limits, @tolerance)
  claim have_same_findings(@flagged, @table.flagged)
  claim if @has_own_batches { are_real(@used, @flagged, @missing, @vocabulary, @jobs) }
  claim if @has_own_batches {
    every job in @jobs {
      every at in 0..job.text.size { cover(@used, @flagged, @missing, @vocabulary, job, at) }
    }
  }

// The whole word at `at` is the name of the row that has this index. With a language, that's in any
// case, outside comments, and other than where it's declared.
pub spec fn Audit.is_use_of(self, job: Job, at: Int, row: Int) -> Bool {
  0 <= row < @table.rows.size
    and @vocabulary.is_mention(job.text, at)
    and word_at(job.text, at) == @vocabulary.word_for(@table.rows[row].name)
}

pub spec fn Audit.breaks_a_rule(self, row: Int) -> Bool {
  0 <= row < @table.rows.size and not is_sound(@table.rows[row], @limits, @tolerance)
}

// A position counts as used if and only if a job has its name as a whole word.
pub proof fn uses_are_whole_names(audit: Audit, row: Int) {
  require audit.has_own_batches, 0 <= row < audit.table.rows.size
  claim audit.used.contains(audit.table.ids[row]) == any job in audit.jobs {
    any at in 0..job.text.size { audit.is_use_of(job, at, row) }
  }
}

// A pose has an entry if and only if it breaks a rule, and the entry says which joints do.
pub proof fn entries_are_broken_rules(audit: Audit, row: Int) {
  require 0 <= row < audit.table.rows.size
  claim audit.flagged.has(audit.table.ids[row]) == audit.breaks_a_rule(row)
  claim if audit.flagged.get(audit.table.ids[row]) is some(entry) {
    entry.describes(audit.table.rows[row], audit.limits, audit.tolerance)
  }
}

// An entry lists each job and line that has the pose's name as a whole word, and no others.
pub proof fn entries_list_their_uses(audit: Audit, row: Int, entry: Entry) {
  require audit.has_own_batches
  require 0 <= row < audit.table.rows.size, audit.flagged.get(audit.table.ids[row]) == entry
  claim every job in audit.jobs {
    every at in 0..job.text.size {
      if audit.is_use_of(job, at, row) { lists(entry.places, job, at) }
    }
  }

  claim every place in entry.places.added {
    any job in audit.jobs {
      any at in 0..job.text.size { audit.is_use_of(job, at, row) and job.is_place_of(place, at) }
    }
  } by {
    unfold audit.vocabulary.is_used_in(audit.jobs, audit.table.ids[row], place)
  }
}

// A name is reported as missing only if no row has it. Each word that the rules take for a missing
// name is reported with its line, and nothing else is.
pub proof fn missing_names_are_absent(audit: Audit) {
  require audit.has_own_batches
  claim every name, _ in audit.missing {
    every row in audit.table.rows { audit.vocabulary.word_for(row.name) != name }
  } by {
    missing_name_is_in_a_job(audit, name)
    names_are_the_rows(audit.table, audit.vocabulary, name)
  }

  claim every name, places in audit.missing {
    every place in places.added { audit.vocabulary.is_missing_in(audit.jobs, name, place) }
  }

  claim every job in audit.jobs {
    every at in 0..job.text.size {
      if audit.vocabulary.is_missing(job.text, at) { lists_missing(audit.missing, job, at) }
    }
  } by {
    unfold cover(audit.used, audit.flagged, audit.missing, audit.vocabulary, job, at)
  }
}

// An ignored word is never reported as missing.
pub proof fn ignored_words_are_not_missing(audit: Audit) {
  require audit.has_own_batches
  claim every name, _ in audit.missing { not audit.vocabulary.ignores(name) }
}

// These audits are of the same table and jobs, and differ at most in the words that they ignore.
pub spec fn differ_only_in_patterns(a: Audit, b: Audit) -> Bool {
  a.has_own_batches
    and b.has_own_batches
    and identical(a.table, b.table)
    and a.jobs == b.jobs
    and b.vocabulary == Vocabulary { ..a.vocabulary, patterns: b.vocabulary.patterns }
}

// Whatever is ignored, even its own name, a position is used or not alike, at the same lines.
pub proof fn ignoring_keeps_uses(a: Audit, b: Audit, row: Int, place: Place) {
  require differ_only_in_patterns(a, b), 0 <= row < a.table.rows.size

  spec id = a.table.ids[row]
  claim a.used.contains(id) == b.used.contains(id)
  claim has_use(a.flagged, id, place) == has_use(b.flagged, id, place)

  uses_are_whole_names(a, row)
  uses_are_whole_names(b, row)

  // A line that either audit lists is in the jobs, so the other can't have overlooked it.
  if has_use(a.flagged, id, place) { use_is_in_both(a, b, id, place) }
  if has_use(b.flagged, id, place) { use_is_in_both(b, a, id, place) }
}

// A word that neither audit ignores is missing from both or from neither, at the same lines.
pub proof fn ignoring_keeps_other_words(a: Audit, b: Audit, name: Text) {
  require differ_only_in_patterns(a, b)
  require not a.vocabulary.ignores(name), not b.vocabulary.ignores(name)

  claim a.missing.has(name) == b.missing.has(name)
  claim every place: Place {
    has_missing(a.missing, name, place) == has_missing(b.missing, name, place)
  }

  missing_name_is_in_both(a, b, name)
  missing_name_is_in_both(b, a, name)
}

pub spec fn has_use(flagged: Map<Id, Entry>, id: Id, place: Place) -> Bool {
  flagged.get(id) is some(entry) and entry.places.added.has(place)
}

pub spec fn has_missing(missing: Map<Text, Places>, name: Text, place: Place) -> Bool {
  missing.get(name) is some(places) and places.added.has(place)
}

pub spec fn lists(places: Places, job: Job, at: Int) -> Bool {
  any place in places.added { job.is_place_of(place, at) }
}

pub spec fn lists_missing(missing: Map<Text, Places>, job: Job, at: Int) -> Bool {
  any name, places in missing { name == word_at(job.text, at) and lists(places, job, at) }
}

// `flagged` and the finder's names have to be the table's.
pub fn Audit.new(
  finder: Finder,
  take flagged: Map<Id, Entry>,
  limits: Limits,
  tolerance: Tolerance,
  table: ProofOnly<CheckedTable>,
) -> Audit {
  proved require finder.names.as_spelled() == table.names and identical(flagged, table.flagged)
  proved require table.has_rules(limits, tolerance)

  claim identical(result.table, table)
    and result.vocabulary == finder.vocabulary()
    and result.jobs == []
  claim result.has_own_batches

  proof entries_start_unused(table)
  vocabulary: ProofOnly<Vocabulary> = proof_only(finder.vocabulary())
  Audit {
    limits,
    tolerance,
    flagged,
    used: IdSet.new(finder.names.as_spelled()),
    table,
    vocabulary,
  }
}

// Jobs have to be added in the order that they were given.
pub fn Audit.add(edit self, batch: Batch) {
  claim @has_own_batches == (old @has_own_batches and batch.vocabulary == @vocabulary)
  claim @jobs == old @jobs + batch.jobs
  claim @vocabulary == old @vocabulary and identical(@table, old @table)

  spec before = self
  @used.add_all(batch.found.used)
  add_uses(edit @flagged, batch.found.flagged)
  add_missing(edit @missing, batch.found.missing)
  @has_own_batches = proof_only(@has_own_batches and batch.vocabulary == @vocabulary)
  proof if @has_own_batches {
    adding_keeps_claims(before, batch, @used, @flagged, @missing)
  }

  for name, spelling in batch.found.spellings {
    if not @spellings.has(name) { @spellings[name] = spelling }
  }

  @reference_count += batch.found.count
  @jobs = proof_only(@jobs + batch.jobs)
}

fn add_uses(edit flagged: Map<Id, Entry>, uses: [Use]) {
  claim has_added_uses(old flagged, uses, flagged)

  for done, use in uses {
    invariant has_added_uses(old flagged, uses[..done], flagged)

    edit entry = flagged.get(use.id) else panic("a name is marked only if it has an entry")
    entry.places.add(use.place)
  }
}

fn add_missing(edit missing: Map<Text, Places>, found: [Missing]) {
  claim has_added_missing(old missing, found, missing)

  for done, each in found {
    invariant has_added_missing(old missing, found[..done], missing)

    missing.get_or_insert(each.name, Places.new()).add(each.place)
  }
}

// With a language, a missing name is kept in lower case, and is shown as it was first reported.
pub fn Audit.spelling_of(self, missing: Str) -> Text { @spellings.get(missing) else missing }

pub fn Audit.found_a_reference(self) -> Bool {
  proved require @has_own_batches

  claim result == @has_a_reference()

  proof references_are_found(self)
  not (@used.is_empty() and @missing.is_empty())
}

// A position that no job uses can't stop a changeover, whatever its pose.
pub fn Audit.passes(self) -> Bool {
  proved require @has_own_batches

  claim result == (@has_a_reference() and @has_clean_jobs())

  proof verdict_is_right(self)
  @found_a_reference() and @missing.is_empty() and not @flagged.any((id, _) => @used.has(id))
}

// Some job has a missing name, or the name of a position in the table.
pub spec fn Audit.has_a_reference(self) -> Bool {
  opaque

  any job in @jobs {
    any at in 0..job.text.size {
      @vocabulary.is_missing(job.text, at)
        or any row in 0..@table.rows.size { @is_use_of(job, at, row) }
    }
  }
}

// No job has a missing name, or the name of a pose that's out of limits or near a singularity.
pub spec fn Audit.has_clean_jobs(self) -> Bool {
  opaque

  every job in @jobs {
    every at in 0..job.text.size {
      not @vocabulary.is_missing(job.text, at) and every row in 0..@table.rows.size {
        not (@is_use_of(job, at, row) and @breaks_a_rule(row))
      }
    }
  }
}
