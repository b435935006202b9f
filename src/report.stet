// Words an audit for the engineer who reads it.
import ./arm
import ./audit { Audit }
import ./checked_table { Entry }
import ./name_set { NameList }
import ./places { Places }

// The report is passed on in pieces of about this many bytes, so that it's never all in memory.
// A pipe can take this much at once, so `| head` doesn't cut short a report that's any smaller.
const piece_size = 1 << 20

const first_words = "Missing from the table: "

// An editor may have added a byte-order mark.
pub fn begins_as_report(file: [u8]) -> Bool {
  (file.strip_prefix("\u{feff}") else file).starts_with(first_words)
}

// The text that comes before each job's line numbers, in the order that the jobs were given.
pub type JobLabels { text: List<u8> = [], bounds: List<Size> = [0] }

pub fn JobLabels.new() -> JobLabels { JobLabels {} }

pub fn JobLabels.add(edit self, name: Str) {
  @text.extend("    {name}:")
  @bounds.push(@text.size)
}

pub fn write<E>(audit: Audit, names: NameList, jobs: JobLabels, send: fn([u8]) fails E) {
  proved require audit.has_own_batches

  var out = List<u8>()
  out.extend("{first_words}{audit.missing.size}\n")
  for name, places in audit.missing {
    out.extend("  {audit.spelling_of(name)}\n")
    add_places(edit out, places, jobs, send)
  }

  out.extend("Out of limits: {audit.flagged.count((_, entry) => entry.is_out_of_limits())}\n")
  for _, entry in audit.flagged {
    if not entry.is_out_of_limits() { continue }
    out.extend("  {entry.name}: {describe_joints(entry, audit.limits)}\n")
    add_places(edit out, entry.places, jobs, send)
  }

  near_count = audit.flagged.count((_, entry) => entry.is_near_singularity())
  out.extend("Near a wrist singularity (|j5| <= {audit.tolerance}): {near_count}\n")
  for _, entry in audit.flagged {
    angle = entry.singular_wrist else continue
    out.extend("  {entry.name}: j5 is {angle}\n")
    add_places(edit out, entry.places, jobs, send)
  }

  out.extend("Unused positions: {names.size - audit.used.count()}\n")
  names.each_not_in(audit.used, name => {
    out.extend("  ")
    out.extend(name)
    end_line(edit out, send)
  })

  if not audit.found_a_reference() {
    out.extend("No references found: are these the right jobs, table and language?\n")
  }

  out.extend(summary(audit, names.size, jobs.bounds.size - 1))
  send(out)
}

fn describe_joints(entry: Entry, limits: arm.Limits) -> Text {
  descriptions = entry.out_of_limits.map(joint => {
    range = limits[joint.index]
    "j{joint.index + 1} is {joint.angle}, outside {range.min} to {range.max}"
  })

  descriptions.join("; ")
}

fn add_places<E>(edit out: List<u8>, places: Places, jobs: JobLabels, send: fn([u8]) fails E) {
  if places.is_empty() {
    out.extend("    (no job uses it)")
    end_line(edit out, send)
  }

  for place in places.iter() {
    out.extend(jobs.text[jobs.bounds[place.job]..jobs.bounds[place.job + 1]])
    out.extend_number(place.line, 10)
    end_line(edit out, send)
  }
}

inline fn end_line<E>(edit out: List<u8>, send: fn([u8]) fails E) {
  out.push('\n')
  if out.size >= piece_size {
    send(out)
    out.clear()
  }
}

fn summary(audit: Audit, position_count: Size, job_count: Size) -> Text {
  proved require audit.has_own_batches

  verdict = if audit.passes() { "PASSED" } else { "FAILED" }
  positions = position_count.with_noun("position", "positions")
  references = audit.reference_count.with_noun("reference", "references")
  "{verdict}: checked {positions}, and {references} in {job_count.with_noun("job", "jobs")}\n"
}
