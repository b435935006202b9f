// Words an audit for the engineer who reads it.
import ./arm
import ./audit { Audit, Entry }
import ./name_set { NameList }
import ./references { Place }

// `jobs` has the name of each job, in the order that they were given.
pub fn text(audit: Audit, names: NameList, jobs: [Text]) -> Text {
  var out = "Missing from the table: {audit.missing.size}\n"
  for name, places in audit.missing {
    out.add("  {name}\n")
    add_places(edit out, places, jobs)
  }

  out.add("Out of limits: {audit.flagged.count((_, entry) => entry.is_out_of_limits())}\n")
  for _, entry in audit.flagged {
    if not entry.is_out_of_limits() { continue }
    out.add("  {entry.position.name}: {describe_joints(entry, audit.limits)}\n")
    add_places(edit out, entry.places, jobs)
  }

  near_count = audit.flagged.count((_, entry) => entry.is_near_singularity)
  out.add("Near a wrist singularity (|j5| <= {audit.tolerance}): {near_count}\n")
  for _, entry in audit.flagged {
    if not entry.is_near_singularity { continue }
    out.add("  {entry.position.name}: j5 is {arm.wrist_angle(entry.position.pose)}\n")
    add_places(edit out, entry.places, jobs)
  }

  out.add("Unused positions: {names.size - audit.used.count()}\n")
  names.each_in(0, names.id_limit, (id, name) => {
    if not audit.used.has(id) { out.add("  {name.utf8_lossy()}\n") }
  })

  out + summary(audit, names.size, jobs.size)
}

fn describe_joints(entry: Entry, limits: arm.Limits) -> Text {
  descriptions = entry.joints_out_of_limits.map(joint => {
    range = limits[joint]
    "j{joint + 1} is {entry.position.pose[joint]}, outside {range.min} to {range.max}"
  })

  descriptions.join("; ")
}

fn add_places(edit out: Text, places: [Place], jobs: [Text]) {
  if places.is_empty() { out.add("    (no job uses it)\n") }
  for place in places { out.add("    {jobs[place.job]}:{place.line}\n") }
}

fn summary(audit: Audit, position_count: Size, job_count: Size) -> Text {
  verdict = if audit.passes() { "PASSED" } else { "FAILED" }
  positions = position_count.with_noun("position", "positions")
  references = audit.reference_count.with_noun("reference", "references")
  "{verdict}: checked {positions}, and {references} in {job_count.with_noun("job", "jobs")}\n"
}
