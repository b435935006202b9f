// Words an audit for the engineer who reads it.
import ./arm
import ./audit { Audit, Entry, Place }

// `jobs` has the name of each job, in the order that they were added.
pub fn text(audit: Audit, jobs: [Text]) -> Text {
  require jobs.size == audit.job_count

  var out = "Missing from the table: {audit.missing.size}\n"
  for name, places in audit.missing {
    out.add("  {name}\n")
    add_places(edit out, places, jobs)
  }

  out.add("Out of limits: {audit.entries.count(entry => entry.is_out_of_limits())}\n")
  for entry in audit.entries {
    if not entry.is_out_of_limits() { continue }
    out.add("  {entry.position.name}: {describe_joints(entry, audit.limits)}\n")
    add_places(edit out, entry.places, jobs)
  }

  near_count = audit.entries.count(entry => entry.is_near_singularity)
  out.add("Near a wrist singularity (|j5| <= {audit.tolerance}): {near_count}\n")
  for entry in audit.entries {
    if not entry.is_near_singularity { continue }
    out.add("  {entry.position.name}: j5 is {arm.wrist_angle(entry.position.pose)}\n")
    add_places(edit out, entry.places, jobs)
  }

  out.add("Unused positions: {audit.entries.count(entry => not entry.is_used)}\n")
  for entry in audit.entries {
    if not entry.is_used { out.add("  {entry.position.name}\n") }
  }

  out + summary(audit)
}

fn describe_joints(entry: Entry, limits: arm.Limits) -> Text {
  descriptions = entry.joints_out_of_limits.map(joint => {
    range = limits[joint]
    "j{joint + 1} is {entry.position.pose[joint]}, outside {range.min} to {range.max}"
  })

  descriptions.join("; ")
}

fn add_places(edit out: Text, places: [Place], jobs: [Text]) {
  if places.is_empty() { out.add("    (no job uses it)\n") }
  for place in places { out.add("    {jobs[place.job]}:{place.line}\n") }
}

fn summary(audit: Audit) -> Text {
  verdict = if audit.passes() { "PASSED" } else { "FAILED" }
  positions = audit.entries.size.with_noun("position", "positions")
  references = audit.reference_count.with_noun("reference", "references")
  "{verdict}: checked {positions}, and {references} in {audit.job_count.with_noun("job", "jobs")}\n"
}
