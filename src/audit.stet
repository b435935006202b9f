// Joins what the rules say of each position with where the jobs use it.
import ./arm { Limits, Tolerance }
import ./references { References }
import ./tables { Position }

// A line of the job that has this index, in the order that the jobs were added.
pub data Place { job: Size, line: Size }

pub data Entry {
  position: Position,
  joints_out_of_limits: List<Size>,
  is_near_singularity: Bool,
  is_used: Bool = false,
  places: List<Place> = [],  // Only a flagged pose's are kept, since no others are reported.
}

pub fn Entry.is_out_of_limits(self) -> Bool { not @joints_out_of_limits.is_empty() }

fn Entry.is_flagged(self) -> Bool { @is_out_of_limits() or @is_near_singularity }

pub type Audit {
  pub readonly limits: Limits,
  pub readonly tolerance: Tolerance,
  pub readonly entries: List<Entry>,                     // In the table's order.
  pub readonly missing: Map<Text, List<Place>> = Map(),  // In the order first seen.
  pub readonly job_count: Size = 0,
  pub readonly reference_count: Size = 0,
}

pub fn Audit.new(take positions: List<Position>, limits: Limits, tolerance: Tolerance) -> Audit {
  var entries = List<Entry>()
  for position in take positions { entries.push(check(position, limits, tolerance)) }
  Audit { limits, tolerance, entries }
}

fn check(take position: Position, limits: Limits, tolerance: Tolerance) -> Entry {
  require position.pose.size == limits.size

  claim result.is_out_of_limits()
    == any joint in 0..limits.size { arm.is_outside(result.position.pose[joint], limits[joint]) }
  claim result.is_near_singularity == arm.is_near_singularity(result.position.pose, tolerance)
  claim result.position == old position

  joints_out_of_limits = arm.joints_out_of_limits(position.pose, limits)
  is_near_singularity = arm.is_near_singularity(position.pose, tolerance)
  Entry { position, joints_out_of_limits, is_near_singularity }
}

pub fn Audit.add_job(edit self, found: References) {
  for use in found.uses {
    edit entry = @entries[use.position]
    entry.is_used = true
    if entry.is_flagged() {
      add_place(edit entry.places, Place { job: @job_count, line: use.line })
    }
  }

  for missing in found.missing {
    edit places = @missing.get_or_insert(missing.name, [])
    add_place(edit places, Place { job: @job_count, line: missing.line })
  }

  @reference_count += found.uses.size + found.missing.size
  @job_count += 1
}

// A line that has a name twice is listed once.
fn add_place(edit places: List<Place>, place: Place) {
  if places.last() != place { places.push(place) }
}

// A position that no job uses can't stop a changeover, whatever its pose.
pub fn Audit.passes(self) -> Bool {
  @missing.is_empty() and not @entries.any(entry => entry.is_used and entry.is_flagged())
}
