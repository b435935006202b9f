// Joins what the rules say of each position with where the jobs use it.
import ./arm { Limits, Tolerance }
import ./name_set { Id, IdSet, NameList }
import ./references { Place, References }
import ./tables { Position }

pub data Entry {
  position: Position,
  joints_out_of_limits: List<Size>,
  is_near_singularity: Bool,
  places: List<Place> = [],
}

pub fn Entry.is_out_of_limits(self) -> Bool { not @joints_out_of_limits.is_empty() }

fn Entry.is_flagged(self) -> Bool { @is_out_of_limits() or @is_near_singularity }

// A table whose poses have been checked. Only the flagged ones are kept, in the table's order.
pub data CheckedTable { names: NameList = NameList.new(), flagged: Map<Id, Entry> = Map() }

pub fn CheckedTable.of(
  take positions: List<Position>,
  limits: Limits,
  tolerance: Tolerance,
) -> CheckedTable {
  var table = CheckedTable {}
  for position in take positions {
    id = table.names.id_limit
    table.names.push(position.name)
    table.check(id, position, limits, tolerance)
  }

  table
}

// Checks the position whose name has this Id. Ids have to come in rising order.
pub fn CheckedTable.check(
  edit self,
  id: Id,
  take position: Position,
  limits: Limits,
  tolerance: Tolerance,
) {
  entry = check(position, limits, tolerance)
  if entry.is_flagged() {
    @names.flag(id)
    @flagged[id] = entry
  }
}

pub fn CheckedTable.append(edit self, take more: CheckedTable) {
  for id, entry in take more.flagged { @flagged[@names.id_limit + id] = entry }
  @names.append(more.names)
}

fn check(take position: Position, limits: Limits, tolerance: Tolerance) -> Entry {
  require position.pose.size == limits.size

  claim result.is_out_of_limits()
    == any joint in 0..limits.size { arm.is_outside(result.position.pose[joint], limits[joint]) }
  claim result.is_near_singularity == arm.is_near_singularity(result.position.pose, tolerance)
  claim result.position == old position

  joints_out_of_limits = arm.joints_out_of_limits(position.pose, limits)
  is_near_singularity = arm.is_near_singularity(position.pose, tolerance)
  Entry { position, joints_out_of_limits, is_near_singularity }
}

pub type Audit {
  pub readonly limits: Limits,
  pub readonly tolerance: Tolerance,
  pub readonly flagged: Map<Id, Entry>,  // In the table's order.
  pub readonly used: IdSet,
  pub readonly missing: Map<Text, List<Place>> = Map(),  // In the order first seen.
  pub readonly reference_count: Size = 0,
}

pub fn Audit.new(
  names: NameList,
  take flagged: Map<Id, Entry>,
  limits: Limits,
  tolerance: Tolerance,
) -> Audit {
  Audit { limits, tolerance, flagged, used: IdSet.new(names) }
}

// Jobs have to be added in the order that they were given.
pub fn Audit.add(edit self, found: References) {
  @used.add_all(found.used)
  for use in found.flagged {
    edit entry = @flagged.get(use.id) else panic("a name is marked only if it has an entry")
    add_place(edit entry.places, use.place)
  }

  for missing in found.missing {
    edit places = @missing.get_or_insert(missing.name, [])
    add_place(edit places, missing.place)
  }

  @reference_count += found.count
}

// A line that has a name twice is listed once.
fn add_place(edit places: List<Place>, place: Place) {
  if places.last() != place { places.push(place) }
}

// A position that no job uses can't stop a changeover, whatever its pose.
pub fn Audit.passes(self) -> Bool {
  @missing.is_empty() and not @flagged.any((id, _) => @used.has(id))
}
