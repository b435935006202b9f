// Joins what the rules say of each position with where the jobs use it.
import ./arm { Limits, Tolerance }
import ./name_set { Id, IdSet, NameList }
import ./names { Name }
import ./places { Places }
import ./references { References }
import ./tables { Position }

// A joint's index, and its angle as it was written.
pub data Joint { index: Size, angle: Text }

// What the report says of a position.
pub data Entry {
  name: Name,
  out_of_limits: List<Joint>,
  singular_wrist: Text?,  // The angle of joint 5, if it's near a singularity.
  places: Places = Places.new(),
}

pub fn Entry.is_out_of_limits(self) -> Bool { not @out_of_limits.is_empty() }

pub fn Entry.is_near_singularity(self) -> Bool { @singular_wrist is not none }

fn Entry.is_flagged(self) -> Bool { @is_out_of_limits() or @is_near_singularity() }

// A table whose poses have been checked. Only the flagged ones are kept, in the table's order.
pub type CheckedTable {
  pub readonly limits: Limits,
  pub readonly tolerance: Tolerance,
  pub readonly names: NameList = NameList.new(),
  pub readonly flagged: Map<Id, Entry> = Map(),
}

pub fn CheckedTable.new(limits: Limits, tolerance: Tolerance) -> CheckedTable {
  CheckedTable { limits, tolerance }
}

pub fn CheckedTable.of(
  positions: [Position],
  limits: Limits,
  tolerance: Tolerance,
) -> CheckedTable {
  var table = CheckedTable.new(limits, tolerance)
  for position in positions { table.add(position) }
  table
}

pub fn CheckedTable.add(edit self, position: Position) {
  entry = check(position, @limits, @tolerance)
  id = @names.id_limit
  @names.push(position.name)
  if entry.is_flagged() {
    @names.flag(id)
    @flagged[id] = entry
  }
}

// Adds a position whose pose is known to break neither rule.
pub inline fn CheckedTable.add_sound(edit self, name: [u8]) { @names.push(name) }

pub fn CheckedTable.append(edit self, take more: CheckedTable) {
  require more.limits == @limits, more.tolerance == @tolerance

  for id, entry in take more.flagged { @flagged[@names.id_limit + id] = entry }
  @names.append(more.names)
}

fn check(position: Position, limits: Limits, tolerance: Tolerance) -> Entry {
  require position.pose.size == limits.size

  claim result.is_out_of_limits()
    == any joint in 0..limits.size { arm.is_outside(position.pose[joint].value(), limits[joint]) }
  claim result.is_near_singularity() == arm.is_near_singularity(position.pose, tolerance)
  claim result.name == position.name

  pose = position.pose
  out_of_limits =
    arm.joints_out_of_limits(pose, limits).map(index => Joint { index, angle: "{pose[index]}" })
  singular_wrist: Text? = if arm.is_near_singularity(pose, tolerance) {
    "{arm.wrist_angle(pose)}"
  } else {
    none
  }

  Entry { name: position.name, out_of_limits, singular_wrist }
}

pub type Audit {
  pub readonly limits: Limits,
  pub readonly tolerance: Tolerance,
  pub readonly flagged: Map<Id, Entry>,  // In the table's order.
  pub readonly used: IdSet,
  pub readonly missing: Map<Text, Places> = Map(),  // In the order first seen.
  pub readonly reference_count: Size = 0,
}

pub fn Audit.new(
  names: NameList,
  take flagged: Map<Id, Entry>,
  limits: Limits,
  tolerance: Tolerance,
) -> Audit {
  Audit { limits, tolerance, flagged, used: IdSet.new(names) }
}

// Jobs have to be added in the order that they were given.
pub fn Audit.add(edit self, found: References) {
  @used.add_all(found.used)
  for use in found.flagged {
    edit entry = @flagged.get(use.id) else panic("a name is marked only if it has an entry")
    entry.places.add(use.place)
  }

  for missing in found.missing {
    @missing.get_or_insert(missing.name, Places.new()).add(missing.place)
  }

  @reference_count += found.count
}

// A position that no job uses can't stop a changeover, whatever its pose.
pub fn Audit.passes(self) -> Bool {
  @missing.is_empty() and not @flagged.any((id, _) => @used.has(id))
}
