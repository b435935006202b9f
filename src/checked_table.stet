// Checks each pose of the position table against the limits and the tolerance.
import ./arm { Limits, Tolerance }
import ./name_set { Id, Listed, NameList }
import ./names { Name }
import ./places { Places }
import ./tables { Position, WrittenRow }

// A joint's index, and its angle as it was written.
pub data Joint { index: Size, angle: Text }

// What the report says of a position.
pub data Entry {
  name: Name,
  out_of_limits: List<Joint>,
  singular_wrist: Text?,  // The angle of joint 5, if it's near a singularity.
  places: Places = Places.new(),
}

pub fn Entry.is_out_of_limits(self) -> Bool { not @out_of_limits.is_empty() }

pub fn Entry.is_near_singularity(self) -> Bool { @singular_wrist is not none }

fn Entry.is_flagged(self) -> Bool { @is_out_of_limits() or @is_near_singularity() }

// The entry has the row's name, and just the joints that break a rule, with their angles.
pub spec fn Entry.describes(self, row: WrittenRow, limits: Limits, tolerance: Tolerance) -> Bool {
  listed = @out_of_limits
  @name == row.name
    and (every joint in 0..limits.size {
      row.angle(joint) is some(angle)
        and arm.is_outside(angle, limits[joint]) == any each in listed { each.index == joint }
    })
    and (every each in listed {
      each.index < limits.size and row.angles.get(each.index) == each.angle.bytes
    })
    and (every i in 1..listed.size { listed[i - 1].index < listed[i].index })
    and row.angle(4) is some(joint_5)
    and (@singular_wrist is not none) == arm.is_singular(joint_5, tolerance)
    and if @singular_wrist is some(angle) { angle == row.angles[4] }
}

// Every joint has an angle, and none of them breaks a rule.
pub spec fn is_sound(row: WrittenRow, limits: Limits, tolerance: Tolerance) -> Bool {
  every joint in 0..limits.size {
    row.angle(joint) is some(angle) and arm.is_sound(angle, joint, limits, tolerance)
  }
}

// A row's name is listed. It's flagged, and has an entry, if and only if it breaks a rule.
pub spec fn is_recorded(
  row: WrittenRow,
  listed: Listed?,
  entry: Entry?,
  limits: Limits,
  tolerance: Tolerance,
) -> Bool {
  opaque

  is_flagged = not is_sound(row, limits, tolerance)
  listed == Listed { name: row.name, is_flagged }
    and (entry is not none) == is_flagged
    and if entry is some(found) {
      found.describes(row, limits, tolerance) and found.places.added == []
    }
}

// A table whose poses have been checked. Only the flagged ones are kept, in the table's order.
pub type CheckedTable {
  pub readonly limits: Limits,
  pub readonly tolerance: Tolerance,
  pub readonly names: NameList = NameList.new(),
  pub readonly flagged: Map<Id, Entry> = Map(),
  pub readonly rows: ProofOnly<List<WrittenRow>> = proof_only([]),
  pub readonly ids: ProofOnly<List<Id>> = proof_only([]),
}
  // This covers every row, whether it was checked exactly or passed by the skim.
  claim @ids.size == @rows.size
  claim every i, id in @ids {
    is_recorded(@rows[i], @names.get(id), @flagged.get(id), @limits, @tolerance)
  }

  // There's no name or entry that isn't a row's.
  claim every id in @ids { id < @names.id_limit }
  claim every id: Id { @names.get(id) is none or @ids.has(id) }
  claim every id, _ in @flagged { @names.get(id) is not none }

pub spec fn CheckedTable.has_rules(self, limits: Limits, tolerance: Tolerance) -> Bool {
  @limits == limits and @tolerance == tolerance
}

pub fn CheckedTable.new(limits: Limits, tolerance: Tolerance) -> CheckedTable {
  claim result.rows == [] and result.has_rules(limits, tolerance)

  CheckedTable { limits, tolerance }
}

pub fn CheckedTable.of(
  positions: [Position],
  limits: Limits,
  tolerance: Tolerance,
) -> CheckedTable {
  claim result.rows == positions.map(position => position.written())
  claim result.has_rules(limits, tolerance)

  var table = CheckedTable.new(limits, tolerance)
  for position in positions { table.add(position) }
  table
}

pub fn CheckedTable.add(edit self, position: Position) {
  claim @rows == old @rows + [position.written()]

  entry = check(position, @limits, @tolerance)
  prove entry.is_flagged() == not is_sound(position.written(), @limits, @tolerance)
  id = @names.id_limit
  @names.push(position.name)
  if entry.is_flagged() {
    @names.flag(id)
    @flagged[id] = entry
  }

  (@rows, @ids) = (proof_only(@rows + [position.written()]), proof_only(@ids + [id]))
}

// Adds a position whose pose is known to break neither rule.
pub inline fn CheckedTable.add_sound(edit self, name: [u8], row: ProofOnly<WrittenRow>) {
  proved require names.is_word(name) and row.name == name and is_sound(row, @limits, @tolerance)

  claim @rows == old @rows + [row]

  (@rows, @ids) = (proof_only(@rows + [row]), proof_only(@ids + [@names.id_limit]))
  @names.push(name)
}

pub fn CheckedTable.append(edit self, more: CheckedTable) {
  require more.limits == @limits, more.tolerance == @tolerance

  claim @rows == old @rows + more.rows

  offset = @names.id_limit
  for id, entry in more.flagged {
    invariant every other in 0..offset { @flagged.get(other) == (old @flagged).get(other) }
    invariant every other: Id {
      other < offset
        or @flagged.get(other)
          == if _rest.has(other - offset) { none } else { more.flagged.get(other - offset) }
    }

    @flagged[offset + id] = entry
  }

  @names.append(more.names)
  @rows = proof_only(@rows + more.rows)
  @ids = proof_only(@ids + more.ids.map(id => Id(offset + id)))
}

fn check(position: Position, limits: Limits, tolerance: Tolerance) -> Entry {
  require position.pose.size == limits.size

  claim result.describes(position.written(), limits, tolerance)
  claim result.places.added == []

  pose = position.pose
  out_of_limits =
    arm.joints_out_of_limits(pose, limits).map(index => Joint { index, angle: "{pose[index]}" })
  singular_wrist: Text? = if arm.is_near_singularity(pose, tolerance) {
    "{arm.wrist_angle(pose)}"
  } else {
    none
  }

  Entry { name: position.name, out_of_limits, singular_wrist }
}
