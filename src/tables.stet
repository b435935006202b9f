// Reads the two CSV files: the arm's limits and the position table.
import csv
import ./angle { Angle }
import ./arm { Limits, Pose, Range }
import ./names { Name }
import ./number { Number, number_in }

pub data Position { name: Name, pose: Pose }

// A row of the position table as it was written, with its angles in the order of the joints.
pub spec data WrittenRow { name: List<u8>, angles: List<List<u8>> }

pub spec fn WrittenRow.angle(self, joint: Int) -> Number? { number_in(try @angles.get(joint)) }

pub spec fn Position.written(self) -> WrittenRow {
  WrittenRow { name: @name, angles: @pose.map(angle => angle.written.bytes) }
}

// What's wrong with a file, and where, if one line is to blame.
pub data Invalid { line: Size?, message: Text }

// The columns are joint, min and max, and the joints may come in any order.
pub fn read_limits(text: Str) -> Limits {
  var ranges = Map<Int, Range>()
  var reader = open(text, ["joint", "min", "max"])
  while next_row(edit reader) {
    label = cell(reader, "joint")
    joint = joint_number(label) else fail invalid(reader, "\"{label}\" isn't a joint, such as j1")
    if ranges.has(joint) { fail invalid(reader, "j{joint} is listed twice") }

    range = Range { min: angle_in(reader, "min"), max: angle_in(reader, "max") }
    if not range.min.is_at_most(range.max) { fail invalid(reader, "min is above max") }
    ranges[joint] = range
  }

  var limits = List<Range>()
  for joint in 1..=max(ranges.size, arm.wrist_joint) {
    range = ranges.get(joint) else fail Invalid { line: none, message: "j{joint} has no limits" }
    limits.push(range)
  }

  limits
}

// The columns are name, and j1, j2 and so on for each of the arm's joints.
pub fn read_positions(text: Str, limits: Limits) -> List<Position> {
  joints = joint_columns(limits)
  var reader = open_positions(text, joints)
  var positions = List<Position>(), line_of = Map<Text, Size>()
  while next_row(edit reader) {
    name = cell(reader, "name")
    if not names.is_name(name) { fail invalid(reader, "the name \"{name}\" {names.rule}") }
    if line_of.get(name) is some(line) { fail invalid(reader, "{name} is already on line {line}") }
    line_of[name] = reader.line
    positions.push(Position { name, pose: joints.map(column => angle_in(reader, column)) })
  }

  positions
}

// The heading of each column of a position table, trimmed and in lower case.
pub fn position_headings(text: Str, limits: Limits) -> List<Text> {
  open_positions(text, joint_columns(limits)).names
}

pub fn joint_columns(limits: Limits) -> List<Text> {
  claim result.size == limits.size

  List.filled_by(limits.size, index => "j{index + 1}")
}

fn open_positions(text: Str, joints: [Text]) -> csv.Reader {
  from text

  columns = ["name"] + joints.list()
  reader = open(text, columns)

  // Other columns are ignored, but ignoring a joint would leave it unchecked.
  for column in reader.names {
    if column.starts_with("j") and joint_number(column) is not none and not joints.has(column) {
      fail invalid(reader, "{column} has no limits")
    }
  }

  reader
}

// Reads 3, j3 or J3.
fn joint_number(label: Str) -> Int? { label.lower_ascii().trim_prefix("j").parse_digits(10) }

fn open(text: Str, columns: [Text]) -> csv.Reader {
  from text

  var reader = csv.named_reader(text, ',') catch e { fail malformed(e) }
  reader.rename_columns(name => name.trim().lower_ascii()) catch e { fail malformed(e) }
  for column in columns {
    if not reader.names.has(column) { fail invalid(reader, "there's no column called {column}") }
  }

  reader
}

// Skips the rows of empty cells that a spreadsheet leaves behind.
fn next_row(edit reader: csv.Reader) -> Bool {
  while reader.next() catch e { fail malformed(e) } {
    if not reader.row.all(text => text.is_blank()) { return true }
  }

  false
}

fn cell(reader: csv.Reader, column: Str) -> Str {
  (reader.get(column) else panic("open has checked the columns")).trim()
}

fn angle_in(reader: csv.Reader, column: Str) -> Angle {
  text = cell(reader, column)
  Angle.read(text) else fail invalid(reader, "{column} is \"{text}\", which isn't a number")
}

fn invalid(reader: csv.Reader, message: Str) -> Invalid { Invalid { line: reader.line, message } }

fn malformed(error: csv.ParseError) -> Invalid {
  Invalid { line: error.line, message: "{error.kind.message()}" }
}
