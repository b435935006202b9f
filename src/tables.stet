// Reads the two CSV files: the arm's limits and the position table.
import csv
import ./angle { Angle }
import ./arm { Limits, Pose, Range }
import ./cells { line_ends }
import ./names { Name, visible }
import ./number { Number, number_in }

pub data Position { name: Name, pose: Pose }

// A row of the position table as it was written, with its angles in the order of the joints.
pub spec data WrittenRow { name: List<u8>, angles: List<List<u8>> }

pub spec fn WrittenRow.angle(self, joint: Int) -> Number? { number_in(try @angles.get(joint)) }

pub spec fn Position.written(self) -> WrittenRow {
  WrittenRow { name: @name, angles: @pose.map(angle => angle.written.bytes) }
}

// What's wrong with a file, and where, if one line is to blame.
pub data Invalid { line: Size?, message: Text }

// The columns are joint, min and max, and the joints may come in any order.
pub fn read_limits(text: Str) -> Limits {
  var ranges = Map<Int, Range>()
  var sheet = Sheet.open(text, ["joint", "min", "max"])
  while sheet.next_row() {
    label = sheet.cell("joint")
    joint = joint_number(label) else fail sheet.invalid("\"{label}\" isn't a joint, such as j1")
    if ranges.has(joint) { fail sheet.invalid("j{joint} is listed twice") }

    range = Range { min: sheet.angle("min"), max: sheet.angle("max") }
    if not range.min.is_at_most(range.max) { fail sheet.invalid("min is above max") }
    ranges[joint] = range
  }

  var limits = List<Range>()
  for joint in 1..=max(ranges.size, arm.wrist_joint) {
    range = ranges.get(joint) else fail Invalid { line: none, message: "j{joint} has no limits" }
    limits.push(range)
  }

  limits
}

// The columns are name, and j1, j2 and so on for each of the arm's joints.
pub fn read_positions(text: Str, limits: Limits, ignores_case: Bool = false) -> List<Position> {
  joints = joint_columns(limits)
  var sheet = open_positions(text, joints)
  var positions = List<Position>(), line_of = Map<Text, Size>()
  while sheet.next_row() {
    name = sheet.cell("name")
    if not names.is_name(name) { fail sheet.invalid("the name \"{name}\" {names.rule}") }
    key: Text = if ignores_case { name.lower_ascii() } else { name }
    if line_of.get(key) is some(line) { fail sheet.invalid("{name} is already on line {line}") }
    line_of[key] = sheet.reader.line
    positions.push(Position { name, pose: joints.map(column => sheet.angle(column)) })
  }

  positions
}

// The heading of each column of a position table, trimmed and in lower case.
pub fn position_headings(text: Str, limits: Limits) -> List<Text> {
  open_positions(text, joint_columns(limits)).headings
}

pub fn joint_columns(limits: Limits) -> List<Text> {
  claim result.size == limits.size

  List.filled_by(limits.size, index => "j{index + 1}")
}

// Whether a file's first row that isn't empty has the headings that every position table has.
pub fn begins_as_table(file: [u8]) -> Bool {
  start = through_first_row(file)

  // Every job is asked about, and this spares nearly all of them from being read as CSV.
  if not start.contains("j5") and not start.contains("J5") { return false }

  text = start.utf8_lossy()
  var reader = csv.reader(text, ',')
  while reader.next() catch _ { return false } {
    if is_empty_row(reader.row) { continue }
    headings = headings_in(reader.row)
    return ["name", "j1", "j2", "j3", "j4", "j5"].all(column => headings.has(column))
  }

  false
}

// No empty row has one of these.
const fills_row = visible.without(",\"")

// Enough of a file to hold its first row that isn't empty, and that row's LF or CR LF.
fn through_first_row(file: [u8]) -> [u8] {
  at = file.find_in_or_end(fills_row)
  end = at + file[at..].find_in_or_end(line_ends)
  is_quoted = file[..end].count(byte => byte == '"') % 2 == 1
  if is_quoted { file } else { file.first_items(end + 2) }
}

fn open_positions(text: Str, joints: [Text]) -> Sheet {
  from text

  columns = ["name"] + joints.list()
  sheet = Sheet.open(text, columns)

  // Other columns are ignored, but ignoring a joint would leave it unchecked.
  for column in sheet.headings {
    if column.starts_with("j") and joint_number(column) is not none and not joints.has(column) {
      fail sheet.invalid("{column} has no limits")
    }
  }

  sheet
}

// Reads 3, j3 or J3.
fn joint_number(label: Str) -> Int? { label.lower_ascii().trim_prefix("j").parse_digits(10) }

// A CSV file and its headings, which are trimmed and in lower case. csv.named_reader won't do,
// since it refuses a repeated heading even if that column is never read.
type Sheet { reader: csv.Reader, headings: List<Text> }

// Each of these columns has to be there just once.
fn Sheet.open(text: Str, columns: [Text]) -> Sheet {
  from text

  var reader = csv.reader(text, ',')
  var headings = List<Text>()
  if next_filled_row(edit reader) { headings = headings_in(reader.row) }
  sheet = Sheet { reader, headings }
  for column in columns {
    count = sheet.headings.count(heading => heading == column)
    if count == 0 { fail sheet.invalid("there's no column called {column}") }
    if count > 1 { fail sheet.invalid("two columns have the same name") }
  }

  sheet
}

fn Sheet.next_row(edit self) -> Bool {
  if not next_filled_row(edit @reader) { return false }
  if @reader.row.size != @headings.size {
    fail @invalid("a row has a different number of cells than the header")
  }

  true
}

fn Sheet.cell(self, column: Str) -> Str {
  index = @headings.find_where(heading => heading == column)
  @reader.row[index else panic("open has checked the columns")].trim()
}

fn Sheet.angle(self, column: Str) -> Angle {
  text = @cell(column)
  Angle.read(text) else fail @invalid("{column} is \"{text}\", which isn't a number")
}

fn Sheet.invalid(self, message: Str) -> Invalid { Invalid { line: @reader.line, message } }

// Skips the rows of empty cells that a spreadsheet or an editor leaves behind.
fn next_filled_row(edit reader: csv.Reader) -> Bool {
  while reader.next() catch e { fail malformed(e) } {
    // CSV allows this, but then two ditto marks would make one cell of the rows between them.
    if reader.row.any(text => text.find_in(line_ends) is not none) {
      fail Invalid { line: reader.line, message: "a cell runs over more than one line" }
    }

    if not is_empty_row(reader.row) { return true }
  }

  false
}

fn is_empty_row(row: [Text]) -> Bool { row.all(cell => cell.is_blank()) }

fn headings_in(row: [Text]) -> List<Text> { row.map(cell => cell.trim().lower_ascii()) }

fn malformed(error: csv.ParseError) -> Invalid {
  Invalid { line: error.line, message: "{error.kind.message()}" }
}
