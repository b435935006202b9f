// Reads the position table quickly, a piece at a time on all cores.
//
// Most rows are plainly within the limits and far from a singularity, so only their names are kept.
// Every other row has its angles read exactly, and goes to the exact rules. If anything is wrong
// with the table, this gives up, and leaves it to tables.read_positions to say what.
import cores
import io
import ./angle { Angle }
import ./arm { Limits, Pose, Tolerance }
import ./audit { CheckedTable }
import ./names
import ./rough { Safe }
import ./tables { Position }

type GaveUp {}

// `piece_size` is about how many bytes each core takes at a time.
pub fn read(
  take input: io.Reader,
  limits: Limits,
  tolerance: Tolerance,
  piece_size: Size = 128 * 1024,
) -> CheckedTable? {
  {
    header = try input.read_until('\n')
    if input.fill(1) == 0 { return none }  // The header may have had no LF.
    skimmer = Skimmer.new(header, limits, tolerance)
    if input.fill(piece_size) < piece_size {
      return skimmer.check(try next_rows(edit input, piece_size))  // It isn't worth starting cores.
    }

    (table, _) = cores.fold_stream(
      input,
      (edit rest) => next_rows(edit rest, piece_size),
      :in_order,
      CheckedTable.new(limits, tolerance),
      (take rows) => skimmer.check(rows),
      (edit all, take piece) => all.append(piece),
    )

    some(table)
  } catch _ {
    none
  }
}

// Returns one or more whole rows, or none at the end.
fn next_rows(edit input: io.Reader, piece_size: Size) -> List<u8>? {
  var wanted = piece_size
  while input.fill(wanted) >= wanted {
    if last_row_end(input.buffered()[..wanted]) is some(end) { return take_rows(edit input, end) }
    wanted *= 2
  }

  if input.buffered().is_empty() { none } else { take_rows(edit input, input.buffered().size) }
}

// A line's end is a row's end if an even number of quotes come before it.
simd fn last_row_end(text: [u8]) -> Size? {
  var is_quoted = text.count(byte => byte == '"') % 2 == 1
  for at, byte in reverse text {
    if byte == '"' { is_quoted = not is_quoted }
    if byte == '\n' and not is_quoted { return at + 1 }
  }

  none
}

fn take_rows(edit input: io.Reader, size: Size) -> List<u8> {
  var rows = List<u8>()
  rows.reserve_exact(size + rough.overrun)
  rows.extend(input.buffered()[..size])
  input.skip(size)
  rows
}

type Column = name | joint(Safe) | ignored

type Skimmer {
  columns: List<Column>,
  joint_columns: List<Size>,  // The index of each joint's column.
  limits: Limits,
  tolerance: Tolerance,
}

fn Skimmer.new(header: [u8], limits: Limits, tolerance: Tolerance) -> Skimmer {
  if header.has(0) { fail GaveUp {} }

  headings = tables.position_headings(header.utf8_lossy() + "\n", limits)
  var columns = List.filled(headings.size, Column.ignored), joint_columns = List<Size>()
  columns[index_of("name", headings)] = :name
  for joint, heading in tables.joint_columns(limits) {
    index = index_of(heading, headings)
    columns[index] = :joint(Safe.for_joint(joint, limits, tolerance))
    joint_columns.push(index)
  }

  Skimmer { columns, joint_columns, limits, tolerance }
}

fn index_of(heading: Text, headings: [Text]) -> Size {
  headings.find(heading) else panic("position_headings has checked the columns")
}

simd fn Skimmer.check(self, take rows: List<u8>) -> CheckedTable {
  // A CR at the very end would pass for CR LF once the rows are padded.
  if rows.has(0) or rows.last() == '\r' { fail GaveUp {} }
  size = rows.size
  rows.grow_by(rough.overrun, '\n')

  var table = CheckedTable.new(@limits, @tolerance), at: Size = 0
  while at < size {
    if rows[at] == '\n' or rows[at..].starts_with("\r\n") {
      at += 1
      continue
    }

    row = @skim_row(rows, at)
    if row.is_safe and names.is_name(row.name) {
      table.add_sound(row.name)
    } else if @read_row(rows, at, row.name) is some(position) {
      table.add(position)
    }

    at = row.end
  }

  table
}

// Reads a row that skim_row has found, exactly. Returns none if it's blank.
fn Skimmer.read_row(self, text: [u8], start: Size, name: [u8]) -> Position? {
  var cells = List<Text>(), at = start
  for _ in @columns {
    cell = cell_at(text, at)
    cells.push(text[cell.start..cell.end].utf8_lossy())
    at = cell.next + 1
  }

  if not names.is_name(name) {
    if cells.all(cell => cell.is_blank()) { return none }
    fail GaveUp {}
  }

  pose: Pose = @joint_columns.map(index => Angle.read(cells[index]) else fail GaveUp {})
  Position { name: name.utf8_lossy(), pose }
}

// `end` is just after the row's LF.
data Row { name: [u8], is_safe: Bool, end: Size }

inline fn Skimmer.skim_row(self, text: [u8], start: Size) -> Row {
  var name = text[..0], is_safe = true, at = start
  for index, column in @columns {
    if index > 0 {
      if text[at] != ',' { fail GaveUp {} }
      at += 1
    }

    // Nearly every angle fills its cell, which then needn't be searched for its end.
    if column is :joint(safe) and rough.read(text, at) is some((value, end)) {
      if cell_ends.has(text[end]) {
        is_safe &= safe.has(value)
        at = end
        continue
      }
    }

    cell = cell_at(text, at)
    match column {
      :name => name = text[cell.start..cell.end]
      :joint(safe) => is_safe &= rough.read(text, cell.start) is some((value, end))
        and end == cell.end
        and safe.has(value)
      :ignored => {}
    }

    at = cell.next
  }

  at += Int(text[at] == '\r')
  if text[at] != '\n' { fail GaveUp {} }
  Row { name, is_safe, end: at + 1 }
}

const cell_ends = ascii_set(",\r\n")
const cell_ends_or_quote = ascii_set(",\r\n\"")

// A cell's text is at start..end, without its quotes or the spaces around it.
data Cell { start: Size, end: Size, next: Size }

inline fn cell_at(text: [u8], at: Size) -> Cell {
  if text[at] != '"' {
    end = at + text[at..].find_in_or_end(cell_ends_or_quote)
    return trimmed(text, at, end, next: end)
  }

  var end = at + 1
  loop {
    end += text[end..].find('"') else fail GaveUp {}
    if text[end + 1] != '"' { return trimmed(text, at + 1, end, next: end + 1) }
    end += 2
  }
}

inline fn trimmed(text: [u8], start: Size, end: Size, next: Size) -> Cell {
  rest = text[start..end].trim_start()
  Cell { start: end - rest.size, end: end - rest.size + rest.trim_end().size, next }
}
