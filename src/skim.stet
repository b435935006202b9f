// Reads the position table quickly, a piece at a time on all cores.
//
// Most rows are plainly within the limits and far from a singularity, so only their names are kept.
// Every other row has its angles read exactly, and goes to the exact rules. If anything is wrong
// or unusual, this gives up, and leaves the table to tables.read_positions.
part proofs/skim

import cores
import io
import ./angle { Angle }
import ./arm { Limits, Pose, Tolerance }
import ./cells { GaveUp, cell_at, cell_ends, cell_start, line_ends }
import ./checked_table { CheckedTable, is_sound }
import ./names
import ./number { number_in }
import ./rough { Safe }
import ./tables { Position, WrittenRow }

// `piece_size` is about how many bytes each core takes at a time.
pub fn read(
  take input: io.Reader,
  limits: Limits,
  tolerance: Tolerance,
  piece_size: Size = 128 * 1024,
) -> CheckedTable? {
  claim if result is some(table) { table.has_rules(limits, tolerance) }

  {
    header = try input.read_until('\n')
    if input.fill(1) == 0 { return none }  // The header may have had no LF.
    skimmer = Skimmer.new(header, limits, tolerance)
    if input.fill(piece_size) < piece_size {
      return skimmer.check(try next_rows(edit input, piece_size))  // It isn't worth starting cores.
    }

    (table, _) = cores.fold_stream(
      input,
      (edit rest) => next_rows(edit rest, piece_size),
      :in_order,
      CheckedTable.new(limits, tolerance),
      (take rows) => skimmer.check(rows),
      (edit all, take piece) => all.append(piece),
    )

    some(table)
  } catch _ {
    none
  }
}

// Returns one or more whole lines, or none at the end.
fn next_rows(edit input: io.Reader, piece_size: Size) -> List<u8>? {
  var wanted = piece_size
  while input.fill(wanted) >= wanted {
    if input.buffered()[..wanted].find_last('\n') is some(at) {
      return take_rows(edit input, at + 1)
    }

    wanted *= 2
  }

  if input.buffered().is_empty() { none } else { take_rows(edit input, input.buffered().size) }
}

fn take_rows(edit input: io.Reader, size: Size) -> List<u8> {
  var rows = List<u8>()
  rows.reserve_exact(size + rough.overrun)
  rows.extend(input.buffered()[..size])
  input.skip(size)
  rows
}

type Column = name | joint(Safe) | ignored

type Skimmer {
  columns: List<Column>,
  name_column: Size,
  joint_columns: List<Size>,  // The index of each joint's column.
  limits: Limits,
  tolerance: Tolerance,
}
  claim are_laid_out(@columns, @name_column, @joint_columns, @limits, @tolerance)
  claim @joint_columns.size == @limits.size

// The row that starts here.
spec fn Skimmer.row_at(self, text: [u8], start: Int) -> WrittenRow {
  WrittenRow {
    name: cells.in_column(text, start, @name_column),
    angles: @joint_columns.map(column => cells.in_column(text, start, column)),
  }
}

// A row for each line from here on that isn't blank.
spec fn Skimmer.rows_from(self, text: [u8], at: Int) -> [WrittenRow] {
  decreases max(text.size - at, 0)

  if at < 0 or at >= text.size { return [] }
  if text[at] is '\r' | '\n' { return @rows_from(text, at + 1) }
  rest = @rows_from(text, text.skip_out(at, line_ends) + 1)
  if cells.are_blank(text, at, @columns.size) { rest } else { [@row_at(text, at)] + rest }
}

fn Skimmer.new(header: [u8], limits: Limits, tolerance: Tolerance) -> Skimmer {
  claim if succeeds { result.limits == limits and result.tolerance == tolerance }

  // The name and each joint are read from the column that has that heading.
  claim if succeeds {
    any tables.position_headings(_, _) returned headings {
      headings.size == result.columns.size
        and headings[result.name_column] == "name"
        and every joint, column in result.joint_columns { headings[column] == "j{joint + 1}" }
    }
  }

  if header.has(0) { fail GaveUp {} }

  headings = tables.position_headings(header.utf8_lossy() + "\n", limits)
  var columns = List.filled(headings.size, Column.ignored), joint_columns = List<Size>()
  name_column = index_of("name", headings)
  columns[name_column] = :name
  for joint, heading in tables.joint_columns(limits) {
    invariant joint_columns.size == joint and columns.size == headings.size
    invariant every done, column in joint_columns { headings.get(column) == "j{done + 1}" }
    invariant are_laid_out(columns, name_column, joint_columns, limits, tolerance)

    index = index_of(heading, headings)
    if columns[index] is not :ignored { panic("each joint has its own heading") }
    columns[index] = :joint(Safe.for_joint(joint, limits, tolerance))
    joint_columns.push(index)
  }

  Skimmer { columns, name_column, joint_columns, limits, tolerance }
}

fn index_of(heading: Text, headings: [Text]) -> Size {
  headings.find(heading) else panic("position_headings has checked the columns")
}

simd fn Skimmer.check(self, take rows: List<u8>) -> CheckedTable {
  // No line is left out, and each keeps its own name. CheckedTable's claims say the rest.
  claim if succeeds {
    result.rows == @rows_from(rows + repeated_byte('\n', rough.overrun), 0)
      and result.has_rules(@limits, @tolerance)
  }

  // A CR at the very end would pass for CR LF once the rows are padded.
  if rows.has(0) or rows.last() == '\r' { fail GaveUp {} }
  size = rows.size
  rows.grow_by(rough.overrun, '\n')

  var table = CheckedTable.new(@limits, @tolerance), at: Size = 0
  while at < size {
    invariant table.rows + @rows_from(rows, at) == @rows_from(rows, 0)

    if rows[at] is '\r' | '\n' {
      if rows[at] == '\r' and rows[at + 1] != '\n' { fail GaveUp {} }
      at += 1
      continue
    }

    row = @skim_row(rows, at)
    proof row_is_next(self, rows, at, row.end)
    if row.is_safe and names.is_name(row.name) {
      table.add_sound(row.name, proof_only(@row_at(rows, at)))
    } else if @read_row(rows, at, row.name) is some(position) {
      table.add(position)
    }

    at = row.end
  }

  proof padding_has_no_rows(self, rows, at)
  table
}

// Reads a row that skim_row has found, exactly. Returns none if it's blank.
fn Skimmer.read_row(self, text: [u8], start: Size, name: [u8]) -> Position? {
  proved require name == @row_at(text, start).name

  claim if succeeds {
    (result is none) == cells.are_blank(text, start, @columns.size)
  }

  claim if succeeds and result is some(position) { position.written() == @row_at(text, start) }

  var texts = List<[u8]>(), at = start
  for column in 0..@columns.size {
    invariant at == cell_start(text, start, column) and texts.size == column
    invariant every done in 0..column { texts[done] == cells.in_column(text, start, done) }

    cell = cell_at(text, at)
    texts.push(text[cell.start..cell.end])
    at = cell.next + 1
  }

  if not names.is_name(name) {
    if texts.all(cell => cell.utf8_lossy().is_blank()) { return none }
    fail GaveUp {}
  }

  pose: Pose = @joint_columns.map(index => angle_in(texts[index]))
  Position { name: name.utf8() else fail GaveUp {}, pose }
}

fn angle_in(cell: [u8]) -> Angle {
  claim if succeeds { result.written == cell }

  Angle.read(cell.utf8() else fail GaveUp {}) else fail GaveUp {}
}

// `end` is just after the row's LF.
data Row { name: [u8], is_safe: Bool, end: Size }

inline fn Skimmer.skim_row(self, text: [u8], start: Size) -> Row {
  proved require start < text.size

  claim if succeeds { result.name == @row_at(text, start).name }
  claim if succeeds {
    ends_row(text, cell_start(text, start, @columns.size), result.end)
  }

  // The row's cells are all on the line where it starts, and they fill it.
  claim if succeeds {
    cell_start(text, start, @columns.size) == text.skip_out(start, line_ends) + 1
  }

  // A row is only passed if no joint is out of limits, and it's not near a singularity.
  claim if succeeds and result.is_safe { is_sound(@row_at(text, start), @limits, @tolerance) }

  var name = text[..0], is_safe = true, at = start
  for index, column in @columns {
    invariant at + Int(index > 0) == cell_start(text, start, index)
    invariant cells.is_on_one_line(text, start, at)
    invariant index <= @name_column or name == cells.in_column(text, start, @name_column)
    invariant if is_safe {
      every done in 0..index {
        is_passed(@columns[done], cells.in_column(text, start, done))
      }
    }

    if index > 0 {
      if text[at] != ',' { fail GaveUp {} }
      at += 1
    }

    // Nearly every angle fills its cell, which then needn't be searched for its end.
    if column is :joint(safe) and rough.read(text, at) is some((value, end)) {
      if cell_ends.has(text[end]) {
        proof cells.number_fills_cell(text, at, end)
        is_safe &= safe.has(value)
        at = end
        continue
      }
    }

    cell = cell_at(text, at)
    match column {
      :name => name = text[cell.start..cell.end]
      :joint(safe) => is_safe &= rough.read(text, cell.start) is some((value, end))
        and end == cell.end
        and safe.has(value)
      :ignored => {}
    }

    at = cell.next
  }

  proof if is_safe { passed_row_is_sound(self, text, start) }
  at += Int(text[at] == '\r')
  if text[at] != '\n' { fail GaveUp {} }
  Row { name, is_safe, end: at + 1 }
}
