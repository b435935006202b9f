part of skim

// The columns say which is the name's, and what's safe in that of each joint so far.
spec fn are_laid_out(
  columns: [Column],
  name_column: Int,
  joint_columns: [Size],
  limits: Limits,
  tolerance: Tolerance,
) -> Bool {
  0 <= name_column < columns.size
    and (every index, column in columns { (column is :name) == (index == name_column) })
    and every joint, index in joint_columns {
      columns.get(index) is some(:joint(safe)) and safe.is_for(joint, limits, tolerance)
    }
}

spec fn is_passed(column: Column, cell: [u8]) -> Bool {
  if column is :joint(safe) {
    number_in(cell) is some(exact) and safe.has(rough.rough_value(exact))
  } else {
    true
  }
}

// A row's last cell is followed by LF or CR LF, whose first byte is just before `after`.
spec fn ends_row(text: [u8], after: Int, end: Int) -> Bool {
  0 < after <= end <= min(after + 1, text.size) and text[end - 1] == '\n'
}

proof fn passed_row_is_sound(skimmer: Skimmer, text: [u8], start: Int) {
  require every index, column in skimmer.columns {
    is_passed(column, cells.in_column(text, start, index))
  }

  spec row = skimmer.row_at(text, start)
  claim is_sound(row, skimmer.limits, skimmer.tolerance)

  prove every joint in 0..skimmer.limits.size {
    row.angle(joint) is some(angle)
      and arm.is_sound(angle, joint, skimmer.limits, skimmer.tolerance)
  } by {
    index = skimmer.joint_columns[joint]
    if skimmer.columns[index] is :joint(safe) and row.angle(joint) is some(exact) {
      rough.safe_is_sound(
        safe,
        exact,
        rough.rough_value(exact),
        joint,
        skimmer.limits,
        skimmer.tolerance,
      )
    }
  }
}

proof fn row_is_next(skimmer: Skimmer, text: [u8], start: Int, end: Int) {
  spec after = cell_start(text, start, skimmer.columns.size)

  require 0 <= start < text.size, ends_row(text, after, end)
  require text[start] is not '\r' | '\n', after == text.skip_out(start, line_ends) + 1

  spec is_blank = cells.are_blank(text, start, skimmer.columns.size)
  spec rest = skimmer.rows_from(text, end)
  claim skimmer.rows_from(text, start)
    == if is_blank { rest } else { [skimmer.row_at(text, start)] + rest }
  claim if names.is_word(skimmer.row_at(text, start).name) { not is_blank }
}

proof fn padding_has_no_rows(skimmer: Skimmer, text: [u8], at: Int) {
  require at >= 0, every i in at..text.size { text[i] == '\n' }
  decreases max(text.size - at, 0)
  claim skimmer.rows_from(text, at) == []

  if at < text.size { padding_has_no_rows(skimmer, text, at + 1) }
}
