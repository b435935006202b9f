// Reads the position table and the limits from their files, and chooses between the table's two
// readers.
import cli
import io
import ./arm { Limits, Tolerance }
import ./checked_table { CheckedTable, Entry }
import ./files { Refusal, read_plain_text }
import ./name_set { Id }
import ./skim
import ./table_names { TableNames }
import ./tables

// What the audit keeps of the position table.
pub type PositionTable {
  pub readonly names: TableNames,
  pub readonly flagged: Map<Id, Entry>,
  pub readonly checked: ProofOnly<CheckedTable>,  // The whole table that those two came from.
}
  claim @names.as_spelled() == @checked.names and identical(@flagged, @checked.flagged)

// Returns none if a name is listed twice.
fn PositionTable.of(take table: CheckedTable, ignores_case: Bool) -> PositionTable? {
  claim if result is some(kept) {
    identical(kept.checked, table) and kept.names.ignores_case() == ignores_case
  }

  checked: ProofOnly<CheckedTable> = proof_only(table)
  names = try TableNames.of(table.names, ignores_case)
  PositionTable { names, flagged: table.flagged, checked }
}

// The skim is quick, but can't say what's wrong with a table. So if it gives up, or a name is
// repeated, the table is read again by tables.read_positions, which can.
pub fn read_positions(
  file: cli.File,
  limits: Limits,
  tolerance: Tolerance,
  ignores_case: Bool,
) -> PositionTable {
  claim if succeeds {
    result.checked.has_rules(limits, tolerance) and result.names.ignores_case() == ignores_case
  }

  if skim_positions(file, limits, tolerance) is some(skimmed) {
    if PositionTable.of(skimmed, ignores_case) is some(table) { return table }
  }

  positions = read_table(file, text => tables.read_positions(text, limits, ignores_case))
  checked = CheckedTable.of(positions, limits, tolerance)
  PositionTable.of(checked, ignores_case) else panic("a repeated name has been refused")
}

// If this returns none the table is read again, so it doesn't try a pipe. That second reading
// reports whatever went wrong.
fn skim_positions(file: cli.File, limits: Limits, tolerance: Tolerance) -> CheckedTable? {
  // A table that changed while it was skimmed isn't used.
  claim if result is not none { io.File.fail_if_changed returned _ }

  {
    if io.stat(file.path())?.kind is not some(:file) { return none }
    opened = io.open(file.path())
    opened.fail_if_changed(() => skim.read(opened.reader(), limits, tolerance))
  } catch _ {
    none
  }
}

pub fn read_table<T: Owned>(file: cli.File, parse: fn(Str) -> T fails tables.Invalid) -> T {
  // The cells that are read are ASCII, so a column of notes can be in any code page.
  text = read_plain_text(file).utf8_lossy()
  parse(text) catch e {
    line = if e.line is some(number) { ":{number}" } else { "" }
    fail Refusal { message: "{file.text()}{line}: {e.message}" }
  }
}
