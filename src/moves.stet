// Recognizes move instructions. What a move goes to is a position, whatever its name looks like.
import ./names { Name, name_bytes }

// Those of the common robot languages. Case doesn't matter.
pub const built_in: List<Name> = [
  "MOVE", "MOVJ", "MOVL", "MOVC", "MOVS", "MOVEJ", "MOVEL", "MOVEC", "MOVEABSJ", "JMOVE", "LMOVE",
  "PTP", "LIN", "CIRC",
]

// What may come before an instruction on its line: indentation, and a line number such as "10:".
const margin = ascii_set(" \t0123456789:")
const before_target = ascii_set(" \t(")

// These make a word a call, an array, a setting or a record, as in Offs(…), P[1] and VJ=50.
const begins_expression = ascii_set("([=.")

// Whether the word at start..end is what a move goes to. The move has to begin its line, since its
// name anywhere else may be prose, as in "; move to the tray".
pub fn is_target(job: [u8], start: Size, end: Size, instructions: [Name]) -> Bool {
  require start < end <= job.size

  if job[start].is_digit() { return false }
  if job.get(end) is some(next) and begins_expression.has(next) { return false }

  move_end = run_start(job, start, before_target)
  move_start = run_start(job, move_end, name_bytes)
  begins_line(job, move_start)
    and instructions.any(name => job[move_start..move_end].equals_no_case_ascii(name))
}

fn begins_line(job: [u8], start: Size) -> Bool {
  before = job[..run_start(job, start, margin)]
  before.last() is none | some('\n' | '\r') or before == "\u{feff}".bytes
}

// Returns where the run of the set's bytes that ends at `end` starts.
inline fn run_start(job: [u8], end: Size, set: AsciiSet) -> Size {
  if job[..end].find_last_where(byte => not set.has(byte)) is some(before) { before + 1 } else { 0 }
}
