// Recognizes move instructions. What a move goes to is a position, whatever its name looks like.
import ./names { Name, name_bytes }

// Those of the common robot languages. Case doesn't matter.
pub const built_in: List<Name> = [
  "MOVE", "MOVJ", "MOVL", "MOVC", "MOVS", "MOVEJ", "MOVEL", "MOVEC", "MOVEABSJ", "JMOVE", "LMOVE",
  "PTP", "LIN", "CIRC",
]

// What may come before an instruction on its line: indentation, and a line number such as "10:".
const margin = ascii_set(" \t0123456789:")
const before_target = ascii_set(" \t(")

// These make a word a call, an array, a setting or a record, as in Offs(…), P[1] and VJ=50.
const begins_expression = ascii_set("([=.")

// If the word at start..end is a move that begins its line, returns where its target starts and
// ends. A move's name anywhere else may be prose, as in "; move to the tray".
pub fn target(job: [u8], start: Size, end: Size, instructions: [Name]) -> (Size, Size)? {
  require start <= end <= job.size

  if not begins_line(job, start) { return none }
  if not instructions.any(name => job[start..end].equals_no_case_ascii(name)) { return none }

  target_start = job.skip(end, before_target)
  target_end = job.skip(target_start, name_bytes)
  if target_start == target_end or job[target_start].is_digit() { return none }
  if job.get(target_end) is some(next) and begins_expression.has(next) { return none }
  (target_start, target_end)
}

fn begins_line(job: [u8], start: Size) -> Bool {
  before = job[..start].find_last_where(byte => not margin.has(byte)) else return true
  job[before] is '\n' | '\r' or job[..=before] == "\u{feff}".bytes
}
