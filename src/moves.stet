// Recognizes move instructions. What a move goes to is a position, whatever its name looks like.
import ./names { Name, name_bytes }

// Those of the common robot languages. Case doesn't matter.
pub const built_in: List<Name> = [
  "MOVE", "MOVJ", "MOVL", "MOVC", "MOVS", "MOVEJ", "MOVEL", "MOVEC", "MOVEABSJ", "JMOVE", "LMOVE",
  "PTP", "LIN", "CIRC",
]

// What may come before an instruction on its line: indentation, and a line number such as "10:".
const margin = ascii_set(" \t0123456789:")
const before_target = ascii_set(" \t(")

// These make a word a call, an array, a setting or a record, as in Offs(…), P[1] and VJ=50.
const begins_expression = ascii_set("([=.")

// README.md's rule for what a move goes to.
pub spec fn goes_to(job: [u8], start: Int, end: Int, instructions: [Name]) -> Bool {
  opaque

  if not 0 <= start < end <= job.size { return false }
  move_end = job[..start].skip_back(before_target)
  move_start = job[..move_end].skip_back(name_bytes)
  before = job[..job[..move_start].skip_back(margin)]
  job[start] is not '0'..='9'
    and (end == job.size or not begins_expression.has(job[end]))
    and (before.size == 0 or before[before.size - 1] is '\n' | '\r' or before == "\u{feff}".bytes)
    and any name in instructions { job[move_start..move_end].equals_no_case_ascii(name) }
}

// Where the word before this one starts, if only spaces and brackets come between them.
pub spec fn instruction_start(job: [u8], start: Int) -> Int {
  require 0 <= start <= job.size

  job[..job[..start].skip_back(before_target)].skip_back(name_bytes)
}

pub proof fn target_follows_instruction(job: [u8], start: Int, end: Int, instructions: [Name]) {
  require goes_to(job, start, end, instructions), 0 <= start <= job.size

  spec move_start = instruction_start(job, start)
  claim move_start < start and names.starts_word(job, move_start)
  claim every at in move_start + 1..start { not names.starts_word(job, at) }
  claim any name in instructions {
    move_start + name.size <= job.size
      and names.is_word(name)
      and every k in 0..name.size { job[move_start + k].lower_ascii() == name[k].lower_ascii() }
  }
}

pub proof fn padding_keeps_target(
  job: [u8],
  padded: [u8],
  start: Int,
  end: Int,
  instructions: [Name],
) {
  require job.is_prefix_of(padded), padded.get(job.size) == ' ', 0 <= start < end <= job.size
  claim goes_to(padded, start, end, instructions) == goes_to(job, start, end, instructions)
}

// Whether the word at start..end is what a move goes to. The move has to begin its line, since its
// name anywhere else may be prose, as in "; move to the tray".
pub fn is_target(job: [u8], start: Size, end: Size, instructions: [Name]) -> Bool {
  require start < end <= job.size

  claim result == goes_to(job, start, end, instructions)

  if job[start].is_digit() { return false }
  if job.get(end) is some(next) and begins_expression.has(next) { return false }

  move_end = run_start(job, start, before_target)
  move_start = run_start(job, move_end, name_bytes)
  begins_line(job, move_start)
    and instructions.any(name => job[move_start..move_end].equals_no_case_ascii(name))
}

fn begins_line(job: [u8], start: Size) -> Bool {
  before = job[..run_start(job, start, margin)]
  before.last() is none | some('\n' | '\r') or before == "\u{feff}".bytes
}

// Returns where the run of the set's bytes that ends at `end` starts.
inline fn run_start(job: [u8], end: Size, set: AsciiSet) -> Size {
  claim end <= job.size and result == job[..end].skip_back(set)

  if job[..end].find_last_where(byte => not set.has(byte)) is some(before) { before + 1 } else { 0 }
}
