// Recognizes move instructions. What a move goes to is a position, whatever its name looks like.
import ./names { Name, name_bytes, visible }

// Those of the common robot languages. Case doesn't matter.
pub const built_in: List<Name> = [
  "MOVE", "MOVJ", "MOVL", "MOVC", "MOVS", "MOVEJ", "MOVEL", "MOVEC", "MOVEABSJ", "JMOVE", "LMOVE",
  "PTP", "LIN", "CIRC",
]

// A move goes to the next word, unless its line ends first, or a comment, a label or an expression
// comes between them, as in "PTP $POS_ACT" and "LIN {X 10}". No other byte can hide a name.
const ends_gap =
  ascii_set_where(byte => name_bytes.has(byte) or `;!/):$*\[{=.`.has(byte) or byte is '\n' | '\r')

// A line's margin is its indentation and a line number, such as "10:", "10." or "10)". Whatever
// isn't visible ASCII counts as indentation, such as a no-break space or a byte-order mark.
const ends_margin =
  ascii_set_where(byte => visible.has(byte) or byte is '\n' | '\r').without("0123456789:.)")

// These make a word a call, an array, a setting or a record, as in Offs(…), P[1] and VJ=50.
const begins_expression = ascii_set("([=.")

// README.md's rule for what a move goes to. It doesn't use begins_expression, so that a slip there
// can't change the rule too.
pub spec fn goes_to(job: [u8], start: Int, end: Int, instructions: [Name]) -> Bool {
  opaque

  if not 0 <= start < end <= job.size { return false }
  move_start = instruction_start(job, start)
  move_end = after_last(job[..start], ends_gap)
  job[start] is not '0'..='9'
    and (end == job.size or job[end] is not '(' | '[' | '=' | '.')
    and has_only_margin_before(job, move_start)
    and (every at in move_end..start - 1 { job[at] != '#' })
    and any name in instructions { job[move_start..move_end].equals_no_case_ascii(name) }
}

// Where the word before this one starts, if nothing that ends a gap comes between them.
pub spec fn instruction_start(job: [u8], start: Int) -> Int {
  require 0 <= start <= job.size

  job[..after_last(job[..start], ends_gap)].skip_back(name_bytes)
}

// A line number may begin with N, as in "N10".
spec fn has_only_margin_before(job: [u8], start: Int) -> Bool {
  require 0 <= start < job.size

  at = after_last(job[..start], ends_margin)
  has_n = at > 0 and job[at - 1] is 'N' | 'n' and job[at] is '0'..='9'
  line_start = if has_n { after_last(job[..at - 1], ends_margin) } else { at }
  line_start == 0 or job[line_start - 1] is '\n' | '\r'
}

// The index after the last byte that's in the set, or 0 if none is.
spec fn after_last(text: [u8], set: AsciiSet) -> Int {
  decreases text.size
  claim 0 <= result <= text.size and (result == 0 or set.has(text[result - 1]))
  claim every at in result..text.size { not set.has(text[at]) }

  if text.size == 0 or set.has(text[text.size - 1]) { return text.size }
  after_last(text[..text.size - 1], set)
}

pub proof fn target_follows_instruction(job: [u8], start: Int, end: Int, instructions: [Name]) {
  require goes_to(job, start, end, instructions), 0 <= start <= job.size

  spec move_start = instruction_start(job, start)
  claim move_start < start and names.starts_word(job, move_start)
  claim every at in move_start + 1..start { not names.starts_word(job, at) }
  claim any name in instructions {
    move_start + name.size <= job.size
      and names.is_word(name)
      and every k in 0..name.size { job[move_start + k].lower_ascii() == name[k].lower_ascii() }
  }
}

pub proof fn padding_keeps_target(
  job: [u8],
  padded: [u8],
  start: Int,
  end: Int,
  instructions: [Name],
) {
  require job.is_prefix_of(padded), padded.get(job.size) == ' ', 0 <= start < end <= job.size
  claim goes_to(padded, start, end, instructions) == goes_to(job, start, end, instructions)
}

// Whether the word at start..end is what a move goes to. The move has to begin its line, since its
// name anywhere else may be prose, as in "; move to the tray".
pub inline fn is_target(job: [u8], start: Size, end: Size, extra_moves: [Name]) -> Bool {
  require start < end <= job.size

  claim result == goes_to(job, start, end, built_in + extra_moves)

  if job[start].is_digit() { return false }
  if job.get(end) is some(next) and begins_expression.has(next) { return false }

  move_end = search_back(job, start, ends_gap)

  // A # begins a comment, unless it runs straight into the word, as in "JMOVE #HOME".
  if move_end < start - 1 and job[move_end..start - 1].has('#') { return false }

  move_start = job[..move_end].trim_end_chars(name_bytes).size
  move = job[move_start..move_end]
  begins_line(job, move_start) and (is_among(move, built_in) or is_among(move, extra_moves))
}

inline fn is_among(word: [u8], moves: [Name]) -> Bool {
  moves.any(move => word.equals_no_case_ascii(move))
}

fn begins_line(job: [u8], start: Size) -> Bool {
  require start < job.size

  var at = search_back(job, start, ends_margin)
  if job[..at].last() is some('N' | 'n') and job[at].is_digit() {
    at = search_back(job, at - 1, ends_margin)
  }

  job[..at].last() is none | some('\n' | '\r')
}

// Returns the index after the last of the set's bytes before `end`, or 0 if there's none.
inline fn search_back(job: [u8], end: Size, set: AsciiSet) -> Size {
  claim end <= job.size and result == after_last(job[..end], set)

  if job[..end].find_last_where(byte => set.has(byte)) is some(before) { before + 1 } else { 0 }
}
