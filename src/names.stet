// What a word is, and which words can be a position's name, in the table and in a job.
import masks

pub const name_bytes = ascii_set_where(byte => byte is 'a'..='z' | 'A'..='Z' | '0'..='9' | '_')

// This is name_bytes, in a form that vectors can test.
pub inline fn is_name_byte(byte: u8) -> Bool {
  claim result == name_bytes.has(byte)

  ((byte | 32) -% 'a' < 26) | (byte -% '0' < 10) | (byte == '_')
}

// Whatever isn't visible ASCII counts as white space, such as a no-break space.
pub const visible = ascii_set_where(byte => byte is '!'..='~')

pub const rule = "must be ASCII letters, digits and _, and not begin with a digit"

pub type Name = Text where is_name(it), "must be one word"

pub fn is_name(text: [u8]) -> Bool {
  claim if result { is_word(text) }

  text.size > 0 and not text[0].is_digit() and text.skip(0, name_bytes) == text.size
}

pub spec fn is_word(text: [u8]) -> Bool {
  text.size > 0 and every byte in text { name_bytes.has(byte) }
}

// A whole word starts here: it isn't the tail of a longer one.
pub spec fn starts_word(job: [u8], at: Int) -> Bool {
  is_in_word(job, at) and not is_in_word(job, at - 1)
}

pub spec fn is_in_word(job: [u8], at: Int) -> Bool {
  0 <= at < job.size and name_bytes.has(job[at])
}

// The word that starts here, to its very end.
pub spec fn word_at(job: [u8], at: Int) -> [u8] {
  if 0 <= at <= job.size { job[at..job.skip(at, name_bytes)] } else { [] }
}

// Returns where the run of a name's bytes from here ends. For a short word it's quicker than
// `skip`.
pub inline fn word_end(text: [u8], start: Size) -> Size {
  claim start <= text.size and result == text.skip(start, name_bytes)

  if start + 32 <= text.size {
    bytes = text[start..start + 32]
    size = masks.bitmask_x32(k => not is_name_byte(bytes[k])).trailing_zeros()
    if size < 32 { return start + size }
  }

  text.skip(start, name_bytes)
}

pub proof fn word_is_whole(job: [u8], at: Int) {
  require starts_word(job, at)

  spec word = word_at(job, at)
  claim is_word(word) and appears_at(job, word, at) and not is_in_word(job, at + word.size)
  claim every inside in at..at + word.size { is_in_word(job, inside) }
}

expect is_name(each("P0123", "HOME_2", "_x"))
expect not is_name(each("", "12", "1P", "P 1", "P-1", "P[1]", "TÜR"))

test "vectors agree on which bytes make a name" {
  for byte in u8(0)..=255 { expect is_name_byte(byte) == name_bytes.has(byte) }
}
