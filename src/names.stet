// What a position's name looks like, in the table and in a job.

pub const name_bytes = ascii_set_where(byte => byte is 'a'..='z' | 'A'..='Z' | '0'..='9' | '_')

pub const rule = "must be ASCII letters, digits and _, and not begin with a digit"

pub type Name = Text where is_name(it), "must be one word"

pub fn is_name(text: [u8]) -> Bool {
  claim if result { is_word(text) }

  text.size > 0 and not text[0].is_digit() and text.skip(0, name_bytes) == text.size
}

pub spec fn is_word(text: [u8]) -> Bool {
  text.size > 0 and every byte in text { name_bytes.has(byte) }
}

// A whole word starts here: it isn't the tail of a longer one.
pub spec fn starts_word(job: [u8], at: Int) -> Bool {
  is_in_word(job, at) and not is_in_word(job, at - 1)
}

pub spec fn is_in_word(job: [u8], at: Int) -> Bool {
  0 <= at < job.size and name_bytes.has(job[at])
}

// The word that starts here, to its very end.
pub spec fn word_at(job: [u8], at: Int) -> [u8] {
  if 0 <= at <= job.size { job[at..job.skip(at, name_bytes)] } else { [] }
}

pub proof fn word_is_whole(job: [u8], at: Int) {
  require starts_word(job, at)

  spec word = word_at(job, at)
  claim is_word(word) and appears_at(job, word, at) and not is_in_word(job, at + word.size)
  claim every inside in at..at + word.size { is_in_word(job, inside) }
}

expect is_name(each("P0123", "HOME_2", "_x"))
expect not is_name(each("", "12", "1P", "P 1", "P-1", "P[1]", "TÜR"))
