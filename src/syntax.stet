// Tells a job's code from its comments and its strings.
import bitset { BitSet }
import ./languages { Language }

// Lines end in LF or CR LF, or in CR if the job has no LF at all.
pub fn line_end_in(job: [u8]) -> u8 {
  if job.has('\n') { '\n' } else { '\r' }
}

const quote_or_mark = ascii_set("\"!;")

// Each comment's line end is kept, so the lines keep their numbers and no two words are joined.
pub fn without_comments(job: [u8], language: Language) -> List<u8> {
  line_end = line_end_in(job)
  var kept = List<u8>(), copied: Size = 0, at: Size = 0
  kept.reserve_exact(job.size)
  while at < job.size {
    if job[at] == '"' {
      at = string_end(job, at, line_end) + 1
    } else if job[at] == language.comment_mark {
      kept.extend(job[copied..at])
      at += job[at..].find_or_end(line_end)
      copied = at
    } else {
      at += 1 + job[at + 1..].find_in_or_end(quote_or_mark)
    }
  }

  kept.extend(job[copied..])
  kept
}

// The place of each byte that's inside a string. The text has to be without comments.
pub fn strings_in(text: [u8]) -> BitSet {
  line_end = line_end_in(text)
  var strings = BitSet.new(), at: Size = 0
  while at < text.size and text[at..].find('"') is some(gap) {
    quote = at + gap
    end = string_end(text, quote, line_end)
    for inside in quote + 1..end { strings.add(inside) }
    at = end + 1
  }

  strings
}

// Returns the place of the next quote or line end, or the text's size if there's neither.
fn string_end(text: [u8], quote: Size, line_end: u8) -> Size {
  size = text[quote + 1..].find_where(byte => byte == '"' or byte == line_end) else return text.size
  quote + 1 + size
}

// Whatever isn't visible ASCII counts as white space, such as a no-break space.
pub const visible = ascii_set_where(byte => byte is '!'..='~')
