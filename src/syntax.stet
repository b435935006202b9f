// Tells a job's code from its comments and its strings.
part proofs/syntax

import bitset { BitSet }
import ./languages { Language }
import ./lines { find_on_line, line_end_in, line_end_of, line_of }

// An odd number of quotes come before this place on its line.
pub spec fn is_after_open_quote(job: [u8], at: Int) -> Bool {
  decreases max(at, 0)

  if not 0 < at <= job.size or job[at - 1] == line_end_of(job) { return false }
  is_after_open_quote(job, at - 1) != (job[at - 1] == '"')
}

// Outside a string, a comment runs from its mark to the line's end.
pub spec fn is_in_comment(job: [u8], at: Int, language: Language) -> Bool {
  decreases max(at + 1, 0)

  if not 0 <= at < job.size or job[at] == line_end_of(job) { return false }
  is_in_comment(job, at - 1, language)
    or (job[at] == language.comment_mark and not is_after_open_quote(job, at))
}

// Those of a job's first `size` bytes that aren't in a comment.
pub spec fn outside_comments(job: [u8], size: Int, language: Language) -> [u8] {
  decreases max(size, 0)

  if not 0 < size <= job.size { return [] }
  before = outside_comments(job, size - 1, language)
  if is_in_comment(job, size - 1, language) { before } else { before + [job[size - 1]] }
}

// All of a job that the audit looks at. Only a missing name's spelling is taken from elsewhere.
pub spec fn text_to_audit(job: [u8], language: Language) -> [u8] {
  outside_comments(job, job.size, language).lower_ascii()
}

// In a text that has no comments, a string runs from a quote to the next or the line's end.
pub spec fn is_in_string(text: [u8], at: Int) -> Bool {
  0 <= at < text.size
    and is_after_open_quote(text, at)
    and text[at] != '"'
    and text[at] != line_end_of(text)
}

// Whatever a comment says, up to its line's end, the job is read as if it had said nothing.
pub proof fn comments_are_unread(before: [u8], said: [u8], after: [u8], language: Language) {
  spec job = before + said + after
  spec silent = before + after

  require is_in_comment(job, before.size - 1, language), not said.has(line_end_of(job))
  require after.size == 0 or after[0] == line_end_of(job)

  claim outside_comments(job, job.size, language) == outside_comments(silent, silent.size, language)

  same_start_reads_alike(job, silent, before.size, language)
  comment_runs_on(job, before.size, before.size + said.size, language)
  same_end_reads_alike(job, before.size + said.size, silent, before.size, after.size, language)
}

// Each byte is on the same line of the text that's audited as it was in the job.
pub proof fn lines_keep_their_numbers(job: [u8], at: Int, language: Language) {
  require 0 <= at <= job.size

  spec moved_to = outside_comments(job, at, language).size
  claim line_of(text_to_audit(job, language), moved_to) == line_of(job, at)

  line_ends_are_kept(job, job.size, language)
  line_ends_are_kept(job, at, language)
  kept_bytes_stay(job, at, job.size, language)
}

// The job has an LF, and also a CR with anything but a CR or an LF straight after it.
pub spec fn mixes_line_ends(job: [u8]) -> Bool {
  job.has('\n') and any at in 1..job.size { job[at - 1] == '\r' and job[at] is not '\r' | '\n' }
}

// It reads every byte without a branch, so that vectors can do it.
pub simd fn has_mixed_line_ends(job: [u8]) -> Bool {
  claim result == mixes_line_ends(job)

  if not (job.has('\n') and job.has('\r')) { return false }
  var has_lone_cr = false
  for at in 1..job.size {
    has_lone_cr |= (job[at - 1] == '\r') & (job[at] != '\r') & (job[at] != '\n')
  }

  has_lone_cr
}

const quote_or_mark = ascii_set("\"!;")

// Each comment's line end is kept, so the lines keep their numbers and no two words are joined.
pub fn without_comments(job: [u8], language: Language) -> List<u8> {
  claim result == outside_comments(job, job.size, language)

  line_end = line_end_in(job)
  var kept = List<u8>(), copied: Size = 0, at: Size = 0
  kept.reserve_exact(job.size)
  while at < job.size {
    invariant copied <= min(at, job.size)
      and kept + job[copied..min(at, job.size)]
        == outside_comments(job, min(at, job.size), language)
    invariant at >= job.size
      or job[at] == line_end
      or not (is_after_open_quote(job, at) or is_in_comment(job, at - 1, language))

    spec from = at
    if job[at] == '"' {
      at = find_on_line(job, at + 1, '"', line_end) + 1
      proof string_is_kept(job, from, at - 1, language)
    } else if job[at] == language.comment_mark {
      kept.extend(job[copied..at])
      at += job[at..].find_or_end(line_end)
      copied = at
      proof comment_runs_on(job, from + 1, at, language)
    } else {
      at += 1 + job[at + 1..].find_in_or_end(quote_or_mark)
      proof code_is_kept(job, from, at, language)
    }
  }

  kept.extend(job[copied..])
  kept
}

// The place of each byte that's inside a string. The text has to be without comments.
pub fn strings_in(text: [u8]) -> BitSet {
  claim every at: Int { result.has(at) == is_in_string(text, at) }

  line_end = line_end_in(text)
  var strings = BitSet.new(), at: Size = 0
  while at < text.size and text[at..].find('"') is some(gap) {
    // Each search starts outside a string, so the quote that it finds opens one.
    invariant at >= text.size or not is_after_open_quote(text, at)
    invariant every other: Int {
      strings.has(other) == (other < at and is_in_string(text, other))
    }

    quote = at + gap
    end = find_on_line(text, quote + 1, '"', line_end)
    proof {
      no_quote_opens(text, at, quote)
      quote_stays_open(text, quote + 1, end)
    }

    for inside in quote + 1..end {
      invariant every other: Int {
        strings.has(other) == (other < inside and is_in_string(text, other))
      }

      strings.add(inside)
    }

    at = end + 1
  }

  strings
}
