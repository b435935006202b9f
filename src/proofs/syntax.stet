part of syntax

proof fn no_quote_opens(job: [u8], from: Int, to: Int) {
  require 0 <= from <= to <= job.size, not is_after_open_quote(job, from)
  require every at in from..to { job[at] != '"' }
  decreases to - from
  claim every at in from..to + 1 { not is_after_open_quote(job, at) }

  if from < to { no_quote_opens(job, from, to - 1) }
}

proof fn quote_stays_open(job: [u8], from: Int, to: Int) {
  require 0 <= from <= to <= job.size, is_after_open_quote(job, from)
  require every at in from..to { job[at] != '"' and job[at] != line_end_of(job) }
  decreases to - from
  claim every at in from..to + 1 { is_after_open_quote(job, at) }

  if from < to { quote_stays_open(job, from, to - 1) }
}

proof fn run_is_kept(job: [u8], from: Int, to: Int, language: Language) {
  require 0 <= from < to <= job.size, not is_in_comment(job, from, language)
  require every at in from + 1..to {
    job[at] != language.comment_mark or is_after_open_quote(job, at)
  }

  decreases to - from
  claim not is_in_comment(job, to - 1, language)
  claim outside_comments(job, to, language) == outside_comments(job, from, language) + job[from..to]

  if from + 1 < to { run_is_kept(job, from, to - 1, language) }
}

proof fn code_is_kept(job: [u8], from: Int, to: Int, language: Language) {
  require 0 <= from < to <= job.size, not is_in_comment(job, from, language)
  require not is_after_open_quote(job, from + 1)
  require every at in from + 1..to { job[at] != '"' and job[at] != language.comment_mark }
  claim not is_in_comment(job, to - 1, language) and not is_after_open_quote(job, to)
  claim outside_comments(job, to, language) == outside_comments(job, from, language) + job[from..to]
}

proof fn string_is_kept(job: [u8], quote: Int, end: Int, language: Language) {
  require 0 <= quote < end <= job.size, not is_in_comment(job, quote, language)
  require is_after_open_quote(job, quote + 1)
  require every at in quote + 1..end { job[at] != '"' and job[at] != line_end_of(job) }
  require end == job.size or job[end] == '"' or job[end] == line_end_of(job)

  spec to = min(end + 1, job.size)
  claim not is_in_comment(job, end, language) and not is_after_open_quote(job, end + 1)
  claim outside_comments(job, to, language)
    == outside_comments(job, quote, language) + job[quote..to]

  quote_stays_open(job, quote + 1, end)
  run_is_kept(job, quote, to, language)
}

proof fn comment_runs_on(job: [u8], from: Int, to: Int, language: Language) {
  require 0 < from <= to <= job.size, is_in_comment(job, from - 1, language)
  require every at in from..to { job[at] != line_end_of(job) }
  decreases to - from
  claim is_in_comment(job, to - 1, language)
  claim outside_comments(job, to, language) == outside_comments(job, from, language)

  if from < to { comment_runs_on(job, from, to - 1, language) }
}

proof fn same_start_reads_alike(a: [u8], b: [u8], size: Int, language: Language) {
  require 0 <= size <= min(a.size, b.size), line_end_of(a) == line_end_of(b)
  require every at in 0..size { a[at] == b[at] }
  decreases size
  claim is_after_open_quote(a, size) == is_after_open_quote(b, size)
  claim is_in_comment(a, size - 1, language) == is_in_comment(b, size - 1, language)
  claim outside_comments(a, size, language) == outside_comments(b, size, language)

  if size > 0 { same_start_reads_alike(a, b, size - 1, language) }
}

// From these places on, both have the same `size` bytes, of which the first is a line end.
proof fn same_end_reads_alike(
  a: [u8],
  a_from: Int,
  b: [u8],
  b_from: Int,
  size: Int,
  language: Language,
) {
  require 0 <= size, 0 <= a_from, 0 <= b_from, a_from + size <= a.size, b_from + size <= b.size
  require line_end_of(a) == line_end_of(b), size == 0 or a[a_from] == line_end_of(a)
  require a[a_from..a_from + size] == b[b_from..b_from + size]
  require outside_comments(a, a_from, language) == outside_comments(b, b_from, language)
  decreases size

  spec a_to = a_from + size
  spec b_to = b_from + size
  claim if size > 0 {
    is_after_open_quote(a, a_to) == is_after_open_quote(b, b_to)
      and is_in_comment(a, a_to - 1, language) == is_in_comment(b, b_to - 1, language)
  }

  claim outside_comments(a, a_to, language) == outside_comments(b, b_to, language)

  if size > 0 {
    same_end_reads_alike(a, a_from, b, b_from, size - 1, language)
  }
}

proof fn line_ends_are_kept(job: [u8], size: Int, language: Language) {
  require 0 <= size <= job.size
  decreases size

  spec kept = outside_comments(job, size, language)
  claim kept.count_of(line_end_of(job)) == job[..size].count_of(line_end_of(job))
  claim kept.has('\n') == job[..size].has('\n')

  if size > 0 { line_ends_are_kept(job, size - 1, language) }
}

proof fn kept_bytes_stay(job: [u8], few: Int, many: Int, language: Language) {
  require 0 <= few <= many <= job.size
  decreases many
  claim outside_comments(job, few, language).is_prefix_of(outside_comments(job, many, language))

  if few < many { kept_bytes_stay(job, few, many - 1, language) }
}
