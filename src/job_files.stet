// Reads a job's file, unless it's a stray.
//
// A pattern such as cell/* can take in the table, a backup of it or an old report, which would make
// unused positions look used. A job that a failed transfer left empty would do the opposite.
import cli
import io
import ./files { read_plain_text, refusal }
import ./languages { Language }
import ./report
import ./syntax
import ./tables

// The file that the position table was read from.
pub type TableFile { file: cli.File, can_be_read_again: Bool }

pub fn TableFile.of(file: cli.File) -> TableFile {
  TableFile { file, can_be_read_again: io.stat(file.path())?.kind is some(:file) }
}

// This takes as long as reading a job, so it's only asked of a job that may be the table.
fn TableFile.is_same_as(self, job: cli.File) -> Bool { io.is_same_file(job.path(), @file.path()) }

// It's empty, or begins as a position table or a report does.
pub spec fn is_stray(text: [u8]) -> Bool {
  text.is_empty()
    or tables.begins_as_table(text)
    or text.starts_with("Missing from the table: ")
    or text.starts_with("\u{feff}Missing from the table: ")
}

const is_the_table = "it's the position table, not a job"

pub fn read_job(job: cli.File, table: TableFile, language: Language?) -> List<u8> {
  claim if succeeds { not is_stray(result) }
  claim if succeeds { language is none or not syntax.mixes_line_ends(result) }

  // A table that came through a pipe has been used up, so it can't be known by its headings as
  // below. Reading it again would find nothing, or wait forever.
  if not table.can_be_read_again and table.is_same_as(job) { fail refusal(job, is_the_table) }

  contents = read_plain_text(job)
  if contents.is_empty() { fail refusal(job, "it's empty") }
  if tables.begins_as_table(contents) {
    reason = if table.is_same_as(job) { is_the_table } else { "it's a position table, not a job" }
    fail refusal(job, reason)
  }

  if report.begins_as_report(contents) { fail refusal(job, "it's an audit report, not a job") }

  // A lone CR wouldn't end a comment or a KRL move, so the lines after it could be hidden.
  if language is not none and syntax.has_mixed_line_ends(contents) {
    fail refusal(job, "it has mixed line ends")
  }

  contents
}
