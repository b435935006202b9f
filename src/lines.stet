// Where a job's lines end, and which line a place is on.

// Lines end in LF or CR LF, or in CR if the job has no LF at all.
pub spec fn line_end_of(job: [u8]) -> u8 {
  if job.has('\n') { '\n' } else { '\r' }
}

pub spec fn line_of(job: [u8], at: Int) -> Int {
  opaque

  1 + job[..max(0, min(at, job.size))].count_of(line_end_of(job))
}

pub fn line_end_in(job: [u8]) -> u8 {
  claim result == line_end_of(job)

  if job.has('\n') { '\n' } else { '\r' }
}

// Returns the place of the next byte that's wanted or ends a line, or the text's size if there's
// neither. `line_end` is the text's line_end_in.
pub fn find_on_line(text: [u8], from: Size, wanted: u8, line_end: u8) -> Size {
  claim from <= result <= text.size
  claim result == text.size or text[result] == wanted or text[result] == line_end
  claim every at in from..result { text[at] != wanted and text[at] != line_end }

  size = text[from..].find_where(byte => byte == wanted or byte == line_end) else return text.size
  from + size
}

// Few words need their line, so lines are counted only when one does.
pub type LineCounter { line_end: u8, pub readonly counted: Size = 0, line: Size = 1 }

pub spec fn LineCounter.is_right(self, text: [u8]) -> Bool {
  @line_end == line_end_of(text) and @line == line_of(text, @counted)
}

pub fn LineCounter.new(text: [u8]) -> LineCounter {
  claim result.is_right(text) and result.counted == 0

  LineCounter { line_end: line_end_in(text) }
}

pub fn LineCounter.line_at(edit self, text: [u8], at: Size) -> Size {
  proved require @is_right(text)

  claim result == line_of(text, at) and @is_right(text) and @counted == at

  @line += text[@counted..at].count(byte => byte == @line_end)
  @counted = at
  @line
}
