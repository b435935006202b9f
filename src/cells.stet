// Finds the cells of a row of CSV, for the skim.

// The text is more than the skim can be sure of.
pub data GaveUp {}

pub const line_ends = ascii_set("\r\n")
pub const cell_ends = ascii_set(",\r\n")
const line_ends_or_quote = ascii_set("\r\n\"")
const cell_ends_or_quote = ascii_set(",\r\n\"")

// The text in a column of the row that starts at `row`.
pub spec fn in_column(text: [u8], row: Int, column: Int) -> [u8] {
  cell_text(text, cell_start(text, row, column))
}

pub spec fn are_blank(text: [u8], row: Int, count: Int) -> Bool {
  every column in 0..count { is_blank(in_column(text, row, column)) }
}

pub spec fn is_blank(cell: [u8]) -> Bool {
  every char in utf8_chars(cell.utf8_lossy()) { is_blank_char(char) }
}

pub spec fn cell_start(text: [u8], row: Int, column: Int) -> Int {
  decreases max(column, 0)
  claim result >= row + Int(column > 0)

  if column <= 0 { row } else { cell_end(text, cell_start(text, row, column - 1)) + 1 }
}

// Where the cell that starts at `at` ends.
pub spec fn cell_end(text: [u8], at: Int) -> Int {
  opaque

  claim result >= at

  if at < 0 or at >= text.size { return at }
  if text[at] == '"' {
    closing_quote(text, at + 1) + 1
  } else {
    text.skip_out(at, cell_ends_or_quote)
  }
}

// A cell's text, without its quotes or the spaces around it.
pub spec fn cell_text(text: [u8], at: Int) -> [u8] {
  opaque

  if at < 0 or at >= text.size { return [] }
  cell = if text[at] == '"' {
    text[at + 1..closing_quote(text, at + 1)]
  } else {
    text[at..text.skip_out(at, cell_ends_or_quote)]
  }

  cell.trim_start().trim_end()
}

// The first quote that isn't doubled, or the end of the text.
spec fn closing_quote(text: [u8], at: Int) -> Int {
  require 0 <= at <= text.size
  decreases text.size - at
  claim at <= result <= text.size

  if at == text.size { return at }
  if text[at] != '"' { return closing_quote(text, at + 1) }
  if text.get(at + 1) == '"' { closing_quote(text, at + 2) } else { at }
}

pub spec fn is_on_one_line(text: [u8], start: Int, end: Int) -> Bool {
  0 <= start <= end <= text.size and every at in start..end { not line_ends.has(text[at]) }
}

// A cell's text is at start..end, without its quotes or the spaces around it.
pub data Cell { start: Size, end: Size, next: Size }

pub inline fn cell_at(text: [u8], at: Size) -> Cell {
  claim if succeeds {
    result.start <= result.end <= text.size
      and text[result.start..result.end] == cell_text(text, at)
      and result.next == cell_end(text, at)
      and is_on_one_line(text, at, result.next)
  }

  if text[at] != '"' {
    end = at + text[at..].find_in_or_end(cell_ends_or_quote)
    return trimmed(text, at, end, next: end)
  }

  var end = at + 1
  loop {
    invariant at < end <= text.size and closing_quote(text, end) == closing_quote(text, at + 1)
    invariant is_on_one_line(text, at, end)

    spec from = end
    end += text[end..].find_in_or_end(line_ends_or_quote)
    if text.get(end) != '"' { fail GaveUp {} }
    prove every i in from..end + 1 { closing_quote(text, i) == closing_quote(text, from) }
    if text[end + 1] != '"' { return trimmed(text, at + 1, end, next: end + 1) }
    end += 2
  }
}

inline fn trimmed(text: [u8], start: Size, end: Size, next: Size) -> Cell {
  claim result.start <= result.end <= end <= text.size and result.next == next
  claim start <= end and text[result.start..result.end] == text[start..end].trim_start().trim_end()

  rest = text[start..end].trim_start()
  Cell { start: end - rest.size, end: end - rest.size + rest.trim_end().size, next }
}

pub proof fn number_fills_cell(text: [u8], at: Int, end: Int) {
  require 0 <= at < end < text.size, cell_ends.has(text[end])
  require every i in at..end { text[i] is '0'..='9' | '-' | '.' }
  claim cell_end(text, at) == end and cell_text(text, at) == text[at..end]
}
