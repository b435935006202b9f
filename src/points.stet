// Finds the words that the points of a job's moves name, in RAPID or KRL.
import bitset { BitSet }
import ./languages { Language }
import ./names { Name, name_bytes }
import ./syntax

// Returns where each such word starts. The text has to be in lower case and without comments.
//
// A move may begin before the last has ended, as when a `;` is left out. They're all followed at
// once, so that the text is read only once. Moves that are inside the same brackets have the same
// commas from then on, so it's enough to know the most points that any of them still lacks.
pub fn named_in(text: [u8], language: Language, extra_moves: [Name]) -> BitSet {
  line_end = syntax.line_end_in(text)
  move_end: u8 = match language {
    :rapid => ';'
    :krl => line_end
  }

  var reader = Reader { text, move_end }
  var lacking: u8 = 0, lacking_outside = List<u8>()  // The list has an item for each open bracket.
  var is_first_word = true, at: Size = 0
  while at < text.size {
    byte = text[at]
    if name_bytes.has(byte) {
      word = reader.word_at(at)
      at += word.size
      if language is :rapid or is_first_word {
        count = point_count(word, language, extra_moves)
        lacking = max(lacking, reader.read_argument(at, count))
      }

      is_first_word = false
      continue
    }

    if byte == '"' {
      at = syntax.string_end(text, at, line_end)
      if text[at - 1] == line_end { at -= 1 }  // It may end a move too.
      continue
    }

    at += 1
    match byte {
      ',' => lacking = reader.read_argument(at, lacking)
      '(' | '[' | '{' => lacking_outside.push(replace(edit lacking, 0))
      ')' | ']' | '}' => if lacking_outside.pop() is some(outside) {
        lacking = max(lacking, outside)
      }
      else => if byte == move_end {
        (lacking, is_first_word) = (0, true)
        lacking_outside.clear()
      }
    }
  }

  reader.named
}

inline fn point_count(word: [u8], language: Language, extra_moves: [Name]) -> u8 {
  count = language.point_count(word)
  if count == 0 and extra_moves.any(move => word.equals_no_case_ascii(move)) { 1 } else { count }
}

type Reader { text: [u8], move_end: u8, named: BitSet = BitSet.new() }

// Reads the argument that starts here, and returns how many points are still lacking after it.
inline fn Reader.read_argument(edit self, from: Size, lacking: u8) -> u8 {
  if lacking == 0 { return 0 }
  start = @skip_space(from)
  if @text.get(start) == '\\' { return lacking }
  if @word_named_at(start) is some(word_start) { @named.add(word_start) }
  lacking - 1
}

fn Reader.word_named_at(self, point: Size) -> Size? {
  var start = point
  loop {
    word = @word_at(start)
    if word.is_empty() or word[0].is_digit() { return none }
    next = @skip_space(start + word.size)
    match @text.get(next) {
      some('(') if word is "offs" | "reltool" => start = @skip_space(next + 1)
      some('(' | '[' | '{' | '.') => return none
      some(':') if @text.get(next + 1) == '=' => return none
      else => return start
    }
  }
}

inline fn Reader.word_at(self, start: Size) -> [u8] { @text[start..@text.skip(start, name_bytes)] }

// It never passes the move's end.
inline fn Reader.skip_space(self, from: Size) -> Size {
  size = @text[from..].find_where(byte => syntax.visible.has(byte) or byte == @move_end)
  if size is some(skipped) { from + skipped } else { @text.size }
}
