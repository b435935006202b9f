// Finds the words that the points of a job's moves name, in RAPID or KRL.
import bitset { BitSet }
import ./languages { Language }
import ./lines { line_end_in }
import ./names { Name, is_in_word, name_bytes, starts_word, visible, word_end }
import ./sieve { Sieve }
import ./syntax

// The claims take `named_in` at its word. That it follows README.md's rules is only tested.
pub spec fn is_named(text: [u8], at: Int, language: Language, extra_moves: [Name]) -> Bool {
  opaque

  text.size <= 1 << 48
    and extra_moves.size <= 1 << 48
    and if syntax.strings_in(text) returns strings {
      if named_in(text, strings, language, extra_moves) returns named { named.has(at) }
    }
}

// Returns where each such word starts. The text has to be in lower case and without comments.
//
// A move may begin before the last has ended, as when a `;` is left out. They're all followed at
// once, so that the text is read only once. Moves that are inside the same brackets have the same
// commas from then on, so it's enough to know the most points that any of them still lacks.
pub simd fn named_in(
  text: [u8],
  strings: BitSet,
  language: Language,
  extra_moves: [Name],
) -> BitSet {
  claim every at: Int {
    if result.has(at) { starts_word(text, at) }
  }

  line_end = line_end_in(text)
  move_end: u8 = match language {
    :rapid => ';'
    :krl => line_end
  }

  var reader = Reader { text, move_end, has_labels: language is :rapid }
  var lacking: u8 = 0, lacking_outside = List<u8>()  // The list has an item for each open bracket.
  moves = language.one_point_moves() + language.two_point_moves() + extra_moves
  candidates = Sieve.of_words(moves).starts_in(text)
  var at: Size = 0
  while at < text.size {
    if lacking == 0 and lacking_outside.is_empty() { at = candidates.first_from(at) else break }
    if not strings.has(at) {
      match text[at] {
        ',' => lacking = reader.read_argument(at + 1, lacking)
        '(' | '[' | '{' => lacking_outside.push(replace(edit lacking, 0))
        ')' | ']' | '}' => if lacking_outside.pop() is some(outside) {
          lacking = max(lacking, outside)
        }
        byte if byte == move_end => {
          lacking = 0
          lacking_outside.clear()
        }
        else => if candidates.has(at) and (language is :rapid or reader.begins_line(at, strings)) {
          word = reader.word_at(at)
          count = point_count(word, language, extra_moves)
          lacking = max(lacking, reader.read_argument(at + word.size, count))
        }
      }
    }

    at += 1
  }

  reader.named
}

// Returns 0 if the word isn't a move.
inline fn point_count(word: [u8], language: Language, extra_moves: [Name]) -> u8 {
  if language.two_point_moves().any(move => move == word) { return 2 }
  is_move = language.one_point_moves().any(move => move == word)
    or extra_moves.any(move => word.equals_no_case_ascii(move))
  if is_move { 1 } else { 0 }
}

type Reader {
  text: [u8],
  move_end: u8,
  has_labels: Bool,  // Whether a parameter's name may come before its value, as in ToPoint:=pHome.
  named: BitSet = BitSet.new(),
}
  claim every at: Int {
    if @named.has(at) { starts_word(@text, at) }
  }

// Whether no word of code comes before this one on its line, which is where a KRL move ends.
fn Reader.begins_line(self, start: Size, strings: BitSet) -> Bool {
  for at in reverse 0..start {
    if @text[at] == @move_end { break }
    if name_bytes.has(@text[at]) and not strings.has(at) { return false }
  }

  true
}

// Reads the argument that starts here, and returns how many points are still lacking after it.
inline fn Reader.read_argument(edit self, from: Size, lacking: u8) -> u8 {
  proved require not (is_in_word(@text, from - 1) and is_in_word(@text, from))

  if lacking == 0 { return 0 }
  start = @skip_space(from)
  if @text.get(start) == '\\' { return lacking }
  if @word_named_at(start) is some(word_start) { @named.add(word_start) }
  lacking - 1
}

inline fn Reader.word_named_at(self, point: Size) -> Size? {
  proved require not (is_in_word(@text, point - 1) and is_in_word(@text, point))

  claim if result is some(named) { starts_word(@text, named) }

  var start = point, may_be_label = @has_labels
  loop {
    invariant not (is_in_word(@text, start - 1) and is_in_word(@text, start))

    word = @word_at(start)
    if word.is_empty() { return none }
    next = @skip_space(start + word.size)
    match @text.get(next) {
      some('(') if word is "offs" | "reltool" => {
        start = @skip_space(next + 1)
        may_be_label = @has_labels
      }
      some('(' | '[' | '{' | '.') => return none
      some(':') if @text.get(next + 1) == '=' => {
        if not may_be_label { return none }
        start = @skip_space(next + 2)
        may_be_label = false
      }
      else => return if word[0].is_digit() { none } else { start }
    }
  }
}

inline fn Reader.word_at(self, start: Size) -> [u8] { @text[start..word_end(@text, start)] }

// It never passes the move's end.
inline fn Reader.skip_space(self, from: Size) -> Size {
  size = @text[from..].find_where(byte => visible.has(byte) or byte == @move_end)
  if size is some(skipped) { from + skipped } else { @text.size }
}
