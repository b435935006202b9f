// Picks out the words of a job that might be references, 64 bytes at a time.
//
// A word is picked if it begins as a name does, or if the word before it begins as a move
// instruction does. Others may be picked too, so each still has to be looked up.
import masks

// How many of a word's first bytes are tested.
pub const depth = 3

// How a word may begin, in up to `depth` bytes. Here # stands for any digit.
pub data Prefix { bytes: List<u8>, ignores_case: Bool }

// Prefixes are sorted into eight groups, with a bit for each. A byte suits a group if both of its
// halves do, which is a lookup that vectors can make.
const name_groups = 6
const move_groups = 2
const name_bits: u8 = (1 << name_groups) - 1

type ByteTest { low: [u8; 16] = [0; 16], high: [u8; 16] = [0; 16] }

fn ByteTest.allow(edit self, byte: u8, group: u8) {
  @low[byte & 15] |= group
  @high[byte >> 4] |= group
}

pub type Sieve { tests: [ByteTest; depth] }

pub fn Sieve.new(names: [Prefix], moves: [Prefix]) -> Sieve {
  var sieve = Sieve { tests: [ByteTest {}; depth] }
  sieve.add(names, 0, name_groups)
  sieve.add(moves, name_groups, move_groups)
  sieve
}

// A group passes any mix of its prefixes' bytes, so it's best that they're alike.
fn Sieve.add(edit self, prefixes: [Prefix], first_group: Size, group_count: Size) {
  var group_of = Map<(u8, Size, Bool), Size>()
  for prefix in prefixes {
    kind = (prefix.bytes[0], prefix.bytes.find_or_end('#'), prefix.ignores_case)
    group = group_of.get_or_insert(kind, first_group + group_of.size % group_count)
    @allow(prefix, u8(1) << group)
  }
}

fn Sieve.allow(edit self, prefix: Prefix, group: u8) {
  for place, edit test in @tests {
    match prefix.bytes.get(place) {
      none => for half in u8(0)..16 { test.allow(half * 17, group) }
      some('#') => for digit in "0123456789".bytes { test.allow(digit, group) }
      some(byte) if prefix.ignores_case => {
        test.allow(byte.lower_ascii(), group)
        test.allow(byte.upper_ascii(), group)
      }
      some(byte) => test.allow(byte, group)
    }
  }
}

const block = 64

// A job is sifted in stretches of this many bytes, so that what's picked stays in the cache.
pub const stretch = 8192

// No more words than this can start in one.
pub const max_picks = stretch / 2

// A stretch is read this far past its end.
pub const overrun = 2 * block + depth

// The words that were picked from one stretch, and what's needed to find their sizes and lines.
pub type Picks {
  pub readonly starts: [u16; max_picks + block] = [0; max_picks + block],
  pub readonly count: Size = 0,
  line_end: u8 = '\n',

  // These have a bit for each byte that's part of a word, and for each that ends a line.
  name_mask: [u8; stretch / 8 + 16] = [0; stretch / 8 + 16],
  line_ends: [u64; stretch / block] = [0; stretch / block],

  // The line that each block starts on.
  first_lines: [Int; stretch / block] = [0; stretch / block],

  // These carry over to the next stretch. The last two are 0 or 1.
  next_line: Int = 1,
  ends_in_word: u64 = 0,
  ends_after_move: u64 = 0,
}

pub fn Picks.new() -> Picks { Picks {} }

// Lines end in LF or CR LF, or in CR if the job has no LF at all.
pub fn Picks.begin_job(edit self, job: [u8]) {
  @line_end = if job.has('\n') { '\n' } else { '\r' }
  (@next_line, @ends_in_word, @ends_after_move) = (1, 0, 0)
}

// Returns the job's line for a place in the stretch.
pub inline fn Picks.line_at(self, at: Size) -> Size {
  earlier_bytes = (u64(1) << (at % block)) - 1
  @first_lines[at / block] + (@line_ends[at / block] & earlier_bytes).count_ones()
}

// Returns the size of the word that starts here, or `limit` if that's less.
pub inline fn Picks.word_size(self, start: Size, limit: Size) -> Size {
  require limit <= 56

  ((~@name_mask.load_le64(start / 8) >> (start % 8)) | (u64(1) << limit)).trailing_zeros()
}

// Sifts the first `size` bytes of `text`, which follow the last stretch that was sifted.
// Call it from an ordinary function, since it loses its AVX-512 version if it's inlined.
pub simd fn Sieve.sift(self, text: [u8], size: Size, edit picks: Picks) {
  require size <= stretch, size + overrun <= text.size

  tests = copy @tests
  var count: Size = 0, in_word = picks.ends_in_word, after_move = picks.ends_after_move
  line_end = picks.line_end
  var at: Size = 0, line = picks.next_line
  while at < size {
    bytes = text[at..at + block + depth]
    var groups = [u8(255); block]
    for place in 0..depth {
      low = tests[place].low
      high = tests[place].high
      for k in 0..block {
        groups[k] &= low[bytes[k + place] & 15] & high[bytes[k + place] >> 4]
      }
    }

    line_ends = masks.bitmask_x64(k => bytes[k] == line_end)
    (picks.line_ends[at / block], picks.first_lines[at / block]) = (line_ends, line)
    line += line_ends.count_ones()

    word_bytes = masks.bitmask_x64(k => is_name_byte(bytes[k]))
    picks.name_mask.store_le64(at / 8, word_bytes)
    starts = word_bytes & ~((word_bytes <<% 1) | in_word)
    in_word = word_bytes >> 63

    // A bit that's added just after a move's start is carried up to the next word's start.
    moves = starts & masks.bitmask_x64(k => groups[k] > name_bits)
    carried = ~starts +% ((moves <<% 1) | after_move)
    after_move = u64(Int(carried < ~starts)) | (moves >> 63)

    var picked = starts & (carried | masks.bitmask_x64(k => groups[k] & name_bits != 0))
    edit out = picks.starts[count..count + block]
    count += picked.count_ones()

    // Writing a few too many is quicker than a loop whose end can't be predicted.
    for k in 0..4 {
      out[k] = u16(at + picked.trailing_zeros())
      picked = masks.clear_first_set_bit(picked)
    }

    var next: Size = 4
    while picked != 0 {
      out[next] = u16(at + picked.trailing_zeros())
      picked = masks.clear_first_set_bit(picked)
      next += 1
    }

    at += block
  }

  // The last word may run on into the next block.
  rest = text[at..at + block]
  picks.name_mask.store_le64(at / 8, masks.bitmask_x64(k => is_name_byte(rest[k])))
  (picks.count, picks.next_line) = (count, line)
  (picks.ends_in_word, picks.ends_after_move) = (in_word, after_move)
}

// This is names.name_bytes, in a form that vectors can test.
inline fn is_name_byte(byte: u8) -> Bool {
  ((byte | 32) -% 'a' < 26) | (byte -% '0' < 10) | (byte == '_')
}
