// Picks out the words of a job that might be references, 64 bytes at a time.
//
// A word is picked if it begins as a name does, or if the word before it begins as a move
// instruction does. Others may be picked too, so each still has to be looked up.
part proofs/sieve

import bitset { BitSet }
import masks
import ./lines { line_end_in, line_end_of, line_of }
import ./names { Name, is_in_word, is_name_byte, starts_word }

// How many of a word's first bytes are tested.
pub const depth = 3

// How a word may begin, in up to `depth` bytes. Here # stands for any digit.
pub data Prefix { bytes: List<u8>, ignores_case: Bool }

// Prefixes are sorted into eight groups, with a bit for each. A byte suits a group if both of its
// halves do, which is a lookup that vectors can make.
const name_groups = 6
const move_groups = 2
const name_bits: u8 = (1 << name_groups) - 1

type ByteTest { low: [u8; 16] = [0; 16], high: [u8; 16] = [0; 16] }

fn ByteTest.allow(edit self, byte: u8, group: Size) {
  require group < 8

  claim @covers(old self) and @passes(byte, group)

  @low[byte & 15] |= u8(1) << group
  @high[byte >> 4] |= u8(1) << group
}

pub type Sieve { tests: [ByteTest; depth] }

// Whether a text that has these bytes from `at` on begins with the prefix.
pub spec fn begins_with(text: [u8], at: Int, prefix: [u8], ignores_case: Bool) -> Bool {
  0 <= at
    and at + prefix.size <= text.size
    and every place in 0..prefix.size { suits(text[at + place], prefix[place], ignores_case) }
}

pub spec fn suits(byte: u8, wanted: u8, ignores_case: Bool) -> Bool {
  if wanted == '#' { return '0' <= byte <= '9' }
  byte == wanted or (ignores_case and byte.lower_ascii() == wanted.lower_ascii())
}

// Whatever begins with this prefix passes as a name, or as a move.
pub spec fn Sieve.has_name(self, prefix: [u8], ignores_case: Bool) -> Bool {
  @has_among(prefix, ignores_case, 0, name_groups)
}

pub spec fn Sieve.has_move(self, prefix: [u8], ignores_case: Bool) -> Bool {
  @has_among(prefix, ignores_case, name_groups, move_groups)
}

pub fn Sieve.new(names: [Prefix], moves: [Prefix]) -> Sieve {
  claim every prefix in names { result.has_name(prefix.bytes, prefix.ignores_case) }
  claim every prefix in moves { result.has_move(prefix.bytes, prefix.ignores_case) }

  var sieve = Sieve { tests: [ByteTest {}; depth] }
  sieve.add(names, 0, name_groups)
  spec before = sieve
  sieve.add(moves, name_groups, move_groups)
  proof growing_keeps_prefixes(before, sieve, names, 0, name_groups)
  sieve
}

pub fn caseless_prefix(word: [u8]) -> Prefix {
  Prefix { bytes: word.first_items(depth), ignores_case: true }
}

// Passes each of these words as a name, in any case.
pub fn Sieve.of_words(words: [Name]) -> Sieve {
  claim every word in words { result.has_name(word.bytes[..min(word.size, depth)], true) }

  Sieve.new(words.map(word => caseless_prefix(word)), [])
}

// A group passes any mix of its prefixes' bytes, so it's best that they're alike.
fn Sieve.add(edit self, prefixes: [Prefix], first_group: Size, group_count: Size) {
  claim @covers(old self)
  claim every prefix in prefixes {
    @has_among(prefix.bytes, prefix.ignores_case, first_group, group_count)
  }

  var group_of = Map<(u8, Size, Bool), Size>()
  for done, prefix in prefixes {
    invariant every _, group in group_of { first_group <= group < first_group + group_count }

    kind = (prefix.bytes[0], prefix.bytes.find_or_end('#'), prefix.ignores_case)
    group = group_of.get_or_insert(kind, first_group + group_of.size % group_count)
    spec before = self
    @allow(prefix, group)
    proof growing_keeps_prefixes(before, self, prefixes[..done], first_group, group_count)
  }
}

fn Sieve.allow(edit self, prefix: Prefix, group: Size) {
  require group < 8

  claim @covers(old self) and @has_in(prefix.bytes, prefix.ignores_case, group)

  for place, edit test in @tests {
    test.allow_all(prefix.bytes.get(place), prefix.ignores_case, group)
  }
}

// Allows each byte that suits the one that's wanted, or any byte at all if none is.
fn ByteTest.allow_all(edit self, wanted: u8?, ignores_case: Bool, group: Size) {
  require group < 8

  claim @covers(old self) and @passes_all(wanted, ignores_case, group)

  match wanted {
    none => for half in 0..16 {
      invariant every done in 0..half { has_bit(@low[done], group) and has_bit(@high[done], group) }

      @allow(u8(half * 17), group)
    }
    some('#') => for digit in 0..10 { @allow(u8('0' + digit), group) }
    some(byte) if ignores_case => {
      @allow(byte.lower_ascii(), group)
      @allow(byte.upper_ascii(), group)
    }
    some(byte) => @allow(byte, group)
  }
}

const block = 64

// A job is sifted in stretches of this many bytes, so that what's picked stays in the cache.
pub const stretch = 8192

// No more words than this can start in one.
pub const max_picks = stretch / 2

// A stretch is read this far past its end.
pub const overrun = 2 * block + depth

// The words that were picked from one stretch, and what's needed to find their sizes and lines.
pub type Picks {
  pub readonly starts: [u16; max_picks + block] = [0; max_picks + block],
  pub readonly count: Size = 0,
  line_end: u8 = '\n',

  // These have a bit for each byte that's part of a word, and for each that ends a line.
  name_mask: [u8; stretch / 8 + 16] = [0; stretch / 8 + 16],
  line_ends: [u64; stretch / block] = [0; stretch / block],

  // The line that each block starts on.
  first_lines: [Int; stretch / block] = [0; stretch / block],

  // These carry over to the next stretch. The last two are 0 or 1.
  next_line: Int = 1,
  ends_in_word: u64 = 0,
  ends_after_move: u64 = 0,
}

pub fn Picks.new() -> Picks { Picks {} }

// Whether the last word that starts before `at` passes as a move.
pub spec fn Sieve.follows_move(self, job: [u8], at: Int) -> Bool {
  decreases max(at, 0)

  if at <= 0 { return false }
  if starts_word(job, at - 1) { @passes_move(job, at - 1) } else { @follows_move(job, at - 1) }
}

pub spec fn Sieve.must_pick(self, job: [u8], at: Int) -> Bool {
  starts_word(job, at) and (@passes_name(job, at) or @follows_move(job, at))
}

// What carries over is right for a stretch that starts at `from`.
pub spec fn Picks.is_ready(self, sieve: Sieve, job: [u8], from: Int) -> Bool {
  @line_end == line_end_of(job)
    and @next_line == line_of(job, from)
    and @ends_in_word == Int(is_in_word(job, from - 1))
    and @ends_after_move == Int(sieve.follows_move(job, from))
}

// The sizes and the lines are right for each word that starts in `size` bytes at `from`.
pub spec fn Picks.describes(self, job: [u8], from: Int, size: Int) -> Bool {
  (every at in 0..size + block { @is_in_word(at) == is_in_word(job, from + at) })
    and every at in 0..size { @line(at) == line_of(job, from + at) }
}

pub fn Picks.begin_job(edit self, job: [u8]) {
  claim every sieve: Sieve { @is_ready(sieve, job, 0) }

  @line_end = line_end_in(job)
  (@next_line, @ends_in_word, @ends_after_move) = (1, 0, 0)
}

// Returns the job's line for a place in the stretch.
pub inline fn Picks.line_at(self, at: Size) -> Size {
  claim result == @line(at)

  earlier_bytes = (u64(1) << (at % block)) - 1
  @first_lines[at / block] + (@line_ends[at / block] & earlier_bytes).count_ones()
}

// Returns the size of the word that starts here, or `limit` if that's less.
pub inline fn Picks.word_size(self, start: Size, limit: Size) -> Size {
  require limit <= 56

  claim result <= limit and (result == limit or not @is_in_word(start + result))
  claim every at in start..start + result { @is_in_word(at) }

  bits = @name_mask.load_le64(start / 8)
  proof loaded_bits(@name_mask, start / 8)
  run_size(bits, start % 8, limit)
}

// How many bits in a row are set from this one on, up to `limit`.
inline fn run_size(bits: u64, first: Size, limit: Size) -> Size {
  require first < 8, limit <= 56

  claim result <= limit and (result == limit or not has_bit(bits, first + result))
  claim every k in 0..64 {
    if first <= k < first + result { has_bit(bits, k) }
  }

  ((~bits >> first) | (u64(1) << limit)).trailing_zeros()
}

// Sifts the `size` bytes at `from`, which follow the last stretch that was sifted, and any others
// in their last block. Call it from an ordinary function, since it loses its AVX-512 version if
// it's inlined.
pub simd fn Sieve.sift(self, job: [u8], from: Size, size: Size, edit picks: Picks) {
  require size <= stretch, from + size + overrun <= job.size
  proved require picks.is_ready(self, job, from)

  spec sifted = (size + block - 1) / block * block
  claim picks.is_ready(self, job, from + sifted) and picks.describes(job, from, sifted)

  // Only the start of a whole word is picked, and none that may be a reference is passed over.
  claim @has_picked(picks.starts, picks.count, job, from, sifted)

  text = job[from..]
  tests = copy @tests
  var count: Size = 0, in_word = picks.ends_in_word, after_move = picks.ends_after_move
  line_end = picks.line_end
  var at: Size = 0, line = picks.next_line
  while at < size {
    invariant at % block == 0 and at < size + block and picks.line_end == line_end
    invariant in_word == Int(is_in_word(job, from + at - 1))

    // What's carried from block to block depends only on the job, and not on where blocks begin.
    invariant after_move == Int(@follows_move(job, from + at))
    invariant line == line_of(job, from + at)
    invariant has_lines(picks.first_lines, picks.line_ends, job, from, at / block)

    // The blocks so far have their words marked.
    invariant has_word_bits(picks.name_mask, job, from, at)

    // The right ones have been picked.
    invariant @has_picked(picks.starts, count, job, from, at)

    spec base = from + at
    bytes = text[at..at + block + depth]
    groups = groups_of(tests, bytes)
    proof groups_are_right(self, job, base, groups)

    line_ends = masks.bitmask_x64(k => bytes[k] == line_end)
    proof counts_lines(line_ends, job, base, block)
    (picks.line_ends[at / block], picks.first_lines[at / block]) = (line_ends, line)
    line += line_ends.count_ones()

    word_bytes = store_word_bits(edit picks.name_mask, bytes, at, proof_only(job), proof_only(from))
    starts = word_bytes & ~((word_bytes <<% 1) | in_word)
    in_word = word_bytes >> 63

    // A bit that's added just after a move's start is carried up to the next word's start.
    move_like = masks.bitmask_x64(k => groups[k] > name_bits)
    name_like = masks.bitmask_x64(k => groups[k] & name_bits != 0)
    moves = starts & move_like
    carried = ~starts +% ((moves <<% 1) | after_move)
    proof carries_moves(self, job, base, starts, move_like, name_like, after_move)
    after_move = u64(Int(carried < ~starts)) | (moves >> 63)

    picked = starts & (carried | name_like)
    spec before = picks.starts
    write_starts(edit picks.starts, count, at, picked)
    proof block_is_picked(self, before, picks.starts, count, job, from, at, picked)
    count += picked.count_ones()
    at += block
  }

  // The last word may run on into the next block.
  _ = store_word_bits(
    edit picks.name_mask,
    text[at..at + block],
    at,
    proof_only(job),
    proof_only(from),
  )
  (picks.count, picks.next_line) = (count, line)
  (picks.ends_in_word, picks.ends_after_move) = (in_word, after_move)
  proof lines_are_right(picks, job, from, at / block)
}

// Returns the start of each word that passes as a name, and of a few others. It needs no padding.
pub simd fn Sieve.starts_in(self, text: [u8]) -> BitSet {
  claim every at: Int {
    if result.has(at) {
      starts_word(text, at)
    } else {
      not (starts_word(text, at) and @passes_name(text, at))
    }
  }

  tests = copy @tests
  var starts = List<u64>()
  for index in 0..text.size.ceil_div(block) {
    invariant starts.size == index
    invariant every done in 0..index { @marks_starts(starts[done], text, done * block) }

    at = index * block
    if at == 0 or at + block + depth > text.size {
      starts.push(masks.bitmask_x64(k => is_word_start(text, at + k)))
      continue
    }

    bytes = text[at..at + block + depth]
    before = text[at - 1..at + block]
    groups = groups_of(tests, bytes)
    proof groups_are_right(self, text, at, groups)
    starts.push(masks.bitmask_x64(k => {
      is_name_byte(bytes[k]) & (not is_name_byte(before[k])) & (groups[k] & name_bits != 0)
    }))
  }

  BitSet.of_words(starts)
}

inline fn is_word_start(text: [u8], at: Size) -> Bool {
  at < text.size and is_name_byte(text[at]) and not (at > 0 and is_name_byte(text[at - 1]))
}

// Returns the groups that pass the word at each place in a block.
inline fn groups_of(tests: [ByteTest; depth], bytes: [u8]) -> [u8; block] {
  require bytes.size == block + depth

  claim every k in 0..block { result[k] == groups_at(tests, bytes, k, depth) }

  var groups = [u8(255); block]
  for place in 0..depth {
    low = tests[place].low
    high = tests[place].high
    for k in 0..block {
      groups[k] &= low[bytes[k + place] & 15] & high[bytes[k + place] >> 4]
    }
  }

  groups
}

// Notes which bytes of the block at `at` are part of a word, and returns them as a mask.
inline fn store_word_bits(
  edit name_mask: [u8],
  bytes: [u8],
  at: Size,
  job: ProofOnly<List<u8>>,
  from: ProofOnly<Size>,
) -> u64 {
  require bytes.size >= block
  proved require at % block == 0 and appears_at(job, bytes, from + at)
  proved require has_word_bits(name_mask, job, from, at)

  claim has_word_bits(name_mask, job, from, at + block) and marks_words(result, job, from + at)

  bits = masks.bitmask_x64(k => is_name_byte(bytes[k]))
  name_mask.store_le64(at / 8, bits)
  bits
}

// Writes the place of each bit that's picked, after the first `count` starts.
inline fn write_starts(edit starts: [u16], count: Size, at: Size, picked: u64) {
  claim starts.size == old starts.size and starts[..count] == (old starts)[..count]
  claim count + picked.count_ones() <= starts.size
  claim every i in 0..picked.count_ones() { starts[count + i] == at + nth_bit(picked, i) }

  edit out = starts[count..count + block]
  var left = picked

  // Writing a few too many is quicker than a loop whose end can't be predicted.
  for k in 0..4 {
    invariant left == without_bits(picked, k)
    invariant every i in 0..k { out[i] == at + nth_bit(picked, i) }

    out[k] = u16(at + left.trailing_zeros())
    left = masks.clear_first_set_bit(left)
  }

  var next: Size = 4
  while left != 0 {
    invariant left == without_bits(picked, next) and next <= block
    invariant every i in 0..next { out[i] == at + nth_bit(picked, i) }

    out[next] = u16(at + left.trailing_zeros())
    left = masks.clear_first_set_bit(left)
    next += 1
  }

  proof counts_bits_left(picked, next)
}
