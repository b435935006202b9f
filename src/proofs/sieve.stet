part of sieve

// ## What a sieve lets through

spec fn ByteTest.passes(self, byte: u8, group: Int) -> Bool {
  has_bit(@low[byte & 15], group) and has_bit(@high[byte >> 4], group)
}

spec fn ByteTest.passes_all(self, wanted: u8?, ignores_case: Bool, group: Int) -> Bool {
  every byte: u8 {
    if (if wanted is some(one) { suits(byte, one, ignores_case) } else { true }) {
      @passes(byte, group)
    }
  }
}

spec fn ByteTest.covers(self, was: ByteTest) -> Bool {
  every half in 0..16 {
    every group in 0..8 {
      (not has_bit(was.low[half], group) or has_bit(@low[half], group))
        and (not has_bit(was.high[half], group) or has_bit(@high[half], group))
    }
  }
}

spec fn Sieve.covers(self, was: Sieve) -> Bool {
  every place in 0..depth { @tests[place].covers(was.tests[place]) }
}

spec fn Sieve.has_in(self, prefix: [u8], ignores_case: Bool, group: Int) -> Bool {
  opaque

  0 <= group < 8 and every place in 0..depth {
    @tests[place].passes_all(prefix.get(place), ignores_case, group)
  }
}

spec fn Sieve.has_among(self, prefix: [u8], ignores_case: Bool, first: Int, count: Int) -> Bool {
  any group in first..first + count { @has_in(prefix, ignores_case, group) }
}

proof fn growing_keeps_prefixes(
  was: Sieve,
  now: Sieve,
  prefixes: [Prefix],
  first: Int,
  count: Int,
) {
  require now.covers(was)
  require every prefix in prefixes {
    was.has_among(prefix.bytes, prefix.ignores_case, first, count)
  }

  claim every prefix in prefixes {
    now.has_among(prefix.bytes, prefix.ignores_case, first, count)
  }
}

// The groups that pass the first `count` bytes at `at`.
spec fn groups_at(tests: [ByteTest; depth], text: [u8], at: Int, count: Int) -> u8 {
  decreases max(count, 0)

  if count <= 0 or count > depth { return 255 }
  byte = text.get(at + count - 1) else 0
  test = tests[count - 1]
  groups_at(tests, text, at, count - 1) & (test.low[byte & 15] & test.high[byte >> 4])
}

pub spec fn Sieve.passes_name(self, job: [u8], at: Int) -> Bool {
  opaque

  groups_at(@tests, job, at, depth) & name_bits != 0
}

pub spec fn Sieve.passes_move(self, job: [u8], at: Int) -> Bool {
  opaque

  groups_at(@tests, job, at, depth) > name_bits
}

pub proof fn passes_its_prefixes(
  sieve: Sieve,
  job: [u8],
  at: Int,
  prefix: [u8],
  ignores_case: Bool,
) {
  require begins_with(job, at, prefix, ignores_case)
  claim if sieve.has_name(prefix, ignores_case) { sieve.passes_name(job, at) }
  claim if sieve.has_move(prefix, ignores_case) { sieve.passes_move(job, at) }

  groups = groups_at(sieve.tests, job, at, depth)
  prove every group in 0..8 {
    if sieve.has_in(prefix, ignores_case, group) { has_bit(groups, group) }
  }
}

proof fn groups_are_right(sieve: Sieve, job: [u8], base: Int, groups: [u8]) {
  require 0 <= base, base + block + depth <= job.size, groups.size == block

  spec bytes = job[base..base + block + depth]

  require every k in 0..block { groups[k] == groups_at(sieve.tests, bytes, k, depth) }

  claim every k in 0..block {
    (groups[k] > name_bits) == sieve.passes_move(job, base + k)
      and (groups[k] & name_bits != 0) == sieve.passes_name(job, base + k)
  }
}

// Only the start of a word is marked, and each that passes as a name is.
spec fn Sieve.marks_starts(self, mask: u64, text: [u8], base: Int) -> Bool {
  every k in 0..block {
    if has_bit(mask, k) {
      starts_word(text, base + k)
    } else {
      not (starts_word(text, base + k) and @passes_name(text, base + k))
    }
  }
}

// ## Lines

spec fn Picks.line(self, at: Int) -> Int {
  if at < 0 or at >= stretch { return 0 }
  @first_lines[at / block] + bits_below(@line_ends[at / block], at % block)
}

spec fn bits_below(mask: u64, count: Int) -> Int {
  require 0 <= count <= 64

  if count == 64 { mask.count_ones() } else { (mask & ((u64(1) <<% count) -% 1)).count_ones() }
}

spec fn marks_line_ends(mask: u64, job: [u8], base: Int) -> Bool {
  0 <= base
    and base + block <= job.size
    and every k in 0..block { has_bit(mask, k) == (job[base + k] == line_end_of(job)) }
}

spec fn has_lines(first_lines: [Int], line_ends: [u64], job: [u8], from: Int, count: Int) -> Bool {
  count <= first_lines.size and count <= line_ends.size and every i in 0..count {
    first_lines[i] == line_of(job, from + i * block)
      and marks_line_ends(line_ends[i], job, from + i * block)
  }
}

proof fn counts_one_more_bit(mask: u64, k: Int) {
  require 0 <= k < 64
  claim bits_below(mask, k + 1) == bits_below(mask, k) + Int(has_bit(mask, k)) by { cases k }
}

proof fn counts_lines(mask: u64, job: [u8], base: Int, count: Int) {
  require marks_line_ends(mask, job, base), 0 <= count <= block
  decreases count
  claim line_of(job, base + count) == line_of(job, base) + bits_below(mask, count)

  if count > 0 {
    counts_lines(mask, job, base, count - 1)
    counts_one_more_bit(mask, count - 1)
  }
}

proof fn lines_are_right(picks: Picks, job: [u8], from: Int, count: Int) {
  require has_lines(picks.first_lines, picks.line_ends, job, from, count)
  claim every at in 0..count * block { picks.line(at) == line_of(job, from + at) } by {
    counts_lines(picks.line_ends[at / block], job, from + at / block * block, at % block)
  }
}

// ## Words

spec fn bit_in(bytes: [u8], at: Int) -> Bool {
  opaque

  0 <= at and at / 8 < bytes.size and has_bit(bytes[at / 8], at % 8)
}

pub spec fn Picks.is_in_word(self, at: Int) -> Bool { bit_in(@name_mask, at) }

spec fn marks_words(mask: u64, job: [u8], base: Int) -> Bool {
  every k in 0..block { has_bit(mask, k) == is_in_word(job, base + k) }
}

spec fn has_word_bits(name_mask: [u8], job: [u8], from: Int, size: Int) -> Bool {
  every at in 0..size { bit_in(name_mask, at) == is_in_word(job, from + at) }
}

proof fn loaded_bits(bytes: [u8], first: Int) {
  require 0 <= first, first + 8 <= bytes.size
  claim every at in 8 * first..8 * first + 64 {
    bit_in(bytes, at) == has_bit(bytes.load_le64(first), at - 8 * first)
  } by {
    loaded_word_has_bytes(bytes, first)
    byte_has_bit(bytes.load_le64(first), at / 8 - first, at % 8)
  }
}

proof fn byte_has_bit(word: u64, byte: Int, bit: Int) {
  require 0 <= byte < 8, 0 <= bit < 8
  claim has_bit(byte_of(word, byte), bit) == has_bit(word, 8 * byte + bit) by bits
}

spec fn marks_starts(mask: u64, job: [u8], base: Int) -> Bool {
  every k in 0..block { has_bit(mask, k) == starts_word(job, base + k) }
}

// ## Moves

spec fn addend(starts: u64, move_like: u64, after_move: u64) -> u64 {
  ((starts & move_like) <<% 1) | after_move
}

// The places that a bit is added at, or carried into.
spec fn pending(starts: u64, move_like: u64, after_move: u64) -> u64 {
  added = addend(starts, move_like, after_move)
  ((~starts +% added) ^ ~starts ^ added) | added
}

proof fn addition_carries(starts: u64, move_like: u64, after_move: u64) {
  require starts & (starts <<% 1) == 0, after_move <= 1

  spec waiting = pending(starts, move_like, after_move)
  spec carried = ~starts +% addend(starts, move_like, after_move)
  spec next = (starts & move_like) | (~starts & waiting)
  claim waiting == (next <<% 1) | after_move by bits
  claim starts & carried == starts & waiting by bits
  claim u64(Int(carried < ~starts)) | ((starts & move_like) >> 63) == next >> 63 by bits
}

proof fn pending_follows_move(
  sieve: Sieve,
  job: [u8],
  base: Int,
  starts: u64,
  move_like: u64,
  after_move: u64,
  waiting: u64,
  k: Int,
) {
  spec next = (starts & move_like) | (~starts & waiting)

  require base >= 0,
    marks_starts(starts, job, base),
    after_move == Int(sieve.follows_move(job, base))
  require every j in 0..block { has_bit(move_like, j) == sieve.passes_move(job, base + j) }
  require waiting == (next <<% 1) | after_move, 0 <= k < block
  decreases k

  claim has_bit(waiting, k) == sieve.follows_move(job, base + k)
  claim has_bit(next, k) == sieve.follows_move(job, base + k + 1)

  if k > 0 {
    pending_follows_move(sieve, job, base, starts, move_like, after_move, waiting, k - 1)
  }
}

spec fn Sieve.marks_picks(self, mask: u64, job: [u8], base: Int) -> Bool {
  every k in 0..block { has_bit(mask, k) == @must_pick(job, base + k) }
}

proof fn carries_moves(
  sieve: Sieve,
  job: [u8],
  base: Int,
  starts: u64,
  move_like: u64,
  name_like: u64,
  after_move: u64,
) {
  require base >= 0, marks_starts(starts, job, base), starts & (starts <<% 1) == 0
  require after_move == Int(sieve.follows_move(job, base))
  require every k in 0..block { has_bit(move_like, k) == sieve.passes_move(job, base + k) }
  require every k in 0..block { has_bit(name_like, k) == sieve.passes_name(job, base + k) }

  spec carried = ~starts +% addend(starts, move_like, after_move)
  spec picked = starts & (carried | name_like)
  claim sieve.marks_picks(picked, job, base)
  claim u64(Int(carried < ~starts)) | ((starts & move_like) >> 63)
    == Int(sieve.follows_move(job, base + block))

  waiting = pending(starts, move_like, after_move)
  addition_carries(starts, move_like, after_move)
  pending_follows_move(sieve, job, base, starts, move_like, after_move, waiting, 63)
  prove every k in 0..block { has_bit(picked, k) == sieve.must_pick(job, base + k) } by {
    pending_follows_move(sieve, job, base, starts, move_like, after_move, waiting, k)
  }
}

// ## Picks

// The first `count` starts are just the words that must be picked in the `size` bytes at `from`.
pub spec fn Sieve.has_picked(
  self,
  starts: [u16],
  count: Int,
  job: [u8],
  from: Int,
  size: Int,
) -> Bool {
  0 <= count <= starts.size
    and (every i in 0..count { starts[i] < size and @must_pick(job, from + starts[i]) })
    and every at in 0..size {
      if @must_pick(job, from + at) {
        any i in 0..count { starts[i] == at }
      }
    }
}

// The mask without its lowest `count` set bits.
spec fn without_bits(mask: u64, count: Int) -> u64 {
  decreases max(count, 0)

  if count <= 0 { mask } else { masks.clear_first_set_bit(without_bits(mask, count - 1)) }
}

spec fn nth_bit(mask: u64, n: Int) -> Int { without_bits(mask, n).trailing_zeros() }

proof fn clearing_takes_one_bit(mask: u64) {
  claim masks.clear_first_set_bit(mask).count_ones() == max(mask.count_ones() - 1, 0)
  claim (mask.count_ones() == 0) == (mask == 0)
}

proof fn counts_bits_left(mask: u64, count: Int) {
  require count >= 0
  decreases count
  claim without_bits(mask, count).count_ones() == max(mask.count_ones() - count, 0)
  claim (without_bits(mask, count) == 0) == (count >= mask.count_ones())

  clearing_takes_one_bit(without_bits(mask, count))
  if count > 0 {
    counts_bits_left(mask, count - 1)
    clearing_takes_one_bit(without_bits(mask, count - 1))
  }
}

proof fn bit_is_left_or_taken(mask: u64, count: Int, k: Int) {
  require count >= 0, 0 <= k < 64
  decreases count
  claim has_bit(mask, k)
    == (has_bit(without_bits(mask, count), k) or any i in 0..count { nth_bit(mask, i) == k })

  if count > 0 {
    bit_is_left_or_taken(mask, count - 1, k)
    left = without_bits(mask, count - 1)
    prove has_bit(left, k)
      == (has_bit(without_bits(mask, count), k) or nth_bit(mask, count - 1) == k)
  }
}

proof fn block_is_picked(
  sieve: Sieve,
  was: [u16],
  now: [u16],
  count: Int,
  job: [u8],
  from: Int,
  size: Int,
  picked: u64,
) {
  spec more = picked.count_ones()

  require size >= 0,
    sieve.has_picked(was, count, job, from, size),
    sieve.marks_picks(picked, job, from + size)
  require count + more <= now.size, now[..count] == was[..count]
  require every i in 0..more { now[count + i] == size + nth_bit(picked, i) }

  claim sieve.has_picked(now, count + more, job, from, size + block)

  counts_bits_left(picked, more)
  prove every i in 0..count { now[i] == was[i] } by { prove now[..count][i] == was[..count][i] }
  prove every i in count..count + more {
    now[i] < size + block and sieve.must_pick(job, from + now[i])
  } by {
    counts_bits_left(picked, i - count)
    prove now[count + (i - count)] == size + nth_bit(picked, i - count)
    bit_is_left_or_taken(picked, more, nth_bit(picked, i - count))
    prove has_bit(picked, nth_bit(picked, i - count))
  }

  prove every at in size..size + block {
    if sieve.must_pick(job, from + at) {
      any i in 0..count + more { now[i] == at }
    }
  } by {
    bit_is_left_or_taken(picked, more, at - size)
  }
}
