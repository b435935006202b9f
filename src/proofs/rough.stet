part of rough

spec fn are_digit_values(word: u64) -> Bool {
  every k in 0..8 { byte_of(word, k) < 10 }
}

// The number whose digits are a word's lowest `count` bytes.
spec fn value_of_bytes(word: u64, count: Int) -> Int {
  require 0 <= count <= 8

  if count == 0 {
    0
  } else {
    10 * value_of_bytes(word, count - 1) + byte_of(word, count - 1)
  }
}

// The word has the values of the `count` digits at `at`, and then zeros.
spec fn has_digits(text: [u8], at: Int, word: u64, count: Int) -> Bool {
  0 <= at
    and at + 8 <= text.size
    and 0 <= count <= 8
    and are_digit_values(word)
    and (every k in 0..8 {
      byte_of(word, k) == if k < count { text[at + k] - '0' } else { 0 }
    })
}

proof fn bytes_spell_digits(text: [u8], at: Int, word: u64, count: Int, done: Int) {
  require has_digits(text, at, word, count), 0 <= done <= 8
  decreases done
  claim value_of_bytes(word, done)
    == value_of_digits(text[at..at + min(done, count)], 10) * pow10(done - count)

  if done > 0 { bytes_spell_digits(text, at, word, count, done - 1) }
}

proof fn padding_scales_value(text: [u8], at: Int, word: u64, count: Int) {
  require has_digits(text, at, word, count)
  claim value_of_bytes(word, 8) == value_of_digits(text[at..at + count], 10) * pow10(8 - count)
  claim every i in at..at + count { '0' <= text[i] <= '9' }

  bytes_spell_digits(text, at, word, count, 8)
}

proof fn shifting_keeps_value(text: [u8], at: Int, word: u64, count: Int) {
  require has_digits(text, at, word, count), 0 < count < 8

  spec shifted = word <<% (64 - 8 * count)
  claim are_digit_values(shifted)
  claim value_of_bytes(shifted, 8) == value_of_digits(text[at..at + count], 10)
  claim every i in at..at + count { '0' <= text[i] <= '9' }

  bytes_spell_digits(text, at, word, count, count)
  shifted_bytes(word, count, count)
}

proof fn shifted_bytes(word: u64, count: Int, done: Int) {
  require 0 < count < 8, count - 8 <= done <= count
  decreases done + 8

  spec shifted = word <<% (64 - 8 * count)
  claim value_of_bytes(shifted, 8 - count + done) == value_of_bytes(word, max(done, 0))

  if done > count - 8 {
    shifted_bytes(word, count, done - 1)
    prove byte_of(shifted, 7 - count + done)
      == if done > 0 { byte_of(word, done - 1) } else { 0 } by bits
  }
}

// There's a sign or none at `start`, and then from one to seven digits, up to `point`.
spec fn has_whole_part(text: [u8], start: Int, point: Int) -> Bool {
  0 <= start < point <= text.size
    and 0 < point - first_digit(text, start) < 8
    and every i in first_digit(text, start)..point { '0' <= text[i] <= '9' }
}

spec fn first_digit(text: [u8], start: Int) -> Int { start + Int(text.get(start) == '-') }

spec fn signed(text: [u8], start: Int, size: Int) -> Int {
  if text.get(start) == '-' { -size } else { size }
}

proof fn spells_decimal(text: [u8], start: Int, point: Int, end: Int) {
  require has_whole_part(text, start, point), point <= end <= text.size
  require point == end or text[point] == '.', every i in point + 1..end { '0' <= text[i] <= '9' }

  spec fraction = text[min(point + 1, end)..end]
  spec size = value_of_digits(text[first_digit(text, start)..point] + fraction, 10)
  claim number_in(text[start..end])
    == Number { units: signed(text, start, size), places: fraction.size }
}

proof fn reads_decimal(text: [u8], start: Int, point: Int, end: Int) {
  require has_whole_part(text, start, point), point <= end <= text.size
  require point == end or text[point] == '.', every i in point + 1..end { '0' <= text[i] <= '9' }

  spec from = min(point + 1, end)
  spec count = min(end - from, 8)
  spec size = value_of_digits(text[first_digit(text, start)..point], 10) * 100_000_000
    + value_of_digits(text[from..from + count], 10) * pow10(8 - count)
  claim number_in(text[start..end]) is some(exact)
    and rough_value(exact) == signed(text, start, size)

  whole = text[first_digit(text, start)..point]
  fraction = text[from..end]
  spells_decimal(text, start, point, end)
  cuts_fraction(whole, fraction, text[start] == '-')
}

proof fn cuts_fraction(whole: [u8], fraction: [u8], is_negative: Bool) {
  require whole.size < 8, every digit in whole { '0' <= digit <= '9' }
  require every digit in fraction { '0' <= digit <= '9' }

  spec count = min(fraction.size, 8)
  spec all = value_of_digits(whole + fraction, 10)
  spec size = value_of_digits(whole, 10) * 100_000_000
    + value_of_digits(fraction[..count], 10) * pow10(8 - count)
  spec exact = Number { units: if is_negative { -all } else { all }, places: fraction.size }
  claim rough_value(exact) == if is_negative { -size } else { size }

  (kept, rest) = (fraction[..count], fraction[count..])
  number.digits_join(whole + kept, rest)
  number.digits_are_bounded(rest)
  pow10_grows(whole.size, 8)
  pow10_of_sum(count, 8 - count)

  number.truncates_to(exact, 8, max(8, fraction.size), size)
}
