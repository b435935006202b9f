// Angles as whole numbers of hundred-millionths, with the rest cut off.
//
// A larger angle never has a smaller rough value. So if two rough values differ, the angles differ
// the same way, and only a tie needs their exact digits.
part proofs/rough

import ./angle { Angle }
import ./arm { Limits, Tolerance }
import ./number { Number, decimal_digits, number_in }

const places = 8

// `read` needs this many bytes after a number.
pub const overrun = 16

// Angles of 1e10 or more all tie with each other, and are beyond any that `read` accepts.
pub fn of(angle: Angle) -> Int {
  claim result == rough_value(angle.value())

  angle.truncated(places, max_digits: 18)
}

pub spec fn rough_value(exact: Number) -> Int {
  max(-pow10(18), min(exact.truncated(places), pow10(18)))
}

// Reads a number such as -12.345 at `start`, and returns its rough value and where it stops.
// Returns none unless it has from one to seven digits before any point.
pub inline fn read(text: [u8], start: Size) -> (Int, Size)? {
  claim if result is some((value, end)) {
    start < end <= text.size
      and (every at in start..end { text[at] is '0'..='9' | '-' | '.' })
      and number_in(text[start..end]) is some(exact)
      and value == rough_value(exact)
  }

  is_negative = text[start] == '-'
  var at = start + Int(is_negative)
  (whole, whole_size) = digits_at(text, at)
  if whole_size is 0 | 8 { return none }

  proof shifting_keeps_value(text, at, whole, whole_size)
  at += whole_size
  spec point = at
  var value = value_of(whole <<% (64 - 8 * whole_size)) * Int(10).pow(places)
  if text[at] == '.' {
    (fraction, size) = digits_at(text, at + 1)
    proof padding_scales_value(text, at + 1, fraction, size)
    value += value_of(fraction)
    at += 1 + size
    if size == places { at = text.skip(at, decimal_digits) }
  }

  proof reads_decimal(text, start, point, at)
  (value * (1 - 2 * Int(is_negative)), at)
}

// Returns the values of up to eight digits, one in each byte with zeros after them, and how many.
inline fn digits_at(text: [u8], at: Size) -> (u64, Size) {
  claim has_digits(text, at, result.0, result.1)
  claim result.1 == 8 or text[at + result.1] is not '0'..='9'

  values = text.load_le64(at) ^ 0x3030_3030_3030_3030
  proof loaded_word_has_bytes(text, at)

  // Only a byte that's no digit can carry into the next, and the first of those ends the number.
  not_digits = ((values +% 0x7676_7676_7676_7676) | values) & 0x8080_8080_8080_8080
  before_first = ((not_digits >> 7) -% 1) & ~(not_digits >> 7)
  (values & before_first, not_digits.trailing_zeros() / 8)
}

// Joins eight digits into pairs, then fours, and then one number. The lowest byte comes first.
inline fn value_of(digits: u64) -> Int {
  claim if are_digit_values(digits) { result == value_of_bytes(digits, 8) }

  pairs = ((digits *% (10 * 0x100 + 1)) >> 8) & 0x00ff_00ff_00ff_00ff
  fours = ((pairs *% (100 * 0x1_0000 + 1)) >> 16) & 0x0000_ffff_0000_ffff
  Int((fours *% (10_000 * 0x1_0000_0000 + 1)) >> 32)
}

// The rough values that settle that a joint breaks neither rule.
pub type Safe { above: Int, below: Int, size_above: Int }

pub fn Safe.for_joint(joint: Size, limits: Limits, tolerance: Tolerance) -> Safe {
  claim result.is_for(joint, limits, tolerance)

  size_above = if joint == arm.wrist_joint - 1 { of(tolerance) } else { -1 }
  Safe { above: of(limits[joint].min), below: of(limits[joint].max), size_above }
}

pub spec fn Safe.is_for(self, joint: Int, limits: Limits, tolerance: Tolerance) -> Bool {
  0 <= joint < limits.size
    and @above == rough_value(limits[joint].min.value())
    and @below == rough_value(limits[joint].max.value())
    and (joint != 4 or @size_above == rough_value(tolerance.value()))
}

// An angle whose rough value is safe is within its limits, and isn't near a singularity.
pub proof fn safe_is_sound(
  safe: Safe,
  exact: Number,
  value: Int,
  joint: Int,
  limits: Limits,
  tolerance: Tolerance,
) {
  require safe.is_for(joint, limits, tolerance), value == rough_value(exact)
  claim if safe.has(value) { arm.is_sound(exact, joint, limits, tolerance) }

  (low, high) = (limits[joint].min.value(), limits[joint].max.value())
  number.any_two_compare(exact, low)
  number.truncating_keeps_order(exact, low, places)
  number.truncating_keeps_order(high, exact, places)
  number.truncates_at(exact, places, max(places, exact.places))
}

pub inline fn Safe.has(self, value: Int) -> Bool {
  (@above < value) & (value < @below) & (value.abs() > @size_above)
}
