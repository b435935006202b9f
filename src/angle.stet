// Joint angles, kept exactly as they were written.
//
// A float would round 170.00000000000001 down to a limit of 170, and a Decimal has too few places
// for the 6.123233995736766e-17 that simulators export. Angles are only compared, so this keeps
// their digits.
part proofs/angle

import ./number { Number, decimal_digits, exponent_in, number_in }

type Sign = Int where -1 <= it <= 1

// The value is sign × 0.digits × 10^exponent. The digits neither begin nor end with 0, and zero has
// no digits and an exponent of 0, so equal values differ only in how they were written.
pub type Angle { sign: Sign, exponent: Int, digits: Text, pub readonly written: Text }
  claim are_significant(@digits) and (@sign == 0) == (@digits.size == 0)
  claim number_in(@written) is some(value) and value.is_equal_to(kept(@sign, @exponent, @digits))

// The number that the angle was written as.
pub spec fn Angle.value(self) -> Number { number_in(@written) else never }

pub Angle is Shown {
  fn text(self) -> Text { @written }
}

// Reads a number such as -12.5, +.5 or 1e-6.
pub fn Angle.read(written: Str) -> Angle? {
  // Every number is read, and nothing else is.
  claim (result is not none) == (number_in(written) is not none)
  claim if result is some(angle) { angle.written == written }

  is_negative = written.starts_with("-")
  unsigned = if is_negative { written.trim_prefix("-") } else { written.trim_prefix("+") }
  (mantissa, power) = unsigned.cut(if unsigned.has('E') { 'E' } else { 'e' })
  (whole, fraction) = mantissa.cut('.')
  all_digits = "{whole}{fraction else ""}"
  spec start = written.size - unsigned.size
  spec end = start + mantissa.size
  proof {
    point = start + whole.size
    prove all_digits == written[start..point] + written[min(point + 1, end)..end]
    cuts_find_parts(written, start, if unsigned.has('E') { 'E' } else { 'e' }, end, point)
  }

  shift = if power is some(text) { try i32.of(try text.to_int()) } else { i32(0) }
  prove exponent_in(written[end..]) == Int(shift)
  if all_digits.is_empty() or not all_digits.bytes.all(byte => decimal_digits.has(byte)) {
    return none
  }

  proof trimming_keeps_value(
    all_digits,
    if is_negative { -1 } else { 1 },
    all_digits.size - whole.size - shift,
  )
  digits = all_digits.trim_chars("0")
  if digits.is_empty() { return Angle { sign: 0, exponent: 0, digits, written } }

  exponent = whole.size - all_digits.skip(0, "0") + shift
  Angle { sign: if is_negative { -1 } else { 1 }, exponent, digits, written }
}

pub fn Angle.is_negative(self) -> Bool {
  claim result == (@value().units < 0)

  @sign < 0
}

pub fn Angle.is_at_most(self, other: Angle) -> Bool {
  claim result == @value().is_at_most(other.value())

  proof {
    places = max(enough_places(self), enough_places(other))

    // With that many places, both angles are whole numbers.
    scales_to_digits(self, places)
    scales_to_digits(other, places)
  }

  if @sign != other.sign { return @sign < other.sign }
  if @is_negative() { other.is_no_larger_than(self) } else { @is_no_larger_than(other) }
}

pub fn Angle.is_no_larger_than(self, other: Angle) -> Bool {
  claim result == @value().abs().is_at_most(other.value().abs())

  proof sizes_compare_by_digits(self, other)
  if @sign == 0 or other.sign == 0 { return @sign == 0 }
  if @exponent != other.exponent { @exponent < other.exponent } else { @digits <= other.digits }
}

// Returns the angle times 10^places, with any fraction cut off. If that has more than `max_digits`
// digits, it returns 10^max_digits, with the angle's sign.
pub fn Angle.truncated(self, places: Size, max_digits: Size) -> Int {
  require max_digits <= 18

  claim result == max(-pow10(max_digits), min(@value().truncated(places), pow10(max_digits)))

  proof truncates_to_digits(self, places, max_digits)
  size = @exponent + places
  if size > max_digits { return @sign * Int(10).pow(max_digits) }

  var value = 0
  for i in 0..size {
    invariant value == leading(@digits, i)

    value = value * 10 + (@digits.get(i) else '0') - '0'
  }

  @sign * value
}
