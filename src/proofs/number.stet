part of number

// Two numbers can be compared at any scale that makes both whole.
pub proof fn compares_at(a: Number, b: Number, places: Int) {
  require places >= a.places, places >= b.places
  claim a.is_at_most(b) == (a.scaled(places) <= b.scaled(places))

  least = max(a.places, b.places)
  rescales(a, least, places)
  rescales(b, least, places)
}

pub proof fn rescales(number: Number, few: Int, many: Int) {
  require number.places <= few <= many
  claim number.scaled(many) == number.scaled(few) * pow10(many - few)

  pow10_of_sum(few - number.places, many - few)
}

pub proof fn digits_join(high: [u8], low: [u8]) {
  decreases low.size
  claim value_of_digits(high + low, 10)
    == value_of_digits(high, 10) * pow10(low.size) + value_of_digits(low, 10)

  if low.size > 0 { digits_join(high, low[..low.size - 1]) }
}

pub proof fn zeros_are_zero(digits: [u8]) {
  require every digit in digits { digit == '0' }
  claim value_of_digits(digits, 10) == 0
}

pub proof fn moving_point_keeps_value(long: Number, short: Number) {
  require (long.units == 0 and short.units == 0)
    or (long.places >= short.places and long.units == short.scaled(long.places))
  claim long.is_equal_to(short)
}

// `whole` is the number's size with its fraction cut off, if it's within one of it at a finer
// scale.
pub spec fn is_whole_part(whole: Int, size: Int, unit: Int) -> Bool {
  whole * unit <= size < whole * unit + unit
}

pub proof fn truncates_at(number: Number, places: Int, fine: Int) {
  require fine >= places, fine >= number.places

  spec size = number.abs().truncated(places)
  claim size >= 0 and is_whole_part(size, number.abs().scaled(fine), pow10(fine - places))
  claim number.truncated(places) == if number.units < 0 { -size } else { size }

  least = max(number.places, places)
  rescales(number.abs(), least, fine)
  pow10_of_sum(least - places, fine - least)
  quotient_is_whole_part(number.abs().scaled(least), pow10(least - places), pow10(fine - least))
}

proof fn quotient_is_whole_part(size: Int, unit: Int, factor: Int) {
  require size >= 0, unit > 0, factor > 0
  claim size / unit >= 0 and is_whole_part(size / unit, size * factor, unit * factor)
}

pub proof fn truncating_keeps_order(a: Number, b: Number, places: Int) {
  claim if a.is_at_most(b) { a.truncated(places) <= b.truncated(places) }

  fine = max(places, max(a.places, b.places))
  compares_at(a, b, fine)
  truncates_at(a, places, fine)
  truncates_at(b, places, fine)
}

pub proof fn truncates_to(number: Number, places: Int, fine: Int, whole: Int) {
  require fine >= places, fine >= number.places
  require is_whole_part(whole, number.abs().scaled(fine), pow10(fine - places))
  claim number.truncated(places) == if number.units < 0 { -whole } else { whole }

  truncates_at(number, places, fine)
}

pub proof fn any_two_compare(a: Number, b: Number) { claim a.is_at_most(b) or b.is_at_most(a) }

pub proof fn digits_are_bounded(digits: [u8]) {
  require every digit in digits { '0' <= digit <= '9' }
  decreases digits.size
  claim value_of_digits(digits, 10) < pow10(digits.size)

  if digits.size > 0 { digits_are_bounded(digits[..digits.size - 1]) }
}
