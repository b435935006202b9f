part of number

// Two numbers can be compared at any scale that makes both whole.
pub proof fn compares_at(a: Number, b: Number, places: Int) {
  require places >= a.places, places >= b.places
  claim a.is_at_most(b) == (a.scaled(places) <= b.scaled(places))

  least = max(a.places, b.places)
  unfold a.is_at_most(b)
  rescales(a, least, places)
  rescales(b, least, places)
  scaling_keeps_order(a.scaled(least), b.scaled(least), pow10(places - least))
}

pub proof fn rescales(number: Number, few: Int, many: Int) {
  require number.places <= few <= many
  claim number.scaled(many) == number.scaled(few) * pow10(many - few)

  pow10_of_sum(few - number.places, many - few)
}

pub proof fn scaling_keeps_sign(number: Number, places: Int) {
  claim (number.scaled(places) < 0) == (number.units < 0)
  claim (number.scaled(places) == 0) == (number.units == 0)
  claim number.abs().scaled(places) == max(number.scaled(places), -number.scaled(places))
}

pub proof fn digits_join(high: [u8], low: [u8]) {
  decreases low.size
  claim value_of_digits(high + low, 10)
    == value_of_digits(high, 10) * pow10(low.size) + value_of_digits(low, 10)

  if low.size > 0 {
    digits_join(high, low[..low.size - 1])
    prove (high + low)[..high.size + low.size - 1] == high + low[..low.size - 1]
  }
}

pub proof fn zeros_are_zero(digits: [u8]) {
  require every digit in digits { digit == '0' }
  claim value_of_digits(digits, 10) == 0
}

pub proof fn size_is_within(number: Number, bound: Number) {
  spec is_within = number.abs().is_at_most(bound)
  claim is_within == (bound.negated().is_at_most(number) and number.is_at_most(bound))
  claim if number.units == 0 and bound.units >= 0 { is_within }

  places = max(number.places, bound.places)
  compares_at(number.abs(), bound, places)
  compares_at(bound.negated(), number, places)
  compares_at(number, bound, places)
  scaling_keeps_sign(number, places)
  scaling_keeps_sign(bound, places)
}

pub proof fn moving_point_keeps_value(long: Number, short: Number) {
  require (long.units == 0 and short.units == 0)
    or (long.places >= short.places and long.units == short.scaled(long.places))
  claim long.is_equal_to(short)

  compares_at(long, short, max(long.places, short.places))
  compares_at(short, long, max(long.places, short.places))
}
