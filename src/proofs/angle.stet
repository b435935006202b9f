part of angle

spec fn are_digits(digits: [u8]) -> Bool {
  every digit in digits { '0' <= digit <= '9' }
}

spec fn are_significant(digits: [u8]) -> Bool {
  are_digits(digits) and (digits.size == 0 or (digits[0] != '0' and digits[digits.size - 1] != '0'))
}

// The number sign × 0.digits × 10^exponent.
spec fn kept(sign: Int, exponent: Int, digits: [u8]) -> Number {
  Number { units: sign * value_of_digits(digits, 10), places: digits.size - exponent }
}

spec fn enough_places(angle: Angle) -> Int {
  max(angle.value().places, angle.digits.size - angle.exponent)
}

spec fn digit_at(digits: [u8], at: Int) -> Int {
  if 0 <= at < digits.size { digits[at] - '0' } else { 0 }
}

// The value of the first `count` digits, with zeros after them if there are too few.
spec fn leading(digits: [u8], count: Int) -> Int {
  decreases max(count, 0)

  if count <= 0 {
    0
  } else {
    10 * leading(digits, count - 1) + digit_at(digits, count - 1)
  }
}

proof fn leading_is_value(digits: [u8], count: Int) {
  require are_digits(digits), count >= 0
  decreases count
  claim if count <= digits.size {
    leading(digits, count) == value_of_digits(digits[..count], 10)
  }

  claim if count >= digits.size {
    leading(digits, count) == value_of_digits(digits, 10) * pow10(count - digits.size)
  }

  if count > 0 { leading_is_value(digits, count - 1) }
}

proof fn leading_is_bounded(digits: [u8], count: Int) {
  require are_digits(digits)
  decreases max(count, 0)
  claim 0 <= leading(digits, count) < pow10(count)
  claim if count > 0 and digit_at(digits, 0) > 0 { leading(digits, count) >= pow10(count - 1) }

  if count > 0 { leading_is_bounded(digits, count - 1) }
}

proof fn leading_keeps_order(a: [u8], b: [u8], count: Int) {
  require are_digits(a), are_digits(b), count >= 0
  decreases count
  claim if leading(a, count) == leading(b, count) {
    every i in 0..count { digit_at(a, i) == digit_at(b, i) }
  }

  claim if leading(a, count) < leading(b, count) { a < b }

  if count > 0 {
    leading_keeps_order(a, b, count - 1)
    if leading(a, count - 1) == leading(b, count - 1) and leading(a, count) < leading(b, count) {
      common = min(count - 1, a.size)
      less_past(a, b, common)
    }
  }
}

proof fn scales_to_digits(angle: Angle, places: Int) {
  require places >= enough_places(angle)

  spec size = leading(angle.digits, angle.exponent + places)
  claim angle.value().scaled(places) == angle.sign * size
  claim angle.value().abs().scaled(places) == size
  claim size >= 0 and (size == 0) == (angle.sign == 0)
  claim (angle.value().units < 0) == (angle.sign < 0)

  exact = kept(angle.sign, angle.exponent, angle.digits)
  number.compares_at(angle.value(), exact, places)
  leading_is_value(angle.digits, angle.exponent + places)
}

proof fn sizes_compare_by_digits(a: Angle, b: Angle) {
  claim a.value().abs().is_at_most(b.value().abs())
    == if a.sign == 0 or b.sign == 0 {
      a.sign == 0
    } else {
      a.exponent < b.exponent or (a.exponent == b.exponent and a.digits <= b.digits)
    }

  places = max(enough_places(a), enough_places(b))
  (a_count, b_count) = (a.exponent + places, b.exponent + places)
  scales_to_digits(a, places)
  scales_to_digits(b, places)
  number.compares_at(a.value().abs(), b.value().abs(), places)
  leading_is_bounded(a.digits, a_count)
  leading_is_bounded(b.digits, b_count)
  if a_count < b_count { pow10_grows(a_count, b_count - 1) }
  if a_count > b_count { pow10_grows(b_count, a_count - 1) }
  if a_count == b_count { same_length_compares(a.digits, b.digits, a_count) }
}

proof fn same_length_compares(a: [u8], b: [u8], count: Int) {
  require are_significant(a), are_significant(b), count >= a.size, count >= b.size
  claim (leading(a, count) <= leading(b, count)) == (a <= b)

  leading_keeps_order(a, b, count)
  leading_keeps_order(b, a, count)
  if leading(a, count) == leading(b, count) {
    prove digit_at(a, a.size - 1) == digit_at(b, a.size - 1)
  }
}

// Cutting a text at its e and its point finds the parts that number_in reads in order.
proof fn cuts_find_parts(text: [u8], start: Int, mark: u8, end: Int, point: Int) {
  require start == Int(text.size > 0 and text[0] is '+' | '-'), start <= point <= end <= text.size
  require mark == if text[start..].has('E') { 'E' } else { 'e' }
  require end == text.size or text[end] == mark, every i in start..end { text[i] != mark }
  require point == end or text[point] == '.', every i in start..point { text[i] != '.' }

  spec fraction_start = min(point + 1, end)
  spec digits = text[start..point] + text[fraction_start..end]
  claim (number_in(text) is not none)
    == (digits.size > 0 and are_digits(digits) and exponent_in(text[end..]) is not none)
  claim if number_in(text) is some(value) and exponent_in(text[end..]) is some(exponent) {
    value.units == value_of_digits(digits, 10) * (if text[0] == '-' { -1 } else { 1 })
      and value.places == end - fraction_start - exponent
  }
}

proof fn trimming_keeps_value(all: [u8], sign: Int, places: Int) {
  require are_digits(all), sign is -1 | 1

  spec digits = all.trim_chars("0")
  spec value = Number { units: value_of_digits(all, 10) * sign, places }
  claim are_significant(digits)
  claim if digits.size == 0 {
    value.is_equal_to(kept(0, 0, digits))
  } else {
    value.is_equal_to(kept(sign, all.size - places - all.skip(0, "0"), digits))
  }

  end = all.skip_back("0")
  start = all[..end].skip(0, "0")
  prove digits == all[start..end]
  zeros_around(all, start, end)
  if digits.size == 0 { number.moving_point_keeps_value(value, kept(0, 0, digits)) }
}

proof fn zeros_around(all: [u8], start: Int, end: Int) {
  require 0 <= start <= end <= all.size
  require every digit in all[..start] { digit == '0' }
  require every digit in all[end..] { digit == '0' }
  claim value_of_digits(all, 10) == value_of_digits(all[start..end], 10) * pow10(all.size - end)

  number.digits_join(all[..start], all[start..end])
  number.digits_join(all[..end], all[end..])
}

proof fn leading_is_whole_part(digits: [u8], count: Int, more: Int) {
  require are_digits(digits), more >= 0
  decreases more
  claim number.is_whole_part(leading(digits, count), leading(digits, count + more), pow10(more))

  if more > 0 { leading_is_whole_part(digits, count, more - 1) }
}

proof fn truncates_to_digits(angle: Angle, places: Int, max_digits: Int) {
  require max_digits >= 0

  spec size = leading(angle.digits, angle.exponent + places)
  claim angle.value().truncated(places) == angle.sign * size
  claim size >= 0 and Int(10).power(max_digits) == pow10(max_digits)
  claim if angle.exponent + places <= max_digits {
    size < pow10(max_digits)
  } else {
    angle.sign == 0 or size >= pow10(max_digits)
  }

  count = angle.exponent + places
  fine = max(places, enough_places(angle))
  scales_to_digits(angle, fine)
  leading_is_whole_part(angle.digits, count, fine - places)
  number.truncates_to(angle.value(), places, fine, size)
  leading_is_bounded(angle.digits, count)
  if count <= max_digits {
    pow10_grows(count, max_digits)
  } else {
    pow10_grows(max_digits, count - 1)
  }
}
