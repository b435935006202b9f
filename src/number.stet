// What a number's text means, in exact arithmetic. Only claims use this, so none of it is built.
part proofs/number

pub const decimal_digits = ascii_set("0123456789")

// The number units / 10^places. `places` may be negative.
pub spec data Number { units: Int, places: Int }

// The number that a text such as -12.5, +.5 or 1e-6 spells, if it spells one.
pub spec fn number_in(text: [u8]) -> Number? {
  opaque

  start = Int(text.size > 0 and text[0] is '+' | '-')
  point = text.skip(start, decimal_digits)
  fraction_start = point + Int(point < text.size and text[point] == '.')
  end = text.skip(fraction_start, decimal_digits)
  digits = text[start..point] + text[fraction_start..end]
  if digits.size == 0 { return none }

  exponent = try exponent_in(text[end..])
  size = value_of_digits(digits, 10)
  Number {
    units: if text[0] == '-' { -size } else { size },
    places: end - fraction_start - exponent,
  }
}

// An exponent may be left out, and has to fit in 32 bits.
pub spec fn exponent_in(text: [u8]) -> Int? {
  if text.size == 0 { return 0 }
  if text[0] is not 'e' | 'E' { return none }
  exponent = try parsed_int(text[1..])
  if -(1 << 31) <= exponent < 1 << 31 { exponent } else { none }
}

// The number times 10^places. It's only right if that's at least as many places as the number has.
pub spec fn Number.scaled(self, places: Int) -> Int { @units * pow10(places - @places) }

pub spec fn Number.is_at_most(self, other: Number) -> Bool {
  opaque

  places = max(@places, other.places)
  @scaled(places) <= other.scaled(places)
}

pub spec fn Number.is_equal_to(self, other: Number) -> Bool {
  @is_at_most(other) and other.is_at_most(self)
}

pub spec fn Number.negated(self) -> Number { Number { units: -@units, places: @places } }

pub spec fn Number.abs(self) -> Number {
  if @units < 0 { @negated() } else { self }
}

// The number times 10^places, with any fraction cut off toward zero.
pub spec fn Number.truncated(self, places: Int) -> Int {
  opaque

  size = @abs().scaled(max(@places, places)) / pow10(@places - places)
  if @units < 0 { -size } else { size }
}
