import ./helpers { angle }

test "every spelling of a number has the same value" {
  a = angle(each("12.5", "+12.5", "0012.500", "1.25e1", "1.25E+01", "125e-1", ".125e2", "125.e-1"))
  expect a.is_at_most(angle("12.5")) and angle("12.5").is_at_most(a)
}

test "zero has no sign" {
  a = angle(each("0", "-0", "-0.000", "+.0", "0e99"))
  expect not a.is_negative()
  expect a.is_at_most(angle("0")) and angle("0").is_at_most(a)
}

test "nothing is rounded" {
  rising = [
    "-1e400", "-170.00000000000000000001", "-170", "-1e-400", "0", "1e-400",
    "6.123233995736766e-17", "169.99999999999999999999", "170", "170.00000000000001", "1e400",
  ]

  for i, a in rising {
    for j, b in rising { expect angle(a).is_at_most(angle(b)) == (i <= j) }
  }
}

test "what isn't a number is refused" {
  expect Angle.read(each("", "-", ".", "e1", "1e", "1e1.5", "1e1E1", "1.2.3", "--1", "-+1")) is none
  expect Angle.read(each("nan", "inf", "1,5", "1 2", "0x10", "12°", "1e99999999999")) is none
}

type Thousandths = Int where -1200 <= it <= 1200
type Shift = Int where -3 <= it <= 3

// A number that can be both written out and compared as an integer.
data Sample { thousandths: Thousandths, shift: Shift }

fn Sample.millionths(self) -> Int { @thousandths * Int(10).pow(@shift + 3) }

fn Sample.angle(self) -> Angle {
  size = @thousandths.abs()
  sign = if @thousandths < 0 { "-" } else { "" }
  angle("{sign}{size / 1000}.{(size % 1000).zero_pad(3)}e{@shift}")
}

test "angles compare as integers do" (a: Sample, b: Sample) {
  expect a.angle().is_negative() == (a.millionths() < 0)
  expect a.angle().is_at_most(b.angle()) == (a.millionths() <= b.millionths())
  expect a.angle().is_no_larger_than(b.angle()) == (a.millionths().abs() <= b.millionths().abs())
}

test "any text is refused or prints as it was written" (text: Text) {
  if Angle.read(text) is some(a) { expect "{a}" == text }
}
