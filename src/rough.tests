import sim
import ./helpers { angle }

fn read_all(text: Str) -> Int? {
  (value, end) = try read(text + ",".repeat(overrun), 0)
  if end == text.size { value } else { none }
}

test "the rest is cut off, toward zero" {
  expect of(angle("12.345")) == 1_234_500_000
  expect of(angle("-0.000000019")) == -1
  expect of(angle(each("0", "-0.0", "9e-9", "-1e-400"))) == 0
  expect of(angle("1.2e2")) == of(angle("120"))
  expect of(angle("-1e400")) <= of(angle("-9999999999.9")) < of(angle("-9999999.999999999"))
  expect of(angle("1e400")) == of(angle("1e10")) > of(angle("9999999.999999999"))
}

test "only plain decimals are read" {
  expect read_all("-0012.5") == -1_250_000_000 and read_all("7.") == 700_000_000
  expect read_all(each("", "-", ".5", "+1", "1e3", "12345678", "1.2.3", "--1", "1/", "1:", "1°"))
    is none
}

fn any_digits(count: Size) -> Text {
  List.filled_by(count, _ => sim.one_of(["0", "9", "{Sim.below(10)}"])).join("")
}

fn any_decimal() -> Text {
  "{sim.one_of(["", "-"])}{any_digits(1 + Sim.below(7))}.{any_digits(Sim.below(12))}"
}

test "reading agrees with the exact angle" (_seed: u8) {
  text = any_decimal()
  expect (text, read_all(text)) == (text, of(angle(text)))
}

test "a larger angle never has a smaller rough value" (_seed: u8) {
  a = angle("{any_decimal()}e{Sim.below(30) - 15}")
  b = angle("{any_decimal()}e{Sim.below(30) - 15}")
  expect if a.is_at_most(b) { of(a) <= of(b) } else { of(a) >= of(b) }
}
