const table_names: List<Name> = ["P12", "P123", "P1", "HOME", "HOME_2", "E_2"]

// Returns each reference as NAME:LINE.
fn uses_in(job: [u8]) -> Text {
  finder = Finder.new(table_names) else panic("the table is small")
  finder.scan(job).uses.map(use => "{table_names[use.position]}:{use.line}").join(" ")
}

test "a reference is a whole name" {
  expect uses_in("P123") == "P123:1"
  expect uses_in("P12 P123,P1") == "P12:1 P123:1 P1:1"
  expect uses_in("HOME_2 HOME") == "HOME_2:1 HOME:1"
  expect uses_in(each("", "P1234", "XP12", "1P12", "_P12", "P12_", "P12P12", "HOME_", "p12")) == ""
}

test "anything but a letter, a digit or _ ends a name" {
  expect uses_in("\u{feff}P12(P1);\"HOME\"\tP123へ") == "P12:1 P1:1 HOME:1 P123:1"
  expect uses_in([0xff, 'P', '1', 0xfe]) == "P1:1"
}

test "lines are counted from 1, however they end" {
  expect uses_in("P1\n\nx P12\nP1\n".replace("\n", each("\n", "\r\n", "\r"))) == "P1:1 P12:3 P1:4"
}

test "an empty table has no uses" {
  finder = Finder.new([]) else panic("the table is small")
  expect finder.scan("P1").uses == []
}
