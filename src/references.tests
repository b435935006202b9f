const table_names: List<Name> = ["P12", "P123", "P1", "HOME", "HOME_2", "E_2", "ST1_PICK", "Home"]

fn scan(names: [Name], job: [u8]) -> References {
  finder = Finder.new(names) else panic("the table is small")
  finder.scan(job)
}

// These return each reference as NAME:LINE.
fn uses_in(job: [u8]) -> Text {
  scan(table_names, job).uses.map(use => "{table_names[use.position]}:{use.line}").join(" ")
}

fn missing_in(job: [u8]) -> Text {
  scan(table_names, job).missing.map(missing => "{missing.name}:{missing.line}").join(" ")
}

test "a reference is a whole name" {
  expect uses_in("P123") == "P123:1"
  expect uses_in("P12 P123,P1") == "P12:1 P123:1 P1:1"
  expect uses_in("HOME_2 HOME") == "HOME_2:1 HOME:1"
  expect uses_in(each("", "P1234", "XP12", "1P12", "_P12", "P12_", "P12P12", "HOME_", "p12")) == ""
}

test "anything but a letter, a digit or _ ends a name" {
  expect uses_in("\u{feff}P12(P1);\"HOME\"\tP123へ") == "P12:1 P1:1 HOME:1 P123:1"
  expect uses_in([0xff, 'P', '1', 0xfe]) == "P1:1"
}

test "lines are counted from 1, however they end" {
  expect uses_in("P1\n\nx P12\nP1\n".replace("\n", each("\n", "\r\n", "\r"))) == "P1:1 P12:3 P1:4"
}

test "an empty table has no uses" { expect scan([], "P1") == References {} }

test "names that differ in case are different positions" {
  expect uses_in("Home HOME home") == "Home:1 HOME:1"
}

test "a word that's numbered like a name in the table is missing" {
  expect missing_in("P1234 P012\nHOME_30,ST22_PICK p12")
    == "P1234:1 P012:1 HOME_30:2 ST22_PICK:2 p12:2"
  expect missing_in("P12 P XP9 P9_SPEED HOME_ HOME3 ST2 ST2_PICKED V100 100 go home") == ""
}
