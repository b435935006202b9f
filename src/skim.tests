import sim
import system { FakeDisk }
import ./helpers { angle, ids_in }
import ./name_set { NameSet }

with Fs, Disk, FileInfo, FileControl = FakeDisk.new()

const limits_csv = "joint,min,max\n1,-170,170\n2,-0.5,1.25\n3,1e-9,1e20\n4,-2e-9,0\n5,-3,3\n"
const header = "name,j1,j2,j3,j4,j5,note\n"

// What the report can say of a table.
fn describe(table: CheckedTable) -> Text {
  var text = "{table.names.size} names:"
  set = NameSet.of(table.names) else return "a name is repeated"
  for id in ids_in(set.list) {
    name = set.list.name(id)
    text.add(" {name.utf8_lossy()} {set.is_flagged(id, name.size)}")
  }

  for id, entry in table.flagged {
    text.add("\n{id} {entry.name} {entry.out_of_limits} {entry.singular_wrist else "-"}")
  }

  text
}

fn skimmed(text: [u8], limits: Str, piece_size: Size) -> Text? {
  Fs.files["table"] = text
  describe(try read(io.reader("table"), tables.read_limits(limits), angle("0.5"), piece_size))
}

fn plainly_read(text: [u8], limits: Str) -> Text? {
  ranges = tables.read_limits(limits)
  if text.has(0) { return none }
  positions = tables.read_positions(text.utf8_lossy(), ranges) catch _ { return none }
  describe(CheckedTable.of(positions, ranges, angle("0.5")))
}

const wide_limits = "joint,min,max\n1,-9,9\n2,-9,9\n3,-9,9\n4,-9,9\n5,-9,9\n"

test "a table from a spreadsheet is skimmed, however it's cut into pieces" {
  text = "\u{feff}Note,J5,J4,J3,J2,J1,Name\r\n\"a, \"\"b\"\"\",5,4,3,\"2\", 1.0 ,\" P1\"\r\n"
    + ",,,,,,\r\n\r\n\n,0,0,0,0,0,p1\n,1,1e1,1,1,9,P2\né,1,1,1,1,-9.000000001,P3"
  expected = plainly_read(text, wide_limits) else panic("the table should be valid")
  expect skimmed(text, wide_limits, each(1..150)) == expected
}

test "a row of blank cells doesn't shift the names of the rows after it" {
  blank = each(",,,,,,", "\"\",\" \",,,,,\"\t\"", "\u{a0},,,,,,\u{feff}", "", "\r")
  text = "{header}{blank}\nP1,1,1,1,1,1,\n{blank}\nP2,10,1,1,1,1,\n{blank}\nP3,1,1,1,1,0,\n"
  expected = plainly_read(text, wide_limits) else panic("the table should be valid")
  expect expected.starts_with("3 names: P1 false P2 true P3 true")
  expect skimmed(text, wide_limits, each(1, 1000)) == expected
}

test "a table that's wrong is left to the plain reader" {
  row = each(
    "P1,1,1,1,1,1",
    "P1,1,1,1,1,1,,",
    "P-1,1,1,1,1,1,",
    ",1,1,1,1,1,",
    "P1,1,1,1,1,1x,",
    "P1,1,1,1,,1,",
    "P1,1,1,1,1,1,a\"b",
    "P1,1,1,1,1,1,\"a\"b",
    "P1,1,1,1,1,1,\"a",
    "P1,1,1,1,1,1,\"a, \"\"b\"\"\n\"",
    "P1,1,1,1,1,1,\"\nP2,10,1,1,1,1,\"",
    "P1,1,1,1,1,\"1\r\",",
    "\"\",\" \",,,,,\"\n\"",
    "P1,1,1,1,1,1,a\r",
    "P1,1,1,1,1,1,a\rb",
    "P1,1,1,1,1,1,\u{0}",
    "\u{feff}P1,1,1,1,1,1,",
    "\rP1,1,1,1,1,1,",
    "x",
  )

  text = "{header}P0,1,1,1,1,1,\n{row}"
  expect plainly_read(text, wide_limits) is none

  // With pieces of 14 bytes, the wrong row is left to the last one.
  expect skimmed(text, wide_limits, each(1, 14, 1000)) is none
}

test "an empty row of another width is left to the plain reader, which ignores it" {
  rows = "{header}P0,1,1,1,1,1,\n"
  text = rows + each(" ", ",", ",,,,,,,")
  expect plainly_read(text, wide_limits) == "1 names: P0 false"
  expect skimmed(text, wide_limits, each(1, 14, 1000)) is none
}

test "an angle that isn't UTF-8 is left to the plain reader" {
  text = concat(["{header}P1,1,1,1,1,1", [u8(0xb0)], ",\n"])
  expect plainly_read(text, wide_limits) is none
  expect skimmed(text, wide_limits, 1000) is none
}

test "a header that's wrong is left to the plain reader" {
  text = each("", "{header.trim()}\r", "\u{feff}\u{feff}{header}\n", "\u{0},{header}\n", "name\n\n")
  expect plainly_read(text, wide_limits) is none
  expect skimmed(text, wide_limits, 1000) is none
}

// Each joint's are within its limits, at them, or just outside.
const angles: List<List<Text>> = [
  ["12.345", "-169.99999999", "170", "170.000000001", "-170.00000001", "99999999", "+1", "1e2"],
  ["1", "1.25", "1.2499999999", "1.2500000001", "-0.5", "-0.50000001", "-0.", ".7"],
  ["9999999.9", "0", "0.000000001", "0.0000000009", "0.00000001", "-0.00000001", "2e20"],
  ["0", "-0.000000001", "-0.000000003", "0.000000001"],
  ["2", "-2", "0.5", "-0.500000001", "-0.50000001", "0.49999999", "-0", "3.1"],
]

fn any_cell(text: Str) -> Text {
  sim.one_of([text + "", text + "", " {text}\t", "\"{text}\""])
}

fn any_table(row_count: Size) -> List<u8> {
  var text = copy header
  for row in 0..row_count {
    cells = angles.map(choices => if Sim.below(4) == 0 { sim.one_of(choices) } else { choices[0] })
    text.add((["P{row}"] + cells).map(cell => any_cell(cell)).join(","))
    text.add(sim.one_of([",", ",é", ",\"a,\"\"\""]))
    text.add(sim.one_of(["\n", "\n", "\r\n", "\n\n", "\n,,, ,,,\n"]))
  }

  text.into_bytes()
}

test "generated tables agree with the plain reader" (size: u8) {
  limits = limits_csv.replace("-2e-9,0", sim.one_of(["-2e-9,0", "-1,1"]))
  text = any_table(size / 16 + 1)
  trace(text.utf8_lossy())
  expected = plainly_read(text, limits) else panic("the table should be valid")
  expect skimmed(text, limits, Sim.below(200) + 1) == expected
}

test "a damaged table is skimmed only if the plain reader takes it" (size: u8) {
  var text = any_table(size % 3 + 1)
  at = Sim.below(text.size)
  text.replace_range(at, at + Sim.below(2), sim.one_of(["", ",", "\"", "\r", "\n", ".", "-"]).bytes)
  trace(text.utf8_lossy())
  limits = limits_csv.replace("-2e-9,0", "-1,1")
  if skimmed(text, limits, Sim.below(200) + 1) is some(table) and table != "a name is repeated" {
    expect plainly_read(text, limits) == table
  }
}

test "one wrong byte anywhere is skimmed only as the plain reader takes it" {
  whole = "{header}P1,1,\"2\", 3,4.5,0,\"a\"\"\"\r\n,,,,,,\nP2,10,-1,1,1,1,b\n"
  damage = each("", ",", "\"", "\r", "\n", " ", "x")
  for at in 0..whole.size {
    for removed in 0..=1 {
      text = whole[..at] + damage + whole[at + removed..]
      table = skimmed(text, wide_limits, 1000) else continue
      expect (text, plainly_read(text, wide_limits)) == (text, some(table))
    }
  }
}
