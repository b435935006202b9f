const five_joints = "joint,min,max\n1,-1,1\n2,-2,2\n3,-3,3\n4,-4,4\n5,-5,5\n"
const header = "name,j1,j2,j3,j4,j5\n"

// Each of these returns what was read, or else the failure.
fn limits_in(text: Str) -> Text {
  limits = read_limits(text) catch e { return describe(e) }
  limits.map(range => "{range.min}..{range.max}").join(" ")
}

fn positions_in(text: Str, ignores_case: Bool = false) -> Text {
  positions = read_positions(text, read_limits(five_joints), ignores_case) catch e {
    return describe(e)
  }

  positions.map(position => "{position.name} {position.pose}").join("; ")
}

fn describe(e: Invalid) -> Text {
  if e.line is some(line) { "{line}: {e.message}" } else { e.message }
}

test "limits are found by joint and by column, in any order" {
  expect limits_in(five_joints) == "-1..1 -2..2 -3..3 -4..4 -5..5"
  expect limits_in("Max, Joint ,MIN\n6,J6,6\n5,j5,0\n4, 4 ,0\n3,3,0\n2,2,0\n1,1,0")
    == "0..1 0..2 0..3 0..4 0..5 6..6"
}

test "limits that leave a joint in doubt are refused" {
  expect limits_in("") == "1: there's no column called joint"
  expect limits_in("joint,min,max\n1,0,0\n2,0,0\n3,0,0\n4,0,0") == "j5 has no limits"
  expect limits_in("{five_joints}{each("0", "7")},0,1") == "j6 has no limits"
  expect limits_in("{five_joints}J2,0,1") == "7: j2 is listed twice"
  expect limits_in("{five_joints}6,1,-1") == "7: min is above max"
  expect limits_in("{five_joints}6,,1") == `7: min is "", which isn't a number`
  expect limits_in("{five_joints}wrist,0,1") == `7: "wrist" isn't a joint, such as j1`
}

test "a table may come from a spreadsheet" {
  text =
    "\u{feff}Note,J5,J4,J3,J2,J1,Name\r\n\"a, b\",5,4,3,2, 1.0 , P1\r\n,,,,,,\r\n\r\n,0,0,0,0,0,p1"
  expect positions_in(text) == "P1 [1.0, 2, 3, 4, 5]; p1 [0, 0, 0, 0, 0]"
  expect positions_in(header) == ""
}

test "an empty row needn't be as wide as the headings, or come after them" {
  row = "P1,1,2,3,4,5\n"
  text = each("{header}{row} \n", "{header},,\n{row}", ",,,,,\n{header}{row}")
  expect positions_in(text) == "P1 [1, 2, 3, 4, 5]"
}

test "a table has to have the same joints as the limits" {
  expect positions_in("name,j1,j2,j3,j5\n") == "1: there's no column called j4"
  expect positions_in("name,j1,j2,j3,j4,j5,J6\n") == "1: j6 has no limits"
}

test "a heading that's repeated in another case is refused" {
  expect positions_in("name,j1,j2,j3,j4,j5,{each("J5", " Name")}\n").starts_with("1: ")
}

test "no column that's read may be repeated" {
  repeated = "1: two columns have the same name"
  expect positions_in("{each(header.trim().split(',').list())},{header}") == repeated
  expect limits_in("{each("joint", "min", "max")},joint,min,max\n") == repeated
}

test "a bad row is refused with its line" {
  expect positions_in("{header}P1,0,0,0,0,0\n\nP1,1,1,1,1,1") == "4: P1 is already on line 2"
  expect positions_in("{header}P1,0,0,nan,0,0") == `2: j3 is "nan", which isn't a number`
  expect positions_in("{header}P-1,0,0,0,0,0") == "2: the name \"P-1\" {names.rule}"
  expect positions_in("{header}P1,0,0,0,0").starts_with("2: ")
  expect positions_in("{header}P1,0,0,0,0,1,5").starts_with("2: ")
}

test "no text makes a reader panic" (text: Text) {
  _ = limits_in(text)
  _ = limits_in(five_joints + text)
  _ = positions_in(header + text)
}

test "names that differ only in case are repeats if case is ignored" {
  text = "{header}Home,0,0,0,0,0\nP1,0,0,0,0,0\nHOME,0,0,0,0,0\nP1,0,0,0,0,0"
  expect positions_in(text, ignores_case: true) == "4: HOME is already on line 2"
  expect positions_in(text) == "5: P1 is already on line 3"
}
