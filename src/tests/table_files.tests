// How the position table and the limits are read, and which are refused.
import sim
import server/scenarios { write_file }
import ../main {
  Repeats, audit_jobs, failed, limits_csv, passed, positions_csv, refusal, with_cell,
  with_empty_rows, write_positions,
}

test "a mistake in a table is reported with its file and line" with scenarios {
  with_cell(() => {
    write_file("table", "{positions_csv}\nHOME,0,0,0,0,0,0")
    expect audit_jobs("good") == refusal("table:7: HOME is already on line 2")
    write_file("limits", "joint,min,max")
    expect audit_jobs("good") == refusal("limits: j1 has no limits")
  })
}

test "a joint that has no limits is refused" with scenarios {
  with_cell(() => {
    write_file("table", "name,j1,j2,j3,j4,j5,j6,J7\nHOME,0,0,0,0,30,0,0\n")
    expect audit_jobs("good") == refusal("table:1: j7 has no limits")
  })
}

test "a table with a NUL byte is refused, even in a column that's ignored" with scenarios {
  with_cell(() => {
    (file, text) = each(("table", positions_csv), ("limits", limits_csv))
    write_file(file, text.replace("\n", ",\u{0}\n") + ",")
    expect audit_jobs("good")
      == refusal("{file}: it has a NUL byte, so it's binary or UTF-16, not plain text")
  })
}

test "with a language, names that differ only in case are refused as repeats" with scenarios {
  with_cell(() => {
    write_positions("XHome XP1 XHOME^")
    write_file("a.src", "PTP XHome\n")
    expect audit_jobs("--language {each("krl", "rapid")} a.src")
      == refusal("table:4: XHOME is already on line 2")
    expect audit_jobs("a.src").exit_code == 0
  })
}

test "a table that can't be skimmed gives the same report" with scenarios {
  with_cell(() => {
    expected = audit_jobs("good")
    write_file("table", "\n{positions_csv}")
    expect audit_jobs("good") == expected
  })
}

test "headings may come in any order and case, and E1 isn't checked" with scenarios {
  with_cell(() => {
    write_file(
      "limits",
      "Max,Joint,MIN\r\n120,J5,-120\r\n170,1,-170\r\n110,j2,-90\r\n200,3,-70\r\n190,4,-190\r\n",
    )
    write_file(
      "table",
      "\u{feff},,,,,,\r\nJ5,J4,J3,J2,J1, Name ,E1\r\n0.001,0,0,0,0,HOME,999\r\n \r\n-0.0,0,0,111,0,\"SPARE\",0\r\n",
    )
    write_file("a.job", "MOVJ HOME\r\n")
    stdout = """
      Missing from the table: 0
      Out of limits: 1
        SPARE: j2 is 111, outside -90 to 110
          (no job uses it)
      Near a wrist singularity (|j5| <= 0): 1
        SPARE: j5 is -0.0
          (no job uses it)
      Unused positions: 1
        SPARE
      PASSED: checked 2 positions, and 1 reference in 1 job
      """

    expect audit_jobs("a.job", tolerance: "0") == passed(stdout)
  })
}

test "empty rows make no difference, except to a mistake's line" (count: Repeats) with scenarios {
  with_cell(() => {
    expected = audit_jobs("good")
    table = with_empty_rows(positions_csv, count)
    write_file("table", table)
    write_file("limits", with_empty_rows(limits_csv, count))
    expect audit_jobs("good") == expected

    // A row with anything in it is never taken for an empty one.
    write_file("table", "{table}\n{sim.one_of(["P9", ",,0", ",,,,,,,0"])}")
    line = positions_csv.lines().size + count + 1
    expect audit_jobs("good")
      == refusal("table:{line}: a row has a different number of cells than the header")
  })
}

test "columns that are ignored may have the same heading" with scenarios {
  with_cell(() => {
    expected = audit_jobs("good")

    // The second pair differ, but aren't UTF-8. They're two Russian words in Windows-1251.
    headings: List<u8> =
      each(copy "unit,unit".bytes, [0xc4, 0xe0, 0xf2, 0xe0, ',', 0xc7, 0xee, 0xed, 0xe0])
    (header, rows) = positions_csv.cut('\n')
    write_file("table", concat([
      header,
      ",",
      headings,
      "\n",
      (rows else "").replace("\n", ",,\n"),
      ",,",
    ]))
    expect audit_jobs("good") == expected
  })
}

// Puts a column of anything at all into each row, at one place.
fn add_other_column(edit rows: [List<List<u8>>]) {
  texts: List<List<u8>> = [[], [0xc4], [0xc7]]
    + ["unit", " Unit", "j", "0", "HOME", `"a,""b"`].map(text => copy text.bytes)
  column = Sim.below(rows[0].size + 1)
  for edit row in rows { row.insert(column, sim.one_of(texts)) }
}

test "other columns make no difference to the audit" (count: Repeats) with scenarios {
  with_cell(() => {
    expected = audit_jobs("good")
    for (file, text) in [("table", positions_csv), ("limits", limits_csv)] {
      var rows = text.lines().map(line => line.split(',').map(cell => copy cell.bytes))
      for _ in 0..count { add_other_column(edit rows) }

      // A table whose headings aren't on its first line isn't skimmed.
      write_file(file, concat([sim.one_of(["", "\n"]), rows.map(row => row.join(",")).join("\n")]))
    }

    expect audit_jobs("good") == expected
  })
}

test "a quoted cell on one line may have commas and doubled quotes" with scenarios {
  with_cell(() => {
    write_file(
      "table",
      [
        "name,note,j1,j2,j3,j4,j5,j6",
        `HOME,"May, 6"" gun",0,0,0,0,30,0`,
        `PICK,"""",0,150,0,0,30,0`,
        `DROP,"""",0,0,0,0,30,0`,
      ].join("\n") + "\n",
    )

    write_file("job", "MOVJ HOME\nMOVL PICK\n")
    stdout = """
      Missing from the table: 0
      Out of limits: 1
        PICK: j2 is 150, outside -90 to 110
          job:2
      Near a wrist singularity (|j5| <= 2): 0
      Unused positions: 1
        DROP
      FAILED: checked 3 positions, and 2 references in 1 job
      """

    expect audit_jobs("job") == failed(stdout)
  })
}

test "ditto marks can't hide a row of the table or the limits" with scenarios {
  with_cell(() => {
    table = """
      name,note,j1,j2,j3,j4,j5,j6
      HOME,taught in May,0,0,0,0,30,0
      PICK,",0,150,0,0,30,0
      DROP,",0,0,0,0,30,0
      """

    write_file("table", "{table}\n")
    write_file("job", "MOVJ HOME\nMOVL PICK\n")
    expect audit_jobs("job") == refusal("table:3: a cell runs over more than one line")

    limits = """
      joint,note,min,max
      1,,-170,170
      2,,-90,110
      3,,-70,200
      4,,-190,190
      5,data sheet,-120,120
      6,",-360,360
      7,",0,4000
      """

    write_file("limits", "{limits}\n".replace("\n", "\r\n"))
    write_file("table", "name,j1,j2,j3,j4,j5,j6\nHOME,0,0,0,0,30,400\n")
    write_file("job", "MOVJ HOME\n")
    expect audit_jobs("job") == refusal("limits:7: a cell runs over more than one line")
  })
}

// Each file as rows of cells, with a column of notes at any place.
fn files_with_notes() -> List<(Text, List<List<Text>>)> {
  [("table", positions_csv), ("limits", limits_csv)].map(((file, text)) => {
    var rows = text.lines().map(line => line.split(',').map(cell => "{cell}"))
    column = Sim.below(rows[0].size + 1)
    for edit row in rows { row.insert(column, "note") }
    ("{file}", rows)
  })
}

fn write_rows(file: Str, rows: [List<Text>]) {
  write_file(file, rows.map(row => row.join(",")).join(sim.one_of(["\n", "\r\n"])))
}

test "whatever is typed in the notes, a report is of each line as it stands" (count: Repeats)
    with scenarios {
  with_cell(() => {
    expected = audit_jobs("good")
    (file, plain_rows) = sim.one_of(files_with_notes())
    var rows = plain_rows
    column = rows[0].find("note") else panic("there's a column of notes")
    for _ in 0..count {
      rows[1 + Sim.below(rows.size - 1)][column] =
        sim.one_of([`"`, `"`, `""`, `"""`, `"a`, `6"`, `",`, `,"`, `"a,b"`, "\r", "\n"])
    }

    write_rows(file, rows)
    run = audit_jobs("good")
    expect run == expected or (run.exit_code == 2 and run.stdout == "")
  })
}

test "a line's end in any cell is refused, at the line where its row begins" (is_blank_row: Bool)
    with scenarios {
  with_cell(() => {
    (file, plain_rows) = sim.one_of(files_with_notes())
    var rows = plain_rows
    row = Sim.below(rows.size)
    if is_blank_row {
      rows.insert(row, List.filled(sim.one_of([1, rows[0].size]), ""))
    }

    column = Sim.below(rows[row].size)
    var cell = copy rows[row][column]
    cell.insert(Sim.below(cell.size + 1), sim.one_of(["\n", "\r", "\r\n", "\n\n"]))
    rows[row][column] = "\"{cell}\""
    write_rows(file, rows)
    expect audit_jobs("good") == refusal("{file}:{row + 1}: a cell runs over more than one line")
  })
}
