// Which files are taken for jobs, and which are refused.
import csv
import sim
import server/scenarios { write_file }
import ../main { Stray, audit_jobs, home_and_old, passed, refusal, with_cell, with_empty_rows }
import ../tables

test "a job that can't be audited stops the run, with no report" with scenarios {
  with_cell(() => {
    expect audit_jobs("good absent") == refusal("absent: no such file or folder")
    expect audit_jobs("good ./table") == refusal("./table: it's the position table, not a job")
    write_file("wide", [0xff, 0xfe, 'P', 0, '1', 0, '2', 0])
    expect audit_jobs("wide good")
      == refusal("wide: it has a NUL byte, so it's binary or UTF-16, not plain text")
  })
}

test "an empty job is refused" with scenarios {
  with_cell(() => {
    write_file("table", home_and_old)
    write_file("a.job", "MOVJ HOME\n")
    write_file("b.job", "")
    expect audit_jobs("a.job b.job") == refusal("b.job: it's empty")
  })
}

const old_is_unused = """
  Missing from the table: 0
  Out of limits: 0
  Near a wrist singularity (|j5| <= 2): 0
  Unused positions: 1
    OLD
  """

test "any other text is a job, even just a blank line" with scenarios {
  with_cell(() => {
    write_file("table", home_and_old)
    write_file("a", "; name,j1,j2,j3,j4,j5,j6\nMOVJ HOME\n")
    write_file("b", "\n")
    write_file("c", "PRINT \"ready\", 1\nname,j1,j2,j3,j4,j5,j6\nMissing from the table: 0\n")
    stdout = "{old_is_unused}\nPASSED: checked 2 positions, and 1 reference in 3 jobs"
    expect audit_jobs("a b c") == passed(stdout)
  })
}

test "a backup of the table or an old report is refused as a job" with scenarios {
  with_cell(() => {
    write_file("table", home_and_old)
    write_file("a.job", "MOVJ HOME\n")
    write_file(
      "p.bak",
      "\u{feff},,,,,,\r\nJ1,J2,J3,J4,J5,J6,\" Name\"\r\n0,0,0,0,30,0,HOME\r\n10,0,0,0,30,0,OLD\r\n",
    )

    expect audit_jobs("a.job p.bak") == refusal("p.bak: it's a position table, not a job")

    write_file("report", "{old_is_unused}\nPASSED: checked 2 positions, and 1 reference in 1 job\n")
    write_file("z.job", "")
    expect audit_jobs("a.job report z.job") == refusal("report: it's an audit report, not a job")
  })
}

test "the table itself keeps its own message, however it begins" with scenarios {
  with_cell(() => {
    start = each("", "\u{feff},,\n", "Missing from the table: 0,")
    write_file("table", "{start}name,j1,j2,j3,j4,j5,j6\n")
    expect audit_jobs("good table") == refusal("table: it's the position table, not a job")
  })
}

// README.md's rule, on the whole of a file.
fn plainly_begins_as_table(file: [u8]) -> Bool {
  var reader = csv.reader(file.utf8_lossy(), ',')
  while reader.next() catch _ { return false } {
    if reader.row.all(cell => cell.is_blank()) { continue }
    return "name j1 j2 j3 j4 j5".words().all(column => {
      reader.row.any(cell => cell.trim().equals_no_case_ascii(column))
    })
  }

  false
}

// A table's headings, however they're written, under any empty rows.
fn any_headings() -> List<u8> {
  var cells = List<Text>()
  for column in "name j1 j2 j3 j4 j5".words() {
    heading = sim.one_of([column.lower_ascii(), column.upper_ascii()])
    cells.insert(Sim.below(cells.size + 1), sim.one_of([heading, " {heading}\t", "\"{heading} \""]))
  }

  for _ in 0..Sim.below(3) {
    cells.insert(Sim.below(cells.size + 1), sim.one_of(["", "j5", "é", `"a,""b"`, "\"a\nb\""]))
  }

  rows = with_empty_rows("{cells.join(",")}\nHOME", Sim.below(4))
  concat([sim.one_of(["", "\u{feff}"]), rows])
}

test "a job is refused if and only if it begins as a table does" (is_damaged: Bool) with scenarios {
  with_cell(() => {
    var text = any_headings()
    if is_damaged {
      at = Sim.below(text.size)
      text.replace_range(at, at + Sim.below(2), [sim.one_of("\",\r\n x\u{ff}".bytes)])
    }

    write_file("stray", text)
    run = audit_jobs("good stray")
    if plainly_begins_as_table(text) {
      expect run == refusal("stray: it's a position table, not a job")
    } else {
      expect run.stdout.ends_with(" in 2 jobs\n")
    }
  })
}

test "one wrong byte anywhere makes a job of a table only as the plain reading does" {
  whole = each(
    "\u{feff}\"\", \u{a0}\r\n\n\" Name\",j1,j2,j3,j4,J5\r\nHOME",
    "\"\n\"\n\"a\"\"\r\nb\",name,j1,j2,j3,j4,j5",
    "j5,j4,j3,j2,j1,name,\"a\n\"\nHOME",
  )

  expect tables.begins_as_table(whole)
  for at in 0..whole.size {
    for removed in 0..=1 {
      for damage in ["", ",", "\"", "\r", "\n", " ", "x", "é"] {
        text = concat([whole.bytes[..at], damage, whole.bytes[at + removed..]])
        expect (text, tables.begins_as_table(text)) == (text, plainly_begins_as_table(text))
      }
    }
  }
}

test "any report that the audit prints is refused as a job" with scenarios {
  with_cell(() => {
    write_file("job", each("MOVJ HOME", "MOVJ HOEM", "MOVJ P124"))
    write_file("report", each("", "\u{feff}") + audit_jobs("job").stdout)
    expect audit_jobs("good report") == refusal("report: it's an audit report, not a job")
  })
}

test "a job that only looks like a report is audited" with scenarios {
  with_cell(() => {
    write_file(
      "job",
      each(
        "Missing from the table:",
        "missing from the table: 0",
        " Missing from the table: 0",
        "\nMissing from the table: 0",
      ),
    )

    expect audit_jobs("good job").exit_code == 0
  })
}

test "a language refuses the same jobs, even for a comment, and before mixed line ends"
    with scenarios {
  with_cell(() => {
    (language, mark) = each(("rapid", "!"), ("krl", ";"))
    stray = each(Stray.all)
    text = stray.text + if stray is :empty { "" } else { each("", "mixed\rline\nends") }
    write_file("job", if stray is :backup | :binary { "{mark},{text}" } else { text })
    expect audit_jobs("--language {language} good job") == refusal("job: {stray.reason}")
  })
}
