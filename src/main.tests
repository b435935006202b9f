// These tests run the real main on a simulated machine.
import server/scenarios { CommandResult, run_command, write_file }

const limits_csv = """
  joint,min,max
  1,-170,170
  2,-90,110
  3,-70,200
  4,-190,190
  5,-120,120
  6,-360,360
  """

const positions_csv = """
  name,j1,j2,j3,j4,j5,j6
  HOME,0,0,0,0,90,0
  P12,170,-90,0,0,2.001,0
  P123,10,20,30,40,-2,60
  P124,-170.5,0,0,0,0.0,361
  SPARE,0,111,0,0,1,0
  """

fn with_cell(scene: fn()) {
  files = [("limits", limits_csv), ("table", positions_csv), ("good", "MOVJ HOME\nMOVL P12\n")]
  scenarios.run(main, autostart: false, files: files.map(x => (x.0, x.1.bytes)), scene)
}

fn audit_jobs(arguments: Str) -> CommandResult {
  run_command("-p table -l limits -t 2 {arguments}")
}

fn refusal(message: Str) -> CommandResult {
  CommandResult { exit_code: 2, stderr: "posaudit: {message}\n" }
}

test "the report lists each finding with its jobs and lines" with scenarios {
  with_cell(() => {
    write_file("a", "MOVJ HOME\nMOVC P123, P123\nMOVL P124\nCALL P1\n")
    write_file("b", "P1 P1234 P1\nMOVL P123")
    stdout = """
      Missing from the table: 2
        P1
          a:4
          b:1
        P1234
          b:1
      Out of limits: 2
        P124: j1 is -170.5, outside -170 to 170; j6 is 361, outside -360 to 360
          a:3
        SPARE: j2 is 111, outside -90 to 110
          (no job uses it)
      Near a wrist singularity (|j5| <= 2): 3
        P123: j5 is -2
          a:2
          b:2
        P124: j5 is 0.0
          a:3
        SPARE: j5 is 1
          (no job uses it)
      Unused positions: 2
        P12
        SPARE
      FAILED: checked 5 positions, and 9 references in 2 jobs
      """

    expect audit_jobs("a b") == CommandResult { exit_code: 1, stdout: "{stdout}\n" }
  })
}

test "only a flagged pose that a job uses fails the audit" with scenarios {
  with_cell(() => {
    expect audit_jobs("good").exit_code == 0
    expect audit_jobs("good").stdout
      .ends_with("PASSED: checked 5 positions, and 2 references in 1 job\n")
    expect audit_jobs("good -t 2.001").exit_code == 1
    write_file("spare", "MOVJ SPARE")
    expect audit_jobs("spare -t 0").exit_code == 1
  })
}

test "a missing name fails the audit" with scenarios {
  with_cell(() => {
    write_file("typo", "MOVJ P13")
    expect audit_jobs("good typo").exit_code == 1
  })
}

test "--move adds an instruction" with scenarios {
  with_cell(() => {
    write_file("job", "approach TRAY")
    expect audit_jobs("job").exit_code == 0
    expect audit_jobs("job --move APPROACH").stdout.contains("table: 1\n  TRAY\n    job:1\n")
    expect audit_jobs("job --move {each("''", "'GO TO'")}").exit_code == 2
  })
}

test "a job that can't be audited stops the run, with no report" with scenarios {
  with_cell(() => {
    expect audit_jobs("good absent") == refusal("absent: no such file or folder")
    expect audit_jobs("good ./table") == refusal("./table: it's the position table, not a job")
    write_file("wide", [0xff, 0xfe, 'P', 0, '1', 0, '2', 0])
    expect audit_jobs("wide good")
      == refusal("wide: it has a NUL byte, so it's binary or UTF-16, not plain text")
  })
}

test "a mistake in a table is reported with its file and line" with scenarios {
  with_cell(() => {
    write_file("table", "{positions_csv}\nHOME,0,0,0,0,0,0")
    expect audit_jobs("good") == refusal("table:7: HOME is already on line 2")
    write_file("limits", "joint,min,max")
    expect audit_jobs("good") == refusal("limits: j1 has no limits")
  })
}

test "the command line needs a job and a tolerance" with scenarios {
  with_cell(() => {
    expect audit_jobs("good -t {each("-1", "nan", "''")}")
      == refusal("--tolerance has to be a number, 0 or more")
    expect audit_jobs("").exit_code == 2
    expect run_command("-p table -l limits good").exit_code == 2
    expect run_command("--help").stdout.contains("usage")
  })
}
