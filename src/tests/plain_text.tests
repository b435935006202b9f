// What counts as a reference in a job that's read without a language.
import server/scenarios { write_file }
import ../main { audit_jobs, failed, home_and_old, with_cell, write_positions }

test "a misspelled name fails the audit, however its move is written" with scenarios {
  with_cell(() => {
    move = each(
      "JMOVE #HOEM",
      `movej("HOEM")`,
      "MOVJ\u{a0}HOEM",
      "N10 MOVJ HOEM",
      "10. MOVJ HOEM",
      "\u{feff}MOVJ HOEM",  // As where two files were joined.
    )

    write_file("typo", "MOVJ HOME\n{move}\n")
    run = audit_jobs("typo")
    expect run.exit_code == 1 and run.stdout.contains("table: 1\n  HOEM\n    typo:2\n")
  })
}

test "a misspelled name is reported whatever follows it, unless it's an expression" with scenarios {
  with_cell(() => {
    write_file("table", home_and_old)
    write_file(
      "job",
      """
        movej(HOME)
        movej(HOEM)
        MOVJ TRAY! slowly
        MOVL RACK+HOME
        MOVL BIN: WAIT
        MOVL Offs(HOME)
        """,
    )

    stdout = """
      Missing from the table: 4
        HOEM
          job:2
        TRAY
          job:3
        RACK
          job:4
        BIN
          job:5
      Out of limits: 0
      Near a wrist singularity (|j5| <= 2): 0
      Unused positions: 1
        OLD
      FAILED: checked 2 positions, and 7 references in 1 job
      """

    expect audit_jobs("job") == failed(stdout)
  })
}

test "--move adds an instruction" with scenarios {
  with_cell(() => {
    write_file("job", "approach TRAY\nMOVJ HOME")
    expect audit_jobs("job").exit_code == 0
    expect audit_jobs("job --move APPROACH").stdout.contains("table: 1\n  TRAY\n    job:1\n")
    expect audit_jobs("job --move {each("''", "'GO TO'")}").exit_code == 2
  })
}

test "only the first word after a move that begins its line can be its target" with scenarios {
  with_cell(() => {
    write_positions("HOME")
    job = """
      N10 MOVJ HOME
      20: JMOVE #TRAY
      30. movej("RACK")
      CALL BIN
      PTP $POS_ACT
      MOVC HOME, ARC
      ; move to the tray
      MOVJ VJ=50
      """

    write_file("a.job", "{job}\n")
    stdout = """
      Missing from the table: 3
        TRAY
          a.job:2
        RACK
          a.job:3
        BIN
          a.job:4
      Out of limits: 0
      Near a wrist singularity (|j5| <= 2): 0
      Unused positions: 0
      FAILED: checked 1 position, and 5 references in 1 job
      """

    expect audit_jobs("--move call a.job") == failed(stdout)
  })
}

test "only a whole name is a use, and each time that a job is given counts" with scenarios {
  with_cell(() => {
    table = """
      name,j1,j2,j3,j4,j5,j6
      P12,0,0,0,0,30,0
      P123,0,0,0,0,1,0
      ST1_PICK,0,0,0,0,30,0
      """

    write_file("table", "{table}\n")
    write_file("a.job", "MOVC P123, P123\n")
    write_file("b.job", "CALL P12_OLD XP12\rCALL st22_pick p12\r; was P123")
    stdout = """
      Missing from the table: 2
        st22_pick
          b.job:2
        p12
          b.job:2
      Out of limits: 0
      Near a wrist singularity (|j5| <= 2): 1
        P123: j5 is 1
          a.job:1
          b.job:3
          a.job:1
      Unused positions: 2
        P12
        ST1_PICK
      FAILED: checked 3 positions, and 7 references in 3 jobs
      """

    expect audit_jobs("a.job b.job a.job") == failed(stdout)
  })
}
