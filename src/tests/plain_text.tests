// What counts as a reference in a job that's read without a language.
import server/scenarios { write_file }
import ../main { audit_jobs, failed, home_and_old, with_cell }

test "a misspelled name fails the audit, however its move is written" with scenarios {
  with_cell(() => {
    move = each(
      "JMOVE #HOEM",
      `movej("HOEM")`,
      "MOVJ\u{a0}HOEM",
      "N10 MOVJ HOEM",
      "10. MOVJ HOEM",
      "\u{feff}MOVJ HOEM",  // As where two files were joined.
    )

    write_file("typo", "MOVJ HOME\n{move}\n")
    run = audit_jobs("typo")
    expect run.exit_code == 1 and run.stdout.contains("table: 1\n  HOEM\n    typo:2\n")
  })
}

test "a misspelled name is reported whatever follows it, unless it's an expression" with scenarios {
  with_cell(() => {
    write_file("table", home_and_old)
    write_file(
      "job",
      """
        movej(HOME)
        movej(HOEM)
        MOVJ TRAY! slowly
        MOVL RACK+HOME
        MOVL BIN: WAIT
        MOVL Offs(HOME)
        """,
    )

    stdout = """
      Missing from the table: 4
        HOEM
          job:2
        TRAY
          job:3
        RACK
          job:4
        BIN
          job:5
      Out of limits: 0
      Near a wrist singularity (|j5| <= 2): 0
      Unused positions: 1
        OLD
      FAILED: checked 2 positions, and 7 references in 1 job
      """

    expect audit_jobs("job") == failed(stdout)
  })
}

test "--move adds an instruction" with scenarios {
  with_cell(() => {
    write_file("job", "approach TRAY\nMOVJ HOME")
    expect audit_jobs("job").exit_code == 0
    expect audit_jobs("job --move APPROACH").stdout.contains("table: 1\n  TRAY\n    job:1\n")
    expect audit_jobs("job --move {each("''", "'GO TO'")}").exit_code == 2
  })
}
