// The words that --ignore passes over.
import server/scenarios { write_file }
import ../main { audit_jobs, failed, passed, with_cell, write_positions }

test "a working variable that's ignored is neither missing nor counted" with scenarios {
  with_cell(() => {
    write_positions("pHome pPick")
    job = """
      MODULE Pallet
        PERS robtarget pCalc:=[[0,0,0],[1,0,0,0],[0,0,0,0],[9E9,9E9,9E9,9E9,9E9,9E9]];
        PROC main()
          pCalc:=Offs(pPick,0,0,50);
          MoveJ pHome, v1000, z50, tool0;
          MoveL PCALC, v100, fine, tool0;
        ENDPROC
      ENDMODULE
      """

    write_file("pallet.mod", "{job}\n")
    stdout = """
      Missing from the table: 0
      Out of limits: 0
      Near a wrist singularity (|j5| <= 2): 0
      Unused positions: 0
      PASSED: checked 2 positions, and 2 references in 1 job
      """

    expect audit_jobs("--language rapid pallet.mod").exit_code == 1
    expect audit_jobs("--language rapid --ignore pCalc pallet.mod") == passed(stdout)
  })
}

test "--ignore covers a whole word or its start, and a move's other point is checked"
    with scenarios {
  with_cell(() => {
    write_positions("p10~ p20")
    job = """
      MoveL pTmp, v100, fine, tool0;
      MoveL Offs(PTMP12,0,0,5), v100, fine, tool0;
      MoveL xpTmp, v100, fine, tool0;
      MoveC pCalc, pEnd, v100, fine, tool0;
      MoveL pCalc2, v100, fine, tool0;
      MoveC pTmp3, p10, v100, fine, tool0;
      """

    write_file("a.mod", "{job}\n")
    stdout = """
      Missing from the table: 3
        xpTmp
          a.mod:3
        pEnd
          a.mod:4
        pCalc2
          a.mod:5
      Out of limits: 0
      Near a wrist singularity (|j5| <= 2): 1
        p10: j5 is -1.5
          a.mod:6
      Unused positions: 1
        p20
      FAILED: checked 2 positions, and 4 references in 1 job
      """

    ignored = "--ignore 'pTmp*' --ignore pCalc --ignore pCalc --ignore pNever"
    expect audit_jobs("--language rapid {ignored} a.mod") == failed(stdout)
  })
}

test "without a language, an ignored word's case matters, and a move stops at it" with scenarios {
  with_cell(() => {
    write_positions("HOME P12^")
    write_file("a.job", "MOVE TO HOME\nMOVE TO TRAY\nMOVE to P12\nSHIFT P900 P91 p900 P13\n")
    stdout = """
      Missing from the table: 3
        to
          a.job:3
        p900
          a.job:4
        P13
          a.job:4
      Out of limits: 1
        P12: j2 is 150, outside -90 to 110
          a.job:3
      Near a wrist singularity (|j5| <= 2): 0
      Unused positions: 0
      FAILED: checked 2 positions, and 5 references in 1 job
      """

    expect audit_jobs("--ignore TO --ignore 'P9*' a.job") == failed(stdout)
  })
}

test "a word is ignored in every job, and an ignored instruction is still a move" with scenarios {
  with_cell(() => {
    write_positions("XP1 XP2")
    write_file(
      "a.src",
      "DEF a()\n  PTP XP1\n  LIN XCalc ; in $config.dat\n  CIRC xcalc, XP7\nEND\n",
    )
    write_file("b.src", "DEF b()\n  XP100 = XP1\n  LIN xp100\n  LIN XP10\nEND\n")
    stdout = """
      Missing from the table: 2
        XP7
          a.src:4
        XP10
          b.src:4
      Out of limits: 0
      Near a wrist singularity (|j5| <= 2): 0
      Unused positions: 1
        XP2
      FAILED: checked 2 positions, and 4 references in 2 jobs
      """

    expect audit_jobs("--language krl --ignore XCALC --ignore XP100 --ignore LIN a.src b.src")
      == failed(stdout)
  })
}

test "a name in the table is a use in any case, even if its start is ignored" with scenarios {
  with_cell(() => {
    write_file("table", "name,j1,j2,j3,j4,j5,j6\nXP124,0,131.5,0,0,30,0\n")
    write_file("a.src", "PTP XP100\nLIN xp124\nLIN XP200\n")
    stdout = """
      Missing from the table: 1
        XP200
          a.src:3
      Out of limits: 1
        XP124: j2 is 131.5, outside -90 to 110
          a.src:2
      Near a wrist singularity (|j5| <= 2): 0
      Unused positions: 0
      FAILED: checked 1 position, and 2 references in 1 job
      """

    expect audit_jobs("--language krl --ignore 'xp1*' a.src") == failed(stdout)
  })
}

test "--ignore can't hide a use of a position in the table" with scenarios {
  with_cell(() => {
    write_file("job", "MOVEL HOME;\nMOVEL P123;\nMOVEL P124;\n")
    language = each("", "--language rapid", "--language krl")
    run = audit_jobs("{language} --ignore HOME --ignore {each("P124", "'P1*'")} job")
    expect run == audit_jobs("{language} job")
    expect run.exit_code == 1 and run.stdout.contains("outside -360 to 360\n    job:3\n")
  })
}

test "any other word to ignore is refused" with scenarios {
  with_cell(() => {
    word = each("*", "Q*1", "P**", "*P", "", "1P", "1*", "GO TO", "A,B", "TÜR", "-x")
    run = audit_jobs("{each("", "--ignore TO")} --ignore '{word}' good")
    expect run.exit_code == 2 and run.stdout == "" and run.stderr.contains("--ignore")
  })
}
