// Jobs that are read as KRL.
import server/scenarios { write_file }
import ../main { audit_jobs, failed, with_cell, write_positions }

test "KRL has its own comments, declarations and moves" with scenarios {
  with_cell(() => {
    write_positions("XHOME XP1~ XP2 XP3^")
    src = """
      DEF weld()
        DECL E6POS ABOVE, BACK
        ;FOLD PTP XHOME Vel=100 % DEFAULT
        PTP xhome C_PTP
        ;ENDFOLD
        PTP $POS_ACT
        ABOVE = XP1
        SLIN above WITH $VEL.CP=0.2
        CIRC \{X 10, Y 20}, XARC, CA 90
        SCIRC XP2, BACK ; was XP3
        IF KIND==#PTP THEN
          LIN XTRAY:\{Z 50} C_DIS
        ENDIF
      END
      """

    write_file("weld.src", "{src}\n")
    dat = """
      DEFDAT weld
      DECL E6POS XP1=\{X 500, Y 0, Z 400}
      DECL E6POS XP2=\{X 600, Y 0, Z 400}
      DECL E6POS XP3=\{X 700, Y 0, Z 400}
      DECL E6POS XP4=\{X 800, Y 0, Z 400}
      ENDDAT
      """

    write_file("weld.dat", "{dat}\n")
    stdout = """
      Missing from the table: 2
        XARC
          weld.src:9
        XTRAY
          weld.src:12
      Out of limits: 1
        XP3: j2 is 150, outside -90 to 110
          (no job uses it)
      Near a wrist singularity (|j5| <= 2): 1
        XP1: j5 is -1.5
          weld.src:7
      Unused positions: 1
        XP3
      FAILED: checked 4 positions, and 5 references in 2 jobs
      """

    expect audit_jobs("--language krl weld.src weld.dat") == failed(stdout)
  })
}

test "a KRL list goes on after an array's size, if that ends on its line" with scenarios {
  with_cell(() => {
    write_positions("XP1 XP2^")
    job = """
      DEF a()
        DECL E6POS A[3,2], B, C [4] , XP2
        DECL E6POS D[3
        ], E
        PTP XP1
        CIRC B, C
        LIN E
      END
      """

    write_file("a.src", "{job}\n".replace("\n", each("\n", "\r\n", "\r")))
    stdout = """
      Missing from the table: 1
        E
          a.src:7
      Out of limits: 1
        XP2: j2 is 150, outside -90 to 110
          (no job uses it)
      Near a wrist singularity (|j5| <= 2): 0
      Unused positions: 1
        XP2
      FAILED: checked 2 positions, and 2 references in 1 job
      """

    expect audit_jobs("--language krl a.src") == failed(stdout)
  })
}
