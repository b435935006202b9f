// Jobs that are read as RAPID.
import server/scenarios { write_file }
import ../main { audit_jobs, failed, passed, with_cell, write_positions }

test "RAPID's comments are ignored, and so is case" with scenarios {
  with_cell(() => {
    write_positions("pHome p10 p20 pPick pOld^")
    job = """
      MODULE Cell
        PROC main()
          MoveJ phome, v1000, z50, tool0;
          ! MoveL pOld, v100, fine, tool0;
          ! p30 was deleted at the last changeover
          MoveL Offs(pPlace,0,0,50), v200, z10, tool0;
          MoveC p10, pArcEnd, v200, z10, tool0;
          MoveL\\Conc, pDrop, v200, z10, tool0;
          ArcLStart pSeam, v100, seam1, weld1, fine, tGun;
          MoveL pPick, v100, fine, tool0; ! was p20
        ENDPROC
      ENDMODULE
      """

    write_file("cell.mod", "{job}\n")
    stdout = """
      Missing from the table: 4
        pPlace
          cell.mod:6
        pArcEnd
          cell.mod:7
        pDrop
          cell.mod:8
        pSeam
          cell.mod:9
      Out of limits: 1
        pOld: j2 is 150, outside -90 to 110
          (no job uses it)
      Near a wrist singularity (|j5| <= 2): 0
      Unused positions: 2
        p20
        pOld
      FAILED: checked 5 positions, and 7 references in 1 job
      """

    expect audit_jobs("--language rapid cell.mod") == failed(stdout)
  })
}

test "a position that's only declared is unused" with scenarios {
  with_cell(() => {
    write_positions("jHome p10 p20~")
    job = """
      MODULE Pick
        CONST jointtarget jHome:=[[0,0,0,0,30,0],[9E9,9E9,9E9,9E9,9E9,9E9]];
        CONST robtarget p10:=[[500,0,400],[1,0,0,0],[0,0,0,0],[9E9,9E9,9E9,9E9,9E9,9E9]];
        CONST RobTarget p20 := [[500,0,400],[1,0,0,0],[0,0,0,0],[9E9,9E9,9E9,9E9,9E9,9E9]];
        CONST robtarget p30:=[[500,0,400],[1,0,0,0],[0,0,0,0],[9E9,9E9,9E9,9E9,9E9,9E9]];
        PROC main()
          VAR robtarget p99;
          p99 := CRobT();
          MoveL P99, v100, fine, tool0;
          Approach p10;
          MoveAbsJ jHome\\NoEOffs, v1000, fine, tool0;
        ENDPROC
        PROC Approach(robtarget pAt)
          MoveL Offs(pAt,0,0,50), v200, z10, tool0;
        ENDPROC
      ENDMODULE
      """

    write_file("pick.mod", "{job}\n")
    stdout = """
      Missing from the table: 0
      Out of limits: 0
      Near a wrist singularity (|j5| <= 2): 1
        p20: j5 is -1.5
          (no job uses it)
      Unused positions: 1
        p20
      PASSED: checked 3 positions, and 2 references in 1 job
      """

    expect audit_jobs("--language rapid pick.mod") == passed(stdout)
  })
}

test "a job's own variable is never missing in that job, but may be in another" with scenarios {
  with_cell(() => {
    write_positions("p10^ pHome")
    first = """
      CONST robtarget PTRAY := [[500,0,400],[1,0,0,0],[0,0,0,0],[9E9,9E9,9E9,9E9,9E9,9E9]];
      MoveL pTray, v100, fine, tool0;
      MoveL pTemp, v100, fine, tool0;
      VAR robtarget pTemp;
      VAR robtarget p10;
      P10 := Offs(p10,0,0,5);
      """

    write_file("a.mod", "{first}\n")
    second = """
      MoveL pTemp, v100, fine, tool0;
      movej ptray, v100, fine, tool0;
      pTemp := p100;
      """

    write_file("b.mod", "{second}\n")
    stdout = """
      Missing from the table: 3
        pTray
          a.mod:2
          b.mod:2
        pTemp
          b.mod:1
        p100
          b.mod:3
      Out of limits: 1
        p10: j2 is 150, outside -90 to 110
          a.mod:6
      Near a wrist singularity (|j5| <= 2): 0
      Unused positions: 1
        pHome
      FAILED: checked 2 positions, and 6 references in 2 jobs
      """

    expect audit_jobs("--language rapid a.mod b.mod") == failed(stdout)
  })
}

test "a name in a string is a use, but nothing there is missing" with scenarios {
  with_cell(() => {
    write_positions("p10~ p20 p30 p40 p50")
    job = """
      TPWrite "Stand clear!"; MoveL p10, v100, fine, tool0;
      GetDataVal "P20", pNext;
      TPWrite "MoveL pGone; p77 is ""old"" now"; ! 6" above p30
      ! the 6" gun
      MoveL p40, v100, fine, tool0;
      TPWrite "robtarget p10 is never closed ! p50
      MoveL p88, v100, fine, tool0;
      """

    write_file("s.mod", "{job}\n".replace("\n", "\r\n"))
    stdout = """
      Missing from the table: 1
        p88
          s.mod:7
      Out of limits: 0
      Near a wrist singularity (|j5| <= 2): 1
        p10: j5 is -1.5
          s.mod:1
          s.mod:6
      Unused positions: 1
        p30
      FAILED: checked 5 positions, and 6 references in 1 job
      """

    expect audit_jobs("--language rapid s.mod") == failed(stdout)
  })
}

test "each point of a RAPID move is checked, at its own line" with scenarios {
  with_cell(() => {
    write_positions("pHome")
    job = """
      IF diReady=1 MoveJ pWait, v500, z10, tool0;
      MoveC \\Conc, RelTool(offs (pVia,0,0,5),0,0,nLift), ! over the clamp; then down, slowly
        pEnd,
        vSlow, z10, tool0;
      MoveC [[500,0,400],[1,0,0,0],[0,0,0,0],[9E9,9E9,9E9,9E9,9E9,9E9]], pFar, v100, z10, tool0;
      MoveC pGrid\{nRow,nCol}, part.pick, v100, z10, tool0;
      MoveL CRobT(), v100, fine, tool0;
      MoveL ToPoint:=pHome, v100, fine, tool0;
      GlueL pBead, vGlue, z1, tGun;
      PTP pNoMove;
      """

    write_file("m.mod", "{job}\n")
    stdout = """
      Missing from the table: 5
        pWait
          m.mod:1
        pVia
          m.mod:2
        pEnd
          m.mod:3
        pFar
          m.mod:5
        pBead
          m.mod:9
      Out of limits: 0
      Near a wrist singularity (|j5| <= 2): 0
      Unused positions: 0
      FAILED: checked 1 position, and 6 references in 1 job
      """

    expect audit_jobs("--language rapid --move gluel m.mod") == failed(stdout)
  })
}

test "RAPID's other moves are checked, and so are points that are given by name" with scenarios {
  with_cell(() => {
    write_positions("HOME P124^")
    job = """
      MoveLDO pGone,v100,z10,tGun,doGlue,1;
      triggc \\Conc, pVia, Offs(pEnd,0,0,5), vSlow, gunOn, fine, tGun;
      TriggJ HOME, vSlow, gunOn, fine, tGun;
      MoveL \\ID:=nStep, ToPoint:=pGone, Speed:=vSlow;
      MoveC CirPoint := RelTool(Point:=Offs(pArc,0,0,5),0,0,nLift), ToPoint ! the corner
        := pCorner, Speed:=vSlow;
      MoveL ToPoint:=CRobT(), Speed:=vSlow;
      MoveL ToPoint:=pGrid\{2}, Speed:=vSlow;
      """

    write_file("a.mod", "{job}\n")
    stdout = """
      Missing from the table: 5
        pGone
          a.mod:1
          a.mod:4
        pVia
          a.mod:2
        pEnd
          a.mod:2
        pArc
          a.mod:5
        pCorner
          a.mod:6
      Out of limits: 1
        P124: j2 is 150, outside -90 to 110
          (no job uses it)
      Near a wrist singularity (|j5| <= 2): 0
      Unused positions: 1
        P124
      FAILED: checked 2 positions, and 7 references in 1 job
      """

    expect audit_jobs("--language rapid a.mod") == failed(stdout)
  })
}

test "another routine's parameter, or a name outside a listed move, goes unnoticed" with scenarios {
  with_cell(() => {
    write_positions("p10")
    job = """
      PROC a(robtarget pPick)
        VAR robtarget p;
        p:=Offs(pGone,0,0,5);
        SearchL diHit, p, pFar, v100, tool0;
        SearchL diHit, p, p20, v100, tool0;
      ENDPROC
      PROC b()
        MoveC p10, pPick, v100, fine, tool0;
      ENDPROC
      """

    write_file("a.mod", "{job}\n")
    stdout = """
      Missing from the table: 1
        p20
          a.mod:5
      Out of limits: 0
      Near a wrist singularity (|j5| <= 2): 0
      Unused positions: 0
      FAILED: checked 1 position, and 2 references in 1 job
      """

    expect audit_jobs("--language rapid a.mod") == failed(stdout)
  })
}
