// These tests run the real main on a simulated machine.
import sim
import server/scenarios { CommandResult, run_command, write_file }
import ./model

pub const limits_csv = """
  joint,min,max
  1,-170,170
  2,-90,110
  3,-70,200
  4,-190,190
  5,-120,120
  6,-360,360
  """

pub const positions_csv = """
  name,j1,j2,j3,j4,j5,j6
  HOME,0,0,0,0,90,0
  P12,170,-90,0,0,2.001,0
  P123,10,20,30,40,-2,60
  P124,-170.5,0,0,0,0.0,361
  SPARE,0,111,0,0,1,0
  """

pub const home_and_old = "name,j1,j2,j3,j4,j5,j6\nHOME,0,0,0,0,30,0\nOLD,10,0,0,0,30,0\n"

// Runs the scene with the files limits, table and good, which is a job that passes.
pub fn with_cell(scene: fn()) {
  files = [("limits", limits_csv), ("table", positions_csv), ("good", "MOVJ HOME\nMOVL P12\n")]
  scenarios.run(main, autostart: false, files: files.map(x => (x.0, x.1.bytes)), scene)
}

// A table of these names. A name that ends in ^ is out of limits, and one in ~ near a singularity.
pub fn write_positions(names: Str) {
  rows = names.words().map(name => {
    j2 = if name.ends_with("^") { "150" } else { "0" }
    j5 = if name.ends_with("~") { "-1.5" } else { "30" }
    "{name.trim_end_chars(ascii_set("^~"))},0,{j2},0,0,{j5},0\n"
  })

  write_file("table", "name,j1,j2,j3,j4,j5,j6\n{rows.join("")}")
}

pub fn audit_jobs(arguments: Str, tolerance: Str = "2") -> CommandResult {
  run_command("-p table -l limits -t {tolerance} {arguments}")
}

// How a run ends: with a report, given here without its last LF, or with a refusal.
pub fn passed(stdout: Str) -> CommandResult { CommandResult { exit_code: 0, stdout: "{stdout}\n" } }

pub fn failed(stdout: Str) -> CommandResult { CommandResult { exit_code: 1, stdout: "{stdout}\n" } }

pub fn refusal(message: Str) -> CommandResult {
  CommandResult { exit_code: 2, stderr: "posaudit: {message}\n" }
}

pub const no_references = "No references found: are these the right jobs, table and language?\n"

// Each kind of file that's refused as a job.
pub table Stray | text: Str                     | reason: Str {
  empty         | ""                            | "it's empty"
  backup        | "name,j1,j2,j3,j4,j5\n"       | "it's a position table, not a job"
  report        | "Missing from the table: 0\n" | "it's an audit report, not a job"
  binary        | "\u{0}"                       | "it has a NUL byte, so it's binary or UTF-16, not plain text"
}

// How many times a generated test does something.
pub type Repeats = Int where 1 <= it <= 4

// Puts this many empty rows of any kind among the text's lines.
pub fn with_empty_rows(text: Str, count: Int) -> Text {
  var rows = text.lines().map(line => "{line}")
  for _ in 0..count {
    cells = List.filled_by(Sim.below(9) + 1, _ => sim.one_of(["", " ", "\t", "\u{a0}", `""`]))
    rows.insert(Sim.below(rows.size + 1), cells.join(","))
  }

  rows.join(sim.one_of(["\n", "\r\n"]))
}

test "RAPID's comments are ignored, and so is case" with scenarios {
  with_cell(() => {
    write_positions("pHome p10 p20 pPick pOld^")
    job = """
      MODULE Cell
        PROC main()
          MoveJ phome, v1000, z50, tool0;
          ! MoveL pOld, v100, fine, tool0;
          ! p30 was deleted at the last changeover
          MoveL Offs(pPlace,0,0,50), v200, z10, tool0;
          MoveC p10, pArcEnd, v200, z10, tool0;
          MoveL\\Conc, pDrop, v200, z10, tool0;
          ArcLStart pSeam, v100, seam1, weld1, fine, tGun;
          MoveL pPick, v100, fine, tool0; ! was p20
        ENDPROC
      ENDMODULE
      """

    write_file("cell.mod", "{job}\n")
    stdout = """
      Missing from the table: 4
        pPlace
          cell.mod:6
        pArcEnd
          cell.mod:7
        pDrop
          cell.mod:8
        pSeam
          cell.mod:9
      Out of limits: 1
        pOld: j2 is 150, outside -90 to 110
          (no job uses it)
      Near a wrist singularity (|j5| <= 2): 0
      Unused positions: 2
        p20
        pOld
      FAILED: checked 5 positions, and 7 references in 1 job
      """

    expect audit_jobs("--language rapid cell.mod") == failed(stdout)
  })
}

test "a position that's only declared is unused" with scenarios {
  with_cell(() => {
    write_positions("jHome p10 p20~")
    job = """
      MODULE Pick
        CONST jointtarget jHome:=[[0,0,0,0,30,0],[9E9,9E9,9E9,9E9,9E9,9E9]];
        CONST robtarget p10:=[[500,0,400],[1,0,0,0],[0,0,0,0],[9E9,9E9,9E9,9E9,9E9,9E9]];
        CONST RobTarget p20 := [[500,0,400],[1,0,0,0],[0,0,0,0],[9E9,9E9,9E9,9E9,9E9,9E9]];
        CONST robtarget p30:=[[500,0,400],[1,0,0,0],[0,0,0,0],[9E9,9E9,9E9,9E9,9E9,9E9]];
        PROC main()
          VAR robtarget p99;
          p99 := CRobT();
          MoveL P99, v100, fine, tool0;
          Approach p10;
          MoveAbsJ jHome\\NoEOffs, v1000, fine, tool0;
        ENDPROC
        PROC Approach(robtarget pAt)
          MoveL Offs(pAt,0,0,50), v200, z10, tool0;
        ENDPROC
      ENDMODULE
      """

    write_file("pick.mod", "{job}\n")
    stdout = """
      Missing from the table: 0
      Out of limits: 0
      Near a wrist singularity (|j5| <= 2): 1
        p20: j5 is -1.5
          (no job uses it)
      Unused positions: 1
        p20
      PASSED: checked 3 positions, and 2 references in 1 job
      """

    expect audit_jobs("--language rapid pick.mod") == passed(stdout)
  })
}

test "a job's own variable is never missing in that job, but may be in another" with scenarios {
  with_cell(() => {
    write_positions("p10^ pHome")
    first = """
      CONST robtarget PTRAY := [[500,0,400],[1,0,0,0],[0,0,0,0],[9E9,9E9,9E9,9E9,9E9,9E9]];
      MoveL pTray, v100, fine, tool0;
      MoveL pTemp, v100, fine, tool0;
      VAR robtarget pTemp;
      VAR robtarget p10;
      P10 := Offs(p10,0,0,5);
      """

    write_file("a.mod", "{first}\n")
    second = """
      MoveL pTemp, v100, fine, tool0;
      movej ptray, v100, fine, tool0;
      pTemp := p100;
      """

    write_file("b.mod", "{second}\n")
    stdout = """
      Missing from the table: 3
        pTray
          a.mod:2
          b.mod:2
        pTemp
          b.mod:1
        p100
          b.mod:3
      Out of limits: 1
        p10: j2 is 150, outside -90 to 110
          a.mod:6
      Near a wrist singularity (|j5| <= 2): 0
      Unused positions: 1
        pHome
      FAILED: checked 2 positions, and 6 references in 2 jobs
      """

    expect audit_jobs("--language rapid a.mod b.mod") == failed(stdout)
  })
}

test "a name in a string is a use, but nothing there is missing" with scenarios {
  with_cell(() => {
    write_positions("p10~ p20 p30 p40 p50")
    job = """
      TPWrite "Stand clear!"; MoveL p10, v100, fine, tool0;
      GetDataVal "P20", pNext;
      TPWrite "MoveL pGone; p77 is ""old"" now"; ! 6" above p30
      ! the 6" gun
      MoveL p40, v100, fine, tool0;
      TPWrite "robtarget p10 is never closed ! p50
      MoveL p88, v100, fine, tool0;
      """

    write_file("s.mod", "{job}\n".replace("\n", "\r\n"))
    stdout = """
      Missing from the table: 1
        p88
          s.mod:7
      Out of limits: 0
      Near a wrist singularity (|j5| <= 2): 1
        p10: j5 is -1.5
          s.mod:1
          s.mod:6
      Unused positions: 1
        p30
      FAILED: checked 5 positions, and 6 references in 1 job
      """

    expect audit_jobs("--language rapid s.mod") == failed(stdout)
  })
}

test "each point of a RAPID move is checked, at its own line" with scenarios {
  with_cell(() => {
    write_positions("pHome")
    job = """
      IF diReady=1 MoveJ pWait, v500, z10, tool0;
      MoveC \\Conc, RelTool(offs (pVia,0,0,5),0,0,nLift), ! over the clamp; then down, slowly
        pEnd,
        vSlow, z10, tool0;
      MoveC [[500,0,400],[1,0,0,0],[0,0,0,0],[9E9,9E9,9E9,9E9,9E9,9E9]], pFar, v100, z10, tool0;
      MoveC pGrid\{nRow,nCol}, part.pick, v100, z10, tool0;
      MoveL CRobT(), v100, fine, tool0;
      MoveL ToPoint:=pHome, v100, fine, tool0;
      GlueL pBead, vGlue, z1, tGun;
      PTP pNoMove;
      """

    write_file("m.mod", "{job}\n")
    stdout = """
      Missing from the table: 5
        pWait
          m.mod:1
        pVia
          m.mod:2
        pEnd
          m.mod:3
        pFar
          m.mod:5
        pBead
          m.mod:9
      Out of limits: 0
      Near a wrist singularity (|j5| <= 2): 0
      Unused positions: 0
      FAILED: checked 1 position, and 6 references in 1 job
      """

    expect audit_jobs("--language rapid --move gluel m.mod") == failed(stdout)
  })
}

test "RAPID's other moves are checked, and so are points that are given by name" with scenarios {
  with_cell(() => {
    write_positions("HOME P124^")
    job = """
      MoveLDO pGone,v100,z10,tGun,doGlue,1;
      triggc \\Conc, pVia, Offs(pEnd,0,0,5), vSlow, gunOn, fine, tGun;
      TriggJ HOME, vSlow, gunOn, fine, tGun;
      MoveL \\ID:=nStep, ToPoint:=pGone, Speed:=vSlow;
      MoveC CirPoint := RelTool(Point:=Offs(pArc,0,0,5),0,0,nLift), ToPoint ! the corner
        := pCorner, Speed:=vSlow;
      MoveL ToPoint:=CRobT(), Speed:=vSlow;
      MoveL ToPoint:=pGrid\{2}, Speed:=vSlow;
      """

    write_file("a.mod", "{job}\n")
    stdout = """
      Missing from the table: 5
        pGone
          a.mod:1
          a.mod:4
        pVia
          a.mod:2
        pEnd
          a.mod:2
        pArc
          a.mod:5
        pCorner
          a.mod:6
      Out of limits: 1
        P124: j2 is 150, outside -90 to 110
          (no job uses it)
      Near a wrist singularity (|j5| <= 2): 0
      Unused positions: 1
        P124
      FAILED: checked 2 positions, and 7 references in 1 job
      """

    expect audit_jobs("--language rapid a.mod") == failed(stdout)
  })
}

test "KRL has its own comments, declarations and moves" with scenarios {
  with_cell(() => {
    write_positions("XHOME XP1~ XP2 XP3^")
    src = """
      DEF weld()
        DECL E6POS ABOVE, BACK
        ;FOLD PTP XHOME Vel=100 % DEFAULT
        PTP xhome C_PTP
        ;ENDFOLD
        PTP $POS_ACT
        ABOVE = XP1
        SLIN above WITH $VEL.CP=0.2
        CIRC \{X 10, Y 20}, XARC, CA 90
        SCIRC XP2, BACK ; was XP3
        IF KIND==#PTP THEN
          LIN XTRAY:\{Z 50} C_DIS
        ENDIF
      END
      """

    write_file("weld.src", "{src}\n")
    dat = """
      DEFDAT weld
      DECL E6POS XP1=\{X 500, Y 0, Z 400}
      DECL E6POS XP2=\{X 600, Y 0, Z 400}
      DECL E6POS XP3=\{X 700, Y 0, Z 400}
      DECL E6POS XP4=\{X 800, Y 0, Z 400}
      ENDDAT
      """

    write_file("weld.dat", "{dat}\n")
    stdout = """
      Missing from the table: 2
        XARC
          weld.src:9
        XTRAY
          weld.src:12
      Out of limits: 1
        XP3: j2 is 150, outside -90 to 110
          (no job uses it)
      Near a wrist singularity (|j5| <= 2): 1
        XP1: j5 is -1.5
          weld.src:7
      Unused positions: 1
        XP3
      FAILED: checked 4 positions, and 5 references in 2 jobs
      """

    expect audit_jobs("--language krl weld.src weld.dat") == failed(stdout)
  })
}

test "a KRL list goes on after an array's size, if that ends on its line" with scenarios {
  with_cell(() => {
    write_positions("XP1 XP2^")
    job = """
      DEF a()
        DECL E6POS A[3,2], B, C [4] , XP2
        DECL E6POS D[3
        ], E
        PTP XP1
        CIRC B, C
        LIN E
      END
      """

    write_file("a.src", "{job}\n".replace("\n", each("\n", "\r\n", "\r")))
    stdout = """
      Missing from the table: 1
        E
          a.src:7
      Out of limits: 1
        XP2: j2 is 150, outside -90 to 110
          (no job uses it)
      Near a wrist singularity (|j5| <= 2): 0
      Unused positions: 1
        XP2
      FAILED: checked 2 positions, and 2 references in 1 job
      """

    expect audit_jobs("--language krl a.src") == failed(stdout)
  })
}

test "a lone CR ends a comment in a job that has no LF" with scenarios {
  with_cell(() => {
    (language, mark) = each(("rapid", "!"), ("krl", ";"))
    write_file("job", "{mark} note\rx = P124\r")
    expect audit_jobs("--language {language} good job").exit_code == 1
  })
}

test "with a language, a job that has mixed line ends is refused" with scenarios {
  with_cell(() => {
    (language, job) = each(
      ("krl", "PTP HOME\rPTP TRAY\r\n"),
      ("krl", "; note\rx = P124\n"),
      ("rapid", "MoveJ HOME, v100, fine, tool0; ! start\rMoveL P124, v100, fine, tool0;\n"),
      ("rapid", "\nTPWrite \"a\rb\";"),
    )

    write_file("job", job)
    expect audit_jobs("--language {language} good job") == refusal("job: it has mixed line ends")
  })
}

test "a CR before another, before an LF or at the job's end is fine" with scenarios {
  with_cell(() => {
    write_positions("HOME P124^")
    write_file("a.src", "PTP HOME ; start\rLIN P124\r")
    write_file("b.src", "PTP HOME\r\r\nLIN TRAY\nLIN P124\r")
    write_file("c.src", "TriggL pGone\r\nLIN ToPoint:=pGone\r\n")
    stdout = """
      Missing from the table: 1
        TRAY
          b.src:2
      Out of limits: 1
        P124: j2 is 150, outside -90 to 110
          a.src:2
          b.src:3
      Near a wrist singularity (|j5| <= 2): 0
      Unused positions: 0
      FAILED: checked 2 positions, and 5 references in 3 jobs
      """

    expect audit_jobs("--language krl a.src b.src c.src") == failed(stdout)
  })
}

test "with a language, a job is refused or read as if each line ended in LF" (
  language: Language,
  count: Repeats,
) with scenarios {
  with_cell(() => {
    write_positions("pHome~ P1~ p12~")
    lines = List.filled_by(count, _ => model.any_line().replace("\r", ""))
    job = lines.map(line => line + " " + sim.one_of(["\n", "\r\n", "\r", "\r"])).join("")
    write_file("job", lines.join("\n") + "\n")
    expected = audit_jobs("--language {language} job")

    write_file("job", job)
    trace(job)
    expect audit_jobs("--language {language} job")
      == if model.has_mixed_line_ends(job) {
        refusal("job: it has mixed line ends")
      } else {
        expected
      }

    expect audit_jobs("job").stdout.ends_with(" in 1 job\n")
  })
}

// Works out a run in a language from the plain reading, for a table whose poses are all singular.
fn plain_audit_as(
  language: Language,
  names: [Str],
  jobs: [Text],
  ignored: [Text] = [],
) -> CommandResult {
  var places = Map<Text, List<Text>>(), missing = Map<Text, Text>(), count = 0
  for job, text in jobs {
    for mention in model.mentions_in(text, names, language is :krl) {
      key = mention.word.upper_ascii()
      if mention.is_missing and model.is_ignored(key, ignored.map(word => word.upper_ascii())) {
        continue
      }

      places.get_or_insert(key, []).push_unique("    job{job}:{mention.line}\n")
      if mention.is_missing and not missing.has(key) { missing[key] = mention.word }
      count += 1
    }
  }

  absent = missing.map((key, word) => "  {word}\n{places[key].join("")}")
  near = names.map(name => {
    users = places.get(name.upper_ascii())?.join("") else "    (no job uses it)\n"
    "  {name}: j5 is -1.5\n{users}"
  })

  unused = names.filter(name => not places.has(name.upper_ascii())).map(name => "  {name}\n")
  stdout = "Missing from the table: {absent.size}\n{absent.join("")}Out of limits: 0\n"
    + "Near a wrist singularity (|j5| <= 2): {near.size}\n{near.join("")}"
    + "Unused positions: {unused.size}\n{unused.join("")}"
    + (if count == 0 { no_references } else { "" })
    + "FAILED: checked {names.size} positions, "
    + "and {count.with_noun("reference", "references")} in {jobs.size} jobs\n"
  CommandResult { exit_code: 1, stdout }
}

test "a whole run in a language matches a plain model" (language: Language, size: u8)
    with scenarios {
  with_cell(() => {
    write_positions("pHome~ P1~ p12~")
    var jobs = List.filled_by(2, _ => {
      lines = List.filled_by(size / 8, _ => model.any_line())
      lines.join(sim.one_of(["\n", "\r\n", "\r"])) + sim.one_of(["\n", " ", "p1"])
    })

    trace(jobs)
    for job, edit text in jobs {
      write_file("job{job}", text)
      if not model.has_mixed_line_ends(text) { continue }
      expect audit_jobs("--language {language} job{job}")
        == refusal("job{job}: it has mixed line ends")

      // It's compared with form feeds for its lone CRs.
      text = text.replace("\r", "\u{c}").replace("\u{c}\n", "\r\n")
      write_file("job{job}", text)
    }

    expect audit_jobs("--language {language} --move GlueL job0 job1")
      == plain_audit_as(language, ["pHome", "P1", "p12"], jobs)

    patterns = "p* P1 p1* P2 p3* phome tray Tra T* BIN* circ movec pos Offs".words().list()
    ignored = List.filled_by(Sim.below(4) + 1, _ => "{sim.one_of(patterns)}")
    options = ignored.map(word => "--ignore '{word}'").join(" ")
    expect audit_jobs("--language {language} --move GlueL {options} job0 job1")
      == plain_audit_as(language, ["pHome", "P1", "p12"], jobs, ignored)
  })
}

test "what a comment says never changes the report" (language: Language, size: u8) with scenarios {
  with_cell(() => {
    write_positions("pHome~ P1^ p12")
    mark = if language is :krl { ";" } else { "!" }
    line_end = sim.one_of(["\n", "\r\n", "\r"])
    var silent = "", wordy = ""
    for _ in 0..=size / 8 {
      line = model.any_line().replace("\r", "")
      closing_quote = "\"".repeat(line.count("\"") % 2)
      said = model.any_line().replace("\r", "")
      silent.add("{line}{closing_quote}{mark}{line_end}")
      wordy.add("{line}{closing_quote}{mark}{said}{line_end}")
    }

    write_file("job", silent)
    expected = audit_jobs("--language {language} job")
    write_file("job", wordy)
    expect expected.exit_code < 2 and audit_jobs("--language {language} job") == expected
  })
}
