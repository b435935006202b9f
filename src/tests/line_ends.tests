// Where a job's lines end in a language, and when it's refused for mixing their ends.
import sim
import server/scenarios { write_file }
import ../languages { Language }
import ../main { Repeats, audit_jobs, failed, refusal, with_cell, write_positions }
import ../model

test "a lone CR ends a comment in a job that has no LF" with scenarios {
  with_cell(() => {
    (language, mark) = each(("rapid", "!"), ("krl", ";"))
    write_file("job", "{mark} note\rx = P124\r")
    expect audit_jobs("--language {language} good job").exit_code == 1
  })
}

test "with a language, a job that has mixed line ends is refused" with scenarios {
  with_cell(() => {
    (language, job) = each(
      ("krl", "PTP HOME\rPTP TRAY\r\n"),
      ("krl", "; note\rx = P124\n"),
      ("rapid", "MoveJ HOME, v100, fine, tool0; ! start\rMoveL P124, v100, fine, tool0;\n"),
      ("rapid", "\nTPWrite \"a\rb\";"),
    )

    write_file("job", job)
    expect audit_jobs("--language {language} good job") == refusal("job: it has mixed line ends")
  })
}

test "a CR before another, before an LF or at the job's end is fine" with scenarios {
  with_cell(() => {
    write_positions("HOME P124^")
    write_file("a.src", "PTP HOME ; start\rLIN P124\r")
    write_file("b.src", "PTP HOME\r\r\nLIN TRAY\nLIN P124\r")
    write_file("c.src", "TriggL pGone\r\nLIN ToPoint:=pGone\r\n")
    stdout = """
      Missing from the table: 1
        TRAY
          b.src:2
      Out of limits: 1
        P124: j2 is 150, outside -90 to 110
          a.src:2
          b.src:3
      Near a wrist singularity (|j5| <= 2): 0
      Unused positions: 0
      FAILED: checked 2 positions, and 5 references in 3 jobs
      """

    expect audit_jobs("--language krl a.src b.src c.src") == failed(stdout)
  })
}

test "with a language, a job is refused or read as if each line ended in LF" (
  language: Language,
  count: Repeats,
) with scenarios {
  with_cell(() => {
    write_positions("pHome~ P1~ p12~")
    lines = List.filled_by(count, _ => model.any_line().replace("\r", ""))
    job = lines.map(line => line + " " + sim.one_of(["\n", "\r\n", "\r", "\r"])).join("")
    write_file("job", lines.join("\n") + "\n")
    expected = audit_jobs("--language {language} job")

    write_file("job", job)
    trace(job)
    expect audit_jobs("--language {language} job")
      == if model.has_mixed_line_ends(job) {
        refusal("job: it has mixed line ends")
      } else {
        expected
      }

    expect audit_jobs("job").stdout.ends_with(" in 1 job\n")
  })
}
