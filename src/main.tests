// These tests run the real main on a simulated machine.
import sim
import server/scenarios { CommandResult, run_command, write_file }
import ./model

pub const limits_csv = """
  joint,min,max
  1,-170,170
  2,-90,110
  3,-70,200
  4,-190,190
  5,-120,120
  6,-360,360
  """

pub const positions_csv = """
  name,j1,j2,j3,j4,j5,j6
  HOME,0,0,0,0,90,0
  P12,170,-90,0,0,2.001,0
  P123,10,20,30,40,-2,60
  P124,-170.5,0,0,0,0.0,361
  SPARE,0,111,0,0,1,0
  """

pub const home_and_old = "name,j1,j2,j3,j4,j5,j6\nHOME,0,0,0,0,30,0\nOLD,10,0,0,0,30,0\n"

// Runs the scene with the files limits, table and good, which is a job that passes.
pub fn with_cell(scene: fn()) {
  files = [("limits", limits_csv), ("table", positions_csv), ("good", "MOVJ HOME\nMOVL P12\n")]
  scenarios.run(main, autostart: false, files: files.map(x => (x.0, x.1.bytes)), scene)
}

// A table of these names. A name that ends in ^ is out of limits, and one in ~ near a singularity.
pub fn write_positions(names: Str) {
  rows = names.words().map(name => {
    j2 = if name.ends_with("^") { "150" } else { "0" }
    j5 = if name.ends_with("~") { "-1.5" } else { "30" }
    "{name.trim_end_chars(ascii_set("^~"))},0,{j2},0,0,{j5},0\n"
  })

  write_file("table", "name,j1,j2,j3,j4,j5,j6\n{rows.join("")}")
}

pub fn audit_jobs(arguments: Str, tolerance: Str = "2") -> CommandResult {
  run_command("-p table -l limits -t {tolerance} {arguments}")
}

// How a run ends: with a report, given here without its last LF, or with a refusal.
pub fn passed(stdout: Str) -> CommandResult { CommandResult { exit_code: 0, stdout: "{stdout}\n" } }

pub fn failed(stdout: Str) -> CommandResult { CommandResult { exit_code: 1, stdout: "{stdout}\n" } }

pub fn refusal(message: Str) -> CommandResult {
  CommandResult { exit_code: 2, stderr: "posaudit: {message}\n" }
}

pub const no_references = "No references found: are these the right jobs, table and language?\n"

// Each kind of file that's refused as a job.
pub table Stray | text: Str                     | reason: Str {
  empty         | ""                            | "it's empty"
  backup        | "name,j1,j2,j3,j4,j5\n"       | "it's a position table, not a job"
  report        | "Missing from the table: 0\n" | "it's an audit report, not a job"
  binary        | "\u{0}"                       | "it has a NUL byte, so it's binary or UTF-16, not plain text"
}

// How many times a generated test does something.
pub type Repeats = Int where 1 <= it <= 4

// Puts this many empty rows of any kind among the text's lines.
pub fn with_empty_rows(text: Str, count: Int) -> Text {
  var rows = text.lines().map(line => "{line}")
  for _ in 0..count {
    cells = List.filled_by(Sim.below(9) + 1, _ => sim.one_of(["", " ", "\t", "\u{a0}", `""`]))
    rows.insert(Sim.below(rows.size + 1), cells.join(","))
  }

  rows.join(sim.one_of(["\n", "\r\n"]))
}

test "a lone CR ends a comment in a job that has no LF" with scenarios {
  with_cell(() => {
    (language, mark) = each(("rapid", "!"), ("krl", ";"))
    write_file("job", "{mark} note\rx = P124\r")
    expect audit_jobs("--language {language} good job").exit_code == 1
  })
}

test "with a language, a job that has mixed line ends is refused" with scenarios {
  with_cell(() => {
    (language, job) = each(
      ("krl", "PTP HOME\rPTP TRAY\r\n"),
      ("krl", "; note\rx = P124\n"),
      ("rapid", "MoveJ HOME, v100, fine, tool0; ! start\rMoveL P124, v100, fine, tool0;\n"),
      ("rapid", "\nTPWrite \"a\rb\";"),
    )

    write_file("job", job)
    expect audit_jobs("--language {language} good job") == refusal("job: it has mixed line ends")
  })
}

test "a CR before another, before an LF or at the job's end is fine" with scenarios {
  with_cell(() => {
    write_positions("HOME P124^")
    write_file("a.src", "PTP HOME ; start\rLIN P124\r")
    write_file("b.src", "PTP HOME\r\r\nLIN TRAY\nLIN P124\r")
    write_file("c.src", "TriggL pGone\r\nLIN ToPoint:=pGone\r\n")
    stdout = """
      Missing from the table: 1
        TRAY
          b.src:2
      Out of limits: 1
        P124: j2 is 150, outside -90 to 110
          a.src:2
          b.src:3
      Near a wrist singularity (|j5| <= 2): 0
      Unused positions: 0
      FAILED: checked 2 positions, and 5 references in 3 jobs
      """

    expect audit_jobs("--language krl a.src b.src c.src") == failed(stdout)
  })
}

test "with a language, a job is refused or read as if each line ended in LF" (
  language: Language,
  count: Repeats,
) with scenarios {
  with_cell(() => {
    write_positions("pHome~ P1~ p12~")
    lines = List.filled_by(count, _ => model.any_line().replace("\r", ""))
    job = lines.map(line => line + " " + sim.one_of(["\n", "\r\n", "\r", "\r"])).join("")
    write_file("job", lines.join("\n") + "\n")
    expected = audit_jobs("--language {language} job")

    write_file("job", job)
    trace(job)
    expect audit_jobs("--language {language} job")
      == if model.has_mixed_line_ends(job) {
        refusal("job: it has mixed line ends")
      } else {
        expected
      }

    expect audit_jobs("job").stdout.ends_with(" in 1 job\n")
  })
}

// Works out a run in a language from the plain reading, for a table whose poses are all singular.
fn plain_audit_as(
  language: Language,
  names: [Str],
  jobs: [Text],
  ignored: [Text] = [],
) -> CommandResult {
  var places = Map<Text, List<Text>>(), missing = Map<Text, Text>(), count = 0
  for job, text in jobs {
    for mention in model.mentions_in(text, names, language is :krl) {
      key = mention.word.upper_ascii()
      if mention.is_missing and model.is_ignored(key, ignored.map(word => word.upper_ascii())) {
        continue
      }

      places.get_or_insert(key, []).push_unique("    job{job}:{mention.line}\n")
      if mention.is_missing and not missing.has(key) { missing[key] = mention.word }
      count += 1
    }
  }

  absent = missing.map((key, word) => "  {word}\n{places[key].join("")}")
  near = names.map(name => {
    users = places.get(name.upper_ascii())?.join("") else "    (no job uses it)\n"
    "  {name}: j5 is -1.5\n{users}"
  })

  unused = names.filter(name => not places.has(name.upper_ascii())).map(name => "  {name}\n")
  stdout = "Missing from the table: {absent.size}\n{absent.join("")}Out of limits: 0\n"
    + "Near a wrist singularity (|j5| <= 2): {near.size}\n{near.join("")}"
    + "Unused positions: {unused.size}\n{unused.join("")}"
    + (if count == 0 { no_references } else { "" })
    + "FAILED: checked {names.size} positions, "
    + "and {count.with_noun("reference", "references")} in {jobs.size} jobs\n"
  CommandResult { exit_code: 1, stdout }
}

test "a whole run in a language matches a plain model" (language: Language, size: u8)
    with scenarios {
  with_cell(() => {
    write_positions("pHome~ P1~ p12~")
    var jobs = List.filled_by(2, _ => {
      lines = List.filled_by(size / 8, _ => model.any_line())
      lines.join(sim.one_of(["\n", "\r\n", "\r"])) + sim.one_of(["\n", " ", "p1"])
    })

    trace(jobs)
    for job, edit text in jobs {
      write_file("job{job}", text)
      if not model.has_mixed_line_ends(text) { continue }
      expect audit_jobs("--language {language} job{job}")
        == refusal("job{job}: it has mixed line ends")

      // It's compared with form feeds for its lone CRs.
      text = text.replace("\r", "\u{c}").replace("\u{c}\n", "\r\n")
      write_file("job{job}", text)
    }

    expect audit_jobs("--language {language} --move GlueL job0 job1")
      == plain_audit_as(language, ["pHome", "P1", "p12"], jobs)

    patterns = "p* P1 p1* P2 p3* phome tray Tra T* BIN* circ movec pos Offs".words().list()
    ignored = List.filled_by(Sim.below(4) + 1, _ => "{sim.one_of(patterns)}")
    options = ignored.map(word => "--ignore '{word}'").join(" ")
    expect audit_jobs("--language {language} --move GlueL {options} job0 job1")
      == plain_audit_as(language, ["pHome", "P1", "p12"], jobs, ignored)
  })
}

test "what a comment says never changes the report" (language: Language, size: u8) with scenarios {
  with_cell(() => {
    write_positions("pHome~ P1^ p12")
    mark = if language is :krl { ";" } else { "!" }
    line_end = sim.one_of(["\n", "\r\n", "\r"])
    var silent = "", wordy = ""
    for _ in 0..=size / 8 {
      line = model.any_line().replace("\r", "")
      closing_quote = "\"".repeat(line.count("\"") % 2)
      said = model.any_line().replace("\r", "")
      silent.add("{line}{closing_quote}{mark}{line_end}")
      wordy.add("{line}{closing_quote}{mark}{said}{line_end}")
    }

    write_file("job", silent)
    expected = audit_jobs("--language {language} job")
    write_file("job", wordy)
    expect expected.exit_code < 2 and audit_jobs("--language {language} job") == expected
  })
}
