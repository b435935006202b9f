// What the tests in src/tests/ share. They run the real main on a simulated machine, and have a
// file for each subject.
import sim
import server/scenarios { CommandResult, run_command, write_file }

pub const limits_csv = """
  joint,min,max
  1,-170,170
  2,-90,110
  3,-70,200
  4,-190,190
  5,-120,120
  6,-360,360
  """

pub const positions_csv = """
  name,j1,j2,j3,j4,j5,j6
  HOME,0,0,0,0,90,0
  P12,170,-90,0,0,2.001,0
  P123,10,20,30,40,-2,60
  P124,-170.5,0,0,0,0.0,361
  SPARE,0,111,0,0,1,0
  """

pub const home_and_old = "name,j1,j2,j3,j4,j5,j6\nHOME,0,0,0,0,30,0\nOLD,10,0,0,0,30,0\n"

// Runs the scene with the files limits, table and good, which is a job that passes.
pub fn with_cell(scene: fn()) {
  files = [("limits", limits_csv), ("table", positions_csv), ("good", "MOVJ HOME\nMOVL P12\n")]
  scenarios.run(main, autostart: false, files: files.map(x => (x.0, x.1.bytes)), scene)
}

// A table of these names. A name that ends in ^ is out of limits, and one in ~ near a singularity.
pub fn write_positions(names: Str) {
  rows = names.words().map(name => {
    j2 = if name.ends_with("^") { "150" } else { "0" }
    j5 = if name.ends_with("~") { "-1.5" } else { "30" }
    "{name.trim_end_chars(ascii_set("^~"))},0,{j2},0,0,{j5},0\n"
  })

  write_file("table", "name,j1,j2,j3,j4,j5,j6\n{rows.join("")}")
}

pub fn audit_jobs(arguments: Str, tolerance: Str = "2") -> CommandResult {
  run_command("-p table -l limits -t {tolerance} {arguments}")
}

// How a run ends: with a report, given here without its last LF, or with a refusal.
pub fn passed(stdout: Str) -> CommandResult { CommandResult { exit_code: 0, stdout: "{stdout}\n" } }

pub fn failed(stdout: Str) -> CommandResult { CommandResult { exit_code: 1, stdout: "{stdout}\n" } }

pub fn refusal(message: Str) -> CommandResult {
  CommandResult { exit_code: 2, stderr: "posaudit: {message}\n" }
}

pub const no_references = "No references found: are these the right jobs, table and language?\n"

// Each kind of file that's refused as a job.
pub table Stray | text: Str                     | reason: Str {
  empty         | ""                            | "it's empty"
  backup        | "name,j1,j2,j3,j4,j5\n"       | "it's a position table, not a job"
  report        | "Missing from the table: 0\n" | "it's an audit report, not a job"
  binary        | "\u{0}"                       | "it has a NUL byte, so it's binary or UTF-16, not plain text"
}

// How many times a generated test does something.
pub type Repeats = Int where 1 <= it <= 4

// Puts this many empty rows of any kind among the text's lines.
pub fn with_empty_rows(text: Str, count: Int) -> Text {
  var rows = text.lines().map(line => "{line}")
  for _ in 0..count {
    cells = List.filled_by(Sim.below(9) + 1, _ => sim.one_of(["", " ", "\t", "\u{a0}", `""`]))
    rows.insert(Sim.below(rows.size + 1), cells.join(","))
  }

  rows.join(sim.one_of(["\n", "\r\n"]))
}
