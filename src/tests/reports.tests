// What the report says, and whether the jobs pass.
import server/scenarios { CommandResult, write_file }
import ../batches { batch_count }
import ../main { audit_jobs, failed, no_references, refusal, with_cell, write_positions }

test "the report lists each finding with its jobs and lines" with scenarios {
  with_cell(() => {
    write_file("a", "MOVJ HOME\nMOVC P123, P123\nMOVL P124\nCALL P1\n")
    write_file("b", "P1 P1234 P1\nMOVL P123")
    stdout = """
      Missing from the table: 2
        P1
          a:4
          b:1
        P1234
          b:1
      Out of limits: 2
        P124: j1 is -170.5, outside -170 to 170; j6 is 361, outside -360 to 360
          a:3
        SPARE: j2 is 111, outside -90 to 110
          (no job uses it)
      Near a wrist singularity (|j5| <= 2): 3
        P123: j5 is -2
          a:2
          b:2
        P124: j5 is 0.0
          a:3
        SPARE: j5 is 1
          (no job uses it)
      Unused positions: 2
        P12
        SPARE
      FAILED: checked 5 positions, and 9 references in 2 jobs
      """

    expect audit_jobs("a b") == failed(stdout)
  })
}

test "a job's name can't add a line to the report" with scenarios {
  with_cell(() => {
    write_file("a\nPASSED", "MOVJ P123")
    run = audit_jobs("'a\nPASSED'")
    expect run.exit_code == 1 and not run.stdout.contains("\nPASSED")
  })
}

test "only a flagged pose that a job uses fails the audit" with scenarios {
  with_cell(() => {
    expect audit_jobs("good").exit_code == 0
    expect audit_jobs("good").stdout
      .ends_with("PASSED: checked 5 positions, and 2 references in 1 job\n")
    expect audit_jobs("good", tolerance: "2.001").exit_code == 1
    write_file("spare", "MOVJ SPARE")
    expect audit_jobs("spare", tolerance: "0").exit_code == 1
  })
}

test "angles are compared without rounding, and shown as they were written" with scenarios {
  with_cell(() => {
    table = """
      name,j1,j2,j3,j4,j5,j6
      EDGE,170,-90,2e2,-190.000,2.0000000000000000001,360
      OVER,170.00000000000000001,0,0,0,30,-3.601e2
      FLAT,0,0,0,0,-2.0,0
      TINY,0,0,0,0,6.123233995736766e-17,0
      TURN,0,0,0,0,360,0
      """

    write_file("table", "{table}\n")
    write_file("a.job", "MOVJ EDGE\nMOVL OVER\nMOVL FLAT\n")
    stdout = """
      Missing from the table: 0
      Out of limits: 2
        OVER: j1 is 170.00000000000000001, outside -170 to 170; j6 is -3.601e2, outside -360 to 360
          a.job:2
        TURN: j5 is 360, outside -120 to 120
          (no job uses it)
      Near a wrist singularity (|j5| <= 2): 2
        FLAT: j5 is -2.0
          a.job:3
        TINY: j5 is 6.123233995736766e-17
          (no job uses it)
      Unused positions: 2
        TINY
        TURN
      FAILED: checked 5 positions, and 3 references in 1 job
      """

    expect audit_jobs("a.job") == failed(stdout)
  })
}

test "a missing name fails the audit" with scenarios {
  with_cell(() => {
    write_file("typo", "MOVJ P13")
    expect audit_jobs("good typo").exit_code == 1
  })
}

const nothing_is_used = """
  Missing from the table: 0
  Out of limits: 1
    P124: j2 is 150, outside -90 to 110
      (no job uses it)
  Near a wrist singularity (|j5| <= 2): 0
  Unused positions: 2
    HOME
    P124
  """

test "a run that finds no reference fails" with scenarios {
  with_cell(() => {
    write_positions("HOME P124^")
    write_file("a.ls", "1:J P[124] 100% FINE ;\n")
    write_file("b.ls", "\n")
    stdout =
      "{nothing_is_used}\n{no_references}FAILED: checked 2 positions, and 0 references in 2 jobs"
    expect audit_jobs("a.ls b.ls") == failed(stdout)
  })
}

test "a run that finds only ignored words fails" with scenarios {
  with_cell(() => {
    write_positions("HOME P124^")
    write_file("a.src", ";FOLD PTP P124\nPTP XP124\n;ENDFOLD\n")
    stdout =
      "{nothing_is_used}\n{no_references}FAILED: checked 2 positions, and 0 references in 1 job"
    expect audit_jobs("--language krl --ignore 'XP*' a.src") == failed(stdout)
  })
}

test "one reference in any job is enough to pass" with scenarios {
  with_cell(() => {
    write_file("one", "CALL HOME")
    write_file("blank", "\n")
    blanks = " blank".repeat(each(1, batch_count))
    run = audit_jobs(each("one{blanks}", "{blanks} one"))
    expect run.exit_code == 0
      and run.stdout.contains("  SPARE\nPASSED: checked 5 positions, and 1 ")
  })
}

type Degrees = Int where -3 <= it <= 4

// A name is P and this many 1s. The positions are P1, P11 and P111, and a job may also name P1111.
type Ones = Int where 1 <= it <= 4

fn name_of(ones: Ones) -> Text { "P{"1".repeat(ones)}" }

fn plain_places(jobs: [List<Ones>], ones: Ones) -> Text {
  var text = ""
  for job, lines in jobs {
    for index, named in lines {
      if named == ones { text.add("    job{job}:{index + 1}\n") }
    }
  }

  text
}

// Works out a run from the spec's words, with integers, for joints that range from -2 to 3.
fn plain_audit(poses: [[Degrees; 5]], jobs: [List<Ones>], tolerance: Int) -> CommandResult {
  var missing = List<Text>(), outside = List<Text>(), near = List<Text>(), unused = List<Text>()
  if plain_places(jobs, 4) != "" { missing.push("  P1111\n{plain_places(jobs, 4)}") }

  count = jobs.sum(lines => lines.size)
  var is_failure = count == 0 or not missing.is_empty()
  for index, pose in poses {
    name = name_of(index + 1)
    places = plain_places(jobs, index + 1)
    users = if places == "" { "    (no job uses it)\n" } else { places }
    var joints = List<Text>()
    for joint, angle in pose {
      if angle < -2 or angle > 3 { joints.push("j{joint + 1} is {angle}, outside -2 to 3") }
    }

    if not joints.is_empty() { outside.push("  {name}: {joints.join("; ")}\n{users}") }
    if pose[4].abs() <= tolerance { near.push("  {name}: j5 is {pose[4]}\n{users}") }
    if places == "" {
      unused.push("  {name}\n")
    } else if not joints.is_empty() or pose[4].abs() <= tolerance {
      is_failure = true
    }
  }

  references = count.with_noun("reference", "references")
  stdout = "Missing from the table: {missing.size}\n{missing.join("")}"
    + "Out of limits: {outside.size}\n{outside.join("")}"
    + "Near a wrist singularity (|j5| <= {tolerance}): {near.size}\n{near.join("")}"
    + "Unused positions: {unused.size}\n{unused.join("")}"
    + (if count == 0 { no_references } else { "" })
    + "{if is_failure { "FAILED" } else { "PASSED" }}: checked 3 positions, and {references} in 2 jobs\n"
  CommandResult { exit_code: if is_failure { 1 } else { 0 }, stdout }
}

test "a whole run matches a plain model" (
  poses: [[Degrees; 5]; 3],
  jobs: [List<Ones>; 2],
  tolerance: Degrees,
  ends_with_blank_line: Bool,
) with scenarios {
  with_cell(() => {
    write_file("limits", "joint,min,max\n1,-2,3\n2,-2,3\n3,-2,3\n4,-2,3\n5,-2,3\n")
    var rows = "name,j1,j2,j3,j4,j5\n"
    for index, pose in poses {
      rows.add("{name_of(index + 1)},{pose.map(angle => "{angle}").join(",")}\n")
    }

    write_file("table", rows)
    for job, lines in jobs {
      text = lines.map(ones => "GO {name_of(ones)}\n").join("")
      write_file("job{job}", if ends_with_blank_line { "{text}\n" } else { text })
    }

    run = audit_jobs("job0 job1", tolerance: "{tolerance.abs()}")
    if not ends_with_blank_line and jobs.find_where(lines => lines.is_empty()) is some(job) {
      expect run == refusal("job{job}: it's empty")
    } else {
      expect run == plain_audit(poses, jobs, tolerance.abs())
    }
  })
}
