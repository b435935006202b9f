// The command line.
import sim
import server/scenarios { run_command, write_file }
import ../main { Repeats, audit_jobs, limits_csv, refusal, with_cell, write_positions }

test "the command line needs a job and a tolerance" with scenarios {
  with_cell(() => {
    expect audit_jobs("good", tolerance: each("-1", "nan", "''"))
      == refusal("--tolerance has to be a number, 0 or more")
    expect audit_jobs("").exit_code == 2
    expect run_command("-p table -l limits good").exit_code == 2
    expect run_command("--help").stdout.contains("usage")
  })
}

test "any other language is refused" with scenarios {
  with_cell(() => {
    run = audit_jobs("--language {each("karel", "RAPID", "''")} good")
    expect run.exit_code == 2 and run.stdout == "" and run.stderr.contains("language")
  })
}

test "a second limits file or tolerance is refused, even with the same value" with scenarios {
  with_cell(() => {
    write_positions("HOME P124^")
    write_file("wide", limits_csv.replace("110", "150"))
    write_file("job", "MOVJ P124\n")
    expect audit_jobs("-l wide job") == refusal("--limits was given more than once")
    expect audit_jobs("--language rapid job --tolerance=2")
      == refusal("--tolerance was given more than once")
  })
}

table Option | letter: Str | values: [Str]          | may_repeat: Bool {
  positions  | "p"         | ["table", "./table"]   | false
  limits     | "l"         | ["limits", "./limits"] | false
  tolerance  | "t"         | ["2", "0"]             | false
  language   | ""          | ["rapid", "krl"]       | false
  move       | "m"         | ["GO", "CALL"]         | true
  ignore     | ""          | ["TO", "AT"]           | true
}

fn Option.any_spelling(self) -> Text {
  value = sim.one_of(@values)
  long: List<Text> = ["--{@name} {value}", "--{@name}={value}"]
  sim.one_of(if @letter == "" { long } else { long + ["-{@letter} {value}", "-{@letter}{value}"] })
}

test "only --move and --ignore may be repeated, in any spelling or order" (
  option: Option,
  extra: Repeats,
) with scenarios {
  with_cell(() => {
    var words: List<Text> = ["good"]
    for given in Option.all[..] + List.filled(extra, option) {
      words.insert(Sim.below(words.size + 1), given.any_spelling())
    }

    run = run_command(words.join(" "))
    if option.may_repeat {
      expect run.stdout.ends_with("PASSED: checked 5 positions, and 2 references in 1 job\n")
    } else {
      expect run == refusal("--{option.name} was given more than once")
    }
  })
}

test "--help lists just those options, and says which may be repeated" with scenarios {
  with_cell(() => {
    lines = run_command("--help").stdout.lines().filter(line => line.contains(" --"))
    expect lines.size == Option.all.size + 1  // The other is --help itself.
    for option in Option.all {
      expect lines.any(line => {
        line.contains(" --{option.name} ") and line.contains("can be repeated") == option.may_repeat
      })
    }
  })
}
