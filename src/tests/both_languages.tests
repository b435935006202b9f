// What holds of generated jobs in RAPID and KRL alike.
import sim
import server/scenarios { CommandResult, write_file }
import ../languages { Language }
import ../main { audit_jobs, no_references, refusal, with_cell, write_positions }
import ../model

// Works out a run in a language from the plain reading, for a table whose poses are all singular.
fn plain_audit_as(
  language: Language,
  names: [Str],
  jobs: [Text],
  ignored: [Text] = [],
) -> CommandResult {
  var places = Map<Text, List<Text>>(), missing = Map<Text, Text>(), count = 0
  for job, text in jobs {
    for mention in model.mentions_in(text, names, language is :krl) {
      key = mention.word.upper_ascii()
      if mention.is_missing and model.is_ignored(key, ignored.map(word => word.upper_ascii())) {
        continue
      }

      places.get_or_insert(key, []).push_unique("    job{job}:{mention.line}\n")
      if mention.is_missing and not missing.has(key) { missing[key] = mention.word }
      count += 1
    }
  }

  absent = missing.map((key, word) => "  {word}\n{places[key].join("")}")
  near = names.map(name => {
    users = places.get(name.upper_ascii())?.join("") else "    (no job uses it)\n"
    "  {name}: j5 is -1.5\n{users}"
  })

  unused = names.filter(name => not places.has(name.upper_ascii())).map(name => "  {name}\n")
  stdout = "Missing from the table: {absent.size}\n{absent.join("")}Out of limits: 0\n"
    + "Near a wrist singularity (|j5| <= 2): {near.size}\n{near.join("")}"
    + "Unused positions: {unused.size}\n{unused.join("")}"
    + (if count == 0 { no_references } else { "" })
    + "FAILED: checked {names.size} positions, "
    + "and {count.with_noun("reference", "references")} in {jobs.size} jobs\n"
  CommandResult { exit_code: 1, stdout }
}

test "a whole run in a language matches a plain model" (language: Language, size: u8)
    with scenarios {
  with_cell(() => {
    write_positions("pHome~ P1~ p12~")
    var jobs = List.filled_by(2, _ => {
      lines = List.filled_by(size / 8, _ => model.any_line())
      lines.join(sim.one_of(["\n", "\r\n", "\r"])) + sim.one_of(["\n", " ", "p1"])
    })

    trace(jobs)
    for job, edit text in jobs {
      write_file("job{job}", text)
      if not model.has_mixed_line_ends(text) { continue }
      expect audit_jobs("--language {language} job{job}")
        == refusal("job{job}: it has mixed line ends")

      // It's compared with form feeds for its lone CRs.
      text = text.replace("\r", "\u{c}").replace("\u{c}\n", "\r\n")
      write_file("job{job}", text)
    }

    expect audit_jobs("--language {language} --move GlueL job0 job1")
      == plain_audit_as(language, ["pHome", "P1", "p12"], jobs)

    patterns = "p* P1 p1* P2 p3* phome tray Tra T* BIN* circ movec pos Offs".words().list()
    ignored = List.filled_by(Sim.below(4) + 1, _ => "{sim.one_of(patterns)}")
    options = ignored.map(word => "--ignore '{word}'").join(" ")
    expect audit_jobs("--language {language} --move GlueL {options} job0 job1")
      == plain_audit_as(language, ["pHome", "P1", "p12"], jobs, ignored)
  })
}

test "what a comment says never changes the report" (language: Language, size: u8) with scenarios {
  with_cell(() => {
    write_positions("pHome~ P1^ p12")
    mark = if language is :krl { ";" } else { "!" }
    line_end = sim.one_of(["\n", "\r\n", "\r"])
    var silent = "", wordy = ""
    for _ in 0..=size / 8 {
      line = model.any_line().replace("\r", "")
      closing_quote = "\"".repeat(line.count("\"") % 2)
      said = model.any_line().replace("\r", "")
      silent.add("{line}{closing_quote}{mark}{line_end}")
      wordy.add("{line}{closing_quote}{mark}{said}{line_end}")
    }

    write_file("job", silent)
    expected = audit_jobs("--language {language} job")
    write_file("job", wordy)
    expect expected.exit_code < 2 and audit_jobs("--language {language} job") == expected
  })
}
