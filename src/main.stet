// The command: reads the files, audits them and prints the report.
import cli
import io
import printf
import system
import ./angle { Angle }
import ./arm { Tolerance }
import ./audit { Audit }
import ./batches { Jobs, add_jobs, scan_batch }
import ./files { Refusal }
import ./finder { Finder }
import ./ignored { Pattern }
import ./job_files { TableFile, read_job }
import ./languages { Language }
import ./names { Name }
import ./report { JobLabels }
import ./scanner { Scanner }
import ./table_files { read_positions, read_table }
import ./tables

// Checks the taught positions that robot jobs refer to. Exits with 0 if the jobs pass, 1 if they
// fail, and 2 if the audit couldn't be done.
data Options {
  jobs: Jobs,              // the job files
  positions: cli.File,     // the position table, as CSV with the columns name, j1, j2 and so on
  limits: cli.File,        // the arm's limits, as CSV with the columns joint, min and max
  tolerance: Text,         // flag a pose if joint 5 is at most this far from zero
  moves: List<Name>,       // another instruction that's followed by a position's name
  language: Language?,     // read every job by the rules of this language
  ignored: List<Pattern>,  // never report this word as missing; a * at its end matches any rest
}

Options is cli.Cli {
  jobs as "JOB",
  positions as "-p --positions FILE",
  limits as "-l --limits FILE",
  tolerance as "-t --tolerance ANGLE",
  moves as "-m --move WORD",
  language as "--language",
  ignored as "--ignore WORD"
}

// So scan_batch's claims on what's scanned cover every job.
claim never uses Scanner.scan except [scan_batch]

fn main() -> u8 {
  // Once the command line is read, 0 is only for jobs that pass, and 1 for jobs that fail.
  claim if run called {
    (result == 0) == (run returned true) and (result == 1) == (run returned false)
  }

  options = cli.read<Options>("posaudit", reject_repeats: true) catch e {
    if e.reason is :repeated {
      return io.report(2, "posaudit: {e.name} was given more than once")
    }

    return cli.report(e)
  }

  passes = run(options) catch failure {
    message = match failure {
      Refusal(refusal) => refusal.message
      io.Error(error) => error.unquoted()
    }

    return io.report(2, "posaudit: {system.unquoted_line(message)}")
  }

  if passes { 0 } else { 1 }
}

// Prints nothing until every file has been read, and returns whether the jobs pass.
fn run(options: Options) -> Bool {
  // The verdict is that of an audit of every job. It never passes without a reference.
  claim if succeeds {
    any add_jobs(_, _, _, _) returned audit {
      result == (audit.has_a_reference() and audit.has_clean_jobs())
        and audit.jobs.size == options.jobs.size
    }
  }

  // It's of the jobs that were given, and the table, the tolerance and the limits that were read.
  claim before add_jobs(audit, jobs, _, _) {
    jobs == options.jobs
      and (any read_positions(_, _, _, _) returned table { identical(audit.table, table.checked) })
      and (any read_tolerance(_) returned tolerance { tolerance == audit.tolerance })
      and any tables.read_limits(_) returned limits { limits == audit.limits }
  }

  // The jobs are read in the language that was given, and just the words that were given are
  // ignored.
  claim before add_jobs(audit, _, _, _) {
    audit.vocabulary.language == options.language and audit.vocabulary.patterns == options.ignored
  }

  // There's no verdict if the tolerance, a table or a job was refused.
  claim if succeeds {
    read_tolerance never failed and read_table never failed and read_job never failed
  }

  tolerance = read_tolerance(options.tolerance)
  limits = read_table(options.limits, text => tables.read_limits(text))
  ignores_case = options.language is not none
  table = read_positions(options.positions, limits, tolerance, ignores_case)
  finder = Finder.new(table.names, options.moves, options.language, options.ignored)
  table_file = TableFile.of(options.positions)

  var audit = Audit.new(finder, table.flagged, limits, tolerance, table.checked)
  audit = add_jobs(audit, options.jobs, finder, table_file)

  var labels = JobLabels.new()
  for job in options.jobs { labels.add(printf.replace_control_chars(job.text())) }
  report.write(audit, finder.names.as_spelled(), labels, piece => io.write_stdout(piece))
  audit.passes()
}

fn read_tolerance(text: Str) -> Tolerance {
  if Angle.read(text) is some(angle) and not angle.is_negative() { return angle }
  fail Refusal { message: "--tolerance has to be a number, 0 or more" }
}
