// Jobs are scanned in batches on several cores, and the answer is as if they were read in order.
import sim
import server/scenarios { write_file }
import ../batches { batch_count }
import ../main { Stray, audit_jobs, refusal, with_cell }

test "jobs that are scanned together are reported in the order given" with scenarios {
  with_cell(() => {
    jobs = List.filled_by(each(20, 2 * batch_count + 2), i => "job{1000 - i}")
    for job in jobs { write_file(job, "MOVJ P123") }
    places = jobs.map(job => "    {job}:1\n").join("")
    expect audit_jobs(jobs.join(" ")).stdout.contains("  P123: j5 is -2\n{places}  P124")
  })
}

test "jobs that are scanned together keep their own variables, and the first spelling"
    with scenarios {
  with_cell(() => {
    write_file("own", "VAR robtarget TRAY; MoveL TRAY;")
    write_file("first", "MoveL Tray;")
    write_file("later", "MoveL tray; MoveL TRAY;")
    count = each(1, 3 * batch_count)
    run = audit_jobs("--language rapid own first{" later".repeat(count)}")
    expect run.stdout.contains("table: 1\n  Tray\n    first:1\n{"    later:1\n".repeat(count)}Out")
  })
}

test "of several jobs that can't be audited, the first is reported" with scenarios {
  with_cell(() => {
    jobs = List.filled_by(2 * batch_count, i => if i < 101 { "good" } else { "absent{i}" })
    expect audit_jobs(jobs.join(" ")) == refusal("absent101: no such file or folder")
  })
}

test "the first job that's refused is reported, whatever the reasons" (
  first: Stray,
  others: List<Stray?>,
) with scenarios {
  with_cell(() => {
    for stray in Stray.all { write_file(stray.name, stray.text) }
    jobs =
      List.filled(Sim.below(4), "good") + [first.name] + others.map(job => job?.name else "good")
    expect audit_jobs(jobs.join(" ")) == refusal("{first.name}: {first.reason}")
  })
}
