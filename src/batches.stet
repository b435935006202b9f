// Scans the jobs in batches on all cores, and adds them to the audit in the order given.
part proofs/batches

import cli
import cores
import io
import ./audit { Audit }
import ./finder { Finder }
import ./job_files { TableFile, is_stray, read_job }
import ./mentions { Job }
import ./scanner { Batch, Scanner }
import ./syntax

pub type Jobs = List<cli.File> where it.size > 0

// Each batch of jobs has a bit for every position, so there are just enough to keep the cores busy.
pub const batch_count = 256

pub fn add_jobs(take audit: Audit, jobs: Jobs, finder: Finder, table: TableFile) -> Audit {
  proved require audit.vocabulary == finder.vocabulary() and audit.has_own_batches
  proved require audit.jobs == []

  claim if succeeds {
    result.vocabulary == finder.vocabulary() and identical(result.table, audit.table)
  }

  claim if succeeds { result.has_own_batches }

  // Each job is added once, under its own index.
  claim if succeeds { indexes_of(result.jobs) == range_list(0, jobs.size) }
  claim before scan_batch(batch, first, _, _) {
    every i, job in batch { jobs.get(first + i) == job }
  }

  batch_size = jobs.size.ceil_div(batch_count)
  firsts = List.filled_by(jobs.size.ceil_div(batch_size), batch => batch * batch_size)
  whole = cores.fold(
    firsts,
    :in_order,
    audit,
    first => scan_batch(jobs[first..].first_items(batch_size), first, finder, table),
    (edit so_far, take batch) => so_far.add(batch),
  )

  prove indexes_of(whole.jobs) == firsts.flat_map(first => batch_at(first, batch_size, jobs.size))
  proof batches_fill_the_range(firsts, batch_size, jobs.size)
  whole
}

spec fn indexes_of(jobs: [Job]) -> [Int] { jobs.map(job => job.index) }

// `first` is the index of the first of these jobs.
//
// The claims on what's scanned have to stay here. At the top of main.stet, the prover would follow
// the whole run for each, and with two of them it didn't finish on a clean checkout, though a
// cached `stet prove` passed. main.stet claims that nothing else scans a job, so they say as much.
pub fn scan_batch(jobs: [cli.File], first: Size, finder: Finder, table: TableFile) -> Batch {
  claim if succeeds {
    result.vocabulary == finder.vocabulary() and result.jobs.size == jobs.size
  }

  claim if succeeds {
    indexes_of(result.jobs) == range_list(first, first + jobs.size)
  }

  // What's scanned is what that job's file held.
  claim before Scanner.scan(_, text, index) {
    any io.read(path, _) returned contents {
      contents == text and jobs.get(index - first)?.path() == path
    }
  }

  // An empty file, a position table or an old report is never taken for a job.
  claim before Scanner.scan(_, text, _) { not is_stray(text) }

  // Nor is a job with mixed line ends ever read in a language.
  claim before Scanner.scan(scanner, text, _) {
    scanner.batch.vocabulary.language is none or not syntax.mixes_line_ends(text)
  }

  var scanner = Scanner.new(finder)
  for index, job in jobs {
    scanner.scan(read_job(job, table, finder.language), first + index)
  }

  scanner.batch
}
