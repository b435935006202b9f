// Scans jobs for their references, as plain text or by a language's rules.
part plain_search, language_search, proofs/scanner, proofs/plain_search, proofs/language_search

import bitset { BitSet }
import ./declarations { Declarations }
import ./finder { Finder, missing_name_is_picked, series_is_picked, use_is_picked }
import ./languages { Language }
import ./lines { LineCounter, line_of }
import ./mentions { Job, Vocabulary }
import ./moves
import ./name_set { Id, IdSet }
import ./names { Name, name_bytes, starts_word, word_at, word_end }
import ./places { Place }
import ./points
import ./references { References }
import ./sieve { Picks }
import ./syntax

// The references of some jobs.
pub type Batch {
  pub readonly found: References,
  pub readonly vocabulary: ProofOnly<Vocabulary>,
  pub readonly jobs: ProofOnly<List<Job>> = proof_only([]),
}
  claim @found.are_real(@vocabulary, @jobs)
  claim every job in @jobs {
    every at in 0..job.text.size { @found.cover(@vocabulary, job, at) }
  }

// Scans jobs one after another, and keeps its working space between them.
pub type Scanner { pub readonly batch: Batch, search: Search }
  claim @search.is_for(@batch.vocabulary)

type Search = plain(PlainSearch) | in_language(LanguageSearch)

pub fn Scanner.new(finder: Finder) -> Scanner {
  claim result.batch.jobs == [] and result.batch.vocabulary == finder.vocabulary()

  found = References { used: IdSet.new(finder.names.index.list) }
  search: Search = match finder.language {
    none => :plain(PlainSearch { finder })
    some(language) => :in_language(LanguageSearch { finder, language })
  }

  Scanner { batch: Batch { found, vocabulary: proof_only(finder.vocabulary()) }, search }
}

// Adds the references of the job that has this index.
pub fn Scanner.scan(edit self, take text: List<u8>, index: Size) {
  claim @batch.jobs
    == old @batch.jobs + [Job { index, text: (old @batch.vocabulary).text_of(text) }]
  claim @batch.vocabulary == old @batch.vocabulary

  spec job = Job { index, text: @batch.vocabulary.text_of(text) }
  spec jobs = @batch.jobs + [job]
  spec before = @batch.found
  scope: ProofOnly<Scope> = proof_only(Scope { vocabulary: @batch.vocabulary, jobs, job })
  match edit @search {
    :plain(search) => search.scan(text, index, edit @batch.found, scope)
    :in_language(search) => search.scan(text, index, edit @batch.found, scope)
  }

  proof growing_keeps_jobs(before, @batch.found, @batch.vocabulary, @batch.jobs)
  @batch.jobs = proof_only(jobs)
}
