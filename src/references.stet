// Finds every reference to a position in one pass over a job.
//
// A sieve picks out the words that might be references, and only those are looked up. The lookups
// are made in stages, many words at a time, so that their waits for memory overlap.
part by_language, proofs/by_language, proofs/scanner

import bitset { BitSet }
import ./declarations { Declarations }
import ./finder { Finder, missing_name_is_picked, series_is_picked, use_is_picked }
import ./languages { Language }
import ./mentions { Job, Vocabulary }
import ./moves
import ./name_set { Id, IdSet }
import ./names { Name, name_bytes, starts_word, word_at }
import ./places { Place }
import ./points
import ./sieve { Picks }
import ./syntax

pub data Use { id: Id, place: Place }

// A reference to a name that the table doesn't have. With a language, it's in lower case.
pub data Missing { name: Text, place: Place }

// What some jobs refer to. Each list is in the order of the jobs' text.
pub data References {
  used: IdSet,
  flagged: List<Use> = [],  // Only these uses are kept, since no others are reported.
  missing: List<Missing> = [],
  spellings: Map<Text, Text> = Map(),  // With a language, how each missing name was first spelled.
  count: Size = 0,
}

// `flagged_at` is where the use is, if the position is flagged.
pub inline fn References.add_use(edit self, id: Id, flagged_at: Place?) {
  @used.add_if(id, true)
  if flagged_at is some(place) { @flagged.push(Use { id, place }) }
  @count += 1
}

pub inline fn References.add_missing(edit self, take name: Text, place: Place) {
  @missing.push(Missing { name, place })
  @count += 1
}

// The references of some jobs.
pub type Batch {
  pub readonly found: References,
  pub readonly vocabulary: ProofOnly<Vocabulary>,
  pub readonly jobs: ProofOnly<List<Job>> = proof_only([]),
}
  claim @found.are_real(@vocabulary, @jobs)
  claim every job in @jobs {
    every at in 0..job.text.size { @found.cover(@vocabulary, job, at) }
  }

// All that was found is in the jobs as a whole word, on the line that's given.
pub spec fn References.are_real(self, vocabulary: Vocabulary, jobs: [Job]) -> Bool {
  (every id: Id {
    if @used.contains(id) { vocabulary.is_used_in(jobs, id, none) }
  })
    and (every use in @flagged { vocabulary.is_used_in(jobs, use.id, use.place) })
    and every missing in @missing { vocabulary.is_missing_in(jobs, missing.name, missing.place) }
}

// If a reference starts at `at`, it wasn't overlooked.
pub spec fn References.cover(self, vocabulary: Vocabulary, job: Job, at: Int) -> Bool {
  opaque

  (every id: Id {
    if vocabulary.is_use(job.text, at, id) {
      @used.contains(id)
        and if vocabulary.names.has_flag(id) {
          any use in @flagged { use.id == id and job.is_place_of(use.place, at) }
        }
    }
  })
    and if vocabulary.is_missing(job.text, at) {
      any missing in @missing {
        missing.name == word_at(job.text, at) and job.is_place_of(missing.place, at)
      }
    }
}

// Scans jobs one after another, and keeps its working space between them.
pub type Scanner { pub readonly batch: Batch, search: Search }
  claim @batch.vocabulary == @search.finder.vocabulary()

type Search {
  finder: read Finder,
  picks: Picks = Picks.new(),
  hashes: [u64; sieve.max_picks] = [0; sieve.max_picks],
  sizes: [u8; sieve.max_picks] = [0; sieve.max_picks],
  unsettled: [u16; sieve.max_picks] = [0; sieve.max_picks],
  series: List<u8> = [],
}

pub fn Scanner.new(finder: Finder) -> Scanner {
  claim result.batch.jobs == [] and result.batch.vocabulary == finder.vocabulary()

  found = References { used: IdSet.new(finder.names.list) }
  Scanner {
    batch: Batch { found, vocabulary: proof_only(finder.vocabulary()) },
    search: Search { finder },
  }
}

// Adds the references of the job that has this index.
pub fn Scanner.scan(edit self, take text: List<u8>, index: Size) {
  claim @batch.jobs
    == old @batch.jobs + [Job { index, text: (old @batch.vocabulary).text_of(text) }]
  claim @batch.vocabulary == old @batch.vocabulary

  spec job = Job { index, text: @batch.vocabulary.text_of(text) }
  spec jobs = @batch.jobs + [job]
  spec before = @batch.found
  scope: ProofOnly<Scope> = proof_only(Scope { vocabulary: @batch.vocabulary, jobs, job })
  if @search.finder.language is some(language) {
    as_written = syntax.without_comments(text, language)
    scan_in_language(@search.finder, language, as_written, index, edit @batch.found, scope)
  } else {
    size = text.size
    text.reserve_exact(sieve.overrun)
    text.grow_by(sieve.overrun, ' ')
    @search.scan(text, size, index, edit @batch.found, scope)
  }

  proof growing_keeps_jobs(before, @batch.found, @batch.vocabulary, @batch.jobs)
  @batch.jobs = proof_only(jobs)
}

// `text` is the job's `size` bytes, and then spaces.
fn Search.scan(
  edit self,
  text: [u8],
  size: Size,
  index: Size,
  edit found: References,
  scope: ProofOnly<Scope>,
) {
  proved require scope.is_of(@finder, text)
    and scope.job.index == index
    and scope.job.text.size == size
  proved require found.are_real(scope.vocabulary, scope.jobs)

  claim scope.has_grown(old found, found) and scope.is_covered(found, size)
  claim identical(@finder, old @finder)

  @picks.begin_job(text)
  var from: Size = 0
  while from < size {
    // Each word before `from` has been dealt with.
    invariant scope.has_grown(old found, found) and scope.is_covered(found, from)

    // The sieve can go on from there.
    invariant from == size or (from < size and @picks.is_ready(@finder.sieve, text, from))

    length = min(size - from, sieve.stretch)
    @finder.sieve.sift(text, from, length, edit @picks)
    spec sifted = (length + 63) / 64 * 64
    count = @settle_plain_uses(text, from, edit found, scope, proof_only(sifted))
    spec picks = @picks
    spec unsettled = @unsettled
    for i in 0..count {
      spec earlier = found
      @add_word(text, from, @unsettled[i], index, edit found, scope, proof_only(sifted))
      proof scope.growing_keeps_words(earlier, found)
    }

    proof {
      stretch_is_covered(
        scope,
        @finder,
        text,
        picks,
        from,
        length,
        sifted,
        unsettled[..count],
        found,
      )
    }

    from += length
  }
}

// Nearly every word that's picked is a use of a pose that isn't flagged. This adds those, puts the
// starts of the other words in `unsettled`, and returns how many others there are.
simd fn Search.settle_plain_uses(
  edit self,
  job: [u8],
  from: Size,
  edit found: References,
  scope: ProofOnly<Scope>,
  sifted: ProofOnly<Size>,
) -> Size {
  proved require scope.is_of(@finder, job) and found.are_real(scope.vocabulary, scope.jobs)
  proved require @picks.describes(job, from, sifted)
  proved require @finder.sieve.has_picked(@picks.starts, @picks.count, job, from, sifted)

  claim identical(@finder, old @finder) and identical(@picks, old @picks)
  claim scope.has_grown(old found, found) and result <= sieve.max_picks
  claim every i in 0..result {
    @unsettled[i] < sifted and starts_word(job, from + @unsettled[i])
  }

  claim every i in 0..@picks.count {
    scope.covers(found, from + @picks.starts[i]) or @unsettled[..result].has(@picks.starts[i])
  }

  text = job[from..]
  names = @finder.names
  starts = @picks.starts[..@picks.count]
  for i, start in starts {
    invariant every done in 0..i { @sizes[done] == window_size(job, from + starts[done]) }

    size = @picks.word_size(start, name_set.window)
    proof measures_word(@picks, job, from, sifted, start, size)
    hash = name_set.hash(text, start, size)
    names.prefetch_bucket(hash)
    (@sizes[i], @hashes[i]) = (u8(size), hash)
  }

  // Each hash is replaced by the Id that it leads to.
  for i, edit hash in @hashes[..starts.size] {
    invariant every done in 0..i { names.list.is_guess(@hashes[done]) }

    id = names.guess(hash)
    names.prefetch_name(id)
    hash = u64(id)
  }

  var others: Size = 0
  for i, start in starts {
    invariant scope.has_grown(old found, found) and others <= i
    invariant every k in 0..others {
      @unsettled[k] < sifted and starts_word(job, from + @unsettled[k])
    }

    invariant every done in 0..i {
      scope.covers(found, from + starts[done]) or @unsettled[..others].has(starts[done])
    }

    id = Int(@hashes[i])
    proof window_is_word(job, from, start)
    is_plain_use = names.is_plain(id, text, start, @sizes[i])
    spec before = found
    found.used.add_if(id, is_plain_use)
    proof {
      if is_plain_use {
        padding_changes_nothing(scope, @finder, job, from + start)
        scope.adds_use(from + start, id, before, found)
      }

      scope.growing_keeps_words(before, found)
    }

    spec listed = @unsettled[..others]
    @unsettled[others] = start
    others += Int(not is_plain_use)
    prove @unsettled[..others] == if is_plain_use { listed } else { listed + [start] }
  }

  spec uncounted = found
  found.count += starts.size - others
  proof scope.growing_keeps_words(uncounted, found)
  others
}

// Adds the word that starts at this place in the stretch, if it's a reference.
simd fn Search.add_word(
  edit self,
  job: [u8],
  from: Size,
  at: Size,
  index: Size,
  edit found: References,
  scope: ProofOnly<Scope>,
  sifted: ProofOnly<Size>,
) {
  proved require scope.is_of(@finder, job) and scope.job.index == index
  proved require found.are_real(scope.vocabulary, scope.jobs)
  proved require @picks.describes(job, from, sifted) and at < sifted and starts_word(job, from + at)

  claim identical(self, Search { ..old self, series: @series })
  claim scope.has_grown(old found, found) and scope.covers(found, from + at)

  start = from + at
  place = Place { job: index, line: @picks.line_at(at) }
  size = @picks.word_size(at, name_set.window)
  proof measures_word(@picks, job, from, sifted, at, size)
  end = if size < name_set.window { start + size } else { job.skip(start, name_bytes) }
  word = job[start..end]
  proof { padding_changes_nothing(scope, @finder, job, start) }

  spec before = found
  if @finder.names.find(job, start, word.size) is some(id) {
    found.add_use(id, if @finder.names.is_flagged(id, word.size) { place } else { none })
    proof scope.adds_use(start, id, before, found)
  } else if (@finder.is_in_series(job, start, end, edit @series)
        or moves.is_target(job, start, end, @finder.extra_moves))
      and not @finder.ignored.has(word) {
    found.add_missing(word.utf8_lossy(), place)
    proof scope.adds_missing(start, before, found)
  }
}
