// Finds every reference in one pass over a job that's read without a language.
//
// A sieve picks out the words that might be references, and only those are looked up. The lookups
// are made in stages, many words at a time, so that their waits for memory overlap.
part of scanner

type PlainSearch {
  finder: read Finder,
  picks: Picks = Picks.new(),
  hashes: [u64; sieve.max_picks] = [0; sieve.max_picks],
  sizes: [u8; sieve.max_picks] = [0; sieve.max_picks],
  unsettled: [u16; sieve.max_picks] = [0; sieve.max_picks],
  series: List<u8> = [],
}

fn PlainSearch.scan(
  edit self,
  take text: List<u8>,
  index: Size,
  edit found: References,
  scope: ProofOnly<Scope>,
) {
  proved require scope.is_in(@finder, none) and scope.job == Job { index, text }
  proved require found.are_real(scope.vocabulary, scope.jobs)

  claim scope.has_grown(old found, found) and scope.is_covered(found, scope.job.text.size)
  claim identical(@finder, old @finder)

  size = text.size
  text.reserve_exact(sieve.overrun)
  text.grow_by(sieve.overrun, ' ')
  prove scope.is_of(@finder, text)

  @picks.begin_job(text)
  var from: Size = 0
  while from < size {
    // Each word before `from` has been dealt with.
    invariant scope.has_grown(old found, found) and scope.is_covered(found, from)

    // The sieve can go on from there.
    invariant from == size or (from < size and @picks.is_ready(@finder.sieve, text, from))

    length = min(size - from, sieve.stretch)
    @finder.sieve.sift(text, from, length, edit @picks)
    spec sifted = (length + 63) / 64 * 64
    count = @settle_plain_uses(text, from, edit found, scope, proof_only(sifted))
    spec picks = @picks
    spec unsettled = @unsettled
    for i in 0..count {
      spec earlier = found
      @add_word(text, from, @unsettled[i], index, edit found, scope, proof_only(sifted))
      proof scope.growing_keeps_words(earlier, found)
    }

    proof {
      stretch_is_covered(
        scope,
        @finder,
        text,
        picks,
        from,
        length,
        sifted,
        unsettled[..count],
        found,
      )
    }

    from += length
  }
}

// Nearly every word that's picked is a use of a pose that isn't flagged. This adds those, puts the
// starts of the other words in `unsettled`, and returns how many others there are.
simd fn PlainSearch.settle_plain_uses(
  edit self,
  job: [u8],
  from: Size,
  edit found: References,
  scope: ProofOnly<Scope>,
  sifted: ProofOnly<Size>,
) -> Size {
  proved require scope.is_of(@finder, job) and found.are_real(scope.vocabulary, scope.jobs)
  proved require @picks.describes(job, from, sifted)
  proved require @finder.sieve.has_picked(@picks.starts, @picks.count, job, from, sifted)

  claim identical(@finder, old @finder) and identical(@picks, old @picks)
  claim scope.has_grown(old found, found) and result <= sieve.max_picks
  claim every i in 0..result {
    @unsettled[i] < sifted and starts_word(job, from + @unsettled[i])
  }

  claim every i in 0..@picks.count {
    scope.covers(found, from + @picks.starts[i]) or @unsettled[..result].has(@picks.starts[i])
  }

  text = job[from..]
  names = @finder.names.index
  starts = @picks.starts[..@picks.count]
  for i, start in starts {
    invariant every done in 0..i { @sizes[done] == window_size(job, from + starts[done]) }

    size = @picks.word_size(start, name_set.window)
    proof measures_word(@picks, job, from, sifted, start, size)
    hash = name_set.hash(text, start, size)
    names.prefetch_bucket(hash)
    (@sizes[i], @hashes[i]) = (u8(size), hash)
  }

  // Each hash is replaced by the Id that it leads to.
  for i, edit hash in @hashes[..starts.size] {
    invariant every done in 0..i { names.list.is_guess(@hashes[done]) }

    id = names.guess(hash)
    names.prefetch_name(id)
    hash = u64(id)
  }

  var others: Size = 0
  for i, start in starts {
    invariant scope.has_grown(old found, found) and others <= i
    invariant every k in 0..others {
      @unsettled[k] < sifted and starts_word(job, from + @unsettled[k])
    }

    invariant every done in 0..i {
      scope.covers(found, from + starts[done]) or @unsettled[..others].has(starts[done])
    }

    id = Int(@hashes[i])
    proof window_is_word(job, from, start)
    is_plain_use = names.is_plain(id, text, start, @sizes[i])
    spec before = found
    found.used.add_if(id, is_plain_use)
    proof {
      if is_plain_use {
        padding_changes_nothing(scope, @finder, job, from + start)
        scope.adds_use(from + start, id, before, found)
      }

      scope.growing_keeps_words(before, found)
    }

    spec listed = @unsettled[..others]
    @unsettled[others] = start
    others += Int(not is_plain_use)
    prove @unsettled[..others] == if is_plain_use { listed } else { listed + [start] }
  }

  spec uncounted = found
  found.count += starts.size - others
  proof scope.growing_keeps_words(uncounted, found)
  others
}

// Adds the word that starts at this place in the stretch, if it's a reference.
simd fn PlainSearch.add_word(
  edit self,
  job: [u8],
  from: Size,
  at: Size,
  index: Size,
  edit found: References,
  scope: ProofOnly<Scope>,
  sifted: ProofOnly<Size>,
) {
  proved require scope.is_of(@finder, job) and scope.job.index == index
  proved require found.are_real(scope.vocabulary, scope.jobs)
  proved require @picks.describes(job, from, sifted) and at < sifted and starts_word(job, from + at)

  claim identical(self, PlainSearch { ..old self, series: @series })
  claim scope.has_grown(old found, found) and scope.covers(found, from + at)

  start = from + at
  place = Place { job: index, line: @picks.line_at(at) }
  size = @picks.word_size(at, name_set.window)
  proof measures_word(@picks, job, from, sifted, at, size)
  end = if size < name_set.window { start + size } else { job.skip(start, name_bytes) }
  word = job[start..end]
  proof { padding_changes_nothing(scope, @finder, job, start) }

  spec before = found
  if @finder.names.index.find(job, start, word.size) is some(id) {
    found.add_use(id, if @finder.names.index.is_flagged(id, word.size) { place } else { none })
    proof scope.adds_use(start, id, before, found)
  } else if (@finder.is_in_series(job, start, end, edit @series)
        or moves.is_target(job, start, end, @finder.extra_moves))
      and not @finder.ignored.has(word) {
    found.add_missing(word.utf8_lossy(), place)
    proof scope.adds_missing(start, before, found)
  }
}
