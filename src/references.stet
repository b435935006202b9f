// Finds every reference to a position in one pass over a job.
//
// A sieve picks out the words that might be references, and only those are looked up. The lookups
// are made in stages, many words at a time, so that their waits for memory overlap.
part proofs/finder

import masks
import parallel
import ./mentions { Vocabulary, has_number, series_of }
import ./moves
import ./name_set { Id, IdSet, NameList, NameSet }
import ./names { Name, name_bytes }
import ./places { Place }
import ./sieve { Picks, Prefix, Sieve }

pub data Use { id: Id, place: Place }

// A reference to a name that the table doesn't have.
pub data Missing { name: Text, place: Place }

// What some jobs refer to. Each list is in the order of the jobs' text.
pub data References {
  used: IdSet,
  flagged: List<Use> = [],  // Only these uses are kept, since no others are reported.
  missing: List<Missing> = [],
  count: Size = 0,
}

pub type Finder {
  pub readonly names: NameSet,
  sieve: Sieve,
  series: Set<List<u8>>,  // The series of each name that has a number in it.
  instructions: List<Name>,
}
  claim are_all_series(@series, @names.list)
    and sifts_for(@sieve, @names.list, @series, @instructions)

pub spec fn Finder.vocabulary(self) -> Vocabulary {
  Vocabulary { names: @names.list, instructions: @instructions }
}

pub fn Finder.new(take names: NameSet, extra_moves: [Name]) -> Finder {
  claim result.vocabulary()
    == Vocabulary { names: names.list, instructions: moves.built_in + extra_moves }

  shapes = Shapes.of(names.list)
  plain = shapes.plain_starts.map(start => Prefix { bytes: start, ignores_case: false })

  // A number may have any length, so what follows it has no fixed place.
  numbered =
    shapes.series.map(series => caseless_prefix(series.first_items(series.find_or_end('#') + 1)))
  instructions = moves.built_in + extra_moves
  sieve = Sieve.new(plain + numbered, instructions.map(name => caseless_prefix(name)))
  prove every start in shapes.plain_starts { sieve.has_name(start, false) }
  prove every series in shapes.series { sieve.has_name(series_prefix(series), true) }
  prove every name in instructions { sieve.has_move(first_bytes(name), true) }
  Finder { names, sieve, series: take shapes.series, instructions }
}

fn caseless_prefix(word: [u8]) -> Prefix {
  Prefix { bytes: word.first_items(sieve.depth), ignores_case: true }
}

// The series of the names that have a number, and the first bytes of those that have none.
type Shapes { series: Set<List<u8>> = Set(), plain_starts: Set<List<u8>> = Set() }

fn Shapes.of(list: NameList) -> Shapes {
  claim result.are_of(list, 0, list.id_limit)

  part_size = 16_384
  parts = parallel.filled_by(list.id_limit.ceil_div(part_size), part => {
    Shapes.of_part(list, part * part_size, min((part + 1) * part_size, list.id_limit))
  })

  var all = Shapes {}
  for done, part in parts {
    invariant all.are_of(list, 0, min(done * part_size, list.id_limit))

    prove part.are_of(list, done * part_size, min((done + 1) * part_size, list.id_limit))
    all.series.add_all(part.series)
    all.plain_starts.add_all(part.plain_starts)
  }

  all
}

fn Shapes.of_part(list: NameList, from: Id, to: Id) -> Shapes {
  require to <= list.id_limit

  claim result.are_of(list, from, to)

  var shapes = Shapes {}, series = List<u8>()
  for id in from..to {
    invariant shapes.are_of(list, from, id)

    if not list.starts_name(id) { continue }
    name = list.name(id)
    if write_series(name, edit series) {
      prove mentions.is_series_in(series, list)
      if not shapes.series.has(series) { shapes.series.add(series) }
    } else if not shapes.plain_starts.has(name.first_items(sieve.depth)) {
      shapes.plain_starts.add(name.first_items(sieve.depth))
    }
  }

  shapes
}

// Returns false if the name has no number.
fn write_series(name: [u8], edit series: List<u8>) -> Bool {
  claim series == series_of(name) and result == has_number(name)

  series.grow_to(name.size, 0)
  var size: Size = 0, follows_digit = false, has_digit = false
  for done, byte in name {
    invariant size <= done
      and name.size <= series.size
      and series[..size] == series_of(name[..done])
    invariant has_digit == has_number(name[..done])
    invariant follows_digit == (done > 0 and name[done - 1] is '0'..='9')

    prove name[..done + 1][..done] == name[..done]
    is_digit = byte.is_digit()
    series[size] = if is_digit { '#' } else { byte.lower_ascii() }
    size += Int(not (is_digit & follows_digit))
    follows_digit = is_digit
    has_digit |= is_digit
  }

  series.truncate(size)
  has_digit
}

// Scans jobs one after another, and keeps its working space between them.
pub type Scanner {
  finder: read Finder,
  pub found: References,
  picks: Picks = Picks.new(),
  hashes: [u64; sieve.max_picks] = [0; sieve.max_picks],
  sizes: [u8; sieve.max_picks] = [0; sieve.max_picks],
  unsettled: [u16; sieve.max_picks] = [0; sieve.max_picks],
  series: List<u8> = [],
}

pub fn Finder.scanner(self) -> Scanner {
  Scanner { finder: self, found: References { used: IdSet.new(@names.list) } }
}

// Adds the references of the job that has this index.
pub fn Scanner.scan(edit self, take job: List<u8>, index: Size) {
  size = job.size
  job.reserve_exact(sieve.overrun)
  job.grow_by(sieve.overrun, ' ')

  @picks.begin_job(job)
  for from in 0..size by sieve.stretch {
    @finder.sieve.sift(job, from, min(size - from, sieve.stretch), edit @picks)
    count = @settle_plain_uses(job[from..])
    for i in 0..count { @add_word(job, from + @unsettled[i], index) }
  }
}

// Nearly every word that's picked is a use of a pose that isn't flagged. This adds those, puts the
// starts of the other words in `unsettled`, and returns how many others there are.
simd fn Scanner.settle_plain_uses(edit self, text: [u8]) -> Size {
  names = @finder.names
  starts = @picks.starts[..@picks.count]
  for i, start in starts {
    size = @picks.word_size(start, name_set.window)
    hash = name_set.hash(text, start, size)
    names.prefetch_bucket(hash)
    (@sizes[i], @hashes[i]) = (u8(size), hash)
  }

  // Each hash is replaced by the Id that it leads to.
  for edit hash in @hashes[..starts.size] {
    id = names.guess(hash)
    names.prefetch_name(id)
    hash = u64(id)
  }

  var others: Size = 0
  for i, start in starts {
    id = Int(@hashes[i])
    is_plain_use = names.is_plain(id, text, start, @sizes[i])
    @found.used.add_if(id, is_plain_use)
    @unsettled[others] = start
    others += Int(not is_plain_use)
  }

  @found.count += starts.size - others
  others
}

// Adds the word that starts here, if it's a reference.
simd fn Scanner.add_word(edit self, job: [u8], start: Size, index: Size) {
  place = Place { job: index, line: @picks.line_at(start % sieve.stretch) }
  size = @picks.word_size(start % sieve.stretch, name_set.window)
  end = if size < name_set.window { start + size } else { job.skip(start, name_bytes) }
  word = job[start..end]
  if @finder.names.find(job, start, word.size) is some(id) {
    @found.used.add_if(id, true)
    @found.count += 1
    if @finder.names.is_flagged(id, word.size) { @found.flagged.push(Use { id, place }) }
  } else if @is_in_series(job, start, end)
      or moves.is_target(job, start, end, @finder.instructions) {
    @found.missing.push(Missing { name: word.utf8_lossy(), place })
    @found.count += 1
  }
}

inline fn Scanner.is_in_series(edit self, job: [u8], start: Size, end: Size) -> Bool {
  // Most words have no digit, and a vector can tell that quickly.
  bytes = job[start..start + 32]
  digits = masks.bitmask_x32(k => bytes[k] -% '0' < 10)
  if digits.trailing_zeros() >= end - start { return false }
  write_series(job[start..end], edit @series) and @finder.series.has(@series)
}
