// Finds every reference to a position in one pass over a job.
//
// One automaton holds the ways that a name or a move instruction can begin, and skips to each place
// where there might be a reference. Only there is the whole word looked up.
import extra/multi_search
import ./moves
import ./name_set { Id, IdSet, NameSet }
import ./names { Name, name_bytes }

// A line of the job that has this index, in the order that the jobs were given.
pub data Place { job: Size, line: Size }

pub data Use { id: Id, place: Place }

// A reference to a name that the table doesn't have.
pub data Missing { name: Text, place: Place }

// What some jobs refer to. Each list is in the order of the jobs' text.
pub data References {
  used: IdSet,
  flagged: List<Use> = [],  // Only these uses are kept, since no others are reported.
  missing: List<Missing> = [],
  count: Size = 0,
}

pub type Finder {
  pub readonly names: NameSet,
  searcher: multi_search.Searcher,
  series: Set<List<u8>>,  // The series of each name that has a number in it.
  instructions: List<Name>,
}

pub fn Finder.new(take names: NameSet, extra_moves: [Name]) -> Finder {
  instructions = moves.built_in + extra_moves
  var needles = Set.of(instructions.map(name => needle_for(name))), series = Set<List<u8>>()
  names.list.each_in(0, names.list.id_limit, (_, name) => {
    if name.find_where(byte => byte.is_digit()) is some(first_digit) {
      if not series.add(series_of(name)) { return }

      // Ten needles, such as p0 to p9, find a whole series, with its missing names.
      for digit in 0..10 {
        needles.add(needle_for(concat([name[..first_digit], "{digit}"])))
      }
    } else {
      needles.add(needle_for(name))
    }
  })

  all_needles = needles.keys()
  searcher = multi_search.compile(all_needles.map(needle => needle[..]), :first, ignore_case: true)
    else panic("needles this short can't reach the automaton's limit")
  Finder { names, searcher, series, instructions }
}

// A word's first bytes are enough to stop at it. Whole names would make the automaton too large for
// the cache.
fn needle_for(word: [u8]) -> List<u8> { word.first_items(4).lower_ascii() }

pub fn Finder.nothing_found(self) -> References { References { used: IdSet.new(@names.list) } }

// Adds the references of the job that has this index.
pub simd fn Finder.scan(self, take job: List<u8>, index: Size, edit found: References) {
  job.reserve_exact(name_set.window)
  job.grow_by(name_set.window, ' ')
  var lines = LineCounter.new(job), at: Size = 0

  // A needle has only a name's bytes, so a match can't hide the start of the next word.
  while @searcher.find(job, at) is some(hit) {
    at = job.skip(hit.end, name_bytes)
    if hit.start > 0 and name_bytes.has(job[hit.start - 1]) { continue }

    @add_word(job, hit.start, at, index, false, edit lines, edit found)
    if moves.target(job, hit.start, at, @instructions) is some((start, end)) {
      @add_word(job, start, end, index, true, edit lines, edit found)
      at = end
    }
  }
}

inline fn Finder.add_word(
  self,
  job: [u8],
  start: Size,
  end: Size,
  index: Size,
  is_target: Bool,
  edit lines: LineCounter,
  edit found: References,
) {
  if @names.find(job, start, end - start) is some(id) {
    found.used.add_if(id, true)
    found.count += 1
    if @names.is_flagged(id, end - start) {
      found.flagged.push(Use { id, place: Place { job: index, line: lines.line_at(job, start) } })
    }
  } else if is_target or @series.has(series_of(job[start..end])) {
    place = Place { job: index, line: lines.line_at(job, start) }
    found.missing.push(Missing { name: job[start..end].utf8_lossy(), place })
    found.count += 1
  }
}

// Names are in one series if they differ only in their numbers and their case. The series of
// ST12_Pick is st#_pick.
fn series_of(name: [u8]) -> List<u8> {
  var series = List<u8>()
  for byte in name {
    if not byte.is_digit() {
      series.push(byte.lower_ascii())
    } else if series.last() != '#' {
      series.push('#')
    }
  }

  series
}

// Gives line numbers for rising offsets, and reads each byte once.
type LineCounter { line_end: u8, counted_to: Size = 0, line: Size = 1 }

// Lines end in LF or CR LF, or in CR if the job has no LF at all.
fn LineCounter.new(job: [u8]) -> LineCounter {
  LineCounter { line_end: if job.has('\n') { '\n' } else { '\r' } }
}

fn LineCounter.line_at(edit self, job: [u8], offset: Size) -> Size {
  @line += job[@counted_to..offset].count(byte => byte == @line_end)
  @counted_to = offset
  @line
}
