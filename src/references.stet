// Finds every reference to a position in one pass over a job.
//
// One automaton holds the ways that a name or a move instruction can begin, and skips to each place
// where there might be a reference. Only there is the whole word looked up.
import extra/multi_search
import ./moves
import ./names { Name, name_bytes }

// A use of the position that has this index in the table.
pub data Use { position: Size, line: Size }

// A reference to a name that the table doesn't have.
pub data Missing { name: Text, line: Size }

// Each list is in the order of the job's text.
pub data References { uses: List<Use> = [], missing: List<Missing> = [] }

pub type Finder {
  searcher: multi_search.Searcher,
  position_of: Map<List<u8>, Size>,
  series: Set<List<u8>>,  // The series of each name that has a number in it.
  instructions: List<Name>,
}

pub fn Finder.new(names: [Name], extra_moves: [Name]) -> Finder {
  instructions = moves.built_in + extra_moves
  var needles = Set.of(instructions.map(name => needle_for(name)))
  var position_of = Map<List<u8>, Size>(), series = Set<List<u8>>()
  for position, name in names {
    position_of[name.bytes] = position
    if name.bytes.find_where(byte => byte.is_digit()) is some(first_digit) {
      // Ten needles, such as p0 to p9, find a whole series, with its missing names.
      for digit in 0..10 { needles.add(needle_for("{name[..first_digit]}{digit}")) }
      series.add(series_of(name))
    } else {
      needles.add(needle_for(name))
    }
  }

  all_needles = needles.keys()
  searcher = multi_search.compile(all_needles.map(needle => needle[..]), :first, ignore_case: true)
    else panic("needles this short can't reach the automaton's limit")
  Finder { searcher, position_of, series, instructions }
}

// A word's first bytes are enough to stop at it. Whole names would make the automaton too large for
// the cache.
fn needle_for(word: Str) -> List<u8> { word.bytes.first_items(4).lower_ascii() }

pub fn Finder.scan(self, job: [u8]) -> References {
  var found = References {}, lines = LineCounter.new(job), at: Size = 0

  // A needle has only a name's bytes, so a match can't hide the start of the next word.
  while @searcher.find(job, at) is some(hit) {
    at = job.skip(hit.end, name_bytes)
    if hit.start > 0 and name_bytes.has(job[hit.start - 1]) { continue }

    word = job[hit.start..at]
    if @position_of.get(word) is some(position) {
      found.uses.push(Use { position, line: lines.line_at(job, hit.start) })
    } else if @series.has(series_of(word)) {
      found.missing.push(Missing { name: word.utf8_lossy(), line: lines.line_at(job, hit.start) })
    }

    if moves.target(job, hit.start, at, @instructions) is some((start, end)) {
      line = lines.line_at(job, start)
      match @position_of.get(job[start..end]) {
        some(position) => found.uses.push(Use { position, line })
        none => found.missing.push(Missing { name: job[start..end].utf8_lossy(), line })
      }

      at = end
    }
  }

  found
}

// Names are in one series if they differ only in their numbers and their case. The series of
// ST12_Pick is st#_pick.
fn series_of(name: [u8]) -> List<u8> {
  var series = List<u8>()
  for byte in name {
    if not byte.is_digit() {
      series.push(byte.lower_ascii())
    } else if series.last() != '#' {
      series.push('#')
    }
  }

  series
}

// Gives line numbers for rising offsets, and reads each byte once.
type LineCounter { line_end: u8, counted_to: Size = 0, line: Size = 1 }

// Lines end in LF or CR LF, or in CR if the job has no LF at all.
fn LineCounter.new(job: [u8]) -> LineCounter {
  LineCounter { line_end: if job.has('\n') { '\n' } else { '\r' } }
}

fn LineCounter.line_at(edit self, job: [u8], offset: Size) -> Size {
  @line += job[@counted_to..offset].count(byte => byte == @line_end)
  @counted_to = offset
  @line
}
