// Finds every reference to a position in one pass over a job.
//
// One automaton holds all the names, and skips to each place where one might be. Only there is the
// whole word looked at, so the time hardly depends on how many names there are.
import extra/multi_search
import ./names { Name, name_bytes }

// A use of the position that has this index in the table.
pub data Use { position: Size, line: Size }

// In the order of the job's text.
pub data References { uses: List<Use> = [] }

pub type Finder { searcher: multi_search.Searcher, names: List<Name> }

// Returns none if the names are too large to search for.
pub fn Finder.new(take names: List<Name>) -> Finder? {
  searcher = try multi_search.compile(names.map(name => name.bytes), :longest, ignore_case: false)
  Finder { searcher, names }
}

pub fn Finder.scan(self, job: [u8]) -> References {
  var found = References {}, lines = LineCounter.new(job), at: Size = 0

  // A needle has only a name's bytes, so a match can't hide the start of the next word.
  while @searcher.find(job, at) is some(hit) {
    at = job.skip(hit.end, name_bytes)
    if is_whole_word(job, hit.start, hit.end) {
      found.uses.push(Use { position: hit.index, line: lines.line_at(job, hit.start) })
    }
  }

  found
}

fn is_whole_word(job: [u8], start: Size, end: Size) -> Bool {
  (start == 0 or not name_bytes.has(job[start - 1]))
    and (end == job.size or not name_bytes.has(job[end]))
}

// Gives line numbers for rising offsets, and reads each byte once.
type LineCounter { line_end: u8, counted_to: Size = 0, line: Size = 1 }

// Lines end in LF or CR LF, or in CR if the job has no LF at all.
fn LineCounter.new(job: [u8]) -> LineCounter {
  LineCounter { line_end: if job.has('\n') { '\n' } else { '\r' } }
}

fn LineCounter.line_at(edit self, job: [u8], offset: Size) -> Size {
  @line += job[@counted_to..offset].count(byte => byte == @line_end)
  @counted_to = offset
  @line
}
