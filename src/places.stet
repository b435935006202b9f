// The lines that use a name, packed into a few bytes each.
import leb128

// A line of the job that has this index, in the order that the jobs were given.
pub data Place { job: Size, line: Size }

// Each place is two numbers: how many jobs it comes after the one before, and its line.
pub type Places { bytes: List<u8> = [], last: Place = Place { job: 0, line: 0 } }

pub fn Places.new() -> Places { Places {} }

pub fn Places.is_empty(self) -> Bool { @bytes.is_empty() }

// A line that has a name twice is listed once.
pub fn Places.add(edit self, place: Place) {
  require place.job >= @last.job, place.line > 0

  if place == @last { return }
  leb128.put(edit @bytes, u64(place.job - @last.job))
  leb128.put(edit @bytes, u64(place.line))
  @last = place
}

pub fn Places.each<E>(self, visit: fn(Place) fails E) {
  var at = 0, job: Size = 0
  while at < @bytes.size {
    job += @next_number(edit at)
    visit(Place { job, line: @next_number(edit at) })
  }
}

fn Places.next_number(self, edit at: Int) -> Size {
  Int(leb128.read(@bytes, edit at) else panic("add writes whole places"))
}
