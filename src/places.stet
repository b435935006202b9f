// The lines that use a name, packed into a few bytes each.
part proofs/places

import leb128

// A line of the job that has this index, in the order that the jobs were given.
pub data Place { job: Size, line: Size }

// Each place is two numbers: how many jobs it comes after the one before, and its line.
pub type Places {
  bytes: List<u8> = [],
  last: Place = Place { job: 0, line: 0 },
  pub readonly added: ProofOnly<List<Place>> = proof_only([]),
}
  claim packs(@bytes, 0, @added) and @last == (@added.last() else Place { job: 0, line: 0 })

pub fn Places.new() -> Places {
  claim result.added == []

  Places {}
}

pub fn Places.is_empty(self) -> Bool {
  claim result == (@added == [])

  @bytes.is_empty()
}

// A line that has a name twice is listed once.
pub fn Places.add(edit self, place: Place) {
  require place.job >= @last.job, place.line > 0

  claim @added == if (old @added).last() == place { old @added } else { old @added + [place] }

  if place == @last { return }
  proof packs_one_more(@bytes, 0, @added, place)
  leb128.put(edit @bytes, u64(place.job - @last.job))
  leb128.put(edit @bytes, u64(place.line))
  @last = place
  @added = proof_only(@added + [place])
}

// Gives back just the places that were added, in order.
pub fn Places.iter(self) -> PlaceReader {
  claim result.remaining() == @added

  PlaceReader { bytes: @bytes, rest: @added }
}

pub type PlaceReader { bytes: [u8], at: Size = 0, job: Size = 0, rest: ProofOnly<List<Place>> }
  claim @at <= @bytes.size and packs(@bytes[@at..], @job, @rest)

pub spec fn PlaceReader.remaining(self) -> [Place] { @rest }

pub PlaceReader is Iterator {
  fn next(edit self) -> Place? {
    claim if result is some(place) {
      (old self).remaining() == [place] + @remaining()
    } else {
      (old self).remaining() == []
    }

    if @at == @bytes.size { return none }
    var at: Int = @at
    @job += next_number(@bytes, edit at, proof_only(@rest[0].job - @job))
    line = next_number(@bytes, edit at, proof_only(@rest[0].line))
    (@at, @rest) = (at, proof_only(@rest[1..]))
    Place { job: @job, line }
  }
}

inline fn next_number(bytes: [u8], edit at: Int, number: ProofOnly<Size>) -> Size {
  proved require 0 <= at <= bytes.size and leb128.encoding(number).is_prefix_of(bytes[at..])

  claim result == number and at == old at + leb128.encoding(number).size

  Int(leb128.read(bytes, edit at) else panic("add writes whole places"))
}
