part of places

spec fn packed(place: Place, job: Int) -> [u8] {
  require job <= place.job

  leb128.encoding(place.job - job) + leb128.encoding(place.line)
}

// The bytes are these places, which follow one in this job.
spec fn packs(bytes: [u8], job: Int, places: [Place]) -> Bool {
  decreases places.size

  first = places.first() else return bytes.size == 0
  job <= first.job
    and packed(first, job).is_prefix_of(bytes)
    and packs(bytes[packed(first, job).size..], first.job, places[1..])
}

proof fn packs_one_more(bytes: [u8], job: Int, places: [Place], place: Place) {
  spec last_job = if places.last() is some(last) { Int(last.job) } else { job }

  require packs(bytes, job, places), last_job <= place.job
  decreases places.size

  claim packs(bytes + packed(place, last_job), job, places + [place])

  if places.first() is some(first) {
    size = packed(first, job).size
    packs_one_more(bytes[size..], first.job, places[1..], place)
  }
}
