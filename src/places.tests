test "places come back in order, without repeats" (steps: List<(u16, u32, Bool)>) {
  var places = Places.new(), added = List<Place>(), job: Size = 0
  for (jobs_later, line, is_repeated) in steps {
    job += jobs_later
    added.push(Place { job, line: Int(line) + 1 })
    if is_repeated { added.push(Place { job, line: Int(line) + 1 }) }
  }

  for place in added { places.add(place) }
  added.dedup()
  expect places.iter().list() == added
  expect places.is_empty() == steps.is_empty()
}
