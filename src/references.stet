// The references that were found in some jobs, and what it takes for them to be right.
import ./mentions { Job, Vocabulary }
import ./name_set { Id, IdSet }
import ./names { word_at }
import ./places { Place }

pub data Use { id: Id, place: Place }

// A reference to a name that the table doesn't have. With a language, it's in lower case.
pub data Missing { name: Text, place: Place }

// What some jobs refer to. Each list is in the order of the jobs' text.
pub data References {
  used: IdSet,
  flagged: List<Use> = [],  // Only these uses are kept, since no others are reported.
  missing: List<Missing> = [],
  spellings: Map<Text, Text> = Map(),  // With a language, how each missing name was first spelled.
  count: Size = 0,
}

// `flagged_at` is where the use is, if the position is flagged.
pub inline fn References.add_use(edit self, id: Id, flagged_at: Place?) {
  @used.add_if(id, true)
  if flagged_at is some(place) { @flagged.push(Use { id, place }) }
  @count += 1
}

pub inline fn References.add_missing(edit self, take name: Text, place: Place) {
  @missing.push(Missing { name, place })
  @count += 1
}

// All that was found is in the jobs as a whole word, on the line that's given.
pub spec fn References.are_real(self, vocabulary: Vocabulary, jobs: [Job]) -> Bool {
  (every id: Id {
    if @used.contains(id) { vocabulary.is_used_in(jobs, id, none) }
  })
    and (every use in @flagged { vocabulary.is_used_in(jobs, use.id, use.place) })
    and every missing in @missing { vocabulary.is_missing_in(jobs, missing.name, missing.place) }
}

// If a reference starts at `at`, it wasn't overlooked.
pub spec fn References.cover(self, vocabulary: Vocabulary, job: Job, at: Int) -> Bool {
  opaque

  (every id: Id {
    if vocabulary.is_use(job.text, at, id) {
      @used.contains(id)
        and if vocabulary.names.has_flag(id) {
          any use in @flagged { use.id == id and job.is_place_of(use.place, at) }
        }
    }
  })
    and if vocabulary.is_missing(job.text, at) {
      any missing in @missing {
        missing.name == word_at(job.text, at) and job.is_place_of(missing.place, at)
      }
    }
}

// All that had been found is still here.
pub spec fn References.keep(self, was: References) -> Bool {
  (every id: Id {
    if was.used.contains(id) { @used.contains(id) }
  })
    and was.flagged.is_prefix_of(@flagged)
    and was.missing.is_prefix_of(@missing)
}
