// What a run looks for in its jobs. It's built once from the table's names and the options, and
// every scanner shares it.
part proofs/finder

import masks
import parallel
import ./ignored { IgnoredWords, Pattern }
import ./languages { Language }
import ./mentions { Vocabulary, has_number, series_of }
import ./moves
import ./name_set { Id, NameList }
import ./names { Name }
import ./sieve { Prefix, Sieve, caseless_prefix }
import ./table_names { TableNames }

pub type Finder {
  pub readonly names: TableNames,
  pub readonly sieve: Sieve,
  series: Set<List<u8>>,  // The series of each name that has a number in it.
  pub readonly extra_moves: List<Name>,
  pub readonly language: Language?,
  // These are never missing. A name in the table is a use even so, or a flagged pose could be
  // hidden.
  pub readonly ignored: IgnoredWords,
  patterns: ProofOnly<List<Pattern>>,
}
  claim are_all_series(@series, @names.index.list)
    and sifts_for(@sieve, @names.index.list, @series, moves.built_in + @extra_moves)
  claim @vocabulary().has_names_of(@names.as_spelled())
  claim every word: List<u8> { @ignored.cover(word) == @vocabulary().ignores(word) }

pub spec fn Finder.vocabulary(self) -> Vocabulary {
  Vocabulary {
    names: @names.index.list,
    extra_moves: @extra_moves,
    language: @language,
    patterns: @patterns,
  }
}

pub fn Finder.new(
  take names: TableNames,
  extra_moves: [Name],
  language: Language? = none,
  patterns: [Pattern] = [],
) -> Finder {
  proved require names.ignores_case() == (language is not none)

  claim result.names.as_spelled() == names.as_spelled() and result.vocabulary().language == language
  claim result.vocabulary().patterns == patterns
  claim result.vocabulary().extra_moves == extra_moves

  shapes = Shapes.of(names.index.list)
  plain = shapes.plain_starts.map(start => Prefix { bytes: start, ignores_case: false })

  // A number may have any length, so what follows it has no fixed place.
  numbered =
    shapes.series.map(series => caseless_prefix(series.first_items(series.find_or_end('#') + 1)))
  instructions = moves.built_in + extra_moves
  sieve = Sieve.new(plain + numbered, instructions.map(name => caseless_prefix(name)))

  // The names that have no number pass the sieve.
  prove every start in shapes.plain_starts { sieve.has_name(start, false) }

  // So do the numbered names, in any case.
  prove every series in shapes.series { sieve.has_name(series_prefix(series), true) }

  ignored = IgnoredWords.of(patterns, names.ignores_case())
  Finder {
    names,
    sieve,
    series: take shapes.series,
    extra_moves,
    language,
    ignored,
    patterns: proof_only(patterns),
  }
}

// Whether the word at start..end is numbered like a name in the table. `series` is working space.
pub inline fn Finder.is_in_series(
  self,
  job: [u8],
  start: Size,
  end: Size,
  edit series: List<u8>,
) -> Bool {
  proved require start <= end <= job.size

  spec word = job[start..end]
  claim result == (has_number(word) and mentions.is_series_in(series_of(word), @names.index.list))

  // Most words have no digit, and a vector can tell that quickly.
  if first_digit(job[start..start + 32]) >= end - start { return false }
  write_series(job[start..end], edit series) and @series.has(series)
}

// Returns 32 if there's none.
inline fn first_digit(bytes: [u8]) -> Size {
  require bytes.size == 32

  claim result <= 32 and every k in 0..result { bytes[k] is not '0'..='9' }

  masks.bitmask_x32(k => bytes[k] -% '0' < 10).trailing_zeros()
}

// The series of the names that have a number, and the first bytes of those that have none.
type Shapes { series: Set<List<u8>> = Set(), plain_starts: Set<List<u8>> = Set() }

fn Shapes.of(list: NameList) -> Shapes {
  claim result.are_of(list, 0, list.id_limit)

  part_size = 16_384
  parts = parallel.filled_by(list.id_limit.ceil_div(part_size), part => {
    Shapes.of_part(list, part * part_size, min((part + 1) * part_size, list.id_limit))
  })

  var all = Shapes {}
  for done, part in parts {
    invariant all.are_of(list, 0, min(done * part_size, list.id_limit))

    all.series.add_all(part.series)
    all.plain_starts.add_all(part.plain_starts)
  }

  all
}

fn Shapes.of_part(list: NameList, from: Id, to: Id) -> Shapes {
  require to <= list.id_limit

  claim result.are_of(list, from, to)

  var shapes = Shapes {}, series = List<u8>()
  for id in from..to {
    invariant shapes.are_of(list, from, id)

    if not list.starts_name(id) { continue }
    name = list.name(id)
    if write_series(name, edit series) {
      if not shapes.series.has(series) { shapes.series.add(series) }
    } else if not shapes.plain_starts.has(name.first_items(sieve.depth)) {
      shapes.plain_starts.add(name.first_items(sieve.depth))
    }
  }

  shapes
}

// Returns false if the name has no number.
fn write_series(name: [u8], edit series: List<u8>) -> Bool {
  claim series == series_of(name) and result == has_number(name)

  series.grow_to(name.size, 0)
  var size: Size = 0, follows_digit = false, has_digit = false
  for done, byte in name {
    invariant size <= done
      and name.size <= series.size
      and series[..size] == series_of(name[..done])
    invariant follows_digit == (done > 0 and name[done - 1] is '0'..='9')

    is_digit = byte.is_digit()
    series[size] = if is_digit { '#' } else { byte.lower_ascii() }
    size += Int(not (is_digit & follows_digit))
    follows_digit = is_digit
    has_digit |= is_digit
  }

  series.truncate(size)
  has_digit
}
