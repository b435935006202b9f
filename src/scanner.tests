import sim
import ./ignored { Pattern }
import ./model
import ./name_set { NameList }
import ./table_names { TableNames }

const sample_names: List<Name> = ["P12", "P123", "P1", "HOME", "HOME_2", "E_2", "ST1_PICK", "Home"]

data NamedUse { position: Size, line: Size }
data MissingName { name: Text, line: Size }

// Every reference in a job, in order.
data Found { uses: List<NamedUse> = [], missing: List<MissingName> = [] }

// One table, with every name flagged so that each use is listed, and with none flagged.
type Finders { flagged: Finder, plain: Finder, ids: List<Id> }

fn Finders.new(names: [Name], extra_moves: [Name] = [], patterns: [Pattern] = []) -> Finders {
  var plain = NameList.new(), ids = List<Id>()
  for name in names {
    ids.push(plain.id_limit)
    plain.push(name)
  }

  var flagged = copy plain
  for id in ids { flagged.flag(id) }
  Finders {
    flagged: finder_of(flagged, extra_moves, patterns),
    plain: finder_of(plain, extra_moves, patterns),
    ids,
  }
}

fn finder_of(take list: NameList, extra_moves: [Name], patterns: [Pattern]) -> Finder {
  Finder.new(
    TableNames.of(list, ignores_case: false) else panic("the names should differ"),
    extra_moves,
    patterns: patterns,
  )
}

fn references_in(job: [u8], finder: Finder) -> References {
  var scanner = Scanner.new(finder)
  scanner.scan(job, 0)
  scanner.batch.found
}

fn Finders.scan(self, job: [u8]) -> Found {
  all = references_in(job, @flagged)
  few = references_in(job, @plain)
  expect few.flagged == [] and few.missing == all.missing
  for found in [all, few] {
    expect found.count == all.flagged.size + all.missing.size
    expect found.used.count() == Set.of(all.flagged.map(use => use.id)).size
    expect all.flagged.all(use => found.used.has(use.id))
  }

  Found {
    uses: all.flagged.map(use => NamedUse {
      position: @ids.find(use.id) else panic("each use is of a name"),
      line: use.place.line,
    }),
    missing: all.missing.map(missing => MissingName {
      name: missing.name,
      line: missing.place.line,
    }),
  }
}

fn scan(names: [Name], job: [u8]) -> Found { Finders.new(names).scan(job) }

// These return each reference as NAME:LINE.
fn uses_in(job: [u8]) -> Text {
  scan(sample_names, job).uses.map(use => "{sample_names[use.position]}:{use.line}").join(" ")
}

fn missing_in(job: [u8]) -> Text {
  scan(sample_names, job).missing.map(missing => "{missing.name}:{missing.line}").join(" ")
}

test "a reference is a whole name" {
  expect uses_in("P123") == "P123:1"
  expect uses_in("P12 P123,P1") == "P12:1 P123:1 P1:1"
  expect uses_in("HOME_2 HOME") == "HOME_2:1 HOME:1"
  expect uses_in(each("", "P1234", "XP12", "1P12", "_P12", "P12_", "P12P12", "HOME_", "p12")) == ""
}

test "anything but a letter, a digit or _ ends a name" {
  expect uses_in("\u{feff}P12(P1);\"HOME\"\tP123へ") == "P12:1 P1:1 HOME:1 P123:1"
  expect uses_in([0xff, 'P', '1', 0xfe]) == "P1:1"
}

test "lines are counted from 1, however they end" {
  expect uses_in("P1\n\nx P12\nP1\n".replace("\n", each("\n", "\r\n", "\r"))) == "P1:1 P12:3 P1:4"
}

test "an empty table has no uses" { expect scan([], "P1") == Found {} }

test "names that differ in case are different positions" {
  expect uses_in("Home HOME home") == "Home:1 HOME:1"
}

test "a word that's numbered like a name in the table is missing" {
  expect missing_in("P1234 P012\nHOME_30,ST22_PICK p12")
    == "P1234:1 P012:1 HOME_30:2 ST22_PICK:2 p12:2"
  expect missing_in("P12 P XP9 P9_SPEED HOME_ HOME3 ST2 ST2_PICKED V100 100 go home") == ""
}

test "what a move goes to is missing, whatever it's called" {
  expect missing_in("MOVJ HOEM\n  MoveL tray, v100\n10: PTP\thome\nmovej(P9)")
    == "HOEM:1 tray:2 home:3 P9:4"
  expect missing_in("\u{feff}LIN TRAY") == "TRAY:1"
  expect missing_in("MOVJ HOME") == "" and uses_in("MOVJ HOME") == "HOME:1"
  expect scan([], "MOVJ HOME").missing == [MissingName { name: "HOME", line: 1 }]
}

test "each instruction that README.md lists is a move" {
  listed = "MOVE MOVJ MOVL MOVC MOVS MOVEJ MOVEL MOVEC MOVEABSJ JMOVE LMOVE PTP LIN CIRC"
  for move in listed.words() {
    expect missing_in("{move} TRAY\n{move.lower_ascii()} TRAY") == "TRAY:1 TRAY:2"
  }
}

test "prose and expressions after a move aren't missing names" {
  expect missing_in(each("; move to the tray", "MOVJ\nTRAY", "MOVJ 100", "MOVJ", "MOVJX TRAY"))
    == ""
  expect missing_in(each("MOVJ VJ=50", "MOVL P[1]", "MoveL tray.corner", "LIN \{X 10}")) == ""
  expect missing_in(each("movej(  # approach", "PTP $POS_ACT")) == ""
  expect missing_in("MoveL Offs(P9, 0, 0, 5)") == "P9:1"
  expect uses_in("MoveL Offs(P12, 0, 0, 5)\nMOVL P1.x") == "P12:1 P1:2"
}

test "only the bytes that README.md lists can hide what a move goes to" {
  finders = Finders.new([])
  for number in 0..256 {
    byte = u8(number)
    if name_bytes.has(byte) { continue }
    for (before, after) in [("", ""), (" ", ""), ("", " "), (" (", "\t")] {
      is_hidden = byte is '\n' | '\r' or `;!/):$*\[{=.`.has(byte) or (byte == '#' and after != "")
      found = finders.scan(concat(["MOVJ{before}", [byte], "{after}TRAY"]))
      expect (byte, found.missing.any(missing => missing.name == "TRAY")) == (byte, not is_hidden)
    }
  }
}

test "only ( [ = or . straight after what a move goes to keeps it from counting" {
  finders = Finders.new([])
  (before, after) = each(("MOVJ ", ""), ("movej(", "\n"), ("MOVJ ", " x"), ("MOVJ ", "1"))
  for number in 0..256 {
    byte = u8(number)
    found = finders.scan(concat(["{before}TRAY", [byte], after]))
    expect (byte, found.missing.size) == (byte, Int(not "([=.".has(byte)))

    // After a space, no byte does.
    spaced = finders.scan(concat(["{before}TRAY ", [byte], after]))
    expect (byte, spaced.missing) == (byte, [MissingName { name: "TRAY", line: 1 }])
  }
}

test "only visible text that's no line number keeps a move from beginning its line" {
  finders = Finders.new([])
  line_number = each("", "10", "10:", "10.", "10)", "N10", "n0010:")
  for number in 0..256 {
    byte = u8(number)
    is_text = byte is '!'..='~' and not "0123456789:.)".has(byte)
    for (before, after) in [
      ("", " {line_number}"),
      ("x\n", " {line_number}"),
      ("{line_number} ", ""),
    ] {
      found = finders.scan(concat([before, [byte], "{after} MOVJ TRAY"]))
      expect (byte, found.missing.size) == (byte, Int(not is_text))
    }
  }

  expect missing_in("{each("WHEN10", "; N10", "N10 N20", "N10x")} MOVJ TRAY") == ""
}

// Pieces of jobs and names. They're joined with nothing between, so names often nest and touch.
table Piece | text: Str {
  p         | "P"
  small_p   | "p"
  one       | "1"
  two       | "2"
  p1        | "P1"
  p12       | "P12"
  home      | "HOME"
  joiner    | "_"
  move      | "MovJ"
  move_line | "\nLIN "
  space     | " "
  comma     | ","
  bracket   | "("
  newline   | "\n"
}

fn joined(pieces: [Piece]) -> Text { pieces.map(piece => piece.text).join("") }

// README.md's rules, applied to every word of every line, for jobs that are made of Pieces.
fn plain_scan(names: [Name], job: Str) -> Found {
  var found = Found {}
  for index, text in job.lines() {
    var before = "", rest = copy text
    while not rest.is_empty() {
      size = rest.bytes.find_where(byte => " ,(".has(byte)) else rest.size
      word = rest[..size]
      is_target = follows_move(before)
        and word != ""
        and not word[0].is_digit()
        and not rest[size..].starts_with("(")

      if names.find_where(name => name == word) is some(position) {
        found.uses.push(NamedUse { position, line: index + 1 })
      } else if is_target or names.any(name => is_numbered_alike(name, word)) {
        found.missing.push(MissingName { name: word, line: index + 1 })
      }

      before.add(rest.first_bytes(size + 1))
      rest = rest[min(size + 1, rest.size)..]
    }
  }

  found
}

fn follows_move(before: Str) -> Bool {
  words = before.upper_ascii().split(' ').list()
  line_number_size =
    words.find_where(word => not word.bytes.all(byte => byte.is_digit())) else return false
  words[line_number_size..].join(" ").trim_end_chars(ascii_set(" (,")) is "MOVJ" | "LIN"
}

fn is_numbered_alike(a: Str, b: Str) -> Bool {
  without_numbers(a).has('0') and without_numbers(a) == without_numbers(b)
}

fn without_numbers(word: Str) -> Text {
  var text = word.upper_ascii().replace("1", "0").replace("2", "0")
  while text.contains("00") { text = text.replace("00", "0") }
  text
}

test "the search agrees with a plain reading of every word" (
  spellings: List<(Piece, Piece?)>,
  pieces: List<Piece>,
) {
  var table_of_names = List<Name>()
  for (first, second) in spellings {
    name = first.text + (second?.text else "")
    if names.is_name(name) { table_of_names.push_unique(name) }
  }

  expect scan(table_of_names, joined(pieces)) == plain_scan(table_of_names, joined(pieces))
}

test "every short job agrees with the plain reading" {
  nested: List<Name> = ["P12", "P1", "p1", "P", "HOME_2", "HOME", "LIN"]
  finder = Finders.new(nested)
  for number in 0..Piece.all.size.pow(4) {
    job = joined(List.filled_by(4, i => Piece.all[number / Piece.all.size.pow(i) % Piece.all.size]))
    expect (job, finder.scan(job)) == (job, plain_scan(nested, job))
  }
}

test "any bytes agree with the plain version" (job: List<u8>) {
  expect scan(sample_names, job) == scan_each_word(sample_names, [], job)
}

// The plain version of the search, for any bytes. It looks up every word.
fn scan_each_word(names: [Name], extra_moves: [Name], job: [u8]) -> Found {
  instructions = moves.built_in + extra_moves
  all_series = Set.of(names.map(name => plain_series(name)).filter(series => series.has('#')))
  line_end: u8 = if job.has('\n') { '\n' } else { '\r' }
  var found = Found {}, line = 1, at: Size = 0, target: Size? = none
  while at < job.size {
    end = job.skip(at, name_bytes)
    if end == at {
      line += Int(job[at] == line_end)
      at += 1
      continue
    }

    word = job[at..end]
    if names.find_where(name => name.bytes == word) is some(position) {
      found.uses.push(NamedUse { position, line })
    } else if target == at or all_series.has(plain_series(word)) {
      found.missing.push(MissingName { name: word.utf8_lossy(), line })
    }

    if instructions.any(name => word.equals_no_case_ascii(name)) {
      target = target_of_move(job, at, end)
    }

    at = end
  }

  found
}

fn plain_series(name: [u8]) -> List<u8> {
  var series = List<u8>()
  for byte in name {
    if not byte.is_digit() {
      series.push(byte.lower_ascii())
    } else if series.last() != '#' {
      series.push('#')
    }
  }

  series
}

fn target_of_move(job: [u8], start: Size, end: Size) -> Size? {
  line_start = (job[..start].find_last_where(byte => byte is '\n' | '\r') else -1) + 1
  var margin = copy job[line_start..start]
  if margin.find_where(byte => byte is 'N' | 'n') is some(at)
      and margin.get(at + 1) is some('0'..='9') {
    margin[at] = ' '
  }

  if margin.any(byte => byte is '!'..='~' and not "0123456789:.)".has(byte)) { return none }

  target_start = end + try job[end..].find_where(byte => name_bytes.has(byte))
  if job[end..target_start].any(byte => byte is '\n' | '\r' or `;!/):$*\[{=.`.has(byte)) {
    return none
  }

  if job[end..target_start].find('#') is some(at) and end + at + 1 < target_start { return none }
  target_end = job.skip(target_start, name_bytes)
  if job[target_start].is_digit() { return none }
  if job.get(target_end) is some('(' | '[' | '=' | '.') { return none }
  target_start
}

fn any_word() -> Text {
  var word: Text = sim.one_of(["P", "p", "ST", "HOME_", "_", "MOV", "z", "pDoorHingeLeft"])
  for _ in 0..Sim.below(4) {
    word.add(sim.one_of([
      "0",
      "{Sim.below(100)}",
      "_PICK",
      "_pick",
      "E",
      "x".repeat(Sim.below(40)),
    ]))
  }

  word
}

// Lines that are mostly moves, some of them long enough to push the rest over a stretch's end.
fn any_job(words: [Text], line_count: Size) -> Text {
  var job: Text = sim.one_of(["", "\u{feff}"])
  line_end = sim.one_of(["\n", "\r\n", "\r"])
  for _ in 0..line_count {
    job.add(sim.one_of(["", "  ", "\t10: ", "7", "; ", " ".repeat(sieve.stretch - Sim.below(99))]))
    job.add(sim.one_of(["", "", "", "N10 ", "N ", "1. ", "\u{a0}"]))
    job.add(sim.one_of(["MOVJ", "MoveL", "lin", "MoveAbsJ", "G", "CALL", "MOVJX"]))
    for _ in 0..Sim.below(4) {
      job.add(sim.one_of([
        " ",
        " ",
        "\t(",
        ", ",
        "é",
        " 1",
        " #",
        " $",
        " ".repeat(Sim.below(200)),
      ]))
      job.add(sim.one_of(words) + sim.one_of(["", "", "", "1", "(", "[", "=", "."]))
    }

    job.add(sim.one_of([line_end, line_end, line_end, "\r", ""]))
  }

  job
}

test "generated jobs agree with the plain version" (size: u8) {
  words = Set.of(List.filled_by(size / 4 + 1, _ => any_word())).keys()
  table_of_names = words[..Sim.below(words.size + 1)].map(word => Name(word))
  extra_moves = [Name("G"), Name("call")][..Sim.below(3)]
  finders = Finders.new(table_of_names, extra_moves)
  job = any_job(words, size / 4)
  trace((table_of_names, job))
  expect finders.scan(job) == scan_each_word(table_of_names, extra_moves, job)
}

test "ignoring words drops just the missing names that they cover" (size: u8) {
  words = Set.of(List.filled_by(size / 4 + 1, _ => any_word())).keys()
  table_of_names = words[..Sim.below(words.size + 1)].map(word => Name(word))
  patterns = List.filled_by(Sim.below(6), _ => {
    word = sim.one_of(words + ["MOVJ", "lin"])
    start = word[..Sim.below(word.size) + 1]
    sim.one_of(["{word}", "{start}", "{start}*"])
  })

  job = any_job(words, size / 4)
  trace((table_of_names, patterns, job))
  var expected = scan_each_word(table_of_names, [], job)
  expected.missing.retain(missing => not model.is_ignored(missing.name, patterns))
  expect Finders.new(table_of_names, [], patterns.map(text => Pattern(text))).scan(job) == expected
}

test "the last names of a large table are found like the first" {
  many = List.filled_by(20_000, i => Name("P{i}")) + [Name("zone"), Name("Rack_1")]
  expect scan(many, "zone rack_2") == scan_each_word(many, [], "zone rack_2")
}

test "a job can have a name in every other byte" {
  job = "P ".repeat(sieve.stretch + 1)
  expect scan(["P"], job) == scan_each_word(["P"], [], job)
}
