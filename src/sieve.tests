fn picked_words(text: Str) -> Text {
  sieve = Sieve.new(
    [
      Prefix { bytes: "p#".bytes, ignores_case: true },
      Prefix { bytes: "HOM".bytes, ignores_case: false },
    ],
    [Prefix { bytes: "MOV".bytes, ignores_case: true }],
  )

  padded = text + " ".repeat(overrun)
  var picks = Picks.new(), words = List<Str>()
  picks.begin_job(text)
  for from in 0..text.size by stretch {
    sieve.sift(padded, from, min(text.size - from, stretch), edit picks)
    for start in picks.starts[..picks.count] {
      words.push(padded[from + start..][..picks.word_size(start, 32)])
    }
  }

  words.join(" ")
}

test "only the words that begin as a name does, or follow a move, are picked" {
  expect picked_words("P1 p23x PL=0 XP1 HOME home ; MoveL (tray), v100") == "P1 p23x HOME tray"
}

test "words are picked across the end of a block or a stretch" {
  indent = " ".repeat(each(block, stretch) - each(0..20))
  expect picked_words("{indent}MOVJ tray xP1 P12") == "tray P12"
  expect picked_words("MOVJ{indent}{indent}tray") == "tray"
}

test "a stretch may be all words" {
  expect picked_words("P1 ".repeat(stretch)) == "P1 ".repeat(stretch).trim()
}

test "a word's start and end are found wherever it lies in a text" {
  filter = Sieve.of_words(["movel"])
  word = "MoveL" + "x".repeat(each(0, 26, 27, 28, 70))
  after = each("", " ".repeat(2 * block))
  for start in 0..3 * block {
    text = "{" ".repeat(start)}{word}{after}"
    expect filter.starts_in(text).list() == [start]
    expect names.word_end(text, start) == start + word.size
  }
}
