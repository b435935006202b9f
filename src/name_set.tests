import ./helpers { ids_in }
import ./names { Name }

fn list_of(words: [Text]) -> NameList {
  var list = NameList.new()
  for index, word in words {
    id = list.id_limit
    list.push(Name(word))
    if index % 2 == 1 { list.flag(id) }
  }

  list
}

fn NameSet.id_of(self, word: Str) -> Id? { @find(word + " ".repeat(window), 0, word.size) }

// Every word is found with its mark, and is listed in order. Nothing that's near one is found.
fn expect_set_of(words: [Text]) {
  set = NameSet.of(list_of(words)) else panic("the words should differ")
  var listed = List<Text>()
  for id in ids_in(set.list) {
    word = set.list.name(id).utf8_lossy()
    expect set.id_of(word) == id
    expect set.is_flagged(id, word.size) == (listed.size % 2 == 1)
    listed.push(word)
  }

  expect listed == words.list()
  all = Set.of(words)
  for word in words {
    for near in ["{word}_", "{word[..word.size - 1]}Z", "Z{word[1..]}", "Z{word}"] {
      expect (set.id_of(near) is not none) == all.has(near)
    }
  }
}

test "an empty set has no names" { expect NameSet.of(NameList.new())?.id_of("P1") is none }

test "a name can be added to a set's list" {
  var list = copy (NameSet.of(list_of(["P1"])) else panic("there's one name")).list
  id = list.id_limit
  list.push("P2")
  expect NameSet.of(list)?.id_of("P2") == id
}

test "a list in lower case keeps its Ids and marks" {
  expect list_of(["pHome", "ST1_PICK", "P2"]).in_lower_case()
    == list_of(["phome", "st1_pick", "p2"])
}

test "names of every length are found whole" {
  expect_set_of(List.filled_by(70, i => "p".repeat(i + 1)))
  expect_set_of(["p".repeat(each(1..70))])
}

test "names are found when their buckets are full" {
  words = List.filled_by(5000, i => "ST{i / 50}_APPROACH_{i % 50}")
  expect_set_of(words)
  expect 0 < (NameSet.of(list_of(words))?.overflow.size else 0) < 100
}

test "a name that's listed twice is refused, wherever it's kept" {
  words = List.filled_by(500, i => "P{i}") + ["p".repeat(40)]
  for word in words { expect NameSet.of(list_of(words + [word])) is none }
}

test "a first name whose hash looks like an empty slot isn't taken for its own twin" {
  others = List.filled_by(5, i => "p".repeat(100_000 + i))
  id_mask = NameSet.of(list_of(others))?.slots.id_mask else 0
  var number = 0
  while u32.wrap(hash("P{number}".pad_end(window), 0, "P{number}".size)) > id_mask { number += 1 }
  expect_set_of(["P{number}"] + others)
}
