// The words that --ignore covers.
import ./names { is_name }

// A name, or the start of one and then a *.
pub type Pattern = Text
  where is_name(it.bytes.strip_suffix("*") else it.bytes),
    "must be spelled as a position's name is, with at most one * at its end"

// A pattern covers just its whole word, or with a * each word that begins that way.
pub spec fn covers(pattern: [u8], word: [u8]) -> Bool {
  if pattern.last() == '*' {
    pattern[..pattern.size - 1].is_prefix_of(word)
  } else {
    pattern == word
  }
}

// If case is ignored, the word has to be in lower case.
pub spec fn any_covers(patterns: [Pattern], ignores_case: Bool, word: [u8]) -> Bool {
  opaque

  any pattern in patterns {
    covers(if ignores_case { pattern.bytes.lower_ascii() } else { pattern.bytes }, word)
  }
}

// A word takes one lookup for each size of prefix, however many patterns there are.
pub type IgnoredWords {
  words: Set<List<u8>> = Set(),
  prefixes: Set<List<u8>> = Set(),
  prefix_sizes: List<Size> = [],
}
  claim every prefix in @prefixes { @prefix_sizes.has(prefix.size) }

pub spec fn IgnoredWords.cover(self, word: [u8]) -> Bool {
  opaque

  @words.has(word) or any prefix in @prefixes { prefix.is_prefix_of(word) }
}

pub fn IgnoredWords.of(patterns: [Pattern], ignores_case: Bool) -> IgnoredWords {
  claim every word: List<u8> {
    result.cover(word) == any_covers(patterns, ignores_case, word)
  }

  var ignored = IgnoredWords {}
  for pattern in patterns {
    ignored.add(if ignores_case { pattern.bytes.lower_ascii() } else { copy pattern.bytes })
  }

  ignored
}

fn IgnoredWords.add(edit self, pattern: [u8]) {
  claim every word: List<u8> {
    @cover(word) == ((old self).cover(word) or covers(pattern, word))
  }

  if pattern.strip_suffix("*") is some(prefix) {
    @prefixes.add(prefix)
    @prefix_sizes.push_unique(prefix.size)
  } else {
    @words.add(pattern)
  }
}

// If case is ignored, the word has to be in lower case.
pub inline fn IgnoredWords.has(self, word: [u8]) -> Bool {
  claim result == @cover(word)

  // Even an empty set would hash the word, and most runs ignore nothing.
  (@words.size > 0 and @words.has(word))
    or @prefix_sizes.any(size => size <= word.size and @prefixes.has(word[..size]))
}
