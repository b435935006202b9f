// Finds the words that a job declares as positions.
import bitset { BitSet }
import ./languages { Language }
import ./names { name_bytes, next_word }
import ./syntax

pub data Declarations {
  starts: BitSet,      // Where each declared word starts.
  own: Set<List<u8>>,  // The job's own variables, which are declared with no value.
}

const blanks = ascii_set(" \t")

// The text has to be in lower case and without comments.
pub fn Declarations.of(text: [u8], strings: BitSet, language: Language) -> Declarations {
  var found = Declarations { starts: BitSet.new(), own: Set() }
  var follows_type = false, follows_declared = false, last_end: Size = 0
  loop {
    start = next_word(text, last_end)
    if start == text.size { return found }
    end = text.skip(start, name_bytes)
    is_declared = (follows_type and text.skip(last_end, blanks) == start)
      or (follows_declared and language is :krl and is_comma(text, last_end, start))
    if is_declared {
      found.starts.add(start)
      if not is_given_value(text, end) { found.own.add(text[start..end]) }
    }

    follows_type = language.is_position_type(text[start..end]) and not strings.has(start)
    (follows_declared, last_end) = (is_declared, end)
  }
}

// Whether the gap between two words is one comma, and any spaces or tabs.
fn is_comma(text: [u8], from: Size, to: Size) -> Bool {
  comma = text.skip(from, blanks)
  text[comma] == ',' and text.skip(comma + 1, blanks) == to
}

fn is_given_value(text: [u8], end: Size) -> Bool {
  next = text[end + text[end..].find_in_or_end(syntax.visible)..]
  next.starts_with(":=") or next.starts_with("=")
}
