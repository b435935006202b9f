// Finds the words that a job declares as positions.
import bitset { BitSet }
import ./languages { Language }
import ./names { name_bytes }
import ./sieve { Sieve }
import ./syntax

pub data Declarations {
  starts: BitSet,      // Where each declared word starts.
  own: Set<List<u8>>,  // The job's own variables, which are declared with no value.
}

const blanks = ascii_set(" \t")

// The text has to be in lower case and without comments.
pub fn Declarations.of(text: [u8], strings: BitSet, language: Language) -> Declarations {
  var found = Declarations { starts: BitSet.new(), own: Set() }
  for start in Sieve.of_words(language.position_types).starts_in(text).iter() {
    end = text.skip(start, name_bytes)
    if language.position_types.any(name => name == text[start..end]) and not strings.has(start) {
      found.add_list(text, text.skip(end, blanks), language)
    }
  }

  found
}

// Adds the word that starts here, if one does, and in KRL those that are joined on by commas.
fn Declarations.add_list(edit self, text: [u8], first: Size, language: Language) {
  var start = first
  loop {
    end = text.skip(start, name_bytes)
    if end == start { return }
    @starts.add(start)
    if not is_given_value(text, end) { @own.add(text[start..end]) }

    comma = text.skip(end, blanks)
    if language is not :krl or text.get(comma) != ',' { return }
    start = text.skip(comma + 1, blanks)
  }
}

fn is_given_value(text: [u8], end: Size) -> Bool {
  next = text[end + text[end..].find_in_or_end(syntax.visible)..]
  next.starts_with(":=") or next.starts_with("=")
}
