// Finds every reference in a job by the rules of RAPID or KRL.
part of scanner

type LanguageSearch { finder: read Finder, language: Language }

simd fn LanguageSearch.scan(
  self,
  file: [u8],
  index: Size,
  edit found: References,
  scope: ProofOnly<Scope>,
) {
  proved require scope.is_in(@finder, @language) and found.are_real(scope.vocabulary, scope.jobs)
  proved require scope.job == Job { index, text: syntax.text_to_audit(file, @language) }

  claim scope.has_grown(old found, found) and scope.is_covered(found, scope.job.text.size)

  as_written = syntax.without_comments(file, @language)
  var padded = as_written.lower_ascii()
  padded.reserve_exact(name_set.window)
  padded.grow_by(name_set.window, ' ')
  text = padded[..as_written.size]
  prove text == scope.job.text
  layout = Layout.of(text, @language, @finder.extra_moves)
  var candidates = @finder.sieve.starts_in(text)
  candidates.add_all(layout.named)
  proof others_are_covered(scope, @finder, @language, layout, candidates, found)

  var lines = LineCounter.new(text), series = List<u8>(), from: Size = 0
  while candidates.first_from(from) is some(start) {
    invariant scope.has_grown(old found, found) and lines.is_right(text) and lines.counted <= from
    invariant every at: Int {
      scope.covers(found, at) or (at >= from and candidates.has(at))
    }

    from = start + 1
    end = word_end(text, start)
    word = text[start..end]
    prove starts_word(text, start) and word == word_at(text, start) and padded[start..end] == word
    spec before = found
    if layout.declarations.starts.has(start) {
      // It isn't a reference.
    } else if @finder.names.index.find(padded, start, word.size) is some(id) {
      flagged_at: Place? = if @finder.names.index.is_flagged(id, word.size) {
        Place { job: index, line: lines.line_at(text, start) }
      } else {
        none
      }

      found.add_use(id, flagged_at)
      proof scope.adds_use(start, id, before, found)
    } else if (layout.named.has(start) or @finder.is_in_series(padded, start, end, edit series))
        and not layout.strings.has(start)
        and not layout.declarations.own.has(word)
        and not @finder.ignored.has(word) {
      name = word.utf8_lossy()
      if not found.spellings.has(name) {
        found.spellings[name] = as_written[start..end].utf8_lossy()
      }

      found.add_missing(name, Place { job: index, line: lines.line_at(text, start) })
      proof scope.adds_missing(start, before, found)
    }

    prove scope.covers(found, start)
    proof scope.growing_keeps_words(before, found)
  }
}

// What a language's rules make of a job's text.
type Layout {
  strings: BitSet,
  declarations: Declarations,
  named: BitSet,  // The start of each word that a move's point names.
}

fn Layout.of(text: [u8], language: Language, extra_moves: [Name]) -> Layout {
  claim result.is_of(text, language, extra_moves)

  strings = syntax.strings_in(text)
  declarations = Declarations.of(text, strings, language)
  named = points.named_in(text, strings, language, extra_moves)
  Layout { strings, declarations, named }
}
