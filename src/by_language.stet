part of references

// Adds the references of a job whose comments have been taken out.
simd fn Finder.scan_in_language(
  self,
  language: Language,
  as_written: [u8],
  index: Size,
  edit found: References,
) {
  var text = as_written.lower_ascii()
  strings = syntax.strings_in(text)
  declarations = Declarations.of(text, strings, language)
  named = points.named_in(text, strings, language, @instructions)
  var candidates = @sieve.starts_in(text)
  candidates.add_all(named)
  var lines = LineCounter.new(text), series = List<u8>()
  text.reserve_exact(name_set.window)
  text.grow_by(name_set.window, ' ')
  for start in candidates.iter() {
    end = sieve.word_end(text, start)
    if declarations.starts.has(start) { continue }

    word = text[start..end]
    if @names.find(text, start, word.size) is some(id) {
      found.used.add_if(id, true)
      found.count += 1
      if @names.is_flagged(id, word.size) {
        found.flagged.push(Use {
          id,
          place: Place { job: index, line: lines.line_at(text, start) },
        })
      }
    } else if (named.has(start) or @is_in_series(text, start, end, edit series))
        and not strings.has(start)
        and not declarations.own.has(word) {
      name = word.utf8_lossy()
      if not found.spellings.has(name) {
        found.spellings[name] = as_written[start..end].utf8_lossy()
      }

      found.missing.push(Missing {
        name,
        place: Place { job: index, line: lines.line_at(text, start) },
      })

      found.count += 1
    }
  }
}

// Few words need their line, so lines are counted only when one does.
type LineCounter { line_end: u8, counted: Size = 0, line: Size = 1 }

fn LineCounter.new(text: [u8]) -> LineCounter { LineCounter { line_end: syntax.line_end_in(text) } }

fn LineCounter.line_at(edit self, text: [u8], at: Size) -> Size {
  @line += text[@counted..at].count(byte => byte == @line_end)
  @counted = at
  @line
}
