part of references

// What a Finder needs to read jobs in a language. Case is ignored, so the names are in lower case.
type LanguageFinder { language: Language, names: NameSet }

fn LanguageFinder.new(language: Language, list: NameList) -> LanguageFinder {
  names = NameSet.of(list.in_lower_case()) else panic("names that differ only in case are refused")
  LanguageFinder { language, names }
}

// Adds the references of a job whose comments have been taken out.
simd fn Finder.scan_in_language(
  self,
  lower: LanguageFinder,
  as_written: [u8],
  index: Size,
  edit found: References,
) {
  var text = as_written.lower_ascii()
  strings = syntax.strings_in(text)
  declarations = Declarations.of(text, strings, lower.language)
  named = points.named_in(text, lower.language, @instructions)
  var lines = LineCounter.new(text), series = List<u8>(), end: Size = 0
  text.reserve_exact(name_set.window)
  text.grow_by(name_set.window, ' ')
  loop {
    start = names.next_word(text, end)
    if start == text.size { return }
    end = text.skip(start, name_bytes)
    if declarations.starts.has(start) { continue }

    word = text[start..end]
    if lower.names.find(text, start, word.size) is some(id) {
      found.used.add_if(id, true)
      found.count += 1
      if lower.names.is_flagged(id, word.size) {
        found.flagged.push(Use {
          id,
          place: Place { job: index, line: lines.line_at(text, start) },
        })
      }
    } else if (named.has(start) or @is_in_series(text, start, end, edit series))
        and not strings.has(start)
        and not declarations.own.has(word) {
      name = word.utf8_lossy()
      if not found.spellings.has(name) {
        found.spellings[name] = as_written[start..end].utf8_lossy()
      }

      found.missing.push(Missing {
        name,
        place: Place { job: index, line: lines.line_at(text, start) },
      })

      found.count += 1
    }
  }
}

// Few words need their line, so lines are counted only when one does.
type LineCounter { line_end: u8, counted: Size = 0, line: Size = 1 }

fn LineCounter.new(text: [u8]) -> LineCounter { LineCounter { line_end: syntax.line_end_in(text) } }

fn LineCounter.line_at(edit self, text: [u8], at: Size) -> Size {
  @line += text[@counted..at].count(byte => byte == @line_end)
  @counted = at
  @line
}
