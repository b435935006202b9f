fn code_of(job: Str, language: Language) -> Text { without_comments(job, language).utf8_lossy() }

// Shows each byte that's in a string as a dot.
fn dotted(text: Str) -> Text {
  strings = strings_in(text)
  List.filled_by(text.size, at => if strings.has(at) { u8('.') } else { text[at] }).utf8_lossy()
}

test "a comment runs from its language's mark to the line's end" {
  expect code_of("a; b ! c ! d\n!\ne!", :rapid) == "a; b \n\ne"
  expect code_of("a! b ; c ; d\n;\ne;", :krl) == "a! b \n\ne"
}

test "a CR ends a comment only in a job that has no LF" {
  expect code_of("a!b\rc!d\r", :rapid) == "a\rc\r"
  expect code_of("a!b\rc\r\nd", :rapid) == "a\nd"
}

test "a mark in a string begins no comment, and a quote in a comment begins no string" {
  expect code_of(`"a!" b "c""!" ! 6" d`, :rapid) == `"a!" b "c""!" `
  expect code_of("\"a ; b\nc ; 6\"\nd ; e", :krl) == "\"a ; b\nc \nd "
}

test "a string runs to the next quote or the line's end" {
  expect dotted(`a "b\" c "" "d`) == `a ".." c "" ".`
  line_end = each("\n", "\r")
  expect dotted("\"a{line_end}b") == "\".{line_end}b"
  expect dotted("\"a\rb\nc") == "\"...\nc"
}

test "a lone CR is found wherever it stands in a job that has an LF" {
  for size in 0..300 {
    for (ending, is_mixed) in [
      ("\rb", true),
      ("\r\r b", true),
      ("\r\r\nb", false),
      ("\r\r", false),
    ] {
      line = "a".repeat(size) + ending
      expect has_mixed_line_ends("\n{line}") == is_mixed
      expect has_mixed_line_ends(line + "\r\n".repeat(150)) == is_mixed
      expect not has_mixed_line_ends(line.replace("\n", ""))
    }
  }
}
