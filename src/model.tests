// A plain reading of README.md's rules for RAPID, KRL and ignored words. It shares no code with the
// program.
import sim

// A word, a mark or a whole string, with the white space before it. Comments are left out.
data Token { text: Text, gap: Text, line: Size, is_string: Bool = false }

fn is_word_byte(byte: u8) -> Bool { byte.is_letter() or byte.is_digit() or byte == '_' }

fn tokens_of(job: Str, is_krl: Bool) -> List<Token> {
  var tokens = List<Token>(), gap = ""
  for index, line in job.split(if job.has('\n') { '\n' } else { '\r' }).list() {
    var rest = copy line.bytes
    while rest.first() is some(byte) and byte != if is_krl { ';' } else { '!' } {
      size = if byte == '"' {
        (rest[1..].find('"') else rest.size - 2) + 2
      } else {
        max(rest.find_where(each => not is_word_byte(each)) else rest.size, 1)
      }

      text = rest[..size].utf8_lossy()
      if byte is '!'..='~' {
        tokens.push(Token {
          text,
          gap: replace(edit gap, ""),
          line: index + 1,
          is_string: byte == '"',
        })
      } else {
        gap.add(text)
      }

      rest.remove_range(0, size)
    }

    gap.add("\n")
  }

  tokens
}

fn Token.is_word(self) -> Bool { is_word_byte(@text[0]) }

fn Token.is_among(self, words: Str) -> Bool {
  words.words().any(word => word.equals_no_case_ascii(@text))
}

fn Token.is_joined(self) -> Bool { @gap.bytes.all(byte => byte is ' ' | '\t') }

fn is_assignment(tokens: [Token]) -> Bool {
  tokens is [first, second, ..] and first.text == ":" and second.text == "=" and second.gap == ""
}

fn is_declared(tokens: [Token], at: Int, is_krl: Bool) -> Bool {
  if at < 1 or not tokens[at].is_word() or not tokens[at].is_joined() { return false }
  before = tokens[at - 1]
  if not is_krl { return before.is_among("robtarget jointtarget") }
  if before.is_among("POS E6POS AXIS E6AXIS FRAME") { return true }
  if before.text != "," or not before.is_joined() { return false }
  for word in 0..at - 1 {
    if (word == at - 2 or is_size(tokens[word + 1..at - 1])) and is_declared(tokens, word, is_krl) {
      return true
    }
  }

  false
}

fn is_size(tokens: [Token]) -> Bool {
  (open, close) = (tokens[0], tokens[tokens.size - 1])
  open.text == "["
    and open.is_joined()
    and close.text == "]"
    and close.line == open.line
    and tokens.count(token => token.text.has(']')) == 1
}

pub const rapid_one_point_moves = "MoveJ MoveL MoveAbsJ ArcL ArcLStart ArcLEnd SpotL SpotJ "
  + "MoveJDO MoveLDO MoveJSync MoveLSync TriggJ TriggL"

pub const rapid_two_point_moves = "MoveC ArcC ArcCEnd ArcCStart MoveCDO MoveCSync TriggC"

// GlueL is the extra move.
fn point_count(token: Token, is_krl: Bool) -> Int {
  (one, two) = if is_krl {
    ("PTP LIN SPTP SLIN SPL GlueL", "CIRC SCIRC")
  } else {
    (rapid_one_point_moves + " GlueL", rapid_two_point_moves)
  }

  if token.is_among(two) { 2 } else { Int(token.is_among(one)) }
}

// The tokens that are named by the move at `move`, if there's one there.
fn named_by(tokens: [Token], move: Size, is_krl: Bool) -> List<Int> {
  line = tokens[move].line
  if is_krl and tokens[..move].any(token => token.line == line and token.is_word()) { return [] }

  var starts: List<Int> = [move + 1], depth = 0, end = move + 1
  while end < tokens.size
      and if is_krl { tokens[end].line == line } else { tokens[end].text != ";" } {
    if tokens[end].is_among("( [ \{") { depth += 1 }
    if tokens[end].is_among(") ] }") and depth > 0 { depth -= 1 }
    if tokens[end].text == "," and depth == 0 { starts.push(end + 1) }
    end += 1
  }

  starts.retain(start => start < end and tokens[start].text != `\`)
  starts.first_items(point_count(tokens[move], is_krl))
    .filter_map(start => named(tokens[..end], start, is_krl))
}

fn named(tokens: [Token], start: Int, is_krl: Bool) -> Int? {
  has_label =
    not is_krl and (try tokens.get(start)).is_word() and is_assignment(tokens[start + 1..])
  at = if has_label { start + 3 } else { start }
  word = try tokens.get(at)
  if not word.is_word() or word.text[0].is_digit() { return none }
  next = tokens.get(at + 1) else return at
  if word.is_among("Offs RelTool") and next.text == "(" { return named(tokens, at + 2, is_krl) }
  if next.is_among("( [ \{ .") or is_assignment(tokens[at + 1..]) { none } else { at }
}

fn series(word: Str) -> Text {
  var text = word.upper_ascii()
  for digit in 1..10 { text = text.replace("{digit}", "0") }
  while text.contains("00") { text = text.replace("00", "0") }
  text
}

pub fn has_mixed_line_ends(job: Str) -> Bool {
  job.has('\n') and job.split('\n').any(line => line.trim_end_chars("\r").has('\r'))
}

// A use or a missing name, as the job spells it.
pub data Mention { word: Text, line: Size, is_missing: Bool }

pub fn mentions_in(job: Str, names: [Str], is_krl: Bool) -> List<Mention> {
  tokens = tokens_of(job, is_krl)
  var own = List<Text>(), points = List<Int>(), mentions = List<Mention>()
  for at, token in tokens {
    points.extend(named_by(tokens, at, is_krl))
    has_value = tokens.get(at + 1)?.text == "=" or is_assignment(tokens[at + 1..])
    if is_declared(tokens, at, is_krl) and not has_value { own.push(token.text) }
  }

  for at, token in tokens {
    if is_declared(tokens, at, is_krl) { continue }
    for bytes in token.text.bytes.split_where(byte => not is_word_byte(byte)) {
      word = bytes.utf8_lossy()
      is_numbered = series(word).has('0') and names.any(name => series(name) == series(word))
      if names.any(name => name.equals_no_case_ascii(word)) {
        mentions.push(Mention { word, line: token.line, is_missing: false })
      } else if (is_numbered or points.has(at))
          and not token.is_string
          and not token.is_among(own.join(" ")) {
        mentions.push(Mention { word, line: token.line, is_missing: true })
      }
    }
  }

  mentions
}

pub fn is_ignored(word: Str, patterns: [Text]) -> Bool {
  forms = List.filled_by(word.size, last => "{word[..last + 1]}*") + ["{word}"]
  forms.any(form => patterns.has(form))
}

// Pieces of both languages, in an order that's often a move or a declaration.
pub fn any_line() -> Text {
  var line: Text =
    sim.one_of(["", "", "  ", "\u{a0}", "#", "if x ", `"a" `, " ".repeat(Sim.below(99))])
  for _ in 0..Sim.below(3) {
    keywords = "MoveL movec MOVEC ArcC TriggC spotj gluel PTP circ SCIRC "
      + "robtarget JointTarget pos E6AXIS call"
    line.add(sim.one_of(keywords.words().list()))
    for index in 0..Sim.below(5) {
      line.add(
        if index == 0 {
          sim.one_of([" ", " ", "\t", ""])
        } else {
          sim.one_of([", ", ",", " , ", " "])
        }
      )
      if Sim.below(4) == 0 {
        line.add(sim.one_of(["ToPoint:=", "p2 := ", "p1:=", "7:=", "a:=b:="]))
      }

      line.add(sim.one_of([
        "",
        "",
        "",
        "",
        "",
        "Offs(",
        "Offs(Point:=",
        "reltool ( OFFS(",
        `\`,
        "(",
        "[",
        "\"",
        "$",
      ]))
      line.add(
        sim.one_of("pHome PHOME p1 P1 p2 P12 p3 Tray TRAY bin 7 pos circ Offs".words().list())
      )
      if Sim.below(4) == 0 {
        line.add(sim.one_of(["[3]", " [3,2]", "[p1]", "[pos bin[1]", `["]`, "[3][2]"]))
      }

      if Sim.below(3) == 0 {
        line.add(sim.one_of(`( ) ) [ ] { } . := = : " ; é`.words().list()))
      }
    }

    line.add(sim.one_of([" ", " ", "; ", " ! ", "\r"]))
  }

  line
}
