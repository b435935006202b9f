import sim
import ./model

fn named(job: Str, language: Language, extra_moves: [Name] = []) -> Text {
  starts = named_in(job.lower_ascii(), syntax.strings_in(job), language, extra_moves).list()
  starts.map(start => job[start..job.bytes.skip(start, name_bytes)]).join(" ")
}

test "each language has its own moves, of one point or two" {
  (language, one_point, two_points) = each(
    (Language.rapid, model.rapid_one_point_moves, model.rapid_two_point_moves),
    (Language.krl, "PTP LIN SPTP SLIN SPL", "CIRC SCIRC"),
  )

  other: Language = if language is :rapid { :krl } else { :rapid }
  for (moves, expected) in [(one_point, "a"), (two_points, "a b"), ("MOVJ SearchL PTP_REL", "")] {
    for move in moves.words() {
      expect named("{move} a, b, c", language) == expected
      expect named("{move} a, b, c", other) == ""
    }
  }
}

test "an extra move has one point, unless it already has two" {
  extra_moves = [Name("GlueL"), Name("MoveC")]
  expect named("gluel a, b; MoveC c, d;", :rapid, extra_moves) == "a c d"
  expect named("gluel a, b\nx gluel c", :krl, extra_moves) == "a"
}

test "a RAPID move may stand anywhere, and ends at a semicolon" {
  expect named("IF x MoveC\na\n,\r\nb; MoveC c; f d, e; MoveL; g", :rapid) == "a b c"
}

test "a KRL move is its line's first word, and ends with the line" {
  job = "\u{feff}\tCIRC a,\nb\nIF k==#PTP THEN\nLIN\nc\nLIN d\n(\nCIRC e \"\n, f\nLIN g"
  expect named(job.replace("\n", each("\n", "\r\n", "\r")), :krl) == "a d e g"
}

test "only commas outside brackets and strings part the arguments" {
  first = each("[[1,x],y]", "g\{x,y}", "f(x,(y),z)", `"x,y;("`, "")
  expect named("MoveC {first}, b, c;", :rapid) == "b"
  expect named("MoveC a), b;", :rapid) == "a b"
  expect named(`Write "MoveL a";`, :rapid) == ""
}

test "an argument that begins with a backslash is skipped" {
  expect named(`MoveC\Conc, a\NoEOffs, \ID:=f(x,y), b, c;`, :rapid) == "a b"
}

test "a point names the word inside any Offs and RelTool" {
  expect named("MoveL RelTool (\nOFFS(offs(\u{a0}a, x), y), z);", :rapid) == "a"
  expect named("MoveL Offs; MoveL Offs(f(a)); MoveL Offs((b)); MoveL f(c);", :rapid) == "Offs"
}

test "only ( [ \{ . or := after its word keeps a point from naming it" {
  space = each("", " \n")
  for byte in 1..128 {
    job = "MoveL a{space}{Char(u8(byte))} x"
    expect (job, named(job, :rapid) == "") == (job, `([{.`.has(u8(byte)))
  }

  expect named("MoveL x:=a{space}:=x", :rapid) == ""
  expect named("PTP a {each("", " ")}:=x", :krl) == ""
  expect named("PTP {each("1a", "$a", "#a", "(a)", "-a")}", :krl) == ""
}

fn any_space() -> Text { sim.one_of(["", "", " ", "\t", "\r\n", "\u{a0}"]) }

// Often a parameter's name and its :=.
fn any_label() -> Text {
  name = sim.one_of(["ToPoint", "p1", "7", "Offs", "MoveL"])
  sim.one_of(["", "{name}{any_space()}:={any_space()}"])
}

test "however a RAPID move is written, each of its points names its position" (
  has_two_points: Bool,
) {
  moves = if has_two_points { model.rapid_two_point_moves } else { model.rapid_one_point_moves }
  targets = ["a", "b"].first_items(1 + Int(has_two_points))
  var job = "{sim.one_of(moves.words().list())} "
  for target in targets {
    var point = "{any_label()}{target}"
    for _ in 0..Sim.below(4) {
      point =
        "{any_label()}{sim.one_of(["Offs", "RelTool"])}{any_space()}({any_space()}{point}, Z:=z)"
    }

    job.add("{sim.one_of(["", `\Conc,`, `\ID:=n,`])}{any_space()}{point}{any_space()},")
  }

  trace(job)
  expect named("{job} Speed:=v;", :rapid) == targets.join(" ")
}

test "a point that's only a parameter's name, or has no word after it, names nothing" {
  rest = each("", "; a", `\a`, `"a"`, "[a]", "f(a)", "1a", "=a")
  expect named("MoveL ToPoint:={rest}, v;", :rapid) == ""
  expect named("MoveC :=a, Offs(:=b);", :rapid) == ""
}

test "a move that hasn't ended doesn't hide the next" {
  expect named("MoveL a, v\nMoveJ b, v;", :rapid) == "a b"
  expect named("PROC MoveL(robtarget a, num b)\nMoveC c, d;", :rapid) == "c d"
  expect named("MoveC a + (MoveC b, c), d, e;", :rapid) == "a b c d"
}

test "a job of moves that never end is read in one pass" {
  (piece, count) = each(("movec a\n", 1), ("movec a+(", 1), ("movel \\", 0), ("movel offs(a.", 0))
  expect named_in(piece.repeat(100_000), BitSet.new(), :rapid, []).count() == count * 100_000
}

table Piece  | text: Str {
  two_points | " MoveC "
  one_point  | " MoveL "
  open       | "("
  close      | ")"
  argument   | ", a "
  backslash  | `\`
  end        | ";"
}

test "moves that overlap name what each would name alone" (size: u8) {
  job = List
    .filled_by(size, _ => {
      sim.one_of(Piece.all[..] + [Piece.two_points, :open, :close, :argument, :argument]).text
    })
    .join("\n")

  plain = model.mentions_in(job, [], is_krl: false).map(mention => mention.line)
  starts = named_in(job.lower_ascii(), BitSet.new(), :rapid, []).list()
  expect starts.map(start => job[..start].count("\n") + 1) == plain
}
