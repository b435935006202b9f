fn declarations_in(text: Str, language: Language) -> Declarations {
  Declarations.of(text, syntax.strings_in(text), language)
}

fn declared(text: Str, language: Language) -> Text {
  starts = declarations_in(text, language).starts.list()
  starts.map(start => text[start..text.bytes.skip(start, name_bytes)]).join(" ")
}

fn own(text: Str, language: Language) -> Text {
  declarations_in(text, language).own.map(word => word.utf8_lossy()).join(" ")
}

test "each language has its own position types" {
  text = "robtarget a; jointtarget b; pos c; e6pos d; axis e; e6axis f; frame g; num h"
  expect declared(text, :rapid) == "a b"
  expect declared(text, :krl) == "c d e f g"
}

test "just spaces or tabs may part a word from its type" {
  expect declared("proc go(robtarget \t a)", :rapid) == "a"
  expect declared("robtarget{each("\n", "\r", "\u{a0}", ", ", ": ", "_ ", " \"")}a", :rapid) == ""
  expect declared("myrobtarget a", :rapid) == ""
}

test "nothing is declared in a string" {
  expect declared("\"pos a, b\" pos c, \"d\" \"pos e\npos f", :krl) == "c f"
}

test "only KRL declares further words after commas" {
  expect declared("decl e6pos a, b,c\t, d e, f", :krl) == "a b c d"
  expect declared("robtarget a, b", :rapid) == "a"
  expect declared("e6pos a{each(",\nb", ",, b", "[3], b", "=\{x 1, y 2}", ",")}", :krl) == "a"
}

test "a word that's declared with no value is the job's own" {
  expect own("robtarget a; robtarget b:=x; robtarget c \n := x; robtarget d: x", :rapid) == "a d"
  expect own("pos a, b = x\npos c", :krl) == "a c"
}
