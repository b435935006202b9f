fn declarations_in(text: Str, language: Language) -> Declarations {
  Declarations.of(text, syntax.strings_in(text), language)
}

fn declared(text: Str, language: Language) -> Text {
  starts = declarations_in(text, language).starts.list()
  starts.map(start => text[start..text.bytes.skip(start, name_bytes)]).join(" ")
}

fn own(text: Str, language: Language) -> Text {
  declarations_in(text, language).own.map(word => word.utf8_lossy()).join(" ")
}

test "each language has its own position types" {
  text = "robtarget a; jointtarget b; pos c; e6pos d; axis e; e6axis f; frame g; num h"
  expect declared(text, :rapid) == "a b"
  expect declared(text, :krl) == "c d e f g"
}

test "just spaces or tabs may part a word from its type" {
  expect declared("proc go(robtarget \t a)", :rapid) == "a"
  expect declared("robtarget{each("\n", "\r", "\u{a0}", ", ", ": ", "_ ", " \"")}a", :rapid) == ""
  expect declared("myrobtarget a", :rapid) == ""
}

test "nothing is declared in a string" {
  expect declared("\"pos a, b\" pos c, \"d\" \"pos e\npos f", :krl) == "c f"
}

test "only KRL declares further words after commas" {
  expect declared("decl e6pos a, b,c\t, d e, f", :krl) == "a b c d"
  expect declared("robtarget a, b", :rapid) == "a"
  expect declared("e6pos a{each(",\nb", ",, b", "=\{x 1, y 2}", ",")}", :krl) == "a"
}

test "an array's size doesn't end a KRL list" {
  expect declared("decl e6pos a[3,2], b, c \t[4]\t , d[],e[n]", :krl) == "a b c d e"
  expect declared("pos a[{each("n, m", "[", "\"\"", "\r")}], b\n", :krl) == "a b"
  expect declared("robtarget a[3], b", :rapid) == "a"
}

test "a size runs from just after its word to that line's next ]" {
  size =
    each("[3", "[3\n]", "[3\r]", "\n[3]", "\u{a0}[3]", "[3]\n", "[3][2]", "[n[1]]", "[3] x", "]")
  expect declared("pos a{size}, b", :krl) == "a"
  expect declared("pos a[1\npos b[2], c[", :krl) == "a b c"
}

test "a size doesn't lead a list into a string" {
  expect declared(each(`pos a["], b"`, `pos a["], b`, `pos a["]"], b`), :krl) == "a"
}

test "a list may begin inside another's size" {
  expect declared("pos a[pos b, c[1], d[2], e", :krl) == "a b c d e"
}

test "a word that's declared with no value is the job's own" {
  expect own("robtarget a; robtarget b:=x; robtarget c \n := x; robtarget d: x", :rapid) == "a d"
  expect own("pos a, b = x\npos c", :krl) == "a c"
  expect own("pos a[2], b = x\npos c[2] = x", :krl) == "a c"
}
