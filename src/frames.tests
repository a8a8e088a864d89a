fn name_in(line: Str) -> Text {
  :function(name, _) = parse(line) else return "(no function)"
  name
}

test "addresses, arguments and positions are stripped" {
  line = each(
    "parse",
    "parse+0x1a",
    "parse+26",
    "parse + 26",
    "parse(char const*, int)",
    "parse (text=0x7ffd1 \"a (b) <c\", size=3) at src/http.c:88",
    "0x000055d0c1a2 in parse () from /usr/lib/libhttp.so.2",
    "0x4f5a21 in parse /src/http.c:88:3",
    "0x4f5a21 in parse http.c:88",
    "0x00007f31 parse (libhttp.so.2 + 0x3c2a1)",
    "0x0000000100003f50 server`parse + 16 at http.c:88:3",
    "00007ff6a1b2c3d4 server.exe!parse+0x1a [http.c @ 88]",
    "./server(parse+0x1a) [0x400b2c]",
  )
  expect name_in(line) == "parse"
}

test "no offset is a part of a name" (offset: u32) {
  name = each("parse", "sha256", "Sum::operator+=", "Sum::operator++")
  printed = each("+{offset}", " + {offset}", "+0x{offset.hex(1)}", " + 0x{offset.hex(1)}")
  expect name_in("{name}{printed}") == name
}

test "a compiler's copy of a function has the function's name" {
  suffix = each(".isra.0", ".constprop.3.isra.0", ".part.1.cold", ".cold", ".cold.2", "@@V_2.2")
  expect name_in("parse{suffix}") == "parse"
  expect name_in("app::parse::h0123456789abcdef") == "app::parse"
  expect name_in("Cache.coldStart(Cache.java:3)") == "Cache.coldStart"
  expect name_in("App$$Lambda/0x00007f3c.run(Unknown Source)") == "App$$Lambda.run"
}

test "names keep their punctuation" {
  expect name_in("std::vector<std::pair<int, int> >::at (this=0x1)") == "std::vector::at"
  expect name_in("std::function<void (int)>::operator() (this=0x1)") == "std::function::operator()"
  expect name_in("Log::operator<< <int> (this=0x1)") == "Log::operator<<"
  expect name_in("Key::operator!= (this=0x1)") == "Key::operator!="
  expect name_in("operator new(unsigned long) ()") == "operator new"
  expect name_in("(anonymous namespace)::flush (fd=3)") == "flush"
  expect name_in(`run::{lambda()#1}::operator()() const`) == `run::{lambda()#1}::operator()`
  expect name_in("<Page as Drop>::drop") == "<Page as Drop>::drop"
  expect name_in("db.(*Tx).Commit(0xc000012, 0x1)") == "db.(*Tx).Commit"
  expect name_in("größe (n=1)") == "größe"
}

test "a name of several words stays whole" {
  name = each(
    "operator new",
    "operator delete[]",
    "Key::operator bool",
    "Key::operator char const*",
    "<Page as Drop>::drop",
    "-[Store flush:]",
    "<signal handler called>",
    "non-virtual thunk to Page::draw",
  )
  expect name_in("{name}{each("", "()", " (this=0x1) at a.cc:3", " src/a.cc:3", " + 26")}") == name
}

test "a return type is told from the name, and the name from what follows it" {
  before = each("", "void ", "char*", "const Page & ", "std::vector<int> ")
  after = each(
    "",
    "(3)",
    "+0x1a",
    " (operator=43)",
    " (void(*)(int))",
    " (&page)",
    " vector:88",
    " my-app/a.c:3",
  )
  expect name_in("{before}parse{after}") == "parse"
  expect name_in("{before}parse.isra.0 {each("()", "(size=3)")} at a.c:3") == "parse"
  expect name_in("{before}title[abi:cxx11]<int> a.cc:3") == "title[abi:cxx11]"

  // A file that has no ":" and line stays in the name, and mustn't take its place.
  expect name_in("{before}parse app.c{each("", "(88)", " (app+0x1a)")}") == "parse app.c"
}

test "a frame without a name" {
  expect parse("0x00007f31 in ?? () from /usr/lib/libz.so.1") == :library("libz.so")
  expect parse("0x00007f31 n/a (libz.so.1 + 0x2f)") == :library("libz.so")
  expect parse(each("0x00007f31 in ?? ()", "0x00007f31", "0x4f  (/bin/server+0x41b)", ""))
    == :unknown
}

test "only the file that a call is in counts as its library" {
  expect parse("/lib/libz.so.1(+0x2f) [0x7f31]") == :library("libz.so")
  expect parse("libz.so`load(path=\"libc.so.6\") at a.c:3") == :function("load", "libz.so")
  expect parse("0x4f  (/opt/my.software/server+0x41b)") == :unknown
  line = each(
    `load (error=0x1 "no symbol from /lib/libc.so.6 (x)") at a.c:3`,
    "load (path=/lib/libc.so.6)",
    "load () at libc.socket.c:3",
    "load () at /src/libc.so.6/a.c:3",
  )
  expect parse(line) == :function("load", none)
}

test "a tab may come before a type's parenthesis" {
  expect name_in("{each("decltype", "__vector")}\t(4) parse(int)") == "parse"
}

table Piece | text: Str {
  name      | "é"
  operator  | "operator"
  space     | " "
  address   | "0x1f"
  offset    | "+0x1"
  open      | "("
  close     | ")"
  less      | "<"
  greater   | ">"
  bang      | "!"
  colon     | ":"
  slash     | "/"
  library   | ".so"
  scope     | "::"
  star      | "*"
  square    | "["
  decltype  | "decltype"
}

test "any line can be read, and no name is empty" (pieces: List<Piece>, other: Text) {
  expect name_in(pieces.map(piece => piece.text).join("")) != ""
  expect name_in(other) != ""
}
