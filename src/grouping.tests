// These tests print made-up crashes as the tools do, and check how a survey groups them.
import io
import system { FakeDisk }
import ./fake_folder { add, look }
import ./signatures { Percent }
import ./survey { Survey }

with Fs, Disk, FileInfo, FileControl = FakeDisk.new()

type Tool = gdb | lldb | sanitizer | systemd | breakpad | glibc

data Call { name: Text, file: Text = "/opt/app" }

fn print(tool: Tool, calls: [Call]) -> Text {
  var text = ""
  for depth, call in calls {
    Call { name, file } = call
    address = "0x{(0x401000 + depth).hex(16)}"
    module = file.cut_last('/').1 else file
    text.add(match tool {
      :gdb => "#{depth}  {address} in {name} () from {file}\n"
      :lldb => "  frame #{depth}: {address} {module}`{name} + 26\n"
      :sanitizer => "  #{depth} {address} in {name} ({file}+0x1a) (BuildId: 9f3c)\n"
      :systemd => "#{depth}  {address} {name} ({module} + 0x1a)\n"
      :breakpad => " {depth}  {module}!{name} + 0x1a\n"
      :glibc => "{file}({name}+0x1a) [{address}]\n"
    })
  }

  text
}

fn listed(lines: [Text], is_numbered: Bool) -> Text {
  var text = ""
  for depth, line in lines {
    text.add(if is_numbered { "#{depth} {line}\n" } else { "{line}\n" })
  }

  text
}

fn group(stacks: [Text], min_similarity: Percent) -> Survey {
  io.make_folders("d")
  for index, stack in stacks { add("core.{index}", stack) }
  look(min_similarity)
}

fn failures_of(stacks: [Text], min_similarity: Percent) -> Text {
  group(stacks, min_similarity).found.map(found => found.crash.failure).join(" ")
}

// Returns none if the crash isn't grouped.
fn site_of(stack: Text) -> Text? { group([stack], 0).found.first()?.crash.calls[0] }

table Word | text: Str {
  vfprintf | "vfprintf"
  qsort    | "qsort_r"
  overflow | "file_overflow"
}

table Libc  | file: Str {
  plain     | "/lib/libc.so"
  numbered  | "/lib64/libc.so.6"
  dotted    | "/usr/lib/libc.so.96.1"
  versioned | "/usr/lib64/libc-2.17.so"
}

type Listed = abort | malloc | unlink_chunk | malloc_consolidate | printf_common
type Wrapper = listed(Listed) | reserved(Word) | stream(Word) | in_libc(Word, Libc)

fn Wrapper.call(self) -> Call {
  match self {
    :listed(listed) => Call { name: listed.name }
    :reserved(word) => Call { name: "__{word.text}" }
    :stream(word) => Call { name: "_IO_{word.text}" }
    :in_libc(word, libc) => Call { name: word.text, file: libc.file }
  }
}

// A program's own code can be in any of these.
table Home | file: Str {
  program  | "/opt/app"
  crypto   | "/lib/libcrypto.so.3"
  client   | "/lib/libc-client.so.2007"
  prefixed | "/lib/mylibc.so.6"
  below    | "/opt/libc.so.6/libapp.so"
}

fn called_from_main(name: Str, home: Home = :program) -> List<Call> {
  [Call { name, file: home.file }, Call { name: "dispatch" }, Call { name: "main" }]
}

test "a crash's failure is its own function's, however many wrappers lie above it" (
  tool: Tool,
  wrappers: List<Wrapper>,
  home: Home,
  min_similarity: Percent,
) {
  above = wrappers.map(wrapper => wrapper.call())
  handler = [Call { name: "on_segv" }, Call { name: "__restore_rt", file: "/lib/libc.so.6" }]
  stacks = [
    print(tool, above + called_from_main("parse", home)),
    print(tool, above + called_from_main("_flush", home)),
    print(tool, called_from_main("parse", home)),
    print(tool, above + handler + above + called_from_main("_flush", home)),
  ]
  expect failures_of(stacks, min_similarity) == "001-parse 002-_flush 001-parse 002-_flush"
}

// Most of these are as gdb or AddressSanitizer printed them.
table Base   | text: Str {
  void       | "void"
  words      | "unsigned long long"
  reserved   | "__int128"
  qualified  | "const struct Page"
  standard   | "std::string"
  nested     | "std::map<int, std::pair<char const*, int> >::iterator"
  value      | "std::optional<toml::value<int> >"
  callback   | "std::function<void (int)>"
  anonymous  | "(anonymous namespace)::Page"
  tagged     | "Page[abi:cxx11]"
  member     | "int Page::*"
  vector     | "float __vector(4)"
  negated    | "std::enable_if<!is_page<int>, void>::type"
  greater    | "std::enable_if<((3)>(1)), int>::type"
  less       | "std::enable_if<(3)<(5), int>::type"
  at_least   | "std::enable_if<(sizeof (int))>=(4), int>::type"
  spaced     | "std::enable_if<3 < 5, int>::type"
  small      | "std::enable_if<Rank<int>::value<(5), int>::type"
  shifted    | "std::array<int, (1)<<(3)>"
  deduced    | "decltype(auto)"
  expression | `decltype (({parm#1}.get)()<{parm#2})`
  lambda     | `Page::draw(int) const::{lambda(int, char)#1}`
}

table Modifier | text: Str {
  constant     | " const"
  pointer      | "*"
  spaced       | " *"
  reference    | "&"
}

// A pointer to a function or to an array is written around the call.
table Layout | before: Str     | after: Str {
  plain      | " "             | ""
  pointer    | " *"            | ""
  function   | " (*"           | ")(int)"
  array      | " (&"           | ") [3]"
  method     | " (Page::*"     | ")() const"
  nested     | " (* const& (*" | ")(int))(char)"
}

table Function | printed: Str                                 | named: Str {
  plain        | "parse(char const*, int)"                    | "parse"
  template     | "render<Page>(Page const&)"                  | "render"
  method       | "Page<int, char>::at<int>(int) const"        | "Page::at"
  keyword      | "from<int>(int)"                             | "from"
  tagged       | "title[abi:cxx11]<int>()"                    | "title[abi:cxx11]"
  anonymous    | "(anonymous namespace)::flush<int>(int)"     | "flush"
  lambda       | `run<int>(int)::{lambda()#1}::operator()()`  | `run::{lambda()#1}::operator()`
  call         | "Key::operator()<int>(int)"                  | "Key::operator()"
  shift        | "operator<< <int>(Log&, int)"                | "operator<<"
  unequal      | "Key::operator!=(int)"                       | "Key::operator!="
  allocate     | "Key::operator new<int>(unsigned long, int)" | "Key::operator new"
  convert      | "Key::operator unsigned long() const"        | "Key::operator unsigned long"
  java         | "app.Page.draw(Page.java:3)"                 | "app.Page.draw"
  rust         | "<Page as Drop>::drop"                       | "<Page as Drop>::drop"
  instance     | "-[Store flush:]"                            | "-[Store flush:]"
  category     | "+[Store(Disk) open:mode:]"                  | "+[Store(Disk) open:mode:]"
}

test "a return type never changes a crash's failure" (
  tool: Tool,
  base: Base,
  modifiers: List<Modifier>,
  layout: Layout,
  function: Function,
) {
  before = base.text + modifiers.map(modifier => modifier.text).join("") + layout.before
  bare = [Call { name: "std::fill<int*, int>(int*, int)" }, Call { name: function.printed }]
  typed = bare.map(call => Call { name: "{before}{call.name}{layout.after}" })
  grouped = group([print(tool, bare), print(tool, typed)], 100)
  expect grouped.failures.map(failure => failure.calls.join(" < ")) == [function.named]
  expect grouped.found.size == 2
}

// A frame without a name or a library, as each tool prints it.
table Nameless     | line: Str {
  gdb              | "ADDRESS in ?? ()"
  lldb             | "ADDRESS app`___lldb_unnamed_symbol42 + 26"
  bare             | "ADDRESS"
  sanitizer        | "ADDRESS  (/opt/my.software/app+0x1a)"
  unmapped         | "ADDRESS  (<unknown module>)"
  thread_sanitizer | "ADDRESS <null> <null> (app+0x1a)"
  systemd          | "ADDRESS n/a (app + 0x1a)"
  glibc            | "./app(+0x1a) [ADDRESS]"
  glibc_fixed      | "./app() [ADDRESS]"
  glibc_short      | "app[ADDRESS]"
}

type Step = wrapper(Listed) | null_call(Nameless) | nameless(Nameless) | library | function

// Each function has its own name, since runaway recursion would move the crash site.
fn Step.line(self, depth: Int) -> Text {
  match self {
    :wrapper(listed) => listed.name
    :null_call(form) => form.line.replace("ADDRESS", "0x00000000")
    :nameless(form) => form.line.replace("ADDRESS", "0x00401000")
    :library => "?? () from /lib/libz.so.1"
    :function => "uv_{depth} () from /lib/libuv.so.1"
  }
}

test "a crash is only grouped if its site has a name or a library" (
  steps: List<Step>,
  is_numbered: Bool,
) {
  var stack = ""
  for depth, step in steps {
    stack.add(if is_numbered { "#{depth} {step.line(depth)}\n" } else { "{step.line(depth)}\n" })
  }

  site = steps.find_where(step => step is not :wrapper(_) | :null_call(_))
  expected = match site {
    some(depth) if steps[depth] is :function => "uv_{depth}"
    _ if not steps.any(step => step is :function) =>
      "its stack names no function apart from wrappers"
    some(depth) if steps[depth] is :library => "libz.so"
    else => "its crash site has no name"
  }

  grouped = group([stack], 0)
  outcomes =
    grouped.found.map(found => found.crash.calls[0]) + grouped.ungrouped.map(dump => dump.reason)
  expect outcomes == [expected]
}

// What may come before a frame's number. A program's output can end without a line break.
table Lead | text: Str      | is_readable: Bool {
  nothing  | ""             | true
  prompt   | "(gdb) "       | true
  prompts  | "(gdb) (gdb) " | true
  output   | "loading..."   | false
}

test "no caller stands in for a crash site whose line wasn't read" (
  wrappers: List<Lead>,
  site: Lead,
  callers: List<Lead>,
) {
  calls = wrappers.map(lead => (lead, "abort"))
    + [(site, "parse")]
    + callers.map(lead => (lead, "serve"))
    + [(Lead.nothing, "main")]
  var lines = List<Text>()
  for depth, (lead, name) in calls { lines.push("{lead.text}#{depth} {name} ()") }

  is_known = site.is_readable and wrappers.all(lead => lead.is_readable)
  expect site_of(lines.join("\n")) == if is_known { "parse" } else { none }
  expect site_of(lines.reversed().join("\n")) is none
}

test "nothing that's typed at gdb's prompt is a call" (word: Word) {
  expect site_of("(gdb) {each("bt", word.text)}\n") is none
}

test "colors never change a crash's failure" (tool: Tool, colors: List<(u16, List<u8>)>) {
  plain = "build: 4.2\n" + print(tool, [Call { name: "abort" }] + called_from_main("parse"))
  var colored = ""
  for at in 0..plain.size {
    for (place, codes) in colors {
      if place % plain.size != at { continue }
      colored.add("\u{1b}[{codes.map(code => "{code}").join(";")}m")
    }

    colored.add(plain[at..=at])
  }

  crashes = group([plain, colored], 100).found.map(found => found.crash)
  expect crashes.map(crash => "{crash.failure} {crash.build}") == ["001-parse 4.2", "001-parse 4.2"]
}

// Each of these lines begins a report.
table Fault | line: Str {
  undefined | "my app.cc:6:26: runtime error: signed integer overflow"
  address   | "==37==ERROR: AddressSanitizer: heap-use-after-free on address 0x60"
  memory    | "==37==WARNING: MemorySanitizer: use-of-uninitialized-value"
  race      | "WARNING: ThreadSanitizer: data race (pid=37)"
  signal    | "Program received signal SIGSEGV, Segmentation fault."
  thread    | `Thread 2 "app" received signal SIGABRT, Aborted.`
  core      | "Program terminated with signal SIGSEGV, Segmentation fault."
}

// The program's own text quotes the fault, and a second stack follows the first.
fn Fault.report(self, site: Str) -> Text {
  """
    {@line}
    #0 {site} (message="{@line}")
    #1 main ()
        message = "{@line}"
    previously allocated here:
    #0 make_page ()

    """
}

test "a crash is grouped by the last fault that's reported" (survived: List<Fault>, fatal: Fault) {
  reports = survived.map(fault => fault.report("hash")).join("") + fatal.report("parse")
  expect site_of(reports) == "parse"

  // gdb says this once more if the program is left to die.
  expect site_of(reports + Fault.core.line) == "parse"
}

type Thread = Int where 1 <= it <= 12

// What gdb may say of a thread, before it lists them.
table Remark | names_crash: Bool | line: Str {
  signal     | true              | `Thread NUMBER "app" received signal SIGSEGV, Segmentation fault.`
  current    | true              | "[Current thread is NUMBER (LWP 8)]"
  attached   | false             | "[New LWP 8]"
  program    | false             | "Program received signal SIGSEGV, Segmentation fault."
  core       | false             | "Program terminated with signal SIGSEGV, Segmentation fault."
  row        | false             | `* 1    Thread 0x7f31 (LWP 7) "app" wait_for_work () at app.c:9`
}

test "a thread is only read if it's the only one, or gdb says that it crashed" (
  crashed: Thread,
  others: List<Thread>,
  place: u8,
  remark: Remark,
) {
  var threads = others.filter(other => other != crashed)
  threads.insert(place % (threads.size + 1), crashed)
  var text = remark.line.replace("NUMBER", "{crashed}")
  for thread in threads {
    site = if thread == crashed { "parse" } else { "wait_for_work" }
    text.add("\nThread {thread} (LWP 8):\n#0 {site} ()\n#1 main ()")
  }

  grouped = group([text], 0)
  if remark.names_crash or threads.size == 1 {
    expect grouped.found.map(found => found.crash.calls[0]) == ["parse"]
  } else {
    expect grouped.ungrouped.map(dump => dump.reason) == ["its stack lists several threads"]
  }
}

test "a single thread is read, however often it's mentioned" {
  listing = "Thread 1 (LWP 7):\n#0 parse ()\n#1 main ()\n"
  above = each(listing, "Thread 1 \"app\" hit Breakpoint 1, parse ()\n")
  expect site_of(above + listing) == "parse"
}

test "a lone backtrace below a table of threads is a single thread" {
  threads = "  1    Thread 0x7f31 (LWP 7) idle ()\n* 2    Thread 0x7f32 (LWP 8) parse ()\n"
  expect site_of("{threads}#0 parse ()\n#1 main ()") == "parse"
}

// None of these lines begins with a function's name.
table Misleading | line: Str {
  macos          | "app   0x0000000100003f50 parse + 26 (app.c:3)"
  android        | "pc 0001a2b4  /data/app (parse+12)"
  unmapped       | "pc 0001a2b4  <unknown>"
  jvm_native     | "C  [libapp.so+0x1145]  parse+0xc"
  jvm_own        | "V  [libjvm.so+0x8f21a0]  Heap::grow(long)+0x1a  (heap.cpp:88)"
  jvm_nameless   | "C  [libapp.so+0x1145]"
  jvm_windows    | "C  [my app.dll+0x1145]"
  jvm_unmapped   | "C  0x00007f3c1a2b4c5d"
  setting        | "build=4.2"
  time           | "2027-01-05T03:12:00Z"
  version        | "4.2-rc1"
  rule           | "--------"
  ellipsis       | "..."
}

test "only a function's name gets into a signature" (
  other: Misleading,
  wrappers: List<Listed>,
  is_numbered: Bool,
) {
  above = wrappers.map(wrapper => "{wrapper.name}")
  hiding = listed(above + ["{other.line}", "main"], is_numbered)
  between = listed(above + ["flush 0x401000 a.c:3", "{other.line}", "main 0x401000"], is_numbered)
  grouped = group([hiding, between], 0)
  expect grouped.failures.map(failure => failure.calls.join(" < ")) == ["flush < main"]
  expect grouped.ungrouped.map(dump => dump.reason) == ["its crash site has no name"]
}

test "a Java method isn't blamed for the native code that it called, but can be a crash site" {
  method = "j  com.acme.Main.run()V+0"
  native = each(Misleading.all.filter(other => other.name.starts_with("jvm_"))).line
  expect site_of("{native}\n{method}") is none
  expect site_of("{method}\n{native}") == "com.acme.Main.run"
}

test "a function may have the name of one of the JVM's letters" {
  after = each("", " ()", " 0x401000 a.c:3", " [a.c @ 88]", " [a.c : 88 + 0x1a]")
  expect site_of("C{after}\nmain") == "C"
}

test "Valgrind's lines look like headers, so its crashes aren't grouped" {
  expect site_of("at 0x109F50: parse (app.c:3)\nby 0x109F80: main (app.c:9)") is none
}

table Scope | printed: Str                               | named: Str {
  namespace | "web::"                                    | "web::"
  function  | "routes()::"                               | "routes::"
  template  | "run<int>(int, void (*)(int))::"           | "run::"
  method    | "Page::draw(char const*) const::"          | "Page::draw::"
  lambda    | `{lambda(int)#2}::operator()(int) const::` | `{lambda(int)#2}::operator()::`
  clang     | "$_0::operator()() const::"                | "$_0::operator()::"
}

test "a function keeps its own name, whatever it's declared in" (tool: Tool, scopes: List<Scope>) {
  printed = scopes.map(scope => scope.printed).join("")
  named = scopes.map(scope => scope.named).join("")
  expect site_of(print(tool, called_from_main("app::{printed}Pen::stroke(int)")))
    == "app::{named}Pen::stroke"
}

// Compilers name their copies of a function with these words, which a program may use too.
type CopyWord = part | cold | isra | constprop | llvm | lto_priv

table Module | printed: Str                    | named: Str {
  unnamed    | ""                              | ""
  loader     | "app//"                         | "app//"
  plain      | "shop/"                         | "shop/"
  versioned  | "shop@4.2/"                     | "shop/"
  snapshot   | "com.acme.part@4.3-SNAPSHOT+7/" | "com.acme.part/"
  loaded     | "plugins/shop@1.part.2/"        | "plugins/shop/"
  go         | "example.com/shop/"             | "example.com/shop/"
}

test "a name with dots loses its module's version, and none of its parts" (
  module: Module,
  packages: List<CopyWord>,
  class: CopyWord?,
  method: CopyWord,
) {
  parts = ["com"] + packages.map(word => word.name) + [class?.name else "ACE", method.name]
  name = parts.join(".")
  expect site_of("at {module.printed}{name}(Main.java:2)") == "{module.named}{name}"
}

test "a function's copies all have its name" (
  tool: Tool,
  function: CopyWord,
  copies: List<(CopyWord, u8)>,
) {
  suffixes = copies.map(((word, number)) => ".{word.name}.{number}").join("")
  ending = each("", ".cold", ".llvm.A5310EB9", "@plt", "@@V_2.2")
  expect site_of(print(tool, called_from_main("{function.name}{suffixes}{ending}")))
    == "{function.name}"
}

// Most of the standard ones are from real crashes. The others are a program's own, but look like
// them.
table Origin   | is_standard: Bool | printed: Str {
  rust_abort   | true              | "panic_abort::__rust_start_panic"
  rust_str     | true              | "core::str::slice_error_fail"
  rust_cell    | true              | "core::cell::RefCell<T>::borrow_mut"
  rust_method  | true              | "<core::option::Option<&i32>>::unwrap"
  rust_number  | true              | "<usize as core::slice::index::SliceIndex<[T]>>::index"
  rust_slice   | true              | "<[app::Page] as core::ops::index::Index<usize>>::index"
  rust_vec     | true              | "<alloc::vec::Vec<T,A> as core::ops::index::Index<I>>::index"
  rust_generic | true              | "<&T as core::fmt::Display>::fmt"
  go_runtime   | true              | "runtime.mapassign_fast64"
  go_internal  | true              | "internal/sync.fatal"
  go_sync      | true              | "sync.(*Mutex).Unlock"
  cpp_method   | true              | "_ZNSt6vectorIiSaIiEE2atEm"
  cpp_const    | true              | "_ZNKSt6vectorIiSaIiEE14_M_range_checkEm"
  cpp_function | true              | "_ZSt9terminatev"
  cpp_reserved | true              | "_ZN9__gnu_cxx27__verbose_terminate_handlerEv"
  cpp_new      | true              | "_Znwm"
  own_type     | false             | "<app::Page as core::ops::drop::Drop>::drop"
  own_borrow   | false             | "<&mut app::Page as core::fmt::Write>::write_str"
  own_short    | false             | "<Page as core::ops::drop::Drop>::drop"
  own_trait    | false             | "<alloc::vec::Vec<T> as app::Codec>::encode"
  own_core     | false             | "core::Engine::start"
  own_go       | false             | "example.com/app/internal/sync.Run"
  own_mangled  | false             | "_ZN5Store3addESt6vectorIiSaIiEE"
}

test "a standard library's calls are stripped, and a program's own aren't" (tool: Tool) {
  origin = each(Origin.all)
  stack = print(tool, [Call { name: origin.printed }] + called_from_main("parse"))
  expect site_of(stack) == if origin.is_standard { "parse" } else { "{origin.printed}" }
}

// A call and its source file, as each tool prints them. Some of them go on to a second line.
table Placement    | is_numbered: Bool | text: Str {
  gdb              | true              | "0x00401000 in NAME (size=3) at FILE:LINE"
  gdb_text         | true              | "NAME (text=0x10 \"f () at ./posix/regexec.c:1\") at FILE:LINE"
  gdb_locals       | true              | "NAME () at FILE:LINE\n        text = 0x10 \"f () at ./posix/regexec.c:1\""
  gdb_wrapped      | true              | "NAME (\n    size=3, \n    text=0x10 \"a)\") at FILE:LINE"
  gdb_at           | true              | "NAME (size=3)\n    at FILE:LINE"
  gdb_name         | true              | "NAME\n    () at FILE:LINE"
  lldb             | true              | "0x00401000 app`NAME + 26 at FILE:LINE:7 [opt]"
  sanitizer        | true              | "0x401000 in NAME(char const*, int) FILE:LINE:7"
  thread_sanitizer | true              | "NAME(int) FILE:LINE (app+0x1a) (BuildId: 9f3c)"
  plain            | false             | "NAME () at FILE:LINE"
  parenthesized    | false             | "NAME (FILE:LINE)"
  breakpad         | false             | "LINE  app!NAME [FILE : LINE + 0x1a]"
  windbg           | false             | "app!NAME+0x1a [FILE @ LINE]"
  rust             | false             | "NAME\n      at FILE:LINE:7"
}

// No two of these are the same file, however alike they look.
table Source   | file: Str {
  libc         | "./posix/regexec.c"
  relative     | "posix/regexec.c"
  bare         | "regexec.c"
  header       | "./posix/regexec.cc"
  spaced       | "/my app/regexec.c"
  other_spaced | "/your app/regexec.c"
}

table Role  | prefix: Str {
  ordinary  | "match"
  internal  | "__GI_match"
  reserved  | "__GImatch"
  lookalike | "my__GI_match"
}

test "a call is stripped exactly if it shares its source file with a __GI_ call" (
  placement: Placement,
  calls: List<(Role, Source?)>,
) {
  var lines = List<Text>(), own = List<Text>()
  for depth, (role, source) in calls {
    name = "{role.prefix}_{depth}"
    lines.push(match source {
      some(known) => placement.text
        .replace("NAME", name)
        .replace("FILE", known.file)
        .replace("LINE", "{depth + 1}")
      none => "{name} (text=0x10 \"f () at ./posix/regexec.c:1 \") from /lib/libapp.so"
    })

    is_libc = source is not none and calls.has((Role.internal, source))
    if not is_libc and not name.starts_with("__") { own.push(name) }
  }

  grouped = group([listed(lines + ["main"], placement.is_numbered)], 0)
  expect grouped.failures.map(failure => failure.calls.join(" < "))
    == [(own + ["main"]).first_items(8).join(" < ")]
}

test "a __GI_ call speaks for its whole stack, and for no other" {
  crashed = "#0 inner () at a.c:1\n#1 parse () at b.c:2\n"
  internal = "#0 __GI_read () at a.c:3\n"
  expect site_of("{crashed}previously allocated here:\n{internal}") == "inner"
  expect site_of(
    "[Current thread is 1 (LWP 7)]\nThread 2 (LWP 8):\n{internal}Thread 1 (LWP 7):\n{crashed}"
  ) == "inner"
  expect site_of("{internal}#1 <signal handler called>\n#2 inner () at a.c:1\n#3 parse ()")
    == "parse"
  expect site_of("#0 0x00401000 in ?? () at a.c:1\n#1 __GI_read () at a.c:3\n#2 parse ()")
    == "parse"
}

test "a remark below a call doesn't give it a source file" {
  threads = "  2    Thread 0x7f31 (LWP 8) \"app\" __GI_read () at a.c:3"
  expect site_of("#0 __GI_read () at a.c:3\n#1 parse ()\n{threads}") == "parse"
}

test "a crash is kept in place if every call shares a __GI_ call's source file" {
  grouped = group(["#0 __GI_raise () at app.c:1\n#1 parse () at app.c:2\n#2 main () at app.c:3"], 0)
  expect grouped.ungrouped.map(dump => dump.reason)
    == ["its stack names no function apart from wrappers"]
}

table Folders | text: Str {
  bare        | ""
  relative    | "../src/"
  spaced      | "/my build/4.2/"
  windows     | `C:\build\`
}

table FileName | text: Str {
  upload       | "upload.c"
  header       | "upload.h"
  search       | "search.c"
}

// The callers are in one file, and the wrapper in another.
data Handled {
  placement: Placement,
  folders: Folders,
  file: FileName?,
  line: u8,
  has_wrapper: Bool,
  caller: Word,
}

fn Handled.stack(self) -> Text {
  var calls: List<(Text, Text?)> = [
    ("handle", @file.map(file => "{@folders.text}{file.text}")),
    (@caller.text, "main.c"),
  ]
  if @has_wrapper { calls.insert(0, ("abort", "abort.c")) }
  lines = calls.map(((name, source)) => match source {
    some(file) =>
      @placement.text.replace("NAME", name).replace("FILE", file).replace("LINE", "{@line}")
    none => "{name} ()"
  })

  listed(lines, @placement.is_numbered)
}

test "crashes in functions with one name have a failure for each source file's name" (
  crashes: List<Handled>,
) {
  grouped = group(crashes.map(crash => crash.stack()), 0)
  expect grouped.found.size == crashes.size
  var files = Map<Text, FileName>()
  for found in grouped.found {
    index = found.at.trim_prefix("core.").to_int() else panic("each dump is numbered")
    file = crashes[index].file else continue
    expect files.get_or_insert(found.crash.failure, file) == file
  }

  file_count = Set.of(crashes.filter_map(crash => crash.file)).size
  expect grouped.failures.size == max(file_count, min(crashes.size, 1))
}

test "runaway recursion is one failure, whichever file it overflows in" {
  cycle: List<Text> = ["walk () at tree.c:1", "walk () at list.c:2", "visit () at visit.c:3"]
  stacks =
    [0, 1, 2].map(top => listed(List.filled_by(120, depth => cycle[(top + depth) % 3]), true))
  expect failures_of(stacks, 100) == "001-visit 001-visit 001-visit"
}
