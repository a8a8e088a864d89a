import time

fn names(text: Str) -> Text {
  parse(text).calls.map(call => if call.frame is :function(name, _) { name } else { "?" }).join(" ")
}

test "headers say where and when it crashed" {
  stack = parse(
    "\u{feff}Build: 4.2\r\nhost: web-1\r\nsignal: 11\r\n\r\nf\r\ntime: 2027-01-05T03:00:00+02:00"
  )
  expect stack == Stack {
    build: "4.2",
    machine: "web-1",
    time: time.parse("2027-01-05T01:00:00Z"),
    calls: [Call { frame: :function("f", none) }],
  }

  expect parse("f") == Stack { calls: [Call { frame: :function("f", none) }] }
  expect parse("time: yesterday\nf") fails Problem.bad_time
}

test "the blanks around a header's colon don't matter" {
  headers = "build: 4.2\nHost: web-1\ntime: 2027-01-05T03:00:00Z\n"
  calls = each("time::now\nmain", "#0 time::now\n#1 main")
  text = headers.replace(": ", each(":", " : ", " :", ":\t")) + calls
  expect parse(text) == parse(headers + calls) and names(text) == "time::now main"
}

test "plain lists" {
  expect names("parse\nhttp::serve\nmain\n") == "parse http::serve main"
  expect names("0x4f10 parse+0x1a\n0x4f80\n0x4fa0 main+0x2\n") == "parse ? main"
  expect names("Backtrace:\n 0: parse\n 1. void serve<int>(int)\n 2 main") == "parse serve main"
  expect names("java.lang.Error: no\n\tat a.B.run(B.java:3)\n\tat a.B.main(B.java:9)")
    == "a.B.run a.B.main"
  expect names("int Page<int>::at<int>(int)\nLog& operator<< <int>(Log&, int)\n-[Store flush:]")
    == "Page::at operator<< -[Store flush:]"
  expect names("") == ""
}

test "a call's position on its own line isn't a frame" {
  expect names("runtime.throw(0x1)\n\t/go/panic.go:88 +0x5d\nmain.parse()\n\t/my app/a.go:3 +0x1")
    == "runtime.throw main.parse"
  expect names(
    "0: rust_begin_unwind\n   at /rustc/panicking.rs:645:5\n1: app::parse\n   at ./a.rs:3:5"
  ) == "rust_begin_unwind app::parse"

  // These are calls without names.
  expect names("at /a.js:1:2\nat __awaiter (/a.js:3:4)\nat /a.js:5:6") == "? __awaiter ?"
  expect names("abort\n?? () at a.c:3\nraise\n/opt/app(+0x1a) [0x400b2c]") == "abort ? raise ?"
}

test "gdb's remarks and repeated first frame are skipped" {
  text = """
    [New LWP 4121]
    Program terminated with signal SIGSEGV, Segmentation fault.
    #0  0x000055d0 in parse (text=0x0) at http.c:88
    88	  return *text;
    #0  0x000055d0 in parse (text=0x0) at http.c:88
    #1  0x000055e0 in serve (fd=3,
        options=0x7ffd) at http.c:120
    #2  0x000055f0 in main () at main.c:9
    """
  expect names(text) == "parse serve main"
}

test "only the thread that crashed is read" {
  gdb = "Thread 2 (LWP 8):\n#0 poll ()\n#1 idle ()\nThread 1 (LWP 7):\n#0 parse ()\n#1 main ()"
  expect parse(gdb) fails Problem.several_threads
  expect names("[Current thread is 1 (LWP 7)]\n{gdb}") == "parse main"
  remark = each(`Thread 2 "app" received signal SIGSEGV`, "[Current thread is 2 (LWP 8)]")
  expect names("{remark}\n{gdb}") == "poll idle"
  expect names("#0 0x1 in parse a.c:1\n#1 0x2 in main a.c:2\nfreed here:\n#0 0x3 in free")
    == "parse main"
  expect names("* thread #1, stop reason\n  * frame #0: 0x1 app`parse\n frame #1: 0x2 app`main")
    == "parse main"
  expect parse(
    "Stack trace of thread 8:\n#0 poll\nStack trace of thread 7:\n#0 parse"
  ) fails Problem.several_threads
}

test "text that isn't a list of calls is refused" {
  expect parse(
    each("double free", "Segmentation fault (core dumped)", "ask the operator")
  ) fails Problem.not_a_call(1)
  expect parse("build: 1\ncould not unwind the stack") fails Problem.not_a_call(2)
  expect parse(
    "Traceback (most recent call last):\n  File \"a.py\", line 3, in f\n    g()"
  ) fails Problem.not_a_call(2)
  expect parse(
    "at a.B.run(B.java:3)\nCaused by: a.Other\nat a.C.get(C.java:1)"
  ) fails Problem.not_a_call(2)
}

test "any text is read or refused" (text: Text) {
  _ = parse(text) catch Problem(_) { return }
}
