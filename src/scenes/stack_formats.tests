// Stacks as real tools print them: two bugs have to stay apart, and one bug together.
import server/scenarios { CommandResult, read_file, write_file }
import ../main { with_tool }
import ./commands { failures_in, removals_in, thin }
import ./disk { add_crash, backtrace, dispatched, dump_names, stack_file, write_crash }

const gdb_callers = """
  dispatch () at app.cc:10
  run_task () at app.cc:11
  worker_loop () at app.cc:12
  main () at app.cc:13
  """

// Plans two crashes with dumps of 5 bytes, and with room for either crash but not for both.
fn plan_pair(first: Str, second: Str) -> CommandResult {
  var budget = 0
  for (day, calls) in [(1, first), (2, second)] {
    stack = stack_file(calls, day)
    bytes = stack.size + 5
    write_crash("core.{day}", stack, bytes)
    budget = max(budget, bytes)
  }

  thin("plan d --budget {budget}B")
}

const gdb_snprintf = """
  __strlen_evex () at strlen-evex.S:79
  __vfprintf_internal (s=0x7fffffffe280, format=0x555555556008 "x %s y") at vfprintf-process-arg.c:397
  __vsnprintf_internal (maxlen=<optimized out>) at vsnprintf.c:114
  __GI___snprintf (s=<optimized out>) at snprintf.c:31
  """

const sanitizer_callers = """
  dispatch() src/app.cc:10
  run_task() src/app.cc:11
  worker_loop() src/app.cc:12
  main src/app.cc:13
  """

// `prefix` comes before each of the program's own classes.
fn java_trace(prefix: Str, site: Str) -> Text {
  """
    Exception in thread "main" java.lang.IllegalStateException: x
    \tat java.base/java.util.ArrayList.get(ArrayList.java:427)
    \tat {prefix}.{site}(Main.java:2)
    \tat {prefix}.Main.main(Main.java:3)

    """
}

test "two callers of one crashing helper are two failures" with scenarios {
  with_tool(() => {
    add_crash("a", "lock parse c d e f g h i", 1)
    add_crash("b", "lock flush c d e f g h i", 2)
    expect thin("plan d --budget 1G").stdout.contains("002-lock")
  })
}

test "two bugs that crash inside the system's library both keep their dumps" with scenarios {
  without_sources =
    ["??", "vfprintf", "vsnprintf", "snprintf"].map(name => "{name} () from /lib64/libc.so.6")
  heap_check = [
    "__GI_raise", "__GI_abort", "__libc_message", "malloc_printerr", "unlink_chunk",
    "malloc_consolidate", "_int_malloc", "__GI___libc_malloc",
  ].map(name => "{name} ()")
  top = each("{gdb_snprintf}", without_sources.join("\n"), heap_check.join("\n"))
  with_tool(() => {
    result = plan_pair(
      backtrace("{top}\nparse_header () at app.cc:9\n{gdb_callers}"),
      backtrace("{top}\nflush_cache () at app.cc:9\n{gdb_callers}"),
    )
    expect failures_in(result) == "001-parse_header 002-flush_cache"
    expect result.exit_code == 3 and result.stdout.contains("Remove 0 dumps")
  })
}

test "two bad calls of regexec are two failures" with scenarios {
  one_line = """
    transit_state () at ./posix/regexec.c:2236
    check_matching () at ./posix/regexec.c:1120
    re_search_internal () at ./posix/regexec.c:792
    __GI___regexec () at ./posix/regexec.c:219
    """

  // This is how gdb breaks its lines on a terminal.
  arguments = each("()", "(\n    preg=preg@entry=0x555555558080 <re>, \n    eflags=4)\n   ")
  (first, second) = (
    backtrace("{one_line}\nparse_header () at app.cc:9\n{gdb_callers}").replace("()", arguments),
    backtrace("{one_line}\nflush_cache () at app.cc:12\n{gdb_callers}").replace("()", arguments),
  )
  with_tool(() => {
    result = plan_pair(first, second)
    expect failures_in(result) == "001-parse_header 002-flush_cache" and result.exit_code == 3
  })
}

test "a function that qsort calls is still the crash site" with scenarios {
  callers = """
    msort_with_tmp () at ./stdlib/msort.c:64
    __GI___qsort_r () at ./stdlib/msort.c:296
    sort_rows () at app.cc:15
    {gdb_callers}
    """
  with_tool(() => {
    result = plan_pair(
      backtrace("by_name () at app.cc:4\n{callers}"),
      backtrace("by_size () at app.cc:6\n{callers}"),
    )
    expect failures_in(result) == "001-by_name 002-by_size" and result.exit_code == 3
    expect result.stdout.contains("  in by_name < sort_rows < dispatch")
  })
}

test "a return type doesn't hide a wrapper" with scenarios {
  fill = """
    __gnu_cxx::__enable_if<std::__is_scalar<int>::__value, void>::__type std::__fill_a1<int*, int>(int*, int*, int const&) bits/stl_algobase.h:922
    void std::__fill_a<int*, int>(int*, int*, int const&) bits/stl_algobase.h:968
    void std::fill<int*, int>(int*, int*, int const&) bits/stl_algobase.h:998
    """
  with_tool(() => {
    result = plan_pair(
      backtrace("{fill}\nparse_header() src/app.cc:9\n{sanitizer_callers}"),
      backtrace("{fill}\nflush_cache() src/app.cc:9\n{sanitizer_callers}"),
    )
    expect failures_in(result) == "001-parse_header 002-flush_cache" and result.exit_code == 3
  })
}

test "a return type doesn't make a call a wrapper" with scenarios {
  with_tool(() => {
    result = plan_pair(
      backtrace("std::string render<Page>(Page const&) src/page.h:4\n{sanitizer_callers}"),
      backtrace("std::string encode<Page>(Page const&) src/page.h:4\n{sanitizer_callers}"),
    )
    expect failures_in(result) == "001-render 002-encode" and result.exit_code == 3
    expect result.stdout.contains("  in render < dispatch < run_task < worker_loop < main\n")
    expect failures_in(thin("plan d --budget 1G --wrapper render")) == "001-dispatch 002-encode"
  })
}

test "one bug is one failure, whichever tool printed it" with scenarios {
  decode = """
    __sanitizer::internal_strlen(char const*) sanitizer_libc.cpp:167
    printf_common interceptors_format.inc:551
    __interceptor_snprintf interceptors.inc:1736
    unsigned long const* decode<int>(char const*) src/codec.h:4
    """
  with_tool(() => {
    result = plan_pair(
      backtrace("{gdb_snprintf}\ndecode<int> (text=0x10) at codec.h:4\n{gdb_callers}"),
      backtrace("{decode}\n{sanitizer_callers}"),
    )
    expect failures_in(result) == "001-decode" and result.exit_code == 0
    expect removals_in(result) == "core.2"
  })
}

test "a program without symbols keeps every dump" with scenarios {
  callers = """
    #1  0x0000000000401300 in ?? ()
    #2  0x00007ffff7f81a44 in uv_run () from /lib64/libuv.so.1
    #3  0x0000000000402000 in ?? ()
    """
  with_tool(() => {
    result = plan_pair(
      "#0  0x0000000000401234 in ?? ()\n{callers}\n",
      "#0  0x0000000000409999 in ?? ()\n{callers}\n",
    )
    expect result.exit_code == 3
    expect result.stdout == """
      Kept in place, since they can't be grouped:
        187 B  core.1: its crash site has no name
        187 B  core.2: its crash site has no name

      2 crashes seen = 2 kept dumps + 0 removal summaries
      Keep 374 B of a 187 B budget. Remove 0 dumps, 0 B.
      OVER BUDGET by 187 B: the dumps that must stay take 374 B by themselves.
      This is a preview. Nothing was changed.

      """
  })
}

test "a null call and nameless callers are passed over" with scenarios {
  null_call = "#0  0x0000000000000000 in ?? ()"
  callers = "#2  0x0000000000401300 in ?? ()\n#3  0x0000000000402000 in main () at app.cc:12\n"
  with_tool(() => {
    result = plan_pair(
      "{null_call}\n#1  0x0000000000401234 in parse_header () at app.cc:9\n{callers}",
      "{null_call}\n#1  0x0000000000401250 in parse_header () at app.cc:9\n{callers}",
    )
    expect failures_in(result) == "001-parse_header" and result.exit_code == 0
    expect removals_in(result) == "core.2"
  })
}

test "an idle thread isn't taken for the one that crashed" with scenarios {
  stack = """
    [New LWP 7691]

    Thread 2 (Thread 0x7f932115e6c0 (LWP 7691) "app"):
    #0  0x00005649c4e63199 in on_crash (s=11) at app.c:5
    #1  <signal handler called>
    #2  SITE () at app.c:6

    Thread 1 (Thread 0x7f932115f740 (LWP 7689) "app"):
    #0  0x00005649c4e63228 in wait_for_work () at app.c:9
    #1  0x00005649c4e6327b in main () at app.c:10
    [Inferior 1 (process 7689) detached]

    """
  with_tool(() => {
    _ = plan_pair(stack.replace("SITE", "parse_header"), stack.replace("SITE", "flush_caches"))
    expect thin("plan d --budget 999B") == CommandResult {
      stdout: """
        Kept in place, since they can't be grouped:
          400 B  core.1: its stack lists several threads
          400 B  core.2: its stack lists several threads

        2 crashes seen = 2 kept dumps + 0 removal summaries
        Keep 800 B of a 999 B budget. Remove 0 dumps, 0 B.
        This is a preview. Nothing was changed.

        """,
    }
  })
}

test "gdb's prompt doesn't hide the crash site" with scenarios {
  with_tool(() => {
    result = plan_pair(
      "(gdb) {backtrace("parse_header () at app.cc:9\n{gdb_callers}")}",
      "(gdb) (gdb) {backtrace("flush_cache () at app.cc:9\n{gdb_callers}")}",
    )
    expect failures_in(result) == "001-parse_header 002-flush_cache" and result.exit_code == 3
  })
}

test "a backtrace that was captured from a terminal is read like any other" with scenarios {
  abort = "\u{1b}[33m__GI_raise\u{1b}[m ()\n\u{1b}[33m__GI_abort\u{1b}[m ()"
  with_tool(() => {
    result = plan_pair(
      backtrace("{abort}\n\u{1b}[33mparse_header\u{1b}[m ()\n{gdb_callers}"),
      backtrace("{abort}\n\u{1b}[33mflush_cache\u{1b}[m ()\n{gdb_callers}"),
    )
    expect failures_in(result) == "001-parse_header 002-flush_cache" and result.exit_code == 3
  })
}

test "a warning that the program survived isn't taken for its crash" with scenarios {
  remarks = """
    app.cc:6:26: runtime error: signed integer overflow
        #0 0x563c66fc824b in hash app.cc:6
        #1 0x563c66fc86b4 in main app.cc:11

    ==3748==ERROR: AddressSanitizer: SEGV on unknown address 0x000000000000
    """
  with_tool(() => {
    result = plan_pair(
      "{remarks}\n{backtrace("parse_header() src/app.cc:9\n{sanitizer_callers}")}",
      "{remarks}\n{backtrace("flush_cache() src/app.cc:9\n{sanitizer_callers}")}",
    )
    expect failures_in(result) == "001-parse_header 002-flush_cache" and result.exit_code == 3
  })
}

test "a word before a frame's address isn't taken for its function" with scenarios {
  stack = each(
    "0   app   0x0000000100003f50 SITE + 26\n1   app   0x0000000100003f80 main + 3\n",
    "#00 pc 0001a2b4  /data/libapp.so (SITE+12)\n#01 pc 0001a2c4  /data/libapp.so (main+8)\n",
  )
  with_tool(() => {
    result = plan_pair(stack.replace("SITE", "parse"), stack.replace("SITE", "flush"))
    expect failures_in(result) == "" and result.stdout.contains("2 crashes seen = 2 kept dumps")
  })
}

test "a header without its space isn't taken for a function" with scenarios {
  stack = "build:4.2\nmachine:web-1\nSITE\nserve\nloop\nmain\n"
  with_tool(() => {
    result = plan_pair(stack.replace("SITE", "parse"), stack.replace("SITE", "flush"))
    expect failures_in(result) == "001-parse 002-flush" and result.stdout.contains("4.2  web-1")
  })
}

test "two lambdas of one function are two crash sites" with scenarios {
  with_tool(() => {
    result = plan_pair(
      backtrace(`routes()::{lambda(int)#1}::operator()(int) const ()` + "\n{gdb_callers}"),
      backtrace(`routes()::{lambda(int)#2}::operator()(int) const ()` + "\n{gdb_callers}"),
    )
    expect failures_in(result)
      == "001-routes-lambda-int-1-operator 002-routes-lambda-int-2-operator"
    expect result.exit_code == 3
  })
}

test "two bugs that crash inside a language's library both keep their dumps" with scenarios {
  rust = """
    panic_abort::__rust_start_panic ()
    core::panicking::panic_bounds_check ()
    core::slice::index::\{impl#2}::index<i32> (self=1, slice=...)
    alloc::vec::\{impl#14}::index<i32, usize, alloc::alloc::Global> (self=0x7fffffffe208, index=1)
    """
  go = """
    internal/sync.fatal(\{0x4b0674?, 0x49cee0?})
    internal/sync.(*Mutex).unlockSlow(0x25ff69108008, 0xffffffff)
    sync.(*Mutex).Unlock(...)
    """
  mangled = """
    ./app(_ZNKSt6vectorIiSaIiEE14_M_range_checkEm+0x51)[0x562c0fa25d43]
    ./app(_ZNSt6vectorIiSaIiEE2atEm+0x23)[0x562c0fa25b4f]
    """
  top = each(rust, go, mangled)
  with_tool(() => {
    result = plan_pair(
      backtrace("{top}\nparse_header ()\n{gdb_callers}"),
      backtrace("{top}\nflush_cache ()\n{gdb_callers}"),
    )
    expect failures_in(result) == "001-parse_header 002-flush_cache" and result.exit_code == 3
  })
}

test "two bugs in one Java module or package both keep their dumps" with scenarios {
  prefix = each("shop@4.2/com.acme", "com.acme.part")
  with_tool(() => {
    result = plan_pair(java_trace(prefix, "Parser.parse"), java_trace(prefix, "Cache.evict"))
    expect result.stdout.count("keep (earliest)") == 2 and result.exit_code == 3
  })
}

test "a Java module's next version has the same failures" with scenarios {
  with_tool(() => {
    result = plan_pair(
      java_trace("shop@4.2/com.acme", "Cache.evict"),
      java_trace("shop@4.3/com.acme", "Cache.evict"),
    )
    expect failures_in(result) == "001-shop-com-acme-Cache-evict" and result.exit_code == 0
  })
}

test "two bugs in the JVM's native frames both keep their dumps" with scenarios {
  stack = """
    Native frames: (J=compiled Java code, j=interpreted, Vv=VM code, C=native code)
    C  [libapp.so+0x1145]  SITE+0xc
    C  [libapp.so+0x118c]  work+0x29

    """
  with_tool(() => {
    result = plan_pair(stack.replace("SITE", "parse"), stack.replace("SITE", "flush"))
    expect failures_in(result) == "" and result.exit_code == 3
    expect result.stdout.contains("2 crashes seen = 2 kept dumps")
  })
}

test "two functions with one name are two failures, even after a crash that gave no file"
    with scenarios {
  with_tool(() => {
    write_crash("core.1", stack_file(dispatched("handle ()"), 1))
    write_crash("core.2", stack_file(dispatched("handle (p=0x0) at upload.c:1"), 2))

    // The second crash may be new, kept or only a summary.
    if each(none, some("1G"), some("1kB")) is some(budget) {
      expect thin("apply d --budget {budget}").exit_code == 0
    }

    write_crash("core.3", stack_file(dispatched("handle (p=0x0) at search.c:1"), 3))
    result = thin("apply d --budget 1kB")
    expect failures_in(result) == "001-handle 002-handle" and result.exit_code == 3
    expect dump_names() == "core.1 core.3"
  })
}

test "a source file's folders and line don't part a failure, and nor does a compiler's copy"
    with scenarios {
  (first, second) = each(
    ("handle (p=0x0) at /build/4.2/src/upload.c:1", "handle (p=0x0) at ../src/upload.c:17"),
    ("handle () at upload.c:3", "handle.part.0 ()"),
  )
  with_tool(() => {
    result = plan_pair(dispatched(first), dispatched(second))
    expect failures_in(result) == "001-handle" and result.exit_code == 0
  })
}

test "a crash that was recorded without its file agrees with every file" with scenarios {
  with_tool(() => {
    write_crash("core.1", stack_file(dispatched("handle () at upload.c:1"), 1))
    expect thin("apply d --budget 1G").exit_code == 0
    ledger = read_file("d/failures/ledger.jsonl") else panic("it was saved")
    write_file("d/failures/ledger.jsonl", ledger.replace(`"site_file":"upload.c",`, ""))
    write_crash("core.2", stack_file(dispatched("handle () at search.c:1"), 2))
    expect failures_in(thin("apply d --budget 1G")) == "001-handle"
    write_crash("core.3", stack_file(dispatched("handle () at upload.c:1"), 3))
    expect failures_in(thin("apply d --budget 1G")) == "001-handle 002-handle"
  })
}

test "two bugs a few levels down in one recursion both keep their dumps" with scenarios {
  with_tool(() => {
    result = plan_pair("{"visit\nwalk\n".repeat(3)}main", "{"walk\nvisit\n".repeat(3)}walk\nmain")
    expect failures_in(result) == "001-visit 002-walk" and result.exit_code == 3
  })
}

test "a recursion that runs to the stack's end is one failure, wherever it overflowed"
    with scenarios {
  (walk, visit) = ("walk () at tree.c:1\n", "visit () at visit.c:3\n")
  with_tool(() => {
    write_crash("core.1", stack_file(backtrace("{walk}{visit}".repeat(3)), 1))
    write_crash("core.2", stack_file(backtrace("{visit}{walk}".repeat(3)), 2))
    result = thin("plan d --budget 1kB --similarity 100")
    expect failures_in(result) == "001-visit" and result.exit_code == 0
  })
}
