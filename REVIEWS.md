# Reviews

## 2027-01-08, of 4c143d8
I ran the built program on these, and found nothing wrong apart from what's below:
- Real crashes in C, C++, Rust, Go, Java, Node and Python, as gdb, AddressSanitizer, valgrind or the language prints them.
- `--retire-build` with odd names, and with earliest, cited and filed dumps. Saved plans that are cut short, piped in or reached through a link.
- Odd budgets, times, file names and incidents files. Links, repeated deliveries, and one thinned folder inside another.
- 900 applies on random histories, with and without saved plans and retired builds. 643 were killed partway, and each was then run twice at once. The count, the earliest dumps and the cited ones were always right.
- Plans for 50,000 dumps that all fit (6 s), 10,000 different stacks at one crash site (11 s), and a stack of 500,000 calls (0.4 s).

### Bugs, worst first
**1. Thinning a folder and then its parent deletes a cited dump, with no warning.**
- Input: `d/web-1/cores/` and `d/web-2/cores/` each have `core.1` to `core.3`. All six have the same calls, and are a day apart in that order. i.csv has the row `I,open,web-1/cores/core.3`. Run `apply d/web-1 --budget 1B --incidents i.csv`, and then the same on `d`.
- Right: web-1's `core.3` stays (rule 2) and 6 crashes are seen (rule 4), as when only `d` is thinned. Refusing the run, or leaving the inner folder alone, would also lose nothing.
- Seen: the first run keeps that dump as cited. The second deletes it, and shows web-2's `core.3` as `keep (cited)` in its place. It says `5 crashes seen`.
- The other order miscounts too. File three crashes with `apply d`, thin them to two with `apply d/failures/001-parse`, and run `apply d` again. It warns that all three are missing, and records `5 crashes seen`.

**2. Two different functions with one printed name become one failure, and one loses its only dump.**
- Input: upload.c and search.c each have a `static void handle(int *p)`, which `dispatch` calls through a pointer. Each crashes once. gdb's stacks begin with these lines, and go on with `dispatch` and `main`. Run `apply d --budget 1B --no-incidents`.
  ```
  #0  0x000055555555518f in handle (p=0x0) at upload.c:1
  #0  0x00005555555551a4 in handle (p=0x0) at search.c:1
  ```
- Right: two failures, and both dumps stay (rule 7). The stacks tell the functions apart, and README.md's limits don't give this case.
- Seen: one failure, `in handle < dispatch < main`, and the later dump is deleted. `--similarity 100` doesn't part them.

**3. Two bugs that crash in Go's standard library become one failure, and one loses its only dump.**
- Input: the panics of a Go 1.26 program in which `main` calls `serve`, which calls `dispatch`, which calls `parse` or `flush`. Each of those two calls `rand.Intn(0)`. Run `apply d --budget 1B --no-incidents`.
- Right: a failure in `main.parse` and one in `main.flush`, and both dumps stay. README.md says that common calls of Go's library are wrappers, and its limits only except libc's.
- Seen: one failure, `in math/rand.(*Rand).Intn < math/rand.Intn < main.parse < …`, and the later dump is deleted. So it goes with `Set` on a nil `http.Header`, `WriteString` on a nil `*strings.Builder`, `PushBack` on a nil `*list.List`, and `bufio.NewReader(nil).ReadString`.

**4. A later line that looks like a header replaces the real one, so the wrong build is retired.**
- Input: an earlier crash in `parse`, and one with this stack file, which I wrote by hand. Run `apply d --budget 1MB --no-incidents --retire-build 4.2`.
  ```
  build: 4.3
  machine: web-1
  time: 2027-01-03T00:00:00Z
  Last request:
  Host: api.example.com
  Build: 4.2
  #0 parse ()
  #1 main ()
  ```
- Right: the dump stays, since its `build:` header says 4.3 and there's room. Keeping it in place as not understood would also do.
- Seen: it's deleted, as build `4.2` on the machine `api.example.com`. A later `Time:` line replaces the time in the same way, so the crash may no longer count as its failure's earliest.

**5. A new crash isn't counted, and loses its stack file, if that's a hard link to a filed one.**
- Input: file `d/core` with `apply d --budget 1MB --no-incidents`. Write a different `d/core`, and run `ln d/failures/*/*/core.stack d/core.stack`, as a tool that links equal files would. Apply again.
- Right: 2 crashes seen (rule 4), since the new dump has a stack file beside it.
- Seen: `1 crash seen` and `core: it has no stack file`. `d/core.stack` is deleted, so no later run counts the dump either.

### For the owner to decide
The notes allow or leave open each of these, but each can hurt. I saw them all.
- **Lambdas that are only named `operator()`.** That's how gdb and AddressSanitizer print a lambda in an ordinary function, built by g++ 12. Two handlers in one table, one with a null write and one with an `abort`, became one failure, and one lost its only dump. Only their line numbers differ. NOTES.md says "if the stack names it so", but README.md's limits leave this out.
- **Overloads, and a library without symbols.** `Store::put(int)` and `Store::put(Page const&)` share a failure if their callers are alike. So do two crashes at different addresses in `?? () from /opt/libapp.so`. README.md's limits leave these out too.
- **A citation of a symbolic link.** An incident cites `inc7.core`, a link to `core.3` in the folder. `apply` deletes `core.3`, warns afterward and exits with 0, since a file that's left alone stops nothing.
- **Paths with an unknown separator.** With the cell `/x/core.2|/x/core.3`, `apply` deletes `core.2` with no warning, since all that's before `core.3` is taken for folders. A no-break space between them is read in the same way.
- **A second delivery of kept dumps.** After `cp -p` delivers them again, the copies are left alone and not counted, so the disk can hold twice the budget at exit 0. A retired dump's copy outlives `--retire-build`, and the next plan keeps it as a sample.
- **A ledger that's cut short at a line's end, or emptied.** It isn't taken for damaged. Its lost summaries drop out of "crashes seen" with no warning.
- **A retired build's earliest and cited dumps stay.** That's the open question in NOTES.md.

I also tried README.md's limits on own helpers, missed libc calls, signal handlers, one-word remarks and dumps that are cut short. Each loses a dump just as it says. Earlier tickets accepted those.

## 2027-01-08, a second review, of 59f9b85
The code is the same, so I looked where the first review didn't, and don't repeat its findings. I ran the built program on these, and found nothing wrong apart from what's below:
- Less common forms of real stacks: Java's modules, Node's unnamed functions, Rust's `impl` blocks, gdb at 80 columns and on `gcore`'s dumps, sanitizers' helpers, and Go's `GOTRACEBACK=crash`.
- Options given twice, an empty DIR, and incidents files that are empty or cut short, or have repeated columns, extra cells or an open quote.
- Files that come, go or are rewritten during a run. A link in place of `failures`, a failure's folder or the ledger. Filed dumps that are copied or moved by hand.
- A plan for 20,000 dumps that are all named `core`, with 1,000 of them cited (6.5 s).

Like the first review, I ran as root, so unreadable files are still untried.

### Bugs, worst first
Where no command is given, it's `apply d --budget 1B --no-incidents`, on two dumps a day apart.

**6. With `--incidents` given twice, the first file's cited dumps are deleted, with no warning.**
- Input: `core.1` to `core.4` have the same calls, are a day apart, and take 17 B each with their stacks. a.csv has the row `I,open,core.2`, and b.csv has `J,open,core.3`. Run `apply d --budget 40B --incidents a.csv --incidents b.csv`.
- Right: both cited dumps stay (rule 2), or it's a bad command line and nothing changes. It's an easy thing to type, since `--wrapper` and `--retire-build` can be repeated.
- Seen: `core.2` is deleted, and the run exits with 0. `apply --plan` deletes it too.

**7. All the bugs in a Java module that has a version become one failure.**
- Input: these traces, from Java 17 and a module built with `javac --module-version 4.2`. Each is below its `Exception in thread "main" …` line.
  ```
  at shop@4.2/com.acme.Parser.parse(Main.java:2)
  at shop@4.2/com.acme.Main.main(Main.java:4)
  ```
  ```
  at shop@4.2/com.acme.Cache.evict(Main.java:3)
  at shop@4.2/com.acme.Cache.flush(Main.java:3)
  at shop@4.2/com.acme.Main.main(Main.java:4)
  ```
- Right: two failures, and both dumps stay (rule 7), as they do when the same program is run from the class path.
- Seen: one failure, `in shop`, and the later dump is deleted, even at `--similarity 100`. After 30 crashes of the first bug, the second loses its only dump though there's room for ten (rule 5).
- So it goes without modules if the package is `com.acme.part`: one failure, `in com.acme`.

**8. A Node crash in an unnamed function is put down to its caller, and its only dump is deleted.**
- Input: Node 22's `error.stack` for two arrow functions in a `Map` of routes. Both go on with the same callers.
  ```
  TypeError: Cannot read properties of undefined (reading 'size')
      at /app/app.js:2:40
      at dispatch (/app/app.js:4:43)
  ```
  ```
  RangeError: bad page
      at /app/app.js:3:39
      at dispatch (/app/app.js:4:43)
  ```
- Right: both are kept in place, with `its crash site has no name` (rule 9), as they are if the first line is left off.
- Seen: one failure, `in dispatch < serve < …`, and the later dump is deleted, even at `--similarity 100`.

**9. Two Rust methods with different printed names become one failure, and one loses its only dump.**
- Input: a module `show` implements `Display` for two types that are declared outside it. One indexes out of bounds, and the other unwraps `None`. In Rust 1.95's backtraces, these are the first calls that aren't the library's, and `app::render` calls both.
  ```
  6: app::show::<impl core::fmt::Display for app::Page>::fmt
  5: app::show::<impl core::fmt::Display for app::User>::fmt
  ```
- Right: two failures, and both dumps stay (rule 7). They're two types' methods, and not one template's instances.
- Seen: one failure, `in app::show::::fmt < app::render < app::main`, and the later dump is deleted, even at `--similarity 100`.

**10. A failure loses all its dumps if its earliest is overwritten during `apply`.**
- Input: 3,000 crashes in `parse`, and then `web-1/core`, `web-2/core` and `web-3/core` in `flush`, all of 100 B. Run `apply d --budget 300B --no-incidents`. As soon as the ledger appears, a collector writes a new crash in `parse` over `web-1/core`.
- Right: `web-2/core` stays, as the earliest that's left (rule 1, and NOTES.md on a kept dump that's taken away). It and `web-3/core` were still there after the write, 0.06 s into a run of 0.7 s.
- Seen: both are deleted. The run then says that `web-1/core` has changed, and exits with 1. The next shows `002-flush/  3 crashes: keep 0, remove 0, 3 already gone`.
- It's the same if the dump is overwritten before any file has been changed. To repeat that without a race, give `--incidents` a named pipe, and overwrite the dump once `apply` has opened it.

**11. Two bugs become one failure when gdb breaks a line before `from …/libc.so.6`.**
- Input: `dispatch` calls `parse_header`, which calls `parse_field`. Each of the last two passes a bad pointer to `pthread_mutex_lock`. At 80 columns, and without libc's debug symbols, both of gdb's stacks begin:
  ```
  #0  0x00007ffff7e61370 in pthread_mutex_lock ()
     from /lib/x86_64-linux-gnu/libc.so.6
  ```
- Right: a failure in each caller, and both dumps stay (rule 7), as they do when gdb prints that on one line.
- Seen: one failure, `in pthread_mutex_lock < parse_header < dispatch < main`, and the later dump is deleted.

**12. Go's `panic` and AddressSanitizer's `MemcmpInterceptorCommon` are taken for crash sites.**
- Input: in C, `parse_header` passes freed memory to `memcmp`, and `parse_field`, which it calls, passes too short a buffer. The stacks are the reports of gcc 12's AddressSanitizer. In Go, `main.header` and `main.field`, which it calls, each call `panic`. The stacks are the first goroutine under `GOTRACEBACK=crash`, which is the setting that makes dumps.
- Right: two failures in each language (rule 7). Neither call is libc's or the program's own, so README.md's limits don't cover them.
- Seen: one failure each, `001-MemcmpInterceptorCommon` and `001-panic`, and the later dump is deleted. Go's whole output, with all its goroutines, is kept in place.

**13. Threads that are headed `TID 7:` are read as one, so an idle thread is taken for the crashed one.**
- Input: this stack file, and one with `flush` for `parse`. I wrote them by hand, in the form of `eu-stack -p`.
  ```
  PID 7 - process
  TID 7:
  #0  0x000055d89a21d1f3 wait_for_work
  #1  0x000055d89a21d250 main
  TID 8:
  #0  0x000055d89a21d1a9 parse
  #1  0x000055d89a21d1de work
  ```
- Right: both are kept in place. NOTES.md says that a file with several threads is only understood if it's gdb's.
- Seen: one failure, `in wait_for_work < main`, and the later dump is deleted.

### For the owner to decide
The notes allow or leave open each of these, but each can hurt. I saw them all.
- **`thread apply all bt` doesn't help on a dump from `gcore`,** though README.md advises it. Two processes stopped in their crash handlers, in different functions of Thread 2. On loading each dump, gdb says `[Current thread is 1 …]` and names no signal. Both became one failure in the idle `wait_for_work`, and one lost its only dump.
- **A harmless warning stands in for a crash that has no backtrace.** UndefinedBehaviorSanitizer reports an overflow in `hash`, and the program goes on. A failed `assert` in `parse` and an `abort` in `flush` both became `001-hash`, and one lost its only dump.
- **A summary can take a live dump's citation.** `crash/core.7` was removed earlier, and an incident cites `web-1:/var/crash/core.7`. `apply` deletes `web-1/core.7`, and warns afterward that only a summary is left.
- **A working copy of a filed dump is a new crash.** After `cp -a d/failures/001-parse/DATE-ID d/alice/`, four crashes count as five for good, and the copy can be deleted. Moving a filed dump and its stack to `d/alice/` also makes five.
- **Filing can make a private dump public.** A dump with mode 644 in a folder with mode 700 is moved to folders with mode 755, under the usual umask.
- **The budget counts a sparse dump's length, and not its room on the disk.** Of four sparse dumps of 1 GB, which took 36 kB in all, three were deleted to fit 1.5 GB.
- **A stack file that's cut short isn't noticed.** Stacks in `parse_header` and `parse_body`, both cut after `in parse_`, became one failure. README.md's limits only give dumps that are cut short.
- **A kept dump can lack its stack file.** Kill `apply` between removing a stack file and its dump, and then cite that dump. It's filed without its stack, with no warning.
