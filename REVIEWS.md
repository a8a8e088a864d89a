# Reviews

## 2027-01-08, of 4c143d8
I ran the built program on these, and found nothing wrong apart from what's below:
- Real crashes in C, C++, Rust, Go, Java, Node and Python, as gdb, AddressSanitizer, valgrind or the language prints them.
- `--retire-build` with odd names, and with earliest, cited and filed dumps. Saved plans that are cut short, piped in or reached through a link.
- Odd budgets, times, file names and incidents files. Links, repeated deliveries, and one thinned folder inside another.
- 900 applies on random histories, with and without saved plans and retired builds. 643 were killed partway, and each was then run twice at once. The count, the earliest dumps and the cited ones were always right.
- Plans for 50,000 dumps that all fit (6 s), 10,000 different stacks at one crash site (11 s), and a stack of 500,000 calls (0.4 s).

### Bugs, worst first
**1. Thinning a folder and then its parent deletes a cited dump, with no warning.**
- Input: `d/web-1/cores/` and `d/web-2/cores/` each have `core.1` to `core.3`. All six have the same calls, and are a day apart in that order. i.csv has the row `I,open,web-1/cores/core.3`. Run `apply d/web-1 --budget 1B --incidents i.csv`, and then the same on `d`.
- Right: web-1's `core.3` stays (rule 2) and 6 crashes are seen (rule 4), as when only `d` is thinned. Refusing the run, or leaving the inner folder alone, would also lose nothing.
- Seen: the first run keeps that dump as cited. The second deletes it, and shows web-2's `core.3` as `keep (cited)` in its place. It says `5 crashes seen`.
- The other order miscounts too. File three crashes with `apply d`, thin them to two with `apply d/failures/001-parse`, and run `apply d` again. It warns that all three are missing, and records `5 crashes seen`.

**2. Two different functions with one printed name become one failure, and one loses its only dump.**
- Input: upload.c and search.c each have a `static void handle(int *p)`, which `dispatch` calls through a pointer. Each crashes once. gdb's stacks begin with these lines, and go on with `dispatch` and `main`. Run `apply d --budget 1B --no-incidents`.
  ```
  #0  0x000055555555518f in handle (p=0x0) at upload.c:1
  #0  0x00005555555551a4 in handle (p=0x0) at search.c:1
  ```
- Right: two failures, and both dumps stay (rule 7). The stacks tell the functions apart, and README.md's limits don't give this case.
- Seen: one failure, `in handle < dispatch < main`, and the later dump is deleted. `--similarity 100` doesn't part them.

**3. Two bugs that crash in Go's standard library become one failure, and one loses its only dump.**
- Input: the panics of a Go 1.26 program in which `main` calls `serve`, which calls `dispatch`, which calls `parse` or `flush`. Each of those two calls `rand.Intn(0)`. Run `apply d --budget 1B --no-incidents`.
- Right: a failure in `main.parse` and one in `main.flush`, and both dumps stay. README.md says that common calls of Go's library are wrappers, and its limits only except libc's.
- Seen: one failure, `in math/rand.(*Rand).Intn < math/rand.Intn < main.parse < …`, and the later dump is deleted. So it goes with `Set` on a nil `http.Header`, `WriteString` on a nil `*strings.Builder`, `PushBack` on a nil `*list.List`, and `bufio.NewReader(nil).ReadString`.

**4. A later line that looks like a header replaces the real one, so the wrong build is retired.**
- Input: an earlier crash in `parse`, and one with this stack file, which I wrote by hand. Run `apply d --budget 1MB --no-incidents --retire-build 4.2`.
  ```
  build: 4.3
  machine: web-1
  time: 2027-01-03T00:00:00Z
  Last request:
  Host: api.example.com
  Build: 4.2
  #0 parse ()
  #1 main ()
  ```
- Right: the dump stays, since its `build:` header says 4.3 and there's room. Keeping it in place as not understood would also do.
- Seen: it's deleted, as build `4.2` on the machine `api.example.com`. A later `Time:` line replaces the time in the same way, so the crash may no longer count as its failure's earliest.

**5. A new crash isn't counted, and loses its stack file, if that's a hard link to a filed one.**
- Input: file `d/core` with `apply d --budget 1MB --no-incidents`. Write a different `d/core`, and run `ln d/failures/*/*/core.stack d/core.stack`, as a tool that links equal files would. Apply again.
- Right: 2 crashes seen (rule 4), since the new dump has a stack file beside it.
- Seen: `1 crash seen` and `core: it has no stack file`. `d/core.stack` is deleted, so no later run counts the dump either.

### For the owner to decide
The notes allow or leave open each of these, but each can hurt. I saw them all.
- **Lambdas that are only named `operator()`.** That's how gdb and AddressSanitizer print a lambda in an ordinary function, built by g++ 12. Two handlers in one table, one with a null write and one with an `abort`, became one failure, and one lost its only dump. Only their line numbers differ. NOTES.md says "if the stack names it so", but README.md's limits leave this out.
- **Overloads, and a library without symbols.** `Store::put(int)` and `Store::put(Page const&)` share a failure if their callers are alike. So do two crashes at different addresses in `?? () from /opt/libapp.so`. README.md's limits leave these out too.
- **A citation of a symbolic link.** An incident cites `inc7.core`, a link to `core.3` in the folder. `apply` deletes `core.3`, warns afterward and exits with 0, since a file that's left alone stops nothing.
- **Paths with an unknown separator.** With the cell `/x/core.2|/x/core.3`, `apply` deletes `core.2` with no warning, since all that's before `core.3` is taken for folders. A no-break space between them is read in the same way.
- **A second delivery of kept dumps.** After `cp -p` delivers them again, the copies are left alone and not counted, so the disk can hold twice the budget at exit 0. A retired dump's copy outlives `--retire-build`, and the next plan keeps it as a sample.
- **A ledger that's cut short at a line's end, or emptied.** It isn't taken for damaged. Its lost summaries drop out of "crashes seen" with no warning.
- **A retired build's earliest and cited dumps stay.** That's the open question in NOTES.md.

I also tried README.md's limits on own helpers, missed libc calls, signal handlers, one-word remarks and dumps that are cut short. Each loses a dump just as it says. Earlier tickets accepted those.
