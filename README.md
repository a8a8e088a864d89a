# Crash dump thinner

`thinner` groups crash dumps by similar call stacks, and keeps a varied sample of each failure within a disk budget, so that one noisy bug can't crowd out rare ones. Each dump that it removes leaves a one-line summary.

## Running it
Build it with `stet build -o tmp/thinner`, and put that on your PATH. Then, in an empty folder:

```sh
mkdir dumps
for n in 1 2 3 4 5; do truncate -s 1GB dumps/core.$n; done
for n in 1 2 3 4; do
  printf 'build: 4.%s\nmachine: web-%s\nabort\nparse+0x1%s\nmain\n' $n $n $n > dumps/core.$n.stack
done
printf 'flush\nmain\n' > dumps/core.5.stack
printf 'incident,status,dump\nINC-7,open,core.4\n' > incidents.csv

thinner plan dumps --budget 4.5GB --incidents incidents.csv    # only previews
thinner apply dumps --budget 4.5GB --incidents incidents.csv   # does it
grep '"type":"removed"' dumps/failures/ledger.jsonl            # the summaries
```

`apply` moves each kept dump and its stack to `dumps/failures/001-parse/DATE-ID/`, and deletes the rest for good. Run it again as more dumps arrive, or if it was cut off.

| Option | Meaning |
|-|-|
| `--budget SIZE` | Room for the kept dumps and their stacks, with a unit: `500GB` (powers of 1,000) or `2TiB` (of 1,024) |
| `--incidents FILE` or `--no-incidents` | One of these is required, so that incidents can't be forgotten |
| `--allow-unmatched` | Warn and go ahead if a cited name matches nothing, as when one incidents file covers several folders |
| `--wrapper NAME` | Another call to ignore, such as your own `die` or `'log::*'`. It can be repeated |
| `--similarity PERCENT` | How alike two stacks of one failure must be. The default is 81 |
| `--retire-build NAME` | Keep no samples from this build. It can be repeated |
| `--save FILE` | For `plan`: save the plan in a new file, outside the folder |
| `--plan FILE` | For `apply`: carry out only that plan. It takes the place of `--budget`, `--wrapper`, `--similarity` and `--retire-build` |

Giving `--budget`, `--incidents`, `--similarity`, `--save` or `--plan` twice is a bad command line, so put all the incidents in one file.

It exits with 0 on success, 1 if something couldn't be read or changed, 2 for a bad command line, 3 if the dumps that must stay exceed the budget, 4 if a cited name is unmatched, even over the budget, and 5 if a saved plan is out of date or for another folder.

**One thinned folder can't be inside another.** If a folder above or below yours, at any depth, has a `failures/ledger.jsonl`, both commands name it, print no plan, change nothing and exit with 1. "Above" goes by the full path, with links resolved. Folders side by side are fine, so move the inner one out.

## Applying the plan that you previewed
By itself `apply` plans afresh, so dumps that arrive while you read a preview can change what it removes. To approve a plan, save it. In place of the two `thinner` commands above:

```sh
thinner plan dumps --budget 3.5GB --incidents incidents.csv --save outage.plan
truncate -s 1GB dumps/core.6; echo parse > dumps/core.6.stack  # a dump arrives,
echo INC-8,open,core.3 >> incidents.csv                        # and another is cited
thinner apply dumps --plan outage.plan --incidents incidents.csv
```
```
Spared core.3 (cited)
Left in place: 1 dump, 1.0 GB.
6 crashes seen = 5 kept dumps + 1 removal summary
Keep 5.0 GB of a 3.5 GB budget. Remove 1 dump, 1.0 GB.
OVER BUDGET by 1.5 GB.
Done.
```

A dump is *planned* if the preview grouped it and it's still the same crash, filed or not. It gets the failure and the folder that the preview showed.
- One shown as `keep` stays, even if its incident has closed.
- One shown as `remove` is removed, unless it's *spared* and filed: an open incident now cites it, or it's now the earliest of its failure's planned dumps, or the earliest of them that isn't empty.
- Every other dump is *left in place*, for a later plan: a new one, a changed one, or one that can't be grouped. It counts as seen and kept, and toward the budget.
- A previewed dump that has gone only counts if the ledger had it. No sample takes its place.

Nothing more is removed to fit the budget, so the run may exit with 3. You can run the same plan again, to finish a run that was cut off, and each run decides afresh what to spare. Once a different `apply` has changed the ledger, you have to make a new plan.

A plan knows its folder by the full path, with links resolved. So a renamed folder needs a new plan, as a copy does, but one that's restored to the same path doesn't. A filed dump that's been rewritten is still the same crash, so a plan that shows it as `remove` still removes it.

An older version's plan still works, with the grouping that it showed, so make a new one if that joined a Java module's bugs. But a crash that isn't recorded yet is left in place if it can't be grouped now, or if the plan puts it with one whose site gave another source file. The rest of the plan is followed.

`plan` saves nothing if it exits with 4. If the file exists, is inside the folder or can't be written, it prints no plan and exits with 1. `apply` exits with 1 if the file is missing, cut short or isn't a plan.

## Retiring a build
The plan favors variety, so a build that you've rolled back can take much of the budget. To clear it out:

```sh
thinner plan dumps --budget 4.5GB --incidents incidents.csv --retire-build 4.2
```

Its dumps are shown as `remove`, even if there's room for them or an earlier run filed them, and `apply` with the same option removes them with the usual summaries. Their room goes to other dumps, by the usual turns.

**The dumps that must stay still do,** even from a retired build: a failure's earliest, its earliest that isn't empty, those that open incidents cite, and those that can't be grouped.

NAME has to equal the value of the crash's `build:` header, so `4.2` isn't `4.20`, and `RC1` isn't `rc1`. A crash without a build never matches. A NAME that no dump has changes nothing, and an empty one is a bad command line.

The option holds for that plan alone, so give it again if more of the build's dumps arrive. It works with `--save`. The saved plan then has the removals, and giving the option to `apply --plan` is a bad command line.

## What it reads
**A dump** is any file in the folder or below it that has a stack file beside it, such as `core.1` with `core.1.stack`. Write the stack file once the dump is complete. Other files are listed and left alone.

**A stack file** lists the calls with the innermost first. It may be a backtrace with `#0` lines, as from gdb, lldb or a sanitizer, or a plain list with a call on each line. It may have the headers `build: 4.2`, `machine: web-1` and `time: 2027-01-05T03:12:00Z`. Without a time, the dump's modification time is used. A crash is kept where it is if its stack can't be understood or names no function but wrappers. So is one whose crash site, the innermost call that isn't a wrapper, has neither a name nor a library, as in a program without symbols, and one for which gdb lists several threads, but says neither which is current nor which received the signal. The JVM's native frames, such as `C  [libapp.so+0x1145]  parse+0xc`, aren't read, so a crash in one is kept in place too.

**The incidents** are a CSV file with the columns `incident`, `status` and `dump`. Any status but `closed` or `resolved` is open. Cite a dump by its file name, its path or the id that the plan shows. A cell may list several, as in `web-2/core; web-3/core`, which is the same as giving each its own row. If a path has a space, put a comma, a semicolon or a line break between it and the others. A name that can't tell dumps apart, such as `core` or `/elsewhere/core`, keeps all that tie. A name is *unmatched* if an open incident cites it, and it matches no crash, kept or removed, and no file that the plan lists as left alone. It may be a slip for a dump that you need, so `plan` warns of it, and `apply` lists such names on standard error and changes nothing. A name that matches only a summary, or a file that's left alone, gets a warning and stops nothing.

## How it chooses
Addresses, return types, arguments, Java modules' versions and [wrapper calls](src/wrappers.stet) are stripped, and recursion is folded. A crash then joins the failure that crashed in the same function and whose innermost eight calls are most like its own, if they're alike enough.

Two functions can have one name, so a crash joins no failure in which another crash's site gave a different source file. Only the file's name counts, without its folders, line or column. A site that gives no file agrees with every file, and so does a runaway recursion, or a crash that an older version recorded. Those versions can't read a ledger that has a file's name in it.

The wrappers include common calls of the standard libraries of C++, Rust, Go and Java, each call whose line says that it's in `libc.so`, of any version, and each name that begins with `__` or `_IO_`, even if it's your program's own. A call is also a wrapper if its source file, exactly as printed but without the line and column, is that of a call in the same stack whose name begins with `__GI_`. That finds libc's inner calls when it has debug symbols, and leaves a function of yours that libc calls back as the crash site.

Each failure's earliest dump stays, and so does each cited one. If the earliest has 0 bytes, whatever its stack's size, the earliest that isn't empty stays too. Both are shown as `keep (earliest)`, and count as kept. Then the failures take turns to fill the budget, the one with the fewest kept dumps first. Each picks the dump that adds the most new builds, machines and days.

## Limits
In these cases two bugs can share a failure, so one of them can lose its only dump:
- **Functions that are printed alike.** Overloads, lambdas that are only named `operator()`, and other functions with one name share a failure if their files' names agree, as `a/util.c` and `b/util.c` do, or if a site gives no file with a line number. So do Rust's `show::<impl Display for Page>::fmt` and the same for another type in that file, and any two places in a library without symbols.
- **Your own helpers.** No rule can know them, so give calls such as `die` and `check_failed` to `--wrapper`. The same goes for a crash handler that calls glibc's `backtrace`, whose output doesn't mark the signal.
- **libc calls that the `__GI_` rule misses.** A call such as `fputc (…) at ./libio/fputc.c:35` isn't a wrapper if no `__GI_` call in its stack has that same source file. Its callers are then only kept apart by their similarity, until you give it to `--wrapper`.
- **Other library calls that aren't wrappers.** These are taken for the crash site until you give them to `--wrapper`: Go's `panic` and much of its library, such as `math/rand`, `net/http` and `strings`; AddressSanitizer's `MemcmpInterceptorCommon`; and a libc call whose line gdb breaks before `from …/libc.so.6`.
- **Node's unnamed functions.** Directly below the error's message, one is passed over, so its crash is grouped under its caller.
- **The lone backtrace of an idle thread.** A single backtrace is taken for the crashed thread's. After gdb attaches, a plain `bt` shows the main thread, which may be idle, so different bugs look the same. Use `thread apply all bt`. That doesn't help on a dump from `gcore`, where gdb calls thread 1 current, whichever crashed.
- **Threads that are headed `TID 7:`,** as from `eu-stack`. The first is taken for the one that crashed.
- **A sanitizer's warning.** If the crash itself has no backtrace, it's grouped by that of an earlier warning.
- **A stack file that's cut short.** That isn't noticed, even in the middle of a name.
- **A bug inside a signal handler.** The calls above a signal are taken for a crash reporter's, so it's grouped by the code that the signal interrupted.
- **A sanitizer's null call.** AddressSanitizer can leave out the function that called through a null pointer, so two such bugs with one caller look the same.
- **One-word remarks.** In a plain list, a remark such as `Aborted` is read as a call. Two of them above the calls can join different bugs, until you give them to `--wrapper`.

In these cases a dump that you meant to keep can be removed:
- **Citing a symbolic link** doesn't keep the dump that it leads to. You only get a warning.
- **Paths with an unknown separator,** such as `|` or a no-break space, are read as one, so `/x/core.2|/x/core.3` only keeps `core.3`, with no warning.
- **A cell that's exactly a dump's name isn't a list.** If a dump is named `a,b`, the cell `a,b` is that one path, and doesn't keep `a` or `b`.
- **A summary can take a citation** from a dump with the same name, if its path ends more like the cited one. You only get a warning.
- **A later line that looks like a header,** such as a request's `Host:`, `Build:` or `Time:`, replaces the real one. So the wrong build may be retired, or the wrong dump taken for the earliest.

These can make the count or the budget wrong:
- **A second delivery of kept dumps** is left alone and not counted, so the disk can hold more than the budget. A retired dump's copy outlives `--retire-build`, and a later plan may keep it.
- **A filed dump that's copied or moved** out of its `DATE-ID` folder with its stack, to elsewhere in the thinned folder, counts as a new crash and can be removed.
- **A new stack file that's a hard link** to that of a filed crash with the same first path is deleted, and its dump isn't counted.
- **A ledger that's emptied, or cut at a line's end,** isn't taken for damaged, so its lost summaries drop out of the count.
- **A sparse dump** counts at its full length, and not by its room on the disk.

Filing has two limits:
- **A private folder's protection is lost,** since the dump is moved to folders that are made with your umask.
- **A kept dump can lack its stack file,** with no warning, if an earlier run stopped between removing the two.

**Dumps that change during a run.** Collectors don't take the lock. So before each removal, `apply` looks at the dumps that the failure keeps as earliest. Once one has changed or gone, it removes no more of that failure's dumps, says so, finishes the other failures and exits with 1. The next run keeps the earliest that's left. These windows remain:
- A change in the instant between that look and the removal doesn't save that one dump. One that comes just after its stack file was removed saves it without the stack.
- What's been removed can't come back. Kept dumps are filed after all the removals, so if the earliest is overwritten between its failure's last removal and its filing, that's reported, but the failure may have no dump left.
- A change to just the stack file isn't noticed, and nor is one that keeps the dump's file, size and modification time.
- If an earliest dump that's already filed is overwritten, the next run takes it for the same crash, and removes the others.

A full disk has two limits:
- **Dumps that are cut short but not empty.** Only a dump of 0 bytes counts as empty, so a failure may keep only one that's cut short. Cite a whole one to keep it.
- **The room that `apply` needs.** It saves the whole ledger before it removes anything, so it fails until there's room for a new copy of that, about 300 bytes a crash.

## What's proved, and what's tested
The numbers are those of the rules in [NOTES.md](NOTES.md). The proofs cover any input on which the code doesn't panic or run out of memory. They share these gaps:
- **Reading.** It's only tested that the folder, the ledger, a saved plan and the incidents file are read correctly, and each crash's calls, time, build, machine and size. It's proved that no text makes reading a stack file panic.
- **The preview.** It's proved that `apply` plans with the budget, the incidents and the retired builds that it was given. That `plan` does too is only tested, and so is that the report shows `keep` and `remove` as they were planned.
- **One folder.** The proofs only know the ledger of the folder that you name. Refusing a folder that has another ledger above or below it is only tested, on generated pairs of folders and with two runs at once. So is refusing a second incidents file (15).

**Earliest dumps (1).** It's proved that a plan keeps each failure's earliest dump on the disk, and its earliest that isn't empty. A saved plan keeps the earliest of its planned dumps in the same way, and leaves the unplanned ones in place.

**Earliest dumps during a run (16).** It's proved that `apply` only deletes a dump if, since the last file that it removed, it has found each dump that the failure keeps as earliest to be the file that it listed, with the same size and modification time. The report, the exit code and finishing the other failures are only tested.

**Cited dumps (2).** It's proved that a plan, fresh or saved, keeps each dump that an open incident cites, alone or in a list. That covers citing it by its id, its first path, its filed path or its own folder, even with folders left off the front or added there. A cell that's itself the end of a known path isn't read as a list. Which characters separate a list is only tested, and so are looser matches, the warnings, and that uncited dumps aren't taken for cited.

**Lists (18).** It's only tested that a list gives the same plan and warnings as a row for each name, and that whole paths cite no other dump of their file name. Both tests use generated lists, among dumps that share their names.

**Unmatched names (10).** It's proved that without `--allow-unmatched`, `apply` only changes a file if each name that an open incident cites matches a crash, or a file that's left alone. Only the part after the name's last `/` has to match, so a slip in a folder's name stops nothing. How two names are compared is only tested, and so are the messages, the exit code, and that a matched name stops nothing.

**The budget (3).** It's proved that a plan is marked as over the budget exactly when its kept dumps and their stacks exceed it. Files that are left alone don't count, even second copies of dumps. It's also proved that a fresh plan keeps no samples if it's over the budget, and never removes a dump that there was room for, unless its build is retired. The message and the exit code are only tested.

**The count (4).** These are proved:
- Each record in the old ledger is counted exactly once, as a dump or a summary.
- No path is counted twice, and each listed dump with a stack file is counted. The exceptions are one that's reported as a copy of a counted crash, and one whose dump or stack file is a hard link to another file in the folder, as a cut-off move can leave.
- The ledger that `apply` saves has one record for each grouped crash, which is a summary exactly when its dump isn't kept. A dump that a saved plan leaves in place only has one if it had one before.
- The report's "crashes seen" line is made from that ledger's numbers plus the dumps left in place that it doesn't have, and they add up.
- `apply` only sets about removing a dump if the plan says so and its summary has been saved.

The line's wording, the ledger's format, and recognizing a dump again after it was moved or a run was cut off are only tested.

**Fair turns (5).** It's proved that each sample goes to the failure with the fewest kept dumps, or in a tie, to the one with the fewest crashes. A failure is only passed over if each dump that it has left is too large for the remaining room, or is from a retired build. Which dump a failure picks for variety is only tested, against a plain model.

**Grouping (7, 8, 17).** These are proved:
- A recorded crash keeps its failure, and no two failures share a folder.
- A new crash only joins a failure whose crash site has the same name as its own. That leaves out runaway recursion, where the innermost calls repeat at least three times, through 100 calls or to the end of the stack.
- A new crash shares no failure with another, new or recorded, whose site was read as giving a different source file. That holds under a saved plan too, and leaves out runaway recursion.
- A stack that hasn't been seen before joins the most similar failure whose files agree with its own, and begins a new one exactly when none of those at its site is similar enough.

That's less than rule 7, since two functions can be printed with one name, and with one file or none. See the limits above.

Finding the function that really crashed is only tested, on generated stacks in several tools' formats. That includes which thread crashed, which calls are wrappers or belong to a signal handler, reading source files and return types (rule 8), and taking folders off a file and versions and suffixes off a name. The similarity's formula and ties are tested against a plain model, and `--similarity` and `--wrapper` by example.

**Ungrouped dumps (9).** It's proved that a stack's frames are refused exactly when they name no function but wrappers, or the crash site has neither a name nor a library. A dump that the ledger doesn't have is only grouped if its stack was accepted, and `apply` never moves or deletes an ungrouped one.

**Files (6).** It's proved that `plan` changes no file, apart from making the one that `--save` names, and that `apply` never deletes a dump that its plan keeps, or moves a file over it. Where kept dumps are moved to, what becomes of stack files, and that the other dumps do get deleted are only tested.

**Saved plans (11).** These are proved:
- The plan that's saved is the one that's given to the report, and it has each grouped dump's failure and whether it's removed.
- `apply --plan` follows the file that it was given.
- It only removes a dump whose crash the file marks for removal. It only spares one that it takes for cited, or that's its failure's earliest planned dump, or the earliest that isn't empty, or ties with one of those.
- It plans each planned dump under the failure in the file, and never moves or deletes another dump.

The file's format and checksum, the reports' wording, telling that a dump has changed, that no dump is left in place for its source file without cause, refusing another folder or a ledger that another run changed, and running a plan again are only tested.

**Retired builds (12 to 14).** These are proved of a fresh plan:
- It spends no sample on a retired build.
- It only keeps a grouped dump of that build if it takes the dump for cited, or the dump is its failure's earliest, or the earliest that isn't empty, or ties with one of those.
- Once the crashes are grouped, choosing which to keep changes no crash's failure.

It's only tested that the retired names don't affect the grouping itself, that a later plan forgets them, and that a name that no dump has changes nothing. So are the bad command lines, and reading older saved plans.

Generated histories check the rules over several runs. Simulations cover kills, power losses, disk errors and two runs at once. test/outage.py audits the built program on 3,000 dumps, on a saved plan for 3,000 more, and on retiring a build among another 3,000.

Two things are checked on every run. The ledger mustn't repeat a crash or a failure. And just before a dump is moved or removed, it has to be the file that this run listed, with the same size and modification time.
