# Crash dump thinner

An outage can leave thousands of huge crash dumps, most of them from one bug. `thinner` groups them by their call stacks, and calls each group a *failure*. It keeps a varied sample of each failure within a disk budget, so that one noisy bug can't crowd out rare ones, and removes the rest.

Every failure keeps its earliest dump, and a dump that an open incident cites always stays. Each dump that's removed leaves a one-line summary. Removal is for good, so read [what's proved](#whats-proved-and-whats-only-tested) and the [limits](#limits) before you rely on it.

## A first run
Build the program with `stet build -o tmp/thinner`, and put that on your PATH.

Each dump needs a *stack file* beside it, such as `core.1.stack` for `core.1`. That's a text file that lists the calls that were in progress, innermost first. In an empty folder, these commands make four crashes in `parse`, one in `flush`, and an incident that cites `core.4`. The dumps are sparse, so they take no real room.

```sh
mkdir dumps
for n in 1 2 3 4 5; do truncate -s 1GB dumps/core.$n; done
for n in 1 2 3 4; do
  printf '%s\n' "build: 4.$n" "machine: web-$n" "time: 2027-01-0${n}T03:00:00Z" \
    abort "parse+0x1$n" main > dumps/core.$n.stack
done
printf '%s\n' "time: 2027-01-05T03:00:00Z" flush main > dumps/core.5.stack
printf '%s\n' incident,status,dump INC-7,open,core.4 > incidents.csv
```

`plan` shows a preview, and changes nothing:

```sh
thinner plan dumps --budget 4.5GB --incidents incidents.csv
```
```
failures/001-parse/  4 crashes: keep 3, remove 1
  in parse < main
  keep (earliest)  1.0 GB  2027-01-01T03:00:00Z  4.1  web-1  aabc31bb50d6b22c  core.1
  keep (sample)    1.0 GB  2027-01-02T03:00:00Z  4.2  web-2  e7555791bf6e67ac  core.2
  keep (cited)     1.0 GB  2027-01-04T03:00:00Z  4.4  web-4  8bbb13d98fcd19bb  core.4  INC-7
  remove           1.0 GB  2027-01-03T03:00:00Z  4.3  web-3  9eec9bd95bae24b7  core.3

failures/002-flush/  1 crash: keep 1, remove 0
  in flush < main
  keep (earliest)  1.0 GB  2027-01-05T03:00:00Z  -  -  045cef2b7e903a47  core.5

5 crashes seen = 4 kept dumps + 1 removal summary
Keep 4.0 GB of a 4.5 GB budget. Remove 1 dump, 1.0 GB.
This is a preview. Nothing was changed.
```

Each row gives what will become of a dump, and then its size, time, build, machine, id and path, and any incidents that cite it. Only the ids will differ when you run this, since they depend on when the dumps were written.

`apply` carries the plan out:

```sh
thinner apply dumps --budget 4.5GB --incidents incidents.csv
grep '"type":"removed"' dumps/failures/ledger.jsonl   # prints the summary of core.3
```

It moves each kept dump and its stack file to a folder such as `dumps/failures/001-parse/DATE-ID/`, which is called *filing* it, and deletes the rest. It records each of these crashes in the *ledger*, `dumps/failures/ledger.jsonl`, where a removed dump's line is its summary. Run it again as more dumps arrive, or if it was cut off.

## What it reads
**A dump** is any file in the folder or below it that has a stack file beside it. Write the stack file once the dump is complete. Other files are listed and left alone.

**A stack file** may be a backtrace with `#0` lines, as from gdb, lldb or a sanitizer, or a plain list with a call on each line. It may have the headers `build: 4.2`, `machine: web-1` and `time: 2027-01-05T03:12:00Z`. Without a time, the dump's modification time is used.

**The incidents** are a CSV file with the columns `incident`, `status` and `dump`. An incident is open if any of its rows has a status other than `closed` or `resolved`. Cite a dump by its file name, its path or the id that the plan shows. Of the dumps with that file name, a citation keeps those whose paths end most like it, so `core` or `/elsewhere/core` keeps all that tie.

A cell may list several dumps, as in `web-2/core; web-3/core`, which is the same as giving each its own row. If a path has a space, put a comma, a semicolon, a tab or a line break between it and the others.

A name is *unmatched* if an open incident cites it, and it matches no crash, kept or removed, and no file that the plan lists as left alone. It may be a slip for a dump that you need, so `plan` warns of it, and `apply` lists such names on standard error and changes nothing. A name that matches only a summary, or a file that's left alone, gets a warning and stops nothing.

## How it groups crashes
Addresses, return types, arguments and Java modules' versions are stripped, and recursion is folded. *Wrappers* are stripped too. Those are calls such as `abort`, which appear in many unrelated crashes. The innermost call that's left is the *crash site*. A crash joins the failure that has the same site and whose innermost eight calls are most like its own, if they're alike enough.

Two functions can have one name, so a crash joins no failure in which another crash's site gave a different source file. Only the file's name counts, without its folders, line or column. A site that gives no file agrees with every file. So does a *runaway recursion*, where the innermost calls repeat at least three times, through 100 calls or to the end of the stack.

The [wrappers](src/wrappers.stet) include common calls of the standard libraries of C++, Rust, Go and Java, each call whose line says that it's in `libc.so`, of any version, and each name that begins with `__` or `_IO_`, even if it's your program's own. A call is also a wrapper if its source file, exactly as printed but without the line and column, is that of a call in the same stack whose name begins with `__GI_`. That finds libc's inner calls when it has debug symbols, and leaves a function of yours that libc calls back as the crash site.

A crash that can't be grouped is kept where it is. It counts as seen and kept, and toward the budget. That happens in these cases:
- Its stack can't be understood, or names no function but wrappers.
- Its crash site has neither a name nor a library, as in a program without symbols.
- gdb lists several threads, but says neither which is current nor which received the signal.
- It crashed in one of the JVM's native frames, such as `C  [libapp.so+0x1145]  parse+0xc`, which aren't read.

## Which dumps it keeps
Each failure's earliest dump stays, and so does each cited one. If the earliest has 0 bytes, whatever its stack's size, the earliest that isn't empty stays too. Both are shown as `keep (earliest)`, and count as kept. If the dumps that must stay exceed the budget, the plan says so, and removes all the others.

Otherwise the failures take turns to fill the budget, the one with the fewest kept dumps first. Each picks the dump that adds the most new builds, machines and days.

## Options and exit codes
| Option | Meaning |
|-|-|
| `--budget SIZE` | Room for the kept dumps and their stacks, with a unit: `500GB` (powers of 1,000) or `2TiB` (of 1,024) |
| `--incidents FILE` or `--no-incidents` | One of these is required, so that incidents can't be forgotten |
| `--allow-unmatched` | Warn and go ahead if a cited name matches nothing, as when one incidents file covers several folders |
| `--wrapper NAME` | Another call to ignore, such as your own `die` or `'log::*'`. It can be repeated |
| `--similarity PERCENT` | How alike two stacks of one failure must be. The default is 81 |
| `--retire-build NAME` | Keep no samples from this build. It can be repeated |
| `--save FILE` | For `plan`: save the plan in a new file, outside the folder |
| `--plan FILE` | For `apply`: carry out only that plan. It takes the place of `--budget`, `--wrapper`, `--similarity` and `--retire-build` |

Giving `--budget`, `--incidents`, `--similarity`, `--save` or `--plan` twice is a bad command line, so put all the incidents in one file.

| Exit code | Meaning |
|-|-|
| 0 | It succeeded |
| 1 | Something couldn't be read or changed |
| 2 | The command line is bad |
| 3 | The dumps that must stay exceed the budget |
| 4 | A cited name is unmatched, even if the plan is over the budget too |
| 5 | A saved plan is out of date, or is for another folder |

## Applying the plan that you previewed
By itself `apply` plans afresh, so dumps that arrive while you read a preview can change what it removes. To approve a plan, save it. To try that, make the files of the first run in another empty folder, and then run:

```sh
thinner plan dumps --budget 3.5GB --incidents incidents.csv --save outage.plan
truncate -s 1GB dumps/core.6; echo parse > dumps/core.6.stack  # a dump arrives,
echo INC-8,open,core.3 >> incidents.csv                        # and another is cited
thinner apply dumps --plan outage.plan --incidents incidents.csv
```
```
Spared core.3 (cited)
Left in place: 1 dump, 1.0 GB.
6 crashes seen = 5 kept dumps + 1 removal summary
Keep 5.0 GB of a 3.5 GB budget. Remove 1 dump, 1.0 GB.
OVER BUDGET by 1.5 GB.
Done.
```

A dump is *planned* if the preview grouped it and it's still the same crash, filed or not. It gets the failure and the folder that the preview showed.
- One shown as `keep` stays, even if its incident has closed.
- One shown as `remove` is removed, unless it's *spared* and filed: an open incident now cites it, or it's now the earliest of its failure's planned dumps, or the earliest of them that isn't empty.
- Every other dump is *left in place*, for a later plan: a new one, a changed one, or one that can't be grouped. It counts as seen and kept, and toward the budget.
- A previewed dump that has gone only counts if the ledger had it. No sample takes its place.

Nothing more is removed to fit the budget, so the run may exit with 3. You can run the same plan again, to finish a run that was cut off, and each run decides afresh what to spare. Once a different `apply` has changed the ledger, you have to make a new plan.

A plan knows its folder by the full path, with links resolved. So a renamed folder needs a new plan, as a copy does, but one that's restored to the same path doesn't. A filed dump that's been rewritten is still the same crash, so a plan that shows it as `remove` still removes it.

`plan` saves nothing if it exits with 4. If the file exists, is inside the folder or can't be written, it prints no plan and exits with 1. `apply` exits with 1 if the file is missing, cut short or isn't a plan.

## Retiring a build
The plan favors variety, so a build that you've rolled back can take much of the budget. To clear it out:

```sh
thinner plan dumps --budget 4.5GB --incidents incidents.csv --retire-build 4.2
```

Its dumps are shown as `remove`, even if there's room for them or an earlier run filed them, and `apply` with the same option removes them with the usual summaries. Their room goes to other dumps, by the usual turns.

**The dumps that must stay still do,** even from a retired build: a failure's earliest, its earliest that isn't empty, those that open incidents cite, and those that can't be grouped.

NAME has to equal the value of the crash's `build:` header, so `4.2` isn't `4.20`, and `RC1` isn't `rc1`. A crash without a build never matches. A NAME that no dump has changes nothing, and an empty one is a bad command line.

The option holds for that plan alone, so give it again if more of the build's dumps arrive. It works with `--save`. The saved plan then has the removals, and giving the option to `apply --plan` is a bad command line.

## Folders inside one another
One thinned folder can't be inside another. If a folder above or below yours, at any depth, has a `failures/ledger.jsonl`, both commands name it, print no plan, change nothing and exit with 1. "Above" goes by the full path, with links resolved. Folders side by side are fine, so move the inner one out.

## Older versions' files
A crash that an older version recorded has no source file, so it agrees with every file. Those versions can't read a ledger that has a file's name in it.

An older version's plan still works, with the grouping that it showed, so make a new one if that joined a Java module's bugs. But a crash that isn't recorded yet is left in place if it can't be grouped now, or if the plan puts it with one whose site gave another source file. The rest of the plan is followed.

## What's proved, and what's only tested
A proof covers every input on which the code doesn't panic or run out of memory. A test covers only the inputs that it tries. The numbers are those of the rules in [NOTES.md](NOTES.md).

| Rule | Proved | Only tested |
|-|-|-|
| **1. Earliest dumps stay** | A plan keeps each failure's earliest dump on the disk, and its earliest that isn't empty. A saved plan does so among its planned dumps, and leaves the others in place. | Reading each crash's time and size. |
| …even if files change during a run | `apply` only deletes a dump if, since the last file that it removed, it has found each of the failure's earliest dumps to be the file that it listed, with the same size and modification time. | The report, the exit code and finishing the other failures. |
| **2. Cited dumps stay** | A plan, fresh or saved, keeps each dump that an open incident cites by its id, first path, filed path or own folder, even with folders left off the front or added there. That holds in a list too, unless the cell is itself the end of a known path. | Which characters separate a list, looser matches, the warnings, and that uncited dumps aren't taken for cited. Refusing a second incidents file. |
| **3. The budget** | A plan is marked as over the budget exactly when its kept dumps and their stacks exceed it. Files that are left alone don't count. A fresh plan keeps no samples if it's over, and never removes a dump that there was room for, unless its build is retired. | The message and the exit code. |
| **4. Every crash is counted once** | Each record in the old ledger is counted once, and no path twice. Each listed dump with a stack file is counted, unless it's reported as a copy of a counted crash, or it or its stack file is a hard link to another file in the folder. | Recognizing a dump again after it was moved or a run was cut off. |
| …and each removal has a summary | The saved ledger has one record for each grouped crash, which is a summary exactly when its dump isn't kept. A dump that a saved plan leaves in place only has one if it had one before. `apply` only sets about removing a dump if the plan says so and its summary has been saved. | The ledger's format. |
| …and the totals add up | The "crashes seen" line is made from the ledger's numbers plus the dumps left in place that it doesn't have, and they add up. | The line's wording. |
| **5. Fair turns** | Each sample goes to the failure with the fewest kept dumps, or in a tie, to the one with the fewest crashes. A failure is only passed over if each dump that it has left is too large for the remaining room, or is from a retired build. | Which dump a failure picks for variety, against a plain model. |
| **6. A preview changes nothing** | `plan` changes no file, apart from making the one that `--save` names. `apply` never deletes a dump that its plan keeps, or moves a file over it. | Where kept dumps are moved to, what becomes of stack files, and that the other dumps do get deleted. |
| **7. Different functions stay apart** | A new crash only joins a failure whose site has the same name as its own. Even under a saved plan, it shares none with a crash whose site was read as giving another source file. Both leave out runaway recursion. That's less than the rule, since two functions can be [printed alike](#limits). | Finding the function that really crashed: the thread, the wrappers, signal handlers and the source file, and taking folders off a file and versions and suffixes off a name. |
| …and similar stacks are grouped | A recorded crash keeps its failure, and no two failures share a folder. A stack that hasn't been seen before joins the most similar failure whose files agree with its own, and begins a new one exactly when none of those at its site is similar enough. | The similarity's formula and ties, against a plain model. `--similarity` and `--wrapper`, by example. |
| **8. Return types don't matter** | Nothing is proved. | The whole rule, on generated stacks in several tools' formats. |
| **9. Nameless crashes stay** | A stack's frames are refused exactly when they name no function but wrappers, or the crash site has neither a name nor a library. A dump that the ledger doesn't have is only grouped if its stack was accepted, and `apply` never moves or deletes an ungrouped one. | Telling that a frame has no name. |
| **10. An unmatched name stops `apply`** | Without `--allow-unmatched`, `apply` only changes a file if each name that an open incident cites matches a crash, or a file that's left alone. Only the part after the last `/` has to match, so a slip in a folder's name stops nothing. | How two names are compared, the messages, the exit code, and that a matched name stops nothing. |
| **11. A saved plan removes only what it showed** | The plan that's saved is the one that's given to the report, with each grouped dump's failure and whether it's removed. `apply --plan` follows the file that it was given, and only removes a dump that the file marks for removal. | The file's format and checksum, the reports' wording, telling that a dump has changed, refusing another folder or a changed ledger, and running a plan again. |
| …and does the rest as shown | It only spares a dump that it takes for cited, or that's a failure's earliest planned dump, or the earliest that isn't empty, or ties with one of those. It plans each planned dump under the failure in the file, and never moves or deletes another dump. | That no dump is left in place for its source file without cause. |
| **12. Retired builds** | A fresh plan spends no sample on a retired build. It only keeps a grouped dump of that build if it takes it for cited or earliest, in the sense of the row above. Once the crashes are grouped, choosing which to keep changes no crash's failure. | That the names don't affect the grouping itself, that a later plan forgets them, and that one that no dump has changes nothing. The bad command lines, and reading older saved plans. |
| **13. A list is the same as its rows** | Nothing is proved beyond rules 2 and 10. | The whole rule, and that whole paths cite no other dump of their file name, on generated lists among dumps that share their names. |

All the proofs share three gaps:
- **Reading.** It's only tested that the folder, the ledger, a saved plan and the incidents file are read correctly, and each crash's calls, time, build, machine and size. It's proved that no text makes reading a stack file panic.
- **The preview.** It's proved that `apply` plans with the budget, the incidents and the retired builds that it was given. That `plan` does too is only tested, and so is that the report shows `keep` and `remove` as they were planned.
- **One folder.** The proofs only know the ledger of the folder that you name. Refusing a folder that has another ledger above or below it is only tested, on generated pairs of folders and with two runs at once.

Generated histories check the rules over several runs. Simulations cover kills, power losses, disk errors and two runs at once. test/outage.py audits the built program on 3,000 dumps, on a saved plan for 3,000 more, and on retiring a build among another 3,000.

Two things are checked on every run. The ledger mustn't repeat a crash or a failure. And just before a dump is moved or removed, it has to be the file that this run listed, with the same size and modification time.

## Limits
In these cases two bugs can share a failure, so one of them can lose its only dump:
- **Functions that are printed alike.** Overloads, lambdas that are only named `operator()`, and other functions with one name share a failure if their files' names agree, as `a/util.c` and `b/util.c` do, or if a site gives no file with a line number. So do Rust's `show::<impl Display for Page>::fmt` and the same for another type in that file, and any two places in a library without symbols.
- **Your own helpers.** No rule can know them, so give calls such as `die` and `check_failed` to `--wrapper`. The same goes for a crash handler that calls glibc's `backtrace`, whose output doesn't mark the signal.
- **libc calls that the `__GI_` rule misses.** A call such as `fputc (…) at ./libio/fputc.c:35` isn't a wrapper if no `__GI_` call in its stack has that same source file. Its callers are then only kept apart by their similarity, until you give it to `--wrapper`.
- **Other library calls that aren't wrappers.** These are taken for the crash site until you give them to `--wrapper`: Go's `panic` and much of its library, such as `math/rand`, `net/http` and `strings`; AddressSanitizer's `MemcmpInterceptorCommon`; and a libc call whose line gdb breaks before `from …/libc.so.6`.
- **Runaway recursion.** Two bugs in a cycle that deep can look the same.
- **Node's unnamed functions.** Directly below the error's message, one is passed over, so its crash is grouped under its caller.
- **The lone backtrace of an idle thread.** A single backtrace is taken for the crashed thread's. After gdb attaches, a plain `bt` shows the main thread, which may be idle, so different bugs look the same. Use `thread apply all bt`. That doesn't help on a dump from `gcore`, where gdb calls thread 1 current, whichever crashed.
- **Threads that are headed `TID 7:`,** as from `eu-stack`. The first is taken for the one that crashed.
- **A sanitizer's warning.** If the crash itself has no backtrace, it's grouped by that of an earlier warning.
- **A stack file that's cut short.** That isn't noticed, even in the middle of a name.
- **A bug inside a signal handler.** The calls above a signal are taken for a crash reporter's, so it's grouped by the code that the signal interrupted.
- **A sanitizer's null call.** AddressSanitizer can leave out the function that called through a null pointer, so two such bugs with one caller look the same.
- **One-word remarks.** In a plain list, a remark such as `Aborted` is read as a call. Two of them above the calls can join different bugs, until you give them to `--wrapper`.

In these cases a dump that you meant to keep can be removed:
- **Citing a symbolic link** doesn't keep the dump that it leads to. You only get a warning.
- **Paths with an unknown separator,** such as `|` or a no-break space, are read as one, so `/x/core.2|/x/core.3` only keeps `core.3`, with no warning.
- **A cell that's exactly a dump's name isn't a list.** If a dump is named `a,b`, the cell `a,b` is that one path, and doesn't keep `a` or `b`.
- **A summary can take a citation** from a dump with the same name, if its path ends more like the cited one. You only get a warning.
- **A later line that looks like a header,** such as a request's `Host:`, `Build:` or `Time:`, replaces the real one. So the wrong build may be retired, or the wrong dump taken for the earliest.

These can make the count or the budget wrong:
- **A second delivery of kept dumps** is left alone and not counted, so the disk can hold more than the budget. A retired dump's copy outlives `--retire-build`, and a later plan may keep it.
- **A filed dump that's copied or moved** out of its `DATE-ID` folder with its stack, to elsewhere in the thinned folder, counts as a new crash and can be removed.
- **A new stack file that's a hard link** to that of a filed crash with the same first path is deleted, and its dump isn't counted.
- **A ledger that's emptied, or cut at a line's end,** isn't taken for damaged, so its lost summaries drop out of the count.
- **A sparse dump** counts at its full length, and not by its room on the disk.

Filing has two limits:
- **A private folder's protection is lost,** since the dump is moved to folders that are made with your umask.
- **A kept dump can lack its stack file,** with no warning, if an earlier run stopped between removing the two.

**Dumps that change during a run.** Collectors don't take the lock. So before each removal, `apply` looks at the dumps that the failure keeps as earliest. Once one has changed or gone, it removes no more of that failure's dumps, says so, finishes the other failures and exits with 1. The next run keeps the earliest that's left. These windows remain:
- A change in the instant between that look and the removal doesn't save that one dump. One that comes just after its stack file was removed saves it without the stack.
- What's been removed can't come back. Kept dumps are filed after all the removals, so if the earliest is overwritten between its failure's last removal and its filing, that's reported, but the failure may have no dump left.
- A change to just the stack file isn't noticed, and nor is one that keeps the dump's file, size and modification time.
- If an earliest dump that's already filed is overwritten, the next run takes it for the same crash, and removes the others.

A full disk has two limits:
- **Dumps that are cut short but not empty.** Only a dump of 0 bytes counts as empty, so a failure may keep only one that's cut short. Cite a whole one to keep it.
- **The room that `apply` needs.** It saves the whole ledger before it removes anything, so it fails until there's room for a new copy of that, about 300 bytes a crash.
