# Crash dump thinner

`thinner` groups crash dumps by similar call stacks, and keeps a varied sample of each failure within a disk budget, so that one noisy bug can't crowd out rare ones. Each dump that it removes leaves a one-line summary.

## Running it
Build it with `stet build -o tmp/thinner`, and put that on your PATH. Then, in an empty folder:

```sh
mkdir dumps
for n in 1 2 3 4 5; do truncate -s 1GB dumps/core.$n; done
for n in 1 2 3 4; do
  printf 'build: 4.%s\nmachine: web-%s\nabort\nparse+0x1%s\nmain\n' $n $n $n > dumps/core.$n.stack
done
printf 'flush\nmain\n' > dumps/core.5.stack
printf 'incident,status,dump\nINC-7,open,core.4\n' > incidents.csv

thinner plan dumps --budget 4.5GB --incidents incidents.csv    # only previews
thinner apply dumps --budget 4.5GB --incidents incidents.csv   # does it
grep '"type":"removed"' dumps/failures/ledger.jsonl            # the summaries
```

`apply` moves each kept dump and its stack to `dumps/failures/001-parse/DATE-ID/`, and deletes the rest for good. Run it again as more dumps arrive, or if it was cut off.

| Option | Meaning |
|-|-|
| `--budget SIZE` | Room for the kept dumps and their stacks, with a unit: `500GB` (powers of 1,000) or `2TiB` (of 1,024) |
| `--incidents FILE` or `--no-incidents` | One of these is required, so that incidents can't be forgotten |
| `--wrapper NAME` | Another call to ignore, such as your own `die` or `'log::*'`. It can be repeated |
| `--similarity PERCENT` | How alike two stacks of one failure must be. The default is 81 |

It exits with 0 on success, 1 if something couldn't be read or changed, 2 for a bad command line, and 3 if the dumps that must stay exceed the budget.

## What it reads
**A dump** is any file in the folder or below it that has a stack file beside it, such as `core.1` with `core.1.stack`. Write the stack file once the dump is complete. Other files are listed and left alone.

**A stack file** lists the calls with the innermost first. It may be a backtrace with `#0` lines, as from gdb, lldb or a sanitizer, or a plain list with a call on each line. It may have the headers `build: 4.2`, `machine: web-1` and `time: 2027-01-05T03:12:00Z`. Without a time, the dump's modification time is used. A crash is kept where it is if its stack can't be understood or names no function but wrappers. So is one whose crash site, the innermost call that isn't a wrapper, has neither a name nor a library, as in a program without symbols.

**The incidents** are a CSV file with the columns `incident`, `status` and `dump`. Any status but `closed` or `resolved` is open. Cite a dump by its file name, its path or the id that the plan shows. The plan warns of a citation that matches nothing.

## How it chooses
Addresses, return types, arguments and [wrapper calls](src/wrappers.stet) are stripped, and recursion is folded. A crash then joins the failure that crashed in the same function and whose innermost eight calls are most like its own, if they're alike enough.

The wrappers include each call whose line says that it's in `libc.so`, of any version, and each name that begins with `__` or `_IO_`, even if it's your program's own. No rule can know your own helpers, so two bugs that both end in `die < check_failed` can share a failure until you give those to `--wrapper`.

Each failure's earliest dump stays, and so does each cited one. Then the failures take turns to fill the budget, the one with the fewest kept dumps first. Each picks the dump that adds the most new builds, machines and days.

## What's proved, and what's tested
These are proved for any set of crashes, once they've been found and grouped:
- A plan keeps the earliest dump that each failure has on the disk.
- A plan keeps each dump that was found to be cited. Matching citations to dumps is only tested.
- A plan is marked as over the budget exactly when what it keeps is. It then keeps no samples. It never removes a dump that there was room for.
- The ledger that `apply` saves has one record for each grouped crash, which is a summary exactly when its dump isn't kept.
- `apply` only sets about removing a dump if the plan says so and its summary has been saved.
- `plan` changes no file.

It's also proved that a stack is refused for grouping if its crash site was read as having neither a name nor a library. That its dump then stays in place is only tested.

These are only tested too: reading stacks, the rest of grouping, the sample's fairness and variety, the printed report, the ledger's format, which files are moved and deleted for a dump, and recognizing a crash again in a later run. Generated stacks, in several tools' formats, cover wrappers, return types and nameless frames. Simulations cover kills, power losses, disk errors and two runs at once. test/outage.py audits the built program on 3,000 dumps.

Just before a dump is moved or removed, it's checked not to have changed since it was planned.
