# Notes

## Rules that must always hold
1. Every failure keeps its earliest dump, and its earliest that isn't empty, if it has one, whatever has changed since a preview. `apply` never removes one of its other dumps without having just found those unchanged.
2. A dump that an open incident cites, alone or in a list, is never removed: not by a plan that was saved before it was cited, nor because a run ignored an incidents file or another folder's ledger.
3. What's kept fits the budget. If the dumps that must stay exceed it, the plan says so and keeps no others. A saved plan removes nothing more to fit, and its run says if what's kept exceeds the budget.
4. Every crash seen is either a kept dump or one removal summary, even if a run is cut off and repeated.
5. A noisy failure can't crowd out a rare one.
6. A preview changes nothing, apart from making the new file that `--save` names, outside the folder.
7. Runaway recursion aside, new crashes never share a failure if they're in two different functions, however many wrappers lie above them, or if their sites give different source file names.
8. Printing a call with or without its return type never changes its crash's failure.
9. A dump whose crash site has neither a name nor a library is never removed, unless an old ledger already groups it.
10. Without `--allow-unmatched`, `apply` changes no file while any name is unmatched.
11. Applying a saved plan never removes a dump that its preview didn't show as `remove`.
12. No sample is spent on a build that the plan retires. Retiring it never changes which failure a crash belongs to, and has no effect on a plan that's made without `--retire-build`.
13. Listing names in one cell gives the same plan and warnings as giving each its own row, in the same order and with the same repeats, apart from the rule below on paths that have a space or another separator.

## Other rules
These are the ones that neither SPEC.md nor README.md gives.

### Reading stacks
- If a stack file has several of gdb's or a sanitizer's reports, the crash is the last one with a backtrace. A terminal's color codes are ignored.
- Only the crashed thread's calls count, and only those below a signal handler. A stack file with several threads is only understood if it's gdb's, and says `[Current thread is 2 …]` or `Thread 2 "app" received signal …`. The `*` in `info threads` doesn't say that, and nor does `[Switching to …]`. A lone backtrace below that table is a single thread.
- A backtrace is numbered from `#0`. A number that it skips counts as a nameless frame, so its crash is kept in place if that could be the crash site.
- In a plain list, a call with a return type needs `(` or `<` directly after its name, so `Page render` gets its crash kept in place, as `double free` does.
- A nameless frame at address zero is a call through a null pointer, so its caller is the crash site. Further out than the crash site, frames with neither a name nor a library are passed over. A tool's stand-in, such as `<null>` or `___lldb_unnamed_symbol42`, isn't a name. Nor is text that has no letter, begins with a digit or looks like `build=4.2`, or a word before the address, as in the stacks of macOS and Android, which are kept in place. `app+0x1a` is read as a function, though some tools print a nameless frame that way.
- A call's name has no return type, in the plan, in a folder's name or for `--wrapper`. Names such as `operator new`, `Key::operator bool`, `<Page as Drop>::drop` and `-[Store flush:]` stay whole. A Java call keeps its module's name but not its version, so `shop@4.2/com.acme.Cache.evict` is `shop/com.acme.Cache.evict`.
- A lambda or a local class's method is a call of its own, such as `routes::{lambda(int)#2}::operator()`, if the stack names it so. A template's instances are one call.
- `.part`, `.isra` and the like only mark a compiler's copy of a function if a number follows. `parse.cold` is a copy too, but `acme.Cache.cold` is a method.
- Rust's `<Type as Trait>::f` is a wrapper if both the type and the trait are the standard library's.
- A call only has a source file if it's printed with a line number, on the call's own line or one that continues it. `??` and `<null>` aren't files. A `__GI_` call counts wherever it is in the crashed thread's stack, even above a signal, and it can make a nameless call a wrapper.

### Grouping
- A crash never changes its failure once it's in the ledger, even if an older version grouped it, so `--wrapper` and `--similarity` only affect new crashes.
- A new crash whose stripped calls are the same as an earlier crash's joins that one's failure, unless the ledger has that one under another crash site, or the source files disagree. Of several such crashes, it follows the latest that gave the same file, or else the latest that gave none, or the earliest if they all gave one.
- A crash site's file name is what follows the last `/` or `\`, and its case counts. It's recorded as `site_file`, and still counts once the dump has gone.
- Similarity compares a crash's innermost eight calls, once wrappers and repeats are gone, with those of the crash that began the failure. The crash site weighs 8, its caller 7, and so on down to 1. The percentage is the weight of the calls that are in both stacks, at any depth, out of the weight of all their calls, rounded down. Both sums cover both stacks. Different crash sites never match, even at 0. Two stacks of eight calls that differ only in the site's caller are 80% alike, which the default keeps apart.
- A new failure's number is one more than the count of failures, or higher if its folder's name would otherwise be taken. A saved plan only records a new failure if it still has a planned dump. The others keep their previewed numbers, so a later failure may have the same number as one of them, but never the same folder.

### Choosing
- Of two dumps from the same moment, the one whose first path sorts first is the earlier. Days are in UTC.
- Between failures with as many kept dumps, the rarer picks first. Between equally varied dumps, a less-kept build wins, then machine, then day, and then the earlier dump. A sample may be removed by a later run.
- A retired build's crashes count toward how rare their failure is. Its dumps that must stay count toward their failure's share and variety.
- `--retire-build` goes by the build that the plan shows. That's the header's value without the blanks around it, as it was when the crash was recorded. NAME is taken as it is, with no lists or wildcards.

### Citations
- A cell is split into entries at commas, semicolons, tabs and line breaks, and each word of an entry is a name. Blanks at either end are ignored. Paths that contain a separator are the exception:
  - A cell or an entry that's a crash's path, or the end of it, is one name. It may have folders in front, unless those have a separator, so `/crash/my core` is one name and `Core.1 /crash/core.2` is two. A path with a separator other than a space needs a cell to itself.
  - The words of such an entry get no warning and stop nothing, but each keeps a dump if either is the end of the other. So `my core; core.2` keeps `my`, but the `2/core` of `web 2/core` doesn't keep `web 5/core`. Such a cell with folders in front, as in `/crash/a,b`, also keeps all that it would as a list.
  - Any other entry is a name, as well as its words, if it ends like a crash's path as far back as a name with a space. So `web 2/big core` keeps `web 1/big core` if nothing is closer, though `web` is unmatched. The same goes for a whole cell and the other separators.
- A file that's left alone is matched as a dump is, so `core.1` matches a lone `core.1.stack`. If its path has spaces, the warnings name each word.

### The ledger
- A crash is identified by its dump's first path, size and modification time, and its stack file. If a removed one is delivered again unchanged, it counts as a dump again and not as a summary.
- Crashes that can't be grouped aren't in the ledger, so mending a stack file gets its crash grouped.
- If something else takes a kept dump away, the plan warns, and the crash counts as a summary marked `missing`. Its failure then keeps the earliest dump that's left.
- A damaged ledger stops both commands.

### Changing files
- A dump that can't be moved or removed is reported, and the rest go ahead. The report's "Remove" still includes one that couldn't be removed.
- If an earliest dump changes, goes or can't be looked at during a run, each dump that's held back gets a line on standard error, and counts as one that couldn't be removed. The report and the ledger give it as removed until the next run. An earliest dump that changed before a saved plan's run began holds nothing back, since the next earliest is spared.
- Symbolic links inside the folder are never followed, moved or removed.
- Runs on one folder wait for each other. A run holds a shared lock on each folder above its own that it may open. So an `apply` and a run on a folder inside its own wait for each other too, and runs side by side don't.
- Anything named `failures/ledger.jsonl` counts as another folder's ledger, even if it's empty or damaged. A `failures` folder above or below that this user can't look in stops both commands too. Either refusal comes before exits 3, 4 and 5.

### Saved plans
- If the file for `--save` exists or is inside the folder, `plan` exits with 1 even if a name is unmatched. At exit 4 no write is tried.
- A saved plan that has been edited isn't a plan. A copy of its file is the same plan, but each `--save` makes a different one, even if their previews are alike.
- The ledger has changed if any failure or record has, even by hand. The order of its records doesn't count, so an `apply` that had nothing to do spoils no plan. A plan that's out of date is refused before the incidents are read.
- A run of a saved plan that changes the ledger adds a line of the type `applied` to it, or replaces that line, so that the same plan can be run again.
- A dump that comes back after a preview that only found its summary is left in place. Its record then says `kept`, so that it isn't counted twice.
- "Left in place" includes the stack files' sizes, and not the files that are left alone and not counted.
