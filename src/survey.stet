// Finds the crashes in a folder and in its ledger, and groups the new ones. Nothing here changes a
// file.
import io
import time
import ./crashes { Crash, Sighting }
import ./failures { Failure, Failures }
import ./ledgers { Ledger, Record }
import ./recognition { Known }
import ./signatures { Percent }
import ./stacks

pub data Rules { min_similarity: Percent, extra_wrappers: List<Text> }

// A crash whose dump is on the disk, at the path `at`.
pub data Found { crash: Crash, at: Text, stat: io.Stat }

pub data Untouched { path: Text, bytes: Int, reason: Text }

// A move that's cut off by a power loss can leave one file with both its old name and its new one.
pub data Leftover { old_name: Text, new_name: Text }

pub data Survey {
  failures: List<Failure> = [],
  found: List<Found> = [],          // These are in order of time.
  gone: List<Record> = [],          // Only a summary is left of these.
  ungrouped: List<Untouched> = [],  // These crashes can't be compared with others, so they stay.
  strays: List<Untouched> = [],     // These aren't crashes.
  leftovers: List<Leftover> = [],
  folders: List<Text> = [],  // An earlier run may have changed the names in these.
}

data Ungroupable { reason: Text }

type Files = Map<Text, io.Stat>

pub fn take_stock(folder: io.Folder, rules: Rules) -> Survey {
  ledger = ledgers.load(folder)
  var survey = Survey {}
  var files = survey.list_files(folder, ledger)
  survey.leftovers = find_leftovers(ledger, files)
  for leftover in survey.leftovers { _ = files.swap_remove(leftover.old_name) }

  var known = Known(ledger.records, path => is_dump(files, path)), arrivals = List<Found>()
  for path, stat in files {
    if path.ends_with(crashes.stack_suffix) { continue }
    dump_bytes = Size.of(stat.size) else fail folder.error(path, :too_large)
    sighting = Sighting { path, dump_bytes, modified: stat.modified }
    stack_stat = files.get(crashes.stack_of(path))
    stack = if stack_stat is none or known.is_filed(path) { none } else { read_stack(folder, path) }
    match known.recognize(sighting, stack) {
      :crash(crash) => survey.found.push(Found { crash, at: path, stat })
      :duplicate(of) => survey.add_stray(path, stat, "it's a copy of crash {of}")
      :stranger => if stack_stat is some(beside) {
        crash = read_crash(sighting, stack, rules) catch Ungroupable { reason } {
          survey.ungrouped.push(Untouched { path, bytes: stat.size + beside.size, reason })
          continue
        }

        arrivals.push(Found { crash, at: path, stat })
      } else {
        survey.add_stray(path, stat, "it has no stack file")
      }
    }
  }

  survey.gone = known.unmatched()
  survey.group(ledger, arrivals, rules)
  survey.add_lone_stacks(files)
  survey
}

// Any file but a stack may be a dump.
fn is_dump(files: Files, path: Str) -> Bool {
  files.has(path) and not path.ends_with(crashes.stack_suffix)
}

fn find_leftovers(ledger: Ledger, files: Files) -> List<Leftover> {
  var leftovers = List<Leftover>()
  for record in ledger.records {
    for suffix in [crashes.stack_suffix, ""] {
      old_name = "{record.crash.path}{suffix}"
      stat = files.get(old_name) else continue
      new_name = "{record.crash.home()}{suffix}"
      if files.get(new_name) == stat { leftovers.push(Leftover { old_name, new_name }) }
    }
  }

  leftovers
}

fn Survey.group(edit self, ledger: Ledger, take arrivals: List<Found>, rules: Rules) {
  proved require ledger.has_no_repeats()

  var failures = Failures(ledger.failures, ledger.records.map(record => record.crash))
  for arrival in arrivals.sorted_by(found => found.crash.order()) {
    failure = failures.place(arrival.crash.calls, rules.min_similarity)
    @found.push(Found { ..arrival, crash: Crash { ..arrival.crash, failure } })
  }

  @found.sort_by(found => found.crash.order())
  @failures = failures.all
}

fn Survey.add_lone_stacks(edit self, files: Files) {
  // A stack is filed just before its dump, so a run that was cut off can leave them apart.
  homes = Set.of(@found.map(found => found.crash.home()))
  for path, stat in files {
    dump = path.strip_suffix(crashes.stack_suffix) else continue
    has_dump = files.has(dump) and not dump.ends_with(crashes.stack_suffix)
    if not has_dump and not homes.has(dump) { @add_stray(path, stat, "it has no dump") }
  }
}

// Returns the regular files. A folder that's closed to this user, as lost+found is, is passed over,
// unless kept dumps may be in it, since those would then seem to be missing.
fn Survey.list_files(edit self, folder: io.Folder, ledger: Ledger) -> Files {
  var files = Map<Text, io.Stat>()
  entries = folder.walk("", _ => true, on_failure: (path, e) => {
    if e.reason is not :denied or path == "" or is_in_failures(path) { fail e }

    @strays.push(Untouched { path, bytes: 0, reason: "the folder can't be read" })
  })

  origins = Set.of(ledger.records.map(record => "{record.crash.path.cut_last('/').0}"))
  for entry in entries {
    match entry.stat.kind {
      :file => if entry.name != ledgers.path { files[entry.name] = entry.stat }
      :folder => if is_in_failures(entry.name) or origins.has(entry.name) {
        @folders.push(entry.name)
      }
      else => @add_stray(entry.name, entry.stat, "it isn't a regular file")
    }
  }

  files
}

fn is_in_failures(path: Str) -> Bool { path.cut('/').0 == crashes.failures_folder }

fn Survey.add_stray(edit self, path: Str, stat: io.Stat, reason: Str) {
  @strays.push(Untouched { path, bytes: stat.size, reason })
}

fn read_stack(folder: io.Folder, dump: Str) -> List<u8>? {
  folder.read(crashes.stack_of(dump)) catch io.Error { reason: :denied, .. } { return none }
}

// The crash has no failure yet.
fn read_crash(dump: Sighting, contents: List<u8>?, rules: Rules) -> Crash {
  text = contents else fail Ungroupable { reason: "its stack file can't be read" }
  stack = stacks.parse(text.utf8_lossy()) catch problem { fail Ungroupable { reason: "{problem}" } }
  calls = signatures.of(stack.calls, rules.extra_wrappers) catch problem {
    fail Ungroupable { reason: problem.reason }
  }

  crashed = stack.time else dump.modified.moment()
  if not (time.min_millis <= crashed.ms() <= time.max_millis) {
    fail Ungroupable { reason: "its time is outside the years 0 to 9999" }
  }

  Crash {
    id: dump.id(text),
    path: dump.path,
    time: crashed,
    build: stack.build,
    machine: stack.machine,
    failure: "",
    calls,
    dump_bytes: dump.dump_bytes,
    stack_bytes: text.size,
    modified: dump.modified,
  }
}
