// Finds the crashes in a folder and in its ledger, and groups the new ones. Nothing here changes a
// file.
part survey_terms

import io
import time
import ./crashes { Crash, Sighting }
import ./failures { Failure, Failures }
import ./ledgers { Ledger, Record }
import ./nesting
import ./recognition { Known }
import ./signatures { Fingerprint, Percent }
import ./site_files
import ./stacks

pub data Rules { min_similarity: Percent, extra_wrappers: List<Text> }

// A crash whose dump is on the disk, at the path `at`. It's recorded if the ledger has it.
pub data Found { crash: Crash, at: Text, stat: io.Stat, is_recorded: Bool }

pub data Untouched { path: Text, bytes: Int, reason: Text }

// A move that's cut off by a power loss can leave one file with both its old name and its new one.
pub data Leftover { old_name: Text, new_name: Text }

pub data Survey {
  ledger: Ledger = Ledger {},  // This is as it was loaded.
  failures: List<Failure> = [],
  found: List<Found> = [],          // These are in order of time.
  unplanned: List<Found> = [],      // A saved plan doesn't have these, so they stay where they are.
  gone: List<Record> = [],          // Only a summary is left of these.
  ungrouped: List<Untouched> = [],  // These crashes can't be compared with others, so they stay.
  strays: List<Untouched> = [],     // These aren't crashes.
  leftovers: List<Leftover> = [],
  folders: List<Text> = [],  // An earlier run may have changed the names in these.
}

data Ungroupable { reason: Text }

type Files = Map<Text, io.Stat>

pub fn take_stock(folder: io.Folder, rules: Rules) -> Survey {
  // Each earlier record is counted exactly once, and no summary is made up.
  claim if succeeds {
    any ledgers.load(_) returned ledger { counts_each_record(ledger, result.found, result.gone) }
  }

  // Each listed dump that has a stack file is counted, or named as a copy of one that is.
  claim if succeeds {
    any Survey.list_files(_, _, _) returned files {
      result.counts_each_dump(files, result.found) and are_second_names(result.leftovers, files)
    }
  }

  claim if succeeds {
    result.counts_no_file_twice() and result.unplanned.is_empty()
  }

  claim if succeeds {
    any ledgers.load(_) returned ledger { result.ledger == ledger }
  }

  // A dump is only grouped as the ledger has it, or else by the crash site in its own stack file.
  claim if succeeds { failures.have_own_folders(result.failures) }
  claim if succeeds {
    any ledgers.load(_) returned ledger {
      every found in result.found {
        is_as_recorded(found, ledger)
          or is_new(found, ledger)
            and was_read_as(found.at, found.crash, rules)
            and failures.is_for_site(result.failures, found.crash.failure, found.crash.calls)
      }
    }
  }

  claim if succeeds { keeps_files_apart(result.found, result.ledger) }

  claim if succeeds {
    every dump in result.ungrouped { was_refused(dump.path, rules) }
  }

  ledger = ledgers.load(folder)
  var survey = Survey {}
  var files = survey.list_files(folder, ledger)
  survey.leftovers = find_leftovers(ledger, files)
  drop_old_names(edit files, survey.leftovers)
  arrivals = survey.sort_files(folder, ledger, files, rules)
  survey.group(ledger, arrivals, rules)
  survey.add_lone_stacks(files)
  survey.ledger = ledger
  survey
}

pub fn Survey.count_left_in_place(self) -> Int { @unplanned.size + @ungrouped.size }

pub fn Survey.bytes_left_in_place(self) -> Int {
  @unplanned.sum(found => found.crash.bytes()) + @ungrouped.sum(dump => dump.bytes)
}

// Returns the unplanned dumps that the ledger has. A preview only found their summaries.
pub fn Survey.returned(self) -> List<Found> { @unplanned.filter(found => found.is_recorded) }

fn drop_old_names(edit files: Files, leftovers: [Leftover]) {
  claim every path: Text {
    files.has(path)
      == ((old files).has(path) and every leftover in leftovers { leftover.old_name != path })
  }

  for leftover in leftovers { _ = files.swap_remove(leftover.old_name) }
}

// Decides what each file is. Returns the new crashes, which have no failure yet.
fn Survey.sort_files(
  edit self,
  folder: io.Folder,
  ledger: Ledger,
  files: Files,
  rules: Rules,
) -> List<Found> {
  proved require ledger.has_no_repeats() and @found.is_empty() and @ungrouped.is_empty()
  claim if succeeds { counts_each_record(ledger, @found + result, @gone) }
  claim if succeeds {
    every path: Text {
      @times_counted(@found + result, path) <= Int(is_dump(files, path))
    }
  }

  claim if succeeds {
    every path: Text {
      if is_dump(files, path) and has_stack(files, path) {
        @times_counted(@found + result, path) == 1 or @is_copy(@found + result, path)
      }
    }
  }

  claim if succeeds {
    every found in @found { is_as_recorded(found, ledger) }
  }

  claim if succeeds {
    every found in result {
      is_new(found, ledger) and was_read_as(found.at, found.crash, rules)
    }
  }

  claim if succeeds {
    every dump in @ungrouped { was_refused(dump.path, rules) }
  }

  var known = Known(ledger.records, path => is_dump(files, path)), arrivals = List<Found>()
  for path, stat in files {
    invariant known.is_indexed() and known.records == ledger.records
    invariant every found in @found { is_as_recorded(found, ledger) }
    invariant every found in arrivals { was_read_as(found.at, found.crash, rules) }
    invariant every dump in @ungrouped { was_refused(dump.path, rules) }
    invariant every home, at in known.at_home {
      is_dump(files, home) and (_rest.has(home) or known.is_matched[at])
    }

    invariant every at, record in ledger.records {
      count_with_id(@found, record.crash.id) == Int(known.is_matched[at])
    }

    invariant every record in ledger.records { count_with_id(arrivals, record.crash.id) == 0 }
    invariant every done: Text {
      @times_counted(@found, done) + count_at(arrivals, done)
        <= Int(is_dump(files, done) and not _rest.has(done))
    }

    invariant every done: Text {
      if is_dump(files, done) and has_stack(files, done) and not _rest.has(done) {
        @times_counted(@found, done) + count_at(arrivals, done) >= 1
          or any at, record in ledger.records {
            names_as_copy(@strays, done, record.crash.id) and known.has_dump(at)
          }
      }
    }

    if path.ends_with(crashes.stack_suffix) { continue }
    dump_bytes = Size.of(stat.size) else fail folder.error(path, :too_large)
    sighting = Sighting { path, dump_bytes, modified: stat.modified }
    stack_stat = files.get(crashes.stack_of(path))
    stack = if stack_stat is none or known.is_filed(path) { none } else { read_stack(folder, path) }
    match known.recognize(sighting, stack) {
      :crash(crash) => {
        // A stack that isn't beside its dump may have been filed ahead of it.
        stack_bytes = Size.of(stack_stat?.size else crash.stack_bytes)
          else fail folder.error(crashes.stack_of(path), :too_large)
        @found.push(Found {
          crash: Crash { ..crash, stack_bytes },
          at: path,
          stat,
          is_recorded: true,
        })
      }
      :duplicate(of) => @add_stray(path, stat, "it's a copy of crash {of}")
      :stranger => if stack_stat is some(beside) {
        crash = read_crash(sighting, stack, rules) catch Ungroupable { reason } {
          @ungrouped.push(Untouched { path, bytes: stat.size + beside.size, reason })
          continue
        }

        arrivals.push(Found { crash, at: path, stat, is_recorded: false })
      } else {
        @add_stray(path, stat, "it has no stack file")
      }
    }
  }

  @gone = known.unmatched()
  arrivals
}

// Any file but a stack may be a dump.
fn is_dump(files: Files, path: Str) -> Bool {
  files.has(path) and not path.ends_with(crashes.stack_suffix)
}

fn find_leftovers(ledger: Ledger, files: Files) -> List<Leftover> {
  claim are_second_names(result, files)

  var leftovers = List<Leftover>()
  for record in ledger.records {
    for suffix in [crashes.stack_suffix, ""] {
      old_name = "{record.crash.path}{suffix}"
      stat = files.get(old_name) else continue
      new_name = "{record.crash.home()}{suffix}"
      if new_name != old_name and files.get(new_name) == stat {
        leftovers.push(Leftover { old_name, new_name })
      }
    }
  }

  leftovers
}

fn Survey.group(edit self, ledger: Ledger, take arrivals: List<Found>, rules: Rules) {
  proved require ledger.has_no_repeats() and ledger.lists_each_failure()
  proved require every found in @found { found.is_recorded }
  claim keeps_files_apart(@found, ledger)
  claim every id: Text {
    count_with_id(@found, id) == count_with_id(old @found + old arrivals, id)
  }

  claim every path: Text {
    count_at(@found, path) == count_at(old @found + old arrivals, path)
  }

  claim failures.have_own_folders(@failures)
  claim every found in @found {
    (old @found).has(found) or is_placed(found, old arrivals, @failures)
  }

  // The ledger's order depends on which dumps were removed, and that mustn't affect the grouping.
  var members = ledger.records.map(record => record.crash)
  members.sort_by(crash => crash.order())
  var groups = Failures(ledger.failures, members)
  in_order = arrivals.sorted_by(found => found.crash.order())
  for at, arrival in in_order {
    invariant every found in @found {
      (old @found).has(found) or is_placed(found, in_order, groups.all)
    }

    invariant every id: Text {
      count_with_id(@found, id) == count_with_id(old @found, id) + count_with_id(in_order[..at], id)
    }

    invariant every path: Text {
      count_at(@found, path) == count_at(old @found, path) + count_at(in_order[..at], path)
    }

    invariant keeps_files_apart(@found, ledger)
    invariant every record in ledger.records { groups.files.knows(record.crash) }
    invariant every found in @found { found.is_recorded or groups.files.knows(found.crash) }

    failure = groups.place(arrival.crash.fingerprint(), rules.min_similarity)
    @found.push(Found { ..arrival, crash: Crash { ..arrival.crash, failure } })
  }

  @found.sort_by(found => found.crash.order())
  @failures = groups.all
}

fn Survey.add_lone_stacks(edit self, files: Files) {
  claim every stray in old @strays { @strays.has(stray) }

  // A stack is filed just before its dump, so a run that was cut off can leave them apart.
  homes = Set.of(@found.map(found => found.crash.home()))
  for path, stat in files {
    dump = path.strip_suffix(crashes.stack_suffix) else continue
    has_dump = files.has(dump) and not dump.ends_with(crashes.stack_suffix)
    if not has_dump and not homes.has(dump) { @add_stray(path, stat, "it has no dump") }
  }
}

// Returns the regular files. A folder that's closed to this user, as lost+found is, is passed over,
// unless kept dumps may be in it, since those would then seem to be missing, or another ledger may.
fn Survey.list_files(edit self, folder: io.Folder, ledger: Ledger) -> Files {
  var files = Map<Text, io.Stat>()
  entries = folder.walk("", _ => true, on_failure: (path, e) => {
    may_have_ledger = crashes.file_name(path) == crashes.failures_folder
    if e.reason is not :denied or path == "" or is_in_failures(path) or may_have_ledger { fail e }

    @strays.push(Untouched { path, bytes: 0, reason: "the folder can't be read" })
  })

  origins = Set.of(ledger.records.map(record => "{record.crash.path.cut_last('/').0}"))
  for entry in entries {
    nesting.check_below(folder, entry.name)
    match entry.stat.kind {
      :file => if entry.name != ledgers.path { files[entry.name] = entry.stat }
      :folder => if is_in_failures(entry.name) or origins.has(entry.name) {
        @folders.push(entry.name)
      }
      else => @add_stray(entry.name, entry.stat, "it isn't a regular file")
    }
  }

  files
}

fn is_in_failures(path: Str) -> Bool { path.cut('/').0 == crashes.failures_folder }

fn Survey.add_stray(edit self, path: Str, stat: io.Stat, reason: Str) {
  claim every stray in old @strays { @strays.has(stray) }
  claim any stray in @strays { stray.path == path and stray.reason == reason }

  @strays.push(Untouched { path, bytes: stat.size, reason })
}

fn read_stack(folder: io.Folder, dump: Str) -> List<u8>? {
  claim if succeeds and result is some(text) {
    any io.Folder.read(_, path, _) returned contents {
      path == crashes.stack_of(dump) and contents == text
    }
  }

  folder.read(crashes.stack_of(dump)) catch io.Error { reason: :denied, .. } { return none }
}

// The crash has no failure yet.
fn read_crash(dump: Sighting, contents: List<u8>?, rules: Rules) -> Crash {
  claim if succeeds {
    contents is some(text)
      and has_fingerprint_of(result, text, rules)
      and result.id == dump.id(text)
  }

  // Only its time can get a crash refused if its stack has a signature.
  claim if contents is some(text) and fingerprint_in(text, rules) is not none {
    succeeds or fails Ungroupable { reason: "its time is outside the years 0 to 9999" }
  }

  text = contents else fail Ungroupable { reason: "its stack file can't be read" }
  stack = stacks.parse(text.utf8_lossy()) catch problem { fail Ungroupable { reason: "{problem}" } }
  fingerprint = signatures.of(stack.calls, rules.extra_wrappers) catch problem {
    fail Ungroupable { reason: problem.reason }
  }

  crashed = stack.time else dump.modified.moment()
  if not (time.min_millis <= crashed.ms() <= time.max_millis) {
    fail Ungroupable { reason: "its time is outside the years 0 to 9999" }
  }

  Crash {
    id: dump.id(text),
    path: dump.path,
    time: crashed,
    build: stack.build,
    machine: stack.machine,
    failure: "",
    calls: fingerprint.calls,
    site_file: fingerprint.site_file,
    dump_bytes: dump.dump_bytes,
    stack_bytes: text.size,
    modified: dump.modified,
  }
}
