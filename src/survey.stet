// Finds the crashes in a folder, and groups them. Nothing here changes a file.
import io
import time
import ./crashes { Crash }
import ./failures { Failure, Failures }
import ./signatures { Percent }
import ./stacks

pub data Rules { min_similarity: Percent, extra_wrappers: List<Text> }

// A crash whose dump is on the disk, at the path `at`.
pub data Found { crash: Crash, at: Text, stat: io.Stat }

pub data Untouched { path: Text, bytes: Int, reason: Text }

pub data Survey {
  failures: List<Failure> = [],
  found: List<Found> = [],          // These are in order of time.
  ungrouped: List<Untouched> = [],  // These crashes can't be compared with others, so they stay.
  strays: List<Untouched> = [],     // These aren't crashes.
}

data Ungroupable { reason: Text }

pub fn take_stock(folder: io.Folder, rules: Rules) -> Survey {
  var survey = Survey {}
  files = survey.list_files(folder)
  for path, stat in files {
    if path.strip_suffix(crashes.stack_suffix) is some(dump) {
      if not is_dump(dump, files) { survey.add_stray(path, stat, "it has no dump") }
    } else if files.get(crashes.stack_of(path)) is some(stack_stat) {
      crash = read_crash(folder, path, stat, rules) catch Ungroupable { reason } {
        survey.ungrouped.push(Untouched { path, bytes: stat.size + stack_stat.size, reason })
        continue
      }

      survey.found.push(Found { crash, at: path, stat })
    } else {
      survey.add_stray(path, stat, "it has no stack file")
    }
  }

  survey.found.sort_by(found => (found.crash.time, found.crash.path[..], found.crash.id[..]))
  var failures = Failures()
  for edit found in survey.found {
    found.crash.failure = failures.place(found.crash.calls, rules.min_similarity)
  }

  survey.failures = failures.all
  survey
}

fn is_dump(path: Str, files: Map<Text, io.Stat>) -> Bool {
  files.has(path) and not path.ends_with(crashes.stack_suffix)
}

// Returns the regular files. A folder that's closed to this user, as lost+found is, is passed over.
fn Survey.list_files(edit self, folder: io.Folder) -> Map<Text, io.Stat> {
  var files = Map<Text, io.Stat>()
  entries = folder.walk("", _ => true, on_failure: (path, e) => {
    if e.reason is not :denied or path == "" { fail e }
    @strays.push(Untouched { path, bytes: 0, reason: "the folder can't be read" })
  })

  for entry in entries {
    match entry.stat.kind {
      :file => files[entry.name] = entry.stat
      :folder => {}
      else => @add_stray(entry.name, entry.stat, "it isn't a regular file")
    }
  }

  files
}

fn Survey.add_stray(edit self, path: Str, stat: io.Stat, reason: Str) {
  @strays.push(Untouched { path, bytes: stat.size, reason })
}

// The crash has no failure yet.
fn read_crash(folder: io.Folder, path: Str, stat: io.Stat, rules: Rules) -> Crash {
  text = folder.read(crashes.stack_of(path)) catch io.Error { reason: :denied, .. } {
    fail Ungroupable { reason: "its stack file can't be read" }
  }

  stack = stacks.parse(text.utf8_lossy()) catch problem { fail Ungroupable { reason: "{problem}" } }
  calls = signatures.of(stack.calls, rules.extra_wrappers)
    else fail Ungroupable { reason: "its stack names no function apart from wrappers" }
  crashed = stack.time else stat.modified.moment()
  if not (time.min_millis <= crashed.ms() <= time.max_millis) {
    fail Ungroupable { reason: "its time is outside the years 0 to 9999" }
  }

  dump_bytes = Size.of(stat.size) else fail folder.error(path, :too_large)
  Crash {
    id: crashes.id_of(path, dump_bytes, stat.modified, text),
    path,
    time: crashed,
    build: stack.build,
    machine: stack.machine,
    failure: "",
    calls,
    dump_bytes,
    stack_bytes: text.size,
    modified: stat.modified,
  }
}
