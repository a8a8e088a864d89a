import file_details
import io
import system { FakeDisk, FileTime }
import ./fake_folder { add, look }
import ./ledgers { Ledger, Record, Status }

with Fs, Disk, FileInfo, FileControl = FakeDisk.new()

fn reasons(files: [Untouched]) -> List<Text> { files.map(file => "{file.path}: {file.reason}") }

test "crashes are found in subfolders, and grouped in order of time" {
  add("a/core", "time: 2027-01-03T00:00:00Z\nabort\nparse\nmain")
  add("b/core", "time: 2027-01-01T00:00:00Z\nflush\nmain")
  add("core", "time: 2027-01-02T00:00:00Z\nparse+0x10\nmain")
  expect look().found.map(found => "{found.at} {found.crash.failure}")
    == ["b/core 001-flush", "core 002-parse", "a/core 002-parse"]
}

test "a crash with no time header takes its dump's time" {
  add("core", "parse")
  moment = FileTime.from_seconds(1_800_000_000)
  file_details.set_times("d/core", moment, moment)
  expect look().found[0].crash.time == Moment.from_seconds(1_800_000_000)
  expect look().found[0].crash.bytes() == 9
}

test "a crash that can't be compared is set aside" {
  add("empty", "")
  add("late", "time: tomorrow\nparse")
  add("stripped", "#0 abort ()\n#1 0x4f10 in ?? ()")
  expect look().found.is_empty()
  expect reasons(look().ungrouped) == [
    "empty: its stack names no function apart from wrappers",
    "late: its time isn't written like 2027-01-05T03:12:00Z",
    "stripped: its stack names no function apart from wrappers",
  ]
}

test "a crash is only set aside for its time if no ledger could hold that" {
  add("first", "time: 0000-01-01T00:00:00Z\nparse")
  add("last", "time: 9999-12-31T23:59:59.999Z\nparse")
  add("later", "parse")
  year_10000 = FileTime.from_seconds(253_402_300_800)
  file_details.set_times("d/later", year_10000, year_10000)
  expect look().found.map(found => found.at) == ["first", "last"]
  expect reasons(look().ungrouped) == ["later: its time is outside the years 0 to 9999"]
}

test "other files aren't crashes" {
  Fs.files["d/alone.stack"] = copy "parse".bytes
  Fs.files["d/link.stack"] = copy "parse".bytes
  Fs.files["d/notes"] = []
  file_details.make_symlink("notes", "d/link")
  expect look().found.is_empty()
  expect reasons(look().strays).sorted() == [
    "alone.stack: it has no dump",
    "link.stack: it has no dump",
    "link: it isn't a regular file",
    "notes: it has no stack file",
  ]
}

test "what this user may not read is passed over" {
  add("core", "parse")
  add("lost+found/core", "parse")
  file_details.chmod("d/lost+found", 0)
  file_details.chmod("d/core.stack", 0)
  expect reasons(look().strays) == ["lost+found: the folder can't be read"]
  expect reasons(look().ungrouped) == ["core: its stack file can't be read"]
}

// Records the folder's only crash in the ledger, and leaves its files where they are.
fn record(status: Status) -> Crash {
  survey = look()
  crash = survey.found[0].crash
  ledger = Ledger { failures: survey.failures, records: [Record { status, crash }] }
  ledgers.save(io.Folder.open_to_edit("d"), ledger)
  crash
}

fn move(from: Str, to: Str) {
  folder = io.Folder.open_to_edit("d")
  folder.make_folders(to.cut_last('/').0)
  folder.rename(from, to)
}

test "a recorded crash counts once, however far its filing or removal got" {
  add("core", "parse")
  crash = record(each(Status.all))
  steps = each(0..=2)
  if steps >= 1 { move("core.stack", "{crash.home()}.stack") }
  if steps >= 2 { move("core", crash.home()) }
  expect look().found.map(found => found.crash) == [crash]
  expect look().gone.is_empty() and look().strays.is_empty()
}

test "a filed dump is still known after its failure's folder is renamed" {
  add("core", "parse")
  crash = record(:kept)
  move("core", crash.home().replace("001-parse", "fixed"))
  expect look().found.map(found => found.crash) == [crash] and look().gone.is_empty()
}

test "a filed crash is as large as its files are now" (dump: List<u8>, stack: List<u8>) {
  add("core", "parse")
  crash = record(each(Status.all))
  path = crash.home().replace("001-parse", each("001-parse", "fixed"))
  for suffix in ["", ".stack"] { move("core{suffix}", "{path}{suffix}") }
  Fs.files["d/{path}"] = dump
  Fs.files["d/{path}.stack"] = stack
  expect look().found.map(found => found.crash.bytes()) == [dump.size + stack.size]
}

test "a new crash with an old name is another crash of the same failure" {
  add("core", "parse\nmain")
  old_crash = record(:removed)
  add("core", "parse+0x10\nmain")
  file_details.set_times("d/core", old_crash.modified, old_crash.modified)
  expect look().gone == [Record { status: :removed, crash: old_crash }]
  expect look().found.map(found => found.crash.failure) == ["001-parse"]
}

test "a second delivery of a filed crash isn't counted" {
  add("core", "parse")
  crash = record(:kept)
  add(crash.home(), "parse")
  expect look().found.map(found => found.at) == [crash.home()]
  expect reasons(look().strays) == ["core: it's a copy of crash {crash.id}"]
}

test "a failure's folder that can't be read stops the survey" {
  add("failures/001-parse/core", "parse")
  file_details.chmod("d/failures/001-parse", 0)
  expect look() fails io.Error { reason: :denied, .. }
}

test "of two stray copies of a recorded crash, only one is counted" {
  add("core", "parse")
  crash = record(each(Status.all))
  moved = crash.home().replace("001-parse", "fixed")
  add(moved, "parse")
  expect look().found.map(found => found.at) == ["core"] and look().gone.is_empty()
  expect reasons(look().strays) == ["{moved}: it's a copy of crash {crash.id}"]
}

test "a record that names a stack file as its dump is still counted" {
  add("core", "parse")
  survey = look()
  edited = Record {
    status: :kept,
    crash: Crash { ..survey.found[0].crash, id: "9f", path: "a.stack" },
  }

  ledgers.save(io.Folder.open_to_edit("d"), Ledger { failures: survey.failures, records: [edited] })
  Fs.files["d/{edited.crash.home()}"] = []
  expect look().gone == [edited]
}

test "a dump isn't a leftover of itself if its record's path was edited to be its home" {
  add("core", "parse")
  survey = look()
  home = survey.found[0].crash.home()
  edited = Record { status: :kept, crash: Crash { ..survey.found[0].crash, path: home } }
  ledgers.save(io.Folder.open_to_edit("d"), Ledger { failures: survey.failures, records: [edited] })
  move("core", home)
  expect look().leftovers.is_empty() and look().found.map(found => found.at) == [home]
}
