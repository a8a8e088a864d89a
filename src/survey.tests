import file_details
import io
import system { FakeDisk, FileTime }

with Fs, Disk, FileInfo, FileControl = FakeDisk.new()

fn add(path: Str, stack: Str) {
  Fs.files["d/{path}"] = copy "dump".bytes
  Fs.files["d/{path}.stack"] = copy stack.bytes
}

fn look() -> Survey {
  take_stock(io.Folder.open_to_read("d"), Rules { min_similarity: 80, extra_wrappers: [] })
}

fn reasons(files: [Untouched]) -> List<Text> { files.map(file => "{file.path}: {file.reason}") }

test "crashes are found in subfolders, and grouped in order of time" {
  add("a/core", "time: 2027-01-03T00:00:00Z\nabort\nparse\nmain")
  add("b/core", "time: 2027-01-01T00:00:00Z\nflush\nmain")
  add("core", "time: 2027-01-02T00:00:00Z\nparse+0x10\nmain")
  expect look().found.map(found => "{found.at} {found.crash.failure}")
    == ["b/core 001-flush", "core 002-parse", "a/core 002-parse"]
}

test "a crash with no time header takes its dump's time" {
  add("core", "parse")
  moment = FileTime.from_seconds(1_800_000_000)
  file_details.set_times("d/core", moment, moment)
  expect look().found[0].crash.time == Moment.from_seconds(1_800_000_000)
  expect look().found[0].crash.bytes() == 9
}

test "a crash that can't be compared is set aside" {
  add("empty", "")
  add("late", "time: tomorrow\nparse")
  add("stripped", "#0 abort ()\n#1 0x4f10 in ?? ()")
  expect look().found.is_empty()
  expect reasons(look().ungrouped) == [
    "empty: its stack names no function apart from wrappers",
    "late: its time isn't written like 2027-01-05T03:12:00Z",
    "stripped: its stack names no function apart from wrappers",
  ]
}

test "other files aren't crashes" {
  Fs.files["d/alone.stack"] = copy "parse".bytes
  Fs.files["d/link.stack"] = copy "parse".bytes
  Fs.files["d/notes"] = []
  file_details.make_symlink("notes", "d/link")
  expect look().found.is_empty()
  expect reasons(look().strays).sorted() == [
    "alone.stack: it has no dump",
    "link.stack: it has no dump",
    "link: it isn't a regular file",
    "notes: it has no stack file",
  ]
}

test "what this user may not read is passed over" {
  add("core", "parse")
  add("lost+found/core", "parse")
  file_details.chmod("d/lost+found", 0)
  file_details.chmod("d/core.stack", 0)
  expect reasons(look().strays) == ["lost+found: the folder can't be read"]
  expect reasons(look().ungrouped) == ["core: its stack file can't be read"]
}
