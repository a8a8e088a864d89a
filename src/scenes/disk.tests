// Writes crashes and incidents on the simulated machine, and reads back what a command left there.
// The dumps are in the folder d.
import io
import json
import server/scenarios { main_host, read_file, write_file }
import ../crashes

// Returns the stack file of a crash on that day of January. `calls` is as a tool printed them.
pub fn stack_file(calls: Str, day: Int, build: Str? = none, machine: Str? = none) -> Text {
  var headers = ""
  if build is some(name) { headers.add("build: {name}\n") }
  if machine is some(name) { headers.add("machine: {name}\n") }
  "{headers}time: 2027-01-{day.zero_pad(2)}T03:00:00Z\n{calls}"
}

// Writes a dump and its stack file, which take `bytes` together. The dump begins with its own path,
// so that a test can tell it from the others.
pub fn write_crash(path: Str, stack: Str, bytes: Size = 1000) {
  dump_bytes = bytes - stack.size
  write_file("d/{path}", "{path} ".pad_end(dump_bytes, '.').first_bytes(dump_bytes))
  write_file("d/{path}.stack", stack)
}

// Writes a crash with a plain list of calls. `calls` has their names, with spaces between them.
pub fn add_crash(
  path: Str,
  calls: Str,
  day: Int,
  build: Str? = "1.0",
  machine: Str? = "web-1",
  bytes: Size = 1000,
) {
  write_crash(path, stack_file("{calls.replace(" ", "\n")}\n", day, build, machine), bytes)
}

// A noisy failure in parse, and a rare one in flush.
pub fn add_outage() {
  add_crash("core.1", "abort parse serve main", 1)
  add_crash("core.2", "parse+0x10 serve main", 2)
  add_crash("core.3", "parse parse serve main", 3, build: "1.1", machine: "web-2")
  add_crash("core.4", "parse serve main", 4)
  add_crash("db/core.5", "flush main", 5)
}

// Numbers the calls, and gives each an address.
pub fn backtrace(calls: Str) -> Text {
  var text = ""
  for depth, call in calls.lines() {
    text.add("#{depth}  0x{(0x555555555100 + 0x53 * depth).hex(16)} in {call}\n")
  }

  text
}

// Returns a backtrace that only differs from the others in its crash site.
pub fn dispatched(site: Str) -> Text {
  backtrace("{site}\ndispatch () at main.c:4\nmain () at main.c:9")
}

pub fn cite(rows: Str) { write_file("incidents.csv", "incident,status,dump\n{rows}") }

// Makes a change that `write_file` can't, such as a link or a new mode.
pub fn on_machine(change: concurrent fn() fails io.Error) {
  main_host().run_function(() => change() catch e { panic("{e}") })
}

// Returns the paths of the files below d.
pub fn paths() -> List<Text> {
  all = main_host().edit_disk(disk => disk.files.keys())
  all.filter_map(path => path.cut_text("d/").1).map(path => "{path}").sorted()
}

pub fn all_files() -> List<(Text, Text?)> { paths().map(path => (path, read_file("d/{path}"))) }

pub fn dump_names() -> Text {
  names = paths().map(path => "{crashes.file_name(path)}").sorted()
  names.filter(name => name.starts_with("core") and not name.ends_with(".stack")).join(" ")
}

pub fn path_of(name: Str) -> Text {
  paths().first_where(path => crashes.file_name(path) == name) else panic("no such dump")
}

// Returns the first-seen paths of the ledger's crashes that have this status.
pub fn recorded_paths(status: Str) -> List<Text> {
  ledger = read_file("d/failures/ledger.jsonl") else ""
  lines =
    ledger.lines().map(line => json.parse(line)).filter(line => line.at("type").text() == status)
  lines.map(line => "{line.at("path").text()}").sorted()
}

pub fn recorded(status: Str) -> Text { recorded_paths(status).join(" ") }
