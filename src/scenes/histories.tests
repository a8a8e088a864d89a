// Generated histories of several runs, each of which is checked against a plain model.
import random
import server/scenarios { CommandResult, remove_file, run_command }
import ../crashes
import ../main { with_tool }
import ./commands { apply_with_incidents, remarks_in, thin, without_ids }
import ./disk { add_crash, cite, path_of, paths, recorded_paths }

// A crash whose site is "??" can't be grouped.
data Delivered { path: Text, site: Text, day: Int, build: Text }

fn Delivered.name(self) -> Str { crashes.file_name(@path) }

fn deliver(number: Int, edit rng: random.Rng) -> Delivered {
  crash = Delivered {
    path: "{["", "db/", "web 1/"][rng.below(3)]}core{[".", " no"][rng.below(2)]}{number}",
    site: ["parse", "parse", "parse", "flush", "flush", "connect", "??"][rng.below(7)],
    day: 1 + rng.below(5),
    build: ["4.2", "4.2", "4.20", "rc1", ""][rng.below(5)],
  }

  add_crash(crash.path, "abort {crash.site} serve main", crash.day, build: crash.build)
  crash
}

fn on_disk(delivered: [Delivered]) -> List<Delivered> {
  names = paths().map(path => "{crashes.file_name(path)}")
  delivered.filter(crash => names.has(crash.name()))
}

// Checks that each crash that isn't kept has one summary, and that the report's totals say so.
fn audit_count(seen: [Delivered], kept: [Delivered], result: CommandResult) {
  gone = seen.filter(crash => not kept.has(crash)).map(crash => crash.path)
  expect (recorded_paths("removed") + recorded_paths("missing")).sorted() == gone.sorted()
  totals = result.stdout.lines().filter(line => line.contains(" seen = ")).join(" ")
  expect totals.words().filter_map(word => word.to_int()) == [seen.size, kept.size, gone.size]
}

// Applies a budget with room for this many dumps, and checks the rules against the files.
fn apply_and_audit(delivered: [Delivered], cited: [Delivered], room: Int, retired: [Text] = []) {
  before = on_disk(delivered)
  required = before.filter(crash => {
    crash.site == "??" or cited.has(crash) or before.all(other => {
      other.site != crash.site or (crash.day, crash.path) <= (other.day, other.path)
    })
  })

  allowed = before.filter(crash => required.has(crash) or not retired.has(crash.build))
  retiring = retired.map(name => " --retire-build {name}").join("")
  result = run_command("apply d --budget {room}kB --incidents incidents.csv{retiring}")
  kept = on_disk(delivered)
  expect result.exit_code == if required.size > room { 3 } else { 0 }
  expect required.all(crash => kept.has(crash))
  expect kept.all(crash => allowed.has(crash))
  expect kept.size == room.clamp(required.size, allowed.size)
  for crash in kept {
    expect if crash.site == "??" {
      paths().has(crash.path)
    } else {
      path_of(crash.name()).contains("-{crash.site}/")
    }
  }

  for sample in kept.filter(crash => not required.has(crash)) {
    share = kept.count(crash => crash.site == sample.site)
    expect allowed.all(
      lost => kept.has(lost) or share <= kept.count(crash => crash.site == lost.site) + 1
    )
  }

  audit_count(delivered, kept, result)
}

// Reads a preview as a person would. For each first path, it returns whether the dump is removed,
// and its failure's folder.
fn rows_of(preview: Str) -> Map<Text, (Bool, Text)> {
  var rows = Map<Text, (Bool, Text)>(), folder = ""
  for line in preview.lines() {
    if line.starts_with("failures/") { folder = line.cut(' ').0 }
    is_removed = line.starts_with("  remove ")
    if not is_removed and not line.starts_with("  keep ") { continue }
    path = without_ids(line).cut_text("ID  ").1 else panic("each row has an id")
    rows[path.cut_text("  ").0] = (is_removed, folder)
  }

  rows
}

// Applies the saved plan whose preview had these rows, and checks the run against a plain model.
fn apply_saved_and_audit(
  seen: [Delivered],
  cited: [Delivered],
  rows: Map<Text, (Bool, Text)>,
  room: Int,
) {
  before = on_disk(seen)
  planned =
    before.filter(crash => rows.has(crash.path)).sorted_by(crash => (crash.day, crash.path[..]))
  var doomed = List<Delivered>(), remarks = List<Text>()
  for crash in planned {
    if rows.get(crash.path) is not some((true, _)) { continue }
    if planned.first_where(other => other.site == crash.site) == crash {
      remarks.push("Spared {crash.path} (earliest)")
    } else if cited.has(crash) {
      remarks.push("Spared {crash.path} (cited)")
    } else {
      doomed.push(crash)
    }
  }

  left = before.size - planned.size
  remarks.push("Left in place: {left.with_noun("dump", "dumps")}, {left}.0 kB.")

  result = run_command(apply_with_incidents)
  kept = on_disk(seen)
  expect kept == before.filter(crash => not doomed.has(crash))
  expect result.exit_code == if kept.size > room { 3 } else { 0 }
  expect remarks_in(result).filter(line => not line.starts_with("Warning")).join("\n")
    == remarks.join("\n")
  for crash in kept {
    expect match rows.get(crash.path) {
      some((_, folder)) => path_of(crash.name()).starts_with(folder)
      none => path_of(crash.name()) == crash.path
    }
  }

  expect recorded_paths("kept")
    == kept.map(crash => crash.path).filter(path => rows.has(path)).sorted()
  audit_count(seen, kept, result)
  expect result.stdout.contains("Remove {doomed.size} dump")
}

const build_names: List<Text> = ["4.2", "4.20", "rc1", "RC1"]

test "the rules hold as crashes arrive, incidents change and dumps go missing" (seed: u64)
    with scenarios {
  set_time_limit(120s)
  with_tool(() => {
    var rng = random.new(seed), delivered = List<Delivered>()
    for _ in 0..3 {
      filed = on_disk(delivered).filter(crash => crash.site != "??")
      if rng.below(2) == 0 and rng.choice(filed) is some(crash) {
        remove_file("d/{path_of(crash.name())}")
      }

      for _ in 0..6 { delivered.push(deliver(delivered.size, edit rng)) }

      cited = delivered.filter(_ => rng.below(6) == 0)
      names =
        cited.map(crash => if rng.below(2) == 0 { "{crash.name()}" } else { "/crash/{crash.path}" })
      everything = delivered.map(crash => crash.path)
      cite("INC-1,open,{names.join("; ")}\nINC-2,closed,{everything.join("; ")}\n")
      apply_and_audit(delivered, cited, rng.below(delivered.size))
    }
  })
}

test "whatever changes after a preview, only what it showed is carried out" (seed: u64)
    with scenarios {
  set_time_limit(120s)
  with_tool(() => {
    var rng = random.new(seed), seen = List<Delivered>()
    for _ in 0..4 { seen.push(deliver(seen.size, edit rng)) }
    if rng.below(2) == 0 { expect thin("apply d --budget 1G").exit_code == 0 }
    for _ in 0..5 { seen.push(deliver(seen.size, edit rng)) }
    room = rng.below(8)
    cite("INC-1,open,{seen[rng.below(seen.size)].path}\n")
    preview = run_command("plan d --budget {room}kB --incidents incidents.csv --save p.plan")
    var rows = rows_of(preview.stdout)
    expect rows.size == seen.count(crash => crash.site != "??")

    for number in 100..102 {
      // A dump that the ledger doesn't have leaves no trace if it goes, or is written over.
      if rng.choice(on_disk(seen)) is some(lost) {
        path = path_of(lost.name())
        if path == lost.path {
          seen.retain(crash => crash != lost)
          _ = rows.swap_remove(path)
        }

        if path == lost.path and rng.below(2) == 0 {
          add_crash(path, "abort {lost.site} serve main", lost.day, build: "{number}")
          seen.push(lost)
        } else {
          remove_file("d/{path}")
        }
      }

      seen.push(deliver(number, edit rng))
      cited = seen.filter(_ => rng.below(5) == 0)
      cite("INC-1,open,{cited.map(crash => crash.path).join("; ")}\n")
      apply_saved_and_audit(seen, cited, rows, room)
    }
  })
}

test "the rules hold as each run retires different builds" (seed: u64) with scenarios {
  set_time_limit(120s)
  with_tool(() => {
    var rng = random.new(seed), delivered = List<Delivered>()
    for _ in 0..2 {
      for _ in 0..7 { delivered.push(deliver(delivered.size, edit rng)) }
      cited = delivered.filter(_ => rng.below(6) == 0)
      cite("INC-1,open,{cited.map(crash => crash.path).join("; ")}\n")
      retired = build_names.filter(_ => rng.below(2) == 0)
      apply_and_audit(delivered, cited, rng.below(delivered.size + 1), retired)
    }
  })
}
