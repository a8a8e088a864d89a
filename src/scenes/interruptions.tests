// Runs that are cut off, that overlap, or whose files change under them.
import file_details
import random
import sim
import server/scenarios {
  CommandResult, check_concurrent, power_loss, read_file, remove_file, run_command, write_file,
}
import ../crashes
import ../main { with_tool }
import ./commands { apply_with_incidents, remarks_in, save_plan, thin }
import ./disk { add_crash, add_outage, cite, dump_names, on_machine, path_of, paths, recorded }

table Concurrent | arguments: Str {
  plan           | "plan d --budget 3kB --no-incidents"
  apply          | "apply d --budget 3kB --no-incidents"
  apply_tightly  | "apply d --budget 2kB --no-incidents"
}

// The next run has to remove a filed dump and a new one, and to file a cited one and a new one.
fn add_half_filed_outage() {
  for day in 1..=2 { add_crash("core.{day}", "parse serve main", day) }
  expect thin("apply d --budget 2kB").exit_code == 0
  for day in 3..=4 { add_crash("core.{day}", "parse serve main", day) }
  add_crash("db/core.5", "flush main", 5)
  cite("INC-1,open,core.3\n")
}

// Thins that outage with faults, and checks that however far it got, no crash was lost.
// `exit_code` is that of a run that finishes.
fn run_with_faults(command: Str, exit_code: Int, kept: [Str]) {
  if simulate(() => run_command(command).exit_code) == exit_code {
    power_loss()
    expect dump_names() == kept.join(" ")
  }

  for name in kept { expect dump_names().contains(name) }
  for name in ["core.2", "core.4"] {
    expect dump_names().contains(name) or recorded("removed").contains(name)
  }
}

// Checks the ledger and every file, once that outage has been thinned.
fn expect_finished(left_in_place: [Text]) {
  expect recorded("kept") == "core.1 core.3 db/core.5" and recorded("removed") == "core.2 core.4"
  filed = paths().filter(path => path.starts_with("failures/"))
  expect filed.map(path => "{crashes.file_name(path)}").join(" ")
    == "core.1 core.1.stack core.3 core.3.stack core.5 core.5.stack ledger.jsonl"
  expect paths().filter(path => not filed.has(path)) == left_in_place
}

// Runs a command, and does something else just before one of its file operations. The second result
// is none if the command had fewer.
fn thin_during<T: Owned>(
  arguments: Str,
  operation: Int,
  meanwhile: concurrent fn() -> T,
) -> (CommandResult, T?) {
  sim.pause_at_file_operation(operation, 1m, () => thin(arguments), _ => meanwhile())
}

type Mishap = overwritten | taken_away

test "two commands at once act as if one ran after the other" (
  first: Concurrent,
  second: Concurrent,
) with scenarios {
  with_tool(() => {
    add_outage()
    check_concurrent(first.arguments, second.arguments)
  })
}

test "two runs at once act as if one ran after the other, with saved plans too" with scenarios {
  with_tool(() => {
    add_outage()
    save_plan("3kB")
    save_plan("2kB", "tight.plan")
    other = each("--plan p.plan", "--plan tight.plan", "--budget 2kB")
    check_concurrent("apply d --plan p.plan --no-incidents", "apply d {other} --no-incidents")
  })
}

test "whatever fails, no crash is lost or counted twice, and a second run finishes" with scenarios {
  set_time_limit(120s)
  with_tool(() => {
    add_half_filed_outage()
    options = "d --budget 3kB --incidents incidents.csv"
    run_with_faults("apply {options}", exit_code: 0, kept: ["core.1", "core.3", "core.5"])

    totals = "5 crashes seen = 3 kept dumps + 2 removal summaries"
    expect run_command("plan {options}").stdout.contains(totals)
    finished = run_command("apply {options}")
    expect finished.exit_code == 0 and finished.stdout.contains(totals)
    expect_finished(left_in_place: [])
  })
}

test "whatever fails, a second run of a saved plan finishes it, and removes nothing else"
    with scenarios {
  set_time_limit(120s)
  with_tool(() => {
    add_half_filed_outage()
    save_plan("2kB")  // This doesn't read the incidents, so core.3 has to be spared.
    add_crash("core.6", "parse serve main", 6)
    run_with_faults(apply_with_incidents, exit_code: 3, kept: [
      "core.1", "core.3", "core.5", "core.6",
    ])

    finished = run_command(apply_with_incidents)
    expect remarks_in(finished) == ["Spared core.3 (cited)", "Left in place: 1 dump, 1.0 kB."]
    expect finished.exit_code == 3
    expect finished.stdout.contains("6 crashes seen = 4 kept dumps + 2 removal summaries")
    expect_finished(left_in_place: ["core.6", "core.6.stack"])
  })
}

test "a crash that takes a doomed dump's name during a run isn't removed" with scenarios {
  with_tool(() => {
    add_outage()
    operation = each(1..=150)
    (_, arrival) = thin_during("apply d --budget 2kB", operation, () => {
      // Nothing can guard the instant between the last look at a dump and its removal, so the new
      // crash only comes while the dump before it is still there.
      is_in_time = read_file("d/core.2") is not none
      if is_in_time { add_crash("core.4", "connect main", 9) }
      is_in_time
    })

    if operation == 150 { expect arrival == false }  // So no earlier operation was left out.
    if arrival != true { return }
    expect thin("apply d --budget 3kB").exit_code == 0
    expect path_of("core.4").starts_with("failures/003-connect/")
  })
}

test "a failure keeps its other dumps if its earliest is overwritten during a run" with scenarios {
  set_time_limit(120s)
  with_tool(() => {
    for day in 1..=3 { add_crash("web-{day}/core", "flush main", day) }
    for day in 4..=5 { add_crash("core.{day}", "parse main", day) }
    operation = each(1..=80)
    (result, arrival) = thin_during("apply d --budget 2kB", operation, () => {
      is_in_time = recorded("removed") != "" and paths().has("web-2/core.stack")
      if is_in_time { add_crash("web-1/core", "parse main", 6) }
      is_in_time
    })

    if operation == 80 { expect arrival != true and dump_names() == "core core.4" }
    if arrival != true { return }
    expect dump_names() == "core core core core.4" and path_of("core.4").starts_with("failures/")
    expect result.exit_code == 1 and result.stdout.contains("Not finished: 3 dumps")
    expect result.stderr.contains("web-3/core wasn't removed")
      and result.stderr.contains("web-1/core")

    next = thin("apply d --budget 2kB")
    expect next.exit_code == 0 and next.stdout.contains("6 crashes seen = 2 kept dumps + 4 removal")
    expect recorded("kept") == "core.4 web-2/core" and recorded("missing") == "web-1/core"
  })
}

test "once an earliest dump has changed or gone, no other removal in its failure begins" (
  mishap: Mishap,
  strikes_empty: Bool,
  is_filed: Bool,
  is_saved: Bool,
  seed: u64,
) with scenarios {
  set_time_limit(120s)
  with_tool(() => {
    // Both core.1 and core.2 are kept as earliest, since core.1 is empty.
    for day in 1..=5 { add_crash("core.{day}", "flush main", day) }
    write_file("d/core.1", "")
    for day in 6..=7 { add_crash("core.{day}", "parse main", day) }
    if is_filed { expect thin("apply d --budget 1G").exit_code == 0 }
    if is_saved { save_plan("3kB") }
    command = if is_saved { "apply d --plan p.plan" } else { "apply d --budget 3kB" }
    victim = if strikes_empty { "core.1" } else { "core.2" }
    var rng = random.new(seed)
    (result, struck) = thin_during(command, 1 + rng.below(300), () => {
      // The folder has been read once the summaries are saved, and core.7 is the last to go.
      if recorded("removed") == "" or not dump_names().contains("core.7") { return List<Text>() }
      match mishap {
        :overwritten => write_file("d/{path_of(victim)}", "another crash")
        :taken_away => remove_file("d/{path_of(victim)}")
      }

      paths()
    })

    before = struck else []
    if before.is_empty() { return }
    for path in before {
      is_whole = before.has("{path}.stack")
      if is_whole and crashes.file_name(path) is "core.3" | "core.4" | "core.5" {
        expect paths().has(path)
      }
    }

    expect result.exit_code == 1 and result.stderr.contains(victim)
    expect path_of("core.6").starts_with("failures/") and not dump_names().contains("core.7")

    // A dump that's overwritten is one more crash, unless it was filed.
    seen = if mishap == :overwritten and not is_filed { 8 } else { 7 }
    left = dump_names()
    expect thin(command).stdout.contains("{seen} crashes seen")
    heir = ["core.3", "core.4", "core.5"].first_where(name => left.contains(name)) else return
    is_needed = not strikes_empty and (mishap == :taken_away or not is_filed)
    if is_needed {
      expect dump_names().contains(heir) and recorded("kept").contains(heir)
    }
  })
}

test "a dump that can't be removed doesn't hold up the others" with scenarios {
  with_tool(() => {
    add_outage()
    add_crash("locked/core.0", "parse serve main", 2)
    on_machine(() => file_details.chmod("d/locked", 0o555))
    result = thin("apply d --budget 2kB")
    expect result.exit_code == 1 and result.stderr.contains("locked/core.0")
    expect result.stdout.contains("Not finished: 1 dump couldn't be filed or removed.")
    expect dump_names() == "core.0 core.1 core.5"
  })
}
