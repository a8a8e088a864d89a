import io
import system { FakeDisk }
import ./fake_folder { add, look, rules }
import ./incidents { citing }
import ./saved_plans

with Fs, Disk, FileInfo, FileControl = FakeDisk.new()

// Adds a crash whose dump and stack take 37 bytes, if its site has five letters.
fn add_crash(path: Str, site: Str, day: Int) {
  add(path, "time: 2027-01-0{day}T00:00:00Z\n{site}\n")
}

fn save_plan(budget: Size, cell: Str = "") -> SavedPlan {
  saved_plans.of(make(look(), citing(cell), budget, retired: []), rules, "/d", "7")
}

fn fates_in(plan: Plan) -> Text {
  var rows = List<Text>()
  for at, found in plan.survey.found { rows.push("{found.at} {plan.fates[at].name}") }
  rows.join(", ")
}

test "a saved plan's dumps stay if it kept them, or if they're cited now" {
  for day in 1..=4 { add_crash("core.{day}", "parse", day) }
  saved = save_plan(0, "core.2")
  plan = follow(look(), citing("core.4"), saved)
  expect fates_in(plan) == "core.1 earliest, core.2 sample, core.3 remove, core.4 cited"
  expect plan.kept_bytes == 111 and plan.is_over_budget()
}

test "a dump that wasn't previewed is counted, but isn't recorded or taken for the earliest" {
  for day in 2..=4 { add_crash("core.{day}", "parse", day) }
  saved = save_plan(37)
  add_crash("core.1", "parse", 1)
  add_crash("core.2", "parse", 5)
  add_crash("core.5", "?????", 5)
  plan = follow(look(), citing("core.1 {look().found[0].crash.id}"), saved)
  expect fates_in(plan) == "core.3 earliest, core.4 remove"
  expect plan.tally() == Tally { seen: 5, kept: 4, summaries: 1 } and plan.kept_bytes == 148
  expect plan.ledger().records.map(record => record.crash.path) == ["core.3", "core.4"]
  expect plan.unmatched.is_empty() and plan.cited.warnings.is_empty()
}

test "a planned dump keeps its previewed failure, whatever has come or gone" {
  add_crash("core.2", "flush", 2)
  add_crash("core.3", "parse", 3)
  saved = save_plan(0)
  io.remove("d/core.2")
  if each(false, true) {
    add_crash("core.0", "serve", 1)
    add_crash("core.1", "write", 1)
  }

  ledger = follow(look(), [], saved).ledger()
  expect ledger.failures.map(failure => failure.folder) == ["002-parse"]
  expect ledger.records.map(record => record.crash.failure) == ["002-parse"]
}
