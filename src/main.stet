// Runs `plan` and `apply`. README.md describes the files that they work on.
part command_line, main_terms

import cli
import codec
import csv
import io
import settings
import system
import ./citations
import ./incidents { Citation }
import ./ledgers
import ./nesting
import ./plans { BuildName, Plan }
import ./report
import ./saved_plans { SavedPlan, Stale }
import ./signatures { Percent }
import ./survey { Rules }
import ./thinning

claim never uses files except [
  files.read,
  io.Folder.lock,
  io.Folder.open_to_edit,
  io.save_new,
  thinning.carry_out,
]

// Only `apply` carries out a plan, and it's made from what was given: the incidents, and either a
// saved plan or a budget and the builds to retire.
claim before thinning.carry_out(_, plan) {
  any cli.read<Command>(_, _, _, _, _) returned command {
    command is :apply(_, given, options)
      and if given.plan is some(file) {
        was_followed(plan, file, options)
      } else {
        given.budget is some(budget) and was_planned(plan, budget, given.retired, options)
      }
  }
}

// No file is changed while a cited name is unmatched, unless that's allowed.
claim before thinning.carry_out(_, plan) {
  any cli.read<Command>(_, _, _, _, _) returned command {
    command is :apply(_, _, options) and (options.allow_unmatched or was_all_matched(plan, options))
  }
}

const failed: u8 = 1
const over_budget: u8 = 3
const unmatched: u8 = 4
const stale: u8 = 5

fn make_plan(folder: io.Folder, full_path: Str, source: Source, options: Options) -> Plan {
  match source {
    :afresh(FreshInputs { budget, rules, retired }) =>
      plans.make(survey.take_stock(folder, rules), read_citations(options), budget, retired)
    :saved(saved) => {
      // The survey comes first, since a new plan wouldn't help a folder that it refuses.
      stock = survey.take_stock(folder, saved.rules)
      if saved.folder != full_path { fail Stale.other_folder(saved.folder) }
      if not saved.is_up_to_date(stock.ledger) { fail Stale.ledger_changed }
      plans.follow(stock, read_citations(options), saved)
    }
  }
}

// A name that matches nothing may be a slip for a dump that the plan would remove.
fn is_blocked(plan: Plan, options: Options) -> Bool {
  not plan.unmatched.is_empty() and not options.allow_unmatched
}

fn run_plan(dir: Path, given: PlanOptions, options: Options) -> u8 {
  claim never uses files except [files.read, io.Folder.lock, io.save_new]
  claim before io.save_new(file, _, _) {
    given.save?.path() == file and io.is_within(file, dir) returned false
  }

  // What's saved is the plan that's shown.
  claim before report.describe(shown) {
    every saved_plans.of(saved, _, _, _) returned _ { identical(saved, shown) }
  }

  claim before io.save_new(_, contents, _) {
    any saved_plans.of(_, _, _, _) returned saved { contents == saved_plans.encode(saved).bytes }
  }

  inputs = read_fresh_inputs(given.budget, given.similarity, given.wrappers, given.retired)
  folder = io.Folder.open_to_read(dir)
  save = given.save?.path()
  if save is some(file) { check_save_file(file, dir) }

  full_path = io.real_path(dir)
  plan = lock_and_check_above(folder, full_path, shared: true, () => {
    make_plan(folder, full_path, :afresh(inputs), options)
  })

  if save is some(file) and not is_blocked(plan, options) {
    write_saved_plan(file, plan, inputs.rules, full_path)
  }

  io.write_stdout("{report.describe(plan)}This is a preview. Nothing was changed.\n")
  if is_blocked(plan, options) {
    unmatched
  } else if plan.is_over_budget() {
    over_budget
  } else {
    0
  }
}

fn write_saved_plan(file: Path, plan: Plan, rules: Rules, full_path: Str) {
  id = codec.hex(Random.bytes(16))
  io.save_new(file, saved_plans.encode(saved_plans.of(plan, rules, full_path, id)))
}

// The report is printed last, so that a closed pipe can't stop the work.
fn run_apply(dir: Path, given: ApplyOptions, options: Options) -> u8 {
  source = read_source(given)
  folder = io.Folder.open_to_edit(dir)
  full_path = io.real_path(dir)
  (plan, errors) = lock_and_check_above(folder, full_path, shared: false, () => {
    made = make_plan(folder, full_path, source, options)
    (made, if is_blocked(made, options) { [] } else { thinning.carry_out(folder, made) })
  })

  prove plan.fates.size == plan.survey.found.size
  if is_blocked(plan, options) {
    for message in plan.unmatched { _ = complain(message) }
    _ = complain(
      "Nothing was changed. Mend the incidents file, or give --allow-unmatched to go ahead."
    )
    return unmatched
  }

  for e in errors { _ = complain("{e}") }
  ending = if errors.is_empty() {
    "Done."
  } else {
    "Not finished: {errors.size.with_noun("dump", "dumps")} couldn't be filed or removed. Run it again."
  }

  description = match source {
    :afresh(_) => report.describe(plan)
    :saved(saved) => report.describe_briefly(plan, saved)
  }

  io.write_stdout("{description}{ending}\n")
  if not errors.is_empty() { failed } else if plan.is_over_budget() { over_budget } else { 0 }
}

// Does the work with the folder locked, or fails if a folder above it has a ledger.
//
// The lock isn't held while printing, so that an open pager doesn't keep other runs waiting.
fn lock_and_check_above<T: Owned, E>(
  folder: io.Folder,
  full_path: Str,
  shared: Bool,
  work: fn() -> T fails E,
) -> T {
  _lock = folder.lock(shared: shared)
  _locks_above = nesting.guard_above(full_path)
  work()
}

fn run() -> u8 {
  match cli.read<Command>("thinner", reject_repeats: true) {
    :plan(dir, given, options) => run_plan(dir.path(), given, options)
    :apply(dir, given, options) => run_apply(dir.path(), given, options)
  }
}

fn complain(message: Str, exit_code: u8 = failed) -> u8 {
  io.report(exit_code, "thinner: {system.unquoted_line(message)}")
}

fn main() -> u8 {
  run() catch failure {
    match failure {
      cli.Error(e) => cli.report(e)
      csv.ParseError(e) => complain("the incidents file: {e}")
      csv.RecordError(e) => complain("the incidents file: {e}")
      ledgers.Damaged(e) =>
        complain("line {e.line_number} of {ledgers.path} is damaged: {e.reason}")
      nesting.OtherLedger(other) => complain(
        "found {other.path}, and one thinned folder can't be inside another. Nothing was changed."
      )
      saved_plans.NotAPlan(_) => complain("the file given to --plan isn't a plan, or is cut short")
      SaveInsideFolder(_) => complain("--save can't name a file inside the folder")
      Stale(why) => complain("{why}, so make a new plan. Nothing was changed.", stale)
      io.Error(e) => complain("{e}")
    }
  }
}
