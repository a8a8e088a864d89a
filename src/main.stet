// The command line. README.md describes the files that it works on.
import cli
import codec
import csv
import io
import settings
import system
import ./incidents { Citation }
import ./ledgers
import ./plans { Plan }
import ./previews
import ./report
import ./signatures { Percent }
import ./survey { Rules }
import ./thinning

// Groups crash dumps by call stack, and keeps a varied sample of each failure.
type Command =
  | plan(dir: cli.File, Options, Saving)  // preview the folders and the dumps to remove
  | apply(dir: cli.File, Options)         // file the kept dumps, and remove the rest

// Forgetting the incidents would remove their dumps, so the command line has to mention them.
// The default similarity is just above that of two stacks that differ in the crash site's caller.
data Options {
  budget: Text,              // disk space for the kept dumps, such as 500GB or 2TiB
  incidents: cli.File?,      // a CSV file with the columns incident, status and dump
  no_incidents: Bool,        // say that no incident cites a dump
  allow_unmatched: Bool,     // go ahead even if an open incident cites a name that matches nothing
  similarity: Percent = 81,  // how alike two stacks of one failure must be
  wrappers: List<Text>,      // another wrapper call to ignore, which may end with *
} where (incidents is none) == no_incidents, "give either --incidents FILE or --no-incidents"

data Saving {
  save: cli.File?,  // save the plan in this new file, for apply --plan
}

Command is cli.Cli
Saving is cli.Cli { save as "--save FILE" }

Options is cli.Cli {
  budget as "--budget SIZE", similarity as "--similarity PERCENT", wrappers as "--wrapper NAME"
}

claim never uses files except [
  files.read,
  io.Folder.lock,
  io.Folder.open_to_edit,
  io.save_new,
  thinning.carry_out,
]

// Only `apply` carries out a plan, and it's made from the budget and incidents that were given.
claim before thinning.carry_out(_, plan) {
  any cli.read<Command>(_, _, _, _, _) returned command {
    command is :apply(_, options) and was_planned(plan, options)
  }
}

// No file is changed while a cited name is unmatched, unless that's allowed.
claim before thinning.carry_out(_, plan) {
  any cli.read<Command>(_, _, _, _, _) returned command {
    command is :apply(_, options) and (options.allow_unmatched or was_all_matched(plan, options))
  }
}

spec fn was_all_matched(plan: Plan, options: Options) -> Bool {
  any plans.make(_, rows, _) returned _ {
    were_read(rows, options) and plans.are_all_matched(plan.survey, rows)
  }
}

spec fn was_planned(plan: Plan, options: Options) -> Bool {
  (any survey.take_stock(_, _) returned stock { identical(stock, plan.survey) })
    and any plans.make(_, rows, budget) returned made {
      identical(made, plan) and budget == parse_budget(options.budget) and were_read(rows, options)
    }
}

spec fn were_read(rows: [Citation], options: Options) -> Bool {
  if options.incidents is some(file) {
    any io.read_text(path, _) returned text {
      path == file.path()
        and any incidents.parse(parsed) returned all { parsed == text and all == rows }
    }
  } else {
    rows.is_empty()
  }
}

const failed: u8 = 1
const over_budget: u8 = 3
const unmatched: u8 = 4

// A unit is required, since "500" would otherwise mean 500 bytes and remove nearly everything.
fn parse_budget(text: Str) -> Size? {
  if not (try text.bytes.last()).is_letter() { return none }
  Size.of(try settings.SizeBase.decimal.parse_size(text))
}

fn read_budget(options: Options) -> Size {
  parse_budget(options.budget)
    else fail cli.invalid("thinner", "--budget has to be a size with a unit, such as 500GB")
}

fn read_citations(options: Options) -> List<Citation> {
  file = options.incidents else return []
  incidents.parse(io.read_text(file.path()))
}

fn Options.rules(self) -> Rules {
  Rules { min_similarity: @similarity, extra_wrappers: @wrappers }
}

fn make_plan(folder: io.Folder, budget: Size, options: Options) -> Plan {
  plans.make(survey.take_stock(folder, options.rules()), read_citations(options), budget)
}

// A name that matches nothing may be a slip for a dump that the plan would remove.
fn is_blocked(plan: Plan, options: Options) -> Bool {
  not plan.unmatched.is_empty() and not options.allow_unmatched
}

fn preview(dir: Path, options: Options, save: Path?) -> u8 {
  claim never uses files except [files.read, io.Folder.lock, io.save_new]
  claim before io.save_new(file, _, _) { save == file and io.is_within(file, dir) returned false }

  budget = read_budget(options)
  folder = io.Folder.open_to_read(dir)
  if save is some(file) {
    if io.exists(file) { fail io.error(file, :exists) }
    if io.is_within(file, dir) {
      return complain("--save can't name a file inside the folder")
    }
  }

  plan = locked(folder, shared: true, () => make_plan(folder, budget, options))
  if save is some(file) and not is_blocked(plan, options) {
    saved = previews.of(plan, options.rules(), io.real_path(dir), codec.hex(Random.bytes(16)))
    io.save_new(file, previews.encode(saved))
  }

  io.write_stdout("{report.describe(plan)}This is a preview. Nothing was changed.\n")
  if is_blocked(plan, options) {
    unmatched
  } else if plan.is_over_budget() {
    over_budget
  } else {
    0
  }
}

// The report is printed last, so that a closed pipe can't stop the work.
fn apply(dir: Path, options: Options) -> u8 {
  budget = read_budget(options)
  folder = io.Folder.open_to_edit(dir)
  (plan, errors) = locked(folder, shared: false, () => {
    made = make_plan(folder, budget, options)
    (made, if is_blocked(made, options) { [] } else { thinning.carry_out(folder, made) })
  })

  prove plan.fates.size == plan.survey.found.size
  if is_blocked(plan, options) {
    for message in plan.unmatched { _ = complain(message) }
    _ = complain(
      "Nothing was changed. Mend the incidents file, or give --allow-unmatched to go ahead."
    )
    return unmatched
  }

  for e in errors { _ = complain("{e}") }
  ending = if errors.is_empty() {
    "Done."
  } else {
    "Not finished: {errors.size.with_noun("dump", "dumps")} couldn't be filed or removed. Run it again."
  }

  io.write_stdout("{report.describe(plan)}{ending}\n")
  if not errors.is_empty() { failed } else if plan.is_over_budget() { over_budget } else { 0 }
}

// The lock isn't held while printing, so that an open pager doesn't keep other runs waiting.
fn locked<T: Owned, E>(folder: io.Folder, shared: Bool, work: fn() -> T fails E) -> T {
  _lock = folder.lock(shared: shared)
  work()
}

fn run() -> u8 {
  match cli.read<Command>("thinner") {
    :plan(dir, options, saving) => preview(dir.path(), options, saving.save?.path())
    :apply(dir, options) => apply(dir.path(), options)
  }
}

fn complain(message: Str) -> u8 {
  io.report(failed, "thinner: {system.unquoted_line(message)}")
}

fn main() -> u8 {
  run() catch failure {
    match failure {
      cli.Error(e) => cli.report(e)
      csv.ParseError(e) => complain("the incidents file: {e}")
      csv.RecordError(e) => complain("the incidents file: {e}")
      ledgers.Damaged(e) =>
        complain("line {e.line_number} of {ledgers.path} is damaged: {e.reason}")
      io.Error(e) => complain("{e}")
    }
  }
}
