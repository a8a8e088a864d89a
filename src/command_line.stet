// Declares the commands and their options, and reads what those name. The comments on the commands
// and the options are the text of --help.
part of main

// Groups crash dumps by call stack, and keeps a varied sample of each failure.
type Command =
  | plan(dir: cli.File, PlanOptions, Options)    // preview the folders and the dumps to remove
  | apply(dir: cli.File, ApplyOptions, Options)  // file the kept dumps, and remove the rest

// This is just above the similarity of two stacks that differ in the crash site's caller.
const default_similarity = 81

data PlanOptions {
  budget: Text,                              // disk space for the kept dumps, such as 500GB or 2TiB
  similarity: Percent = default_similarity,  // how alike two stacks of one failure must be
  wrappers: List<Text>,                      // another wrapper call to ignore, which may end with *
  retired: List<BuildName>,                  // a build to keep no samples from
  save: cli.File?,                           // save the plan in this new file, for apply --plan
}

data ApplyOptions {
  budget: Text?,  // disk space for the kept dumps, such as 500GB or 2TiB (required without --plan)
  similarity: Percent?,  // how alike two stacks of one failure must be (81 by default)
  wrappers: List<Text>,  // another wrapper call to ignore, which may end with *
  retired: List<BuildName>,  // a build to keep no samples from
  plan: cli.File?,  // carry out only this plan, which plan --save made
}
  where budget is not none or plan is not none, "--budget is needed",
    plan is none or budget is none and similarity is none and wrappers.is_empty(),
    "--plan can't be given with --budget, --wrapper or --similarity",
    plan is none or retired.is_empty(), "--plan can't be given with --retire-build"

// Forgetting the incidents would remove their dumps, so the command line has to mention them.
data Options {
  incidents: cli.File?,   // a CSV file with the columns incident, status and dump
  no_incidents: Bool,     // say that no incident cites a dump
  allow_unmatched: Bool,  // go ahead even if an open incident cites a name that matches nothing
} where (incidents is none) == no_incidents, "give either --incidents FILE or --no-incidents"

Command is cli.Cli
Options is cli.Cli

PlanOptions is cli.Cli {
  budget as "--budget SIZE",
  similarity as "--similarity PERCENT",
  wrappers as "--wrapper NAME",
  retired as "--retire-build NAME",
  save as "--save FILE"
}

ApplyOptions is cli.Cli {
  budget as "--budget SIZE",
  similarity as "--similarity PERCENT",
  wrappers as "--wrapper NAME",
  retired as "--retire-build NAME",
  plan as "--plan FILE"
}

// Where a run's plan comes from.
type Source = afresh(FreshInputs) | saved(SavedPlan)

// What a fresh plan is made from, apart from the folder and the incidents.
data FreshInputs { budget: Size, rules: Rules, retired: List<BuildName> }

data SaveInsideFolder {}

fn read_source(given: ApplyOptions) -> Source {
  if given.plan is some(file) { return :saved(saved_plans.decode(io.read(file.path()))) }

  budget = given.budget else panic("the options have a budget if they have no plan")
  similarity = given.similarity else default_similarity
  :afresh(read_fresh_inputs(budget, similarity, given.wrappers, given.retired))
}

fn read_fresh_inputs(
  budget: Str,
  similarity: Percent,
  wrappers: [Text],
  retired: [BuildName],
) -> FreshInputs {
  FreshInputs {
    budget: read_budget(budget),
    rules: Rules { min_similarity: similarity, extra_wrappers: wrappers },
    retired,
  }
}

fn read_budget(text: Str) -> Size {
  parse_budget(text)
    else fail cli.invalid("thinner", "--budget has to be a size with a unit, such as 500GB")
}

// A unit is required, since "500" would otherwise mean 500 bytes and remove nearly everything.
fn parse_budget(text: Str) -> Size? {
  if not (try text.bytes.last()).is_letter() { return none }
  Size.of(try settings.SizeBase.decimal.parse_size(text))
}

// Fails unless `plan` may save to this file. It's called before the planning, which can be slow.
fn check_save_file(file: Path, dir: Path) {
  if io.exists(file) { fail io.error(file, :exists) }
  if io.is_within(file, dir) { fail SaveInsideFolder {} }
}

fn read_citations(options: Options) -> List<Citation> {
  file = options.incidents else return []
  incidents.parse(io.read_text(file.path()))
}
