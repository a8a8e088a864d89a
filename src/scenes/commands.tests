// Runs commands on the simulated machine, and reads what they print.
import codec
import server/scenarios { CommandResult, run_command }
import ./disk { all_files }

pub fn thin(arguments: Str) -> CommandResult { run_command("{arguments} --no-incidents") }

pub fn save_plan(budget: Str, file: Str = "p.plan") {
  expect thin("plan d --budget {budget} --save {file}").exit_code is 0 | 3
}

pub const apply_with_incidents = "apply d --plan p.plan --incidents incidents.csv"

// Runs a command that has to change nothing, and print only to standard error.
pub fn expect_refusal(command: Str, exit_code: Int, message: Str) {
  before = all_files()
  result = run_command(command)
  expect result.exit_code == exit_code and result.stdout == "" and result.stderr.contains(message)
  expect all_files() == before
}

// Ids depend on the simulated clock, so they're replaced with ID.
pub fn without_ids(text: Str) -> Text {
  var plain = "{text}"
  for word in text.words() {
    if word.size == 16 and codec.from_hex(word) is not none { plain = plain.replace(word, "ID") }
  }

  plain
}

pub fn failures_in(result: CommandResult) -> Text {
  headings = result.stdout.lines().filter_map(line => line.strip_prefix("failures/"))
  headings.map(heading => heading.cut('/').0).join(" ")
}

pub fn removals_in(result: CommandResult) -> Text {
  rows = result.stdout.lines().filter(line => line.starts_with("  remove "))
  rows.filter_map(row => row.cut_last(' ').1).join(" ")
}

// Returns the short report's lines before its totals.
pub fn remarks_in(result: CommandResult) -> List<Str> {
  lines = result.stdout.lines()
  lines.first_items(lines.find_where(line => line.contains(" seen = ")) else panic("no totals"))
}
