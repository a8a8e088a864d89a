// Words a plan for the person who runs the command.
import printf
import time
import unicode
import ./crashes { Crash }
import ./failures { Failure }
import ./plans { Plan, Tally }
import ./retention { Fate }
import ./saved_plans { SavedPlan }
import ./survey { Untouched }

table verdict(fate: Fate) -> Str {
  :earliest => "keep (earliest)"
  :cited    => "keep (cited)"
  :sample   => "keep (sample)"
  :remove   => "remove"
}

pub fn describe(plan: Plan) -> Text {
  proved require plan.fates.size == plan.survey.found.size
  claim result.contains(equation(plan.tally()))

  var positions = Map<Text, List<Size>>(), text = ""
  for at, found in plan.survey.found { positions.get_or_insert(found.crash.failure, []).push(at) }
  var gone_counts = Map<Text, Int>()
  for record in plan.survey.gone { gone_counts.increment(record.crash.failure) }
  for failure in plan.survey.failures {
    gone = gone_counts.get(failure.folder) else 0
    text.add(describe_failure(plan, failure, positions.get(failure.folder) else [], gone))
  }

  text.add(describe_files("Kept in place, since they can't be grouped:", plan.survey.ungrouped))
  text.add(describe_files("Left alone, and not counted:", plan.survey.strays))
  text.add(describe_warnings(plan) + equation(plan.tally()) + describe_budget(plan))
  if plan.is_over_budget() {
    text.add(
      "{excess(plan)}: the dumps that must stay take {size(plan.required_bytes)} by themselves.\n"
    )
  }

  text
}

// Leaves out what the preview has already shown.
pub fn describe_briefly(plan: Plan, saved: SavedPlan) -> Text {
  proved require plan.fates.size == plan.survey.found.size
  claim result.contains(equation(plan.tally()))

  var text = ""
  for at, found in plan.survey.found {
    if plan.fates[at] == :remove or not saved.removes(found.crash) { continue }
    text.add("Spared {printf.replace_control_chars(found.crash.path)} ({plan.fates[at].name})\n")
  }

  left = plan.survey.count_left_in_place()
  if left > 0 {
    bytes = size(plan.survey.bytes_left_in_place())
    text.add("Left in place: {left.with_noun("dump", "dumps")}, {bytes}.\n")
  }

  text.add(describe_warnings(plan) + equation(plan.tally()) + describe_budget(plan))
  if plan.is_over_budget() { text.add("{excess(plan)}.\n") }
  text
}

fn describe_warnings(plan: Plan) -> Text {
  var text = ""
  for warning in plan.cited.warnings {
    text.add("Warning: {printf.replace_control_chars(warning)}\n")
  }

  for record in plan.survey.gone {
    if record.status != :kept { continue }
    home = printf.replace_control_chars(record.crash.home())
    text.add("Warning: the kept dump {home} is missing. It now counts as a summary.\n")
  }

  text
}

fn describe_failure(plan: Plan, failure: Failure, positions: [Size], gone: Int) -> Text {
  removed = positions.count(at => plan.fates[at] == :remove)
  rows = positions.sorted_by(at => plan.fates[at] == :remove).map(at => row(plan, at))
  var text = "{crashes.failures_folder}/{failure.folder}/  {count(positions.size + gone)}"
  text.add(": keep {(positions.size - removed).with_commas()}, remove {removed.with_commas()}")
  if gone > 0 { text.add(", {gone.with_commas()} already gone") }
  text.add("\n  in {printf.replace_control_chars(failure.calls.join(" < "))}\n")
  "{text}{unicode.format_table(rows, [:left, :left, :right])}\n"
}

fn row(plan: Plan, at: Size) -> List<Text> {
  crash = plan.survey.found[at].crash
  var texts = ["", verdict(plan.fates[at])] + cells(crash)
  if plan.cited.incidents_by_id.get(crash.id) is some(names) { texts.push(names.join(", ")) }
  texts
}

fn cells(crash: Crash) -> List<Text> {
  [
    size(crash.bytes()),
    to_the_second(crash.time),
    or_dash(crash.build),
    or_dash(crash.machine),
    crash.id,
    crash.path,
  ]
}

fn describe_files(title: Str, files: [Untouched]) -> Text {
  if files.is_empty() { return "" }
  rows: List<List<Text>> = files.map(file => ["", size(file.bytes), "{file.path}: {file.reason}"])
  "{title}\n{unicode.format_table(rows, [:left, :right])}\n"
}

fn equation(tally: Tally) -> Text {
  kept = tally.kept.with_noun("kept dump", "kept dumps")
  summaries = tally.summaries.with_noun("removal summary", "removal summaries")
  "{count(tally.seen)} seen = {kept} + {summaries}\n"
}

fn describe_budget(plan: Plan) -> Text {
  var removed = 0, removed_bytes = 0
  for at, found in plan.survey.found {
    if plan.fates[at] != :remove { continue }
    removed += 1
    removed_bytes += found.crash.bytes()
  }

  kept = "Keep {size(plan.kept_bytes)} of a {size(plan.budget)} budget."
  "{kept} Remove {removed.with_noun("dump", "dumps")}, {size(removed_bytes)}.\n"
}

fn excess(plan: Plan) -> Text { "OVER BUDGET by {size(plan.required_bytes - plan.budget)}" }

fn count(crashes: Int) -> Text { crashes.with_noun("crash", "crashes") }

fn size(bytes: Int) -> Text { printf.format_size(bytes, :decimal) }

fn or_dash(value: Str) -> Text {
  if value.is_empty() { "-" } else { value }
}

fn to_the_second(moment: Moment) -> Text { "{time.format(moment).cut('.').0}Z" }
