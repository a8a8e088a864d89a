// Turns a survey into a plan, which gives every crash a fate.
part following, plan_terms

import ./citations { Cited }
import ./crashes { Crash }
import ./fairness
import ./incidents { Citation }
import ./ledgers { Ledger, Receipt, Record }
import ./retention { Dump, Fate }
import ./sampling
import ./saved_plans { SavedPlan }
import ./site_files { SiteFiles }
import ./survey { Found, Survey }

// `fates` has an item for each of `survey.found`. The byte counts include the dumps left in place.
pub data Plan {
  survey: Survey,
  fates: List<Fate>,
  cited: Cited,
  unmatched: Set<Text>,  // This has a message for each cited name that matches nothing.
  budget: Size,
  required_bytes: Int,
  kept_bytes: Int,
  receipt: Receipt?,  // This goes in the ledger.
}

// A crash without a build has an empty one, so no name matches it.
pub type BuildName = Text where not it.is_empty(), "can't be empty"

// `rows` has all the rows of the incidents file.
pub fn make(take survey: Survey, rows: [Citation], budget: Size, retired: [BuildName]) -> Plan {
  claim identical(result.survey, old survey) and result.fates.size == result.survey.found.size

  claim result.keeps_earliest()
  claim result.keeps_earliest_not_empty()
  claim result.keeps_cited(rows)
  claim every at, found in result.survey.found {
    if result.cited.incidents_by_id.has(found.crash.id) { result.fates[at] != :remove }
  }

  claim if result.unmatched.is_empty() { citations.are_all_matched(result.survey, rows) }

  // The plan says that it's over the budget exactly when what it keeps is.
  claim result.kept_bytes
    == bytes_kept(result.survey.found, result.fates)
      + result.survey.ungrouped.sum(dump => dump.bytes)
  claim result.is_over_budget() == (result.kept_bytes > budget)

  // No sample is spent on a retired build.
  claim every at, found in result.survey.found {
    if is_from(retired, found.crash) { result.fates[at] != :sample }
  }

  // Over the budget, or from a retired build, only cited and earliest dumps stay, and the earliest
  // that aren't empty.
  claim every at, found in result.survey.found {
    if (result.is_over_budget() or is_from(retired, found.crash)) and result.fates[at] != :remove {
      result.is_cited_or_earliest(found.crash)
    }
  }

  // Nothing is removed that there was room for, unless its build is retired.
  claim every at, found in result.survey.found {
    if result.fates[at] == :remove and not is_from(retired, found.crash) {
      result.kept_bytes + found.crash.dump_bytes + found.crash.stack_bytes > budget
    }
  }

  // The failures take fair turns, so a noisy one can't crowd out a rare one.
  spec planned = as_dumps(result.survey, result.cited, retired)
  spec available = budget - result.survey.ungrouped.sum(dump => dump.bytes)
  claim fairness.is_fair(planned, result.fates, available, crash_counts(result.survey))
  claim fairness.crowds_nothing_out(planned, result.fates, available, crash_counts(result.survey))

  cited = citations.find_cited(survey, rows)
  dumps = as_dumps(survey, cited, retired)
  ungrouped_bytes = survey.ungrouped.sum(dump => dump.bytes)
  room = budget - ungrouped_bytes
  counts = crash_counts(survey)
  samples = sampling.picks(dumps, room, counts)
  proof fairness.fair_turns_crowd_nothing_out(dumps, room, counts, samples)
  decision = retention.decide(dumps, room, samples)
  Plan {
    survey,
    fates: decision.fates,
    cited,
    unmatched: citations.find_unmatched(survey, rows),
    budget,
    required_bytes: decision.required_bytes + ungrouped_bytes,
    kept_bytes: decision.kept_bytes + ungrouped_bytes,
    receipt: survey.ledger.receipt,
  }
}

pub fn Plan.is_over_budget(self) -> Bool { @required_bytes > @budget }

// Returns the ledger that describes the folder once this plan has been carried out.
pub fn Plan.ledger(self) -> Ledger {
  proved require @fates.size == @survey.found.size
  claim never panics

  // Each crash has exactly one record, which is a summary unless its dump is kept.
  claim result.records.size == @survey.found.size + @survey.gone.size + @survey.returned().size
  claim every at, found in @survey.found {
    result.records[at].crash == found.crash
      and at < @fates.size
      and result.records[at].status == if @fates[at] == :remove { :removed } else { :kept }
  }

  claim every at, summary in @survey.gone {
    result.records[@survey.found.size + at].crash == summary.crash
      and result.records[@survey.found.size + at].status != :kept
  }

  claim every at, found in @survey.returned() {
    result.records[@survey.found.size + @survey.gone.size + at]
      == Record { status: :kept, crash: found.crash }
  }

  claim result.records.count(record => record.status == :kept)
    == @fates.count(fate => fate != :remove) + @survey.returned().size

  var records = List<Record>()
  for at, found in @survey.found {
    records.push(Record {
      status: if @fates[at] == :remove { :removed } else { :kept },
      crash: found.crash,
    })
  }

  for record in @survey.gone {
    records.push(
      if record.status == :kept { Record { ..record, status: :missing } } else { record }
    )
  }

  for found in @survey.returned() { records.push(Record { status: :kept, crash: found.crash }) }
  Ledger { failures: @survey.failures, records, receipt: @receipt }
}

pub data Tally { seen: Int, kept: Int, summaries: Int }

pub fn Plan.tally(self) -> Tally {
  proved require @fates.size == @survey.found.size

  // These are the ledger's numbers, apart from the dumps that are left in place and aren't in it.
  claim result.kept
    == @ledger().records.count(record => record.status == :kept)
      + @survey.ungrouped.size
      + @survey.unplanned.count(found => not found.is_recorded)
  claim result.summaries == @ledger().records.count(record => record.status != :kept)
  claim result.seen == result.kept + result.summaries

  Tally {
    seen: @survey.found.size + @survey.gone.size + @survey.count_left_in_place(),
    kept: @fates.count(fate => fate != :remove) + @survey.count_left_in_place(),
    summaries: @fates.count(fate => fate == :remove) + @survey.gone.size,
  }
}

fn as_dumps(survey: Survey, cited: Cited, retired: [BuildName]) -> List<Dump> {
  claim result.size == survey.found.size
  claim every at, found in survey.found {
    result[at].failure == found.crash.failure
      and result[at].build == found.crash.build
      and result[at].machine == found.crash.machine
      and result[at].is_empty == (found.crash.dump_bytes == 0)
      and result[at].is_retired == is_from(retired, found.crash)
      and result[at].bytes == found.crash.dump_bytes + found.crash.stack_bytes
  }

  survey.found.map(found => as_dump(found.crash, cited, retired))
}

fn as_dump(crash: Crash, cited: Cited, retired: [BuildName]) -> Dump {
  Dump {
    failure: crash.failure,
    time: crash.time,
    bytes: crash.bytes(),
    build: crash.build,
    machine: crash.machine,
    is_cited: cited.incidents_by_id.has(crash.id),
    is_empty: crash.dump_bytes == 0,
    is_retired: retired.any(name => name == crash.build),
  }
}

fn crash_counts(survey: Survey) -> Map<Text, Int> {
  claim every failure: Text {
    (result.get(failure) else 0)
      == survey.found.count(found => found.crash.failure == failure)
        + survey.gone.count(record => record.crash.failure == failure)
  }

  var counts = Map<Text, Int>()
  for found in survey.found { counts.increment(found.crash.failure) }
  for record in survey.gone { counts.increment(record.crash.failure) }
  counts
}
