// Turns a survey into a plan, which gives every crash a fate.
part following

import ./crashes { Crash }
import ./fairness
import ./incidents { Alias, Citation, Directory }
import ./ledgers { Ledger, Receipt, Record }
import ./previews { Preview }
import ./retention { Dump, Fate }
import ./sampling
import ./site_files { SiteFiles }
import ./survey { Found, Survey }

// `fates` has an item for each of `survey.found`. The byte counts include the dumps left in place.
pub data Plan {
  survey: Survey,
  fates: List<Fate>,
  cited: Cited,
  unmatched: Set<Text>,  // This has a message for each cited name that matches nothing.
  budget: Size,
  required_bytes: Int,
  kept_bytes: Int,
  receipt: Receipt?,  // This goes in the ledger.
}

// `incidents_by_id` has the open incidents that cite each crash.
pub data Cited { incidents_by_id: Map<Text, List<Text>> = Map(), warnings: List<Text> = [] }

// A crash without a build has an empty one, so no name matches it.
pub type BuildName = Text where not it.is_empty(), "can't be empty"

// `rows` has all the rows of the incidents file.
pub fn make(take survey: Survey, rows: [Citation], budget: Size, retired: [BuildName]) -> Plan {
  claim identical(result.survey, old survey) and result.fates.size == result.survey.found.size

  // Every failure keeps a dump that's as early as any of its others.
  claim every lost in result.survey.found {
    any at in 0..result.fates.size {
      result.fates[at] != :remove
        and result.survey.found[at].crash.failure == lost.crash.failure
        and result.survey.found[at].crash.time <= lost.crash.time
    }
  }

  // No failure is left with nothing to debug: the same holds among its dumps that aren't empty.
  claim every lost in result.survey.found {
    lost.crash.dump_bytes == 0 or any at in 0..result.fates.size {
      result.fates[at] != :remove
        and result.survey.found[at].crash.dump_bytes > 0
        and result.survey.found[at].crash.failure == lost.crash.failure
        and result.survey.found[at].crash.time <= lost.crash.time
    }
  }

  // A dump stays if an open incident's row cites it.
  claim every at, found in result.survey.found {
    if is_cited(result.survey, rows, found.crash) { result.fates[at] != :remove }
  }

  claim every at, found in result.survey.found {
    if result.cited.incidents_by_id.has(found.crash.id) { result.fates[at] != :remove }
  }

  claim if result.unmatched.is_empty() { are_all_matched(result.survey, rows) }

  // The plan says that it's over the budget exactly when what it keeps is.
  claim result.kept_bytes
    == bytes_kept(result.survey.found, result.fates)
      + result.survey.ungrouped.sum(dump => dump.bytes)
  claim result.is_over_budget() == (result.kept_bytes > budget)

  // No sample is spent on a retired build.
  claim every at, found in result.survey.found {
    if is_from(retired, found.crash) { result.fates[at] != :sample }
  }

  // Over the budget, or from a retired build, only cited and earliest dumps stay, and the earliest
  // that aren't empty.
  claim every at, found in result.survey.found {
    if (result.is_over_budget() or is_from(retired, found.crash)) and result.fates[at] != :remove {
      result.cited.incidents_by_id.has(found.crash.id) or every other in result.survey.found {
        other.crash.failure != found.crash.failure
          or found.crash.time <= other.crash.time
          or other.crash.dump_bytes == 0 and found.crash.dump_bytes > 0
      }
    }
  }

  // Nothing is removed that there was room for, unless its build is retired.
  claim every at, found in result.survey.found {
    if result.fates[at] == :remove and not is_from(retired, found.crash) {
      result.kept_bytes + found.crash.dump_bytes + found.crash.stack_bytes > budget
    }
  }

  // The failures take fair turns, so a noisy one can't crowd out a rare one.
  spec planned = as_dumps(result.survey, result.cited, retired)
  spec available = budget - result.survey.ungrouped.sum(dump => dump.bytes)
  claim fairness.is_fair(planned, result.fates, available, crash_counts(result.survey))
  claim fairness.crowds_nothing_out(planned, result.fates, available, crash_counts(result.survey))

  cited = find_cited(survey, rows)
  dumps = as_dumps(survey, cited, retired)
  ungrouped_bytes = survey.ungrouped.sum(dump => dump.bytes)
  room = budget - ungrouped_bytes
  counts = crash_counts(survey)
  samples = sampling.picks(dumps, room, counts)
  proof fairness.fair_turns_crowd_nothing_out(dumps, room, counts, samples)
  decision = retention.decide(dumps, room, samples)
  Plan {
    survey,
    fates: decision.fates,
    cited,
    unmatched: find_unmatched(survey, rows),
    budget,
    required_bytes: decision.required_bytes + ungrouped_bytes,
    kept_bytes: decision.kept_bytes + ungrouped_bytes,
    receipt: survey.ledger.receipt,
  }
}

spec fn is_from(builds: [BuildName], crash: Crash) -> Bool {
  crash.build != "" and any name in builds { name == crash.build }
}

spec fn bytes_kept(found: [Found], fates: [Fate]) -> Int {
  range_list(0, found.size).sum(at => {
    if 0 <= at < found.size and at < fates.size and fates[at] != :remove {
      found[at].crash.dump_bytes + found[at].crash.stack_bytes
    } else {
      0
    }
  })
}

pub fn Plan.is_over_budget(self) -> Bool { @required_bytes > @budget }

// Returns the ledger that describes the folder once this plan has been carried out.
pub fn Plan.ledger(self) -> Ledger {
  proved require @fates.size == @survey.found.size
  claim never panics

  // Each crash has exactly one record, which is a summary unless its dump is kept.
  claim result.records.size == @survey.found.size + @survey.gone.size + @survey.returned().size
  claim every at, found in @survey.found {
    result.records[at].crash == found.crash
      and at < @fates.size
      and result.records[at].status == if @fates[at] == :remove { :removed } else { :kept }
  }

  claim every at, summary in @survey.gone {
    result.records[@survey.found.size + at].crash == summary.crash
      and result.records[@survey.found.size + at].status != :kept
  }

  claim every at, found in @survey.returned() {
    result.records[@survey.found.size + @survey.gone.size + at]
      == Record { status: :kept, crash: found.crash }
  }

  claim result.records.count(record => record.status == :kept)
    == @fates.count(fate => fate != :remove) + @survey.returned().size

  var records = List<Record>()
  for at, found in @survey.found {
    records.push(Record {
      status: if @fates[at] == :remove { :removed } else { :kept },
      crash: found.crash,
    })
  }

  for record in @survey.gone {
    records.push(
      if record.status == :kept { Record { ..record, status: :missing } } else { record }
    )
  }

  for found in @survey.returned() { records.push(Record { status: :kept, crash: found.crash }) }
  Ledger { failures: @survey.failures, records, receipt: @receipt }
}

pub data Tally { seen: Int, kept: Int, summaries: Int }

pub fn Plan.tally(self) -> Tally {
  proved require @fates.size == @survey.found.size

  // These are the ledger's numbers, apart from the dumps that are left in place and aren't in it.
  claim result.kept
    == @ledger().records.count(record => record.status == :kept)
      + @survey.ungrouped.size
      + @survey.unplanned.count(found => not found.is_recorded)
  claim result.summaries == @ledger().records.count(record => record.status != :kept)
  claim result.seen == result.kept + result.summaries

  Tally {
    seen: @survey.found.size + @survey.gone.size + @survey.count_left_in_place(),
    kept: @fates.count(fate => fate != :remove) + @survey.count_left_in_place(),
    summaries: @fates.count(fate => fate == :remove) + @survey.gone.size,
  }
}

fn as_dumps(survey: Survey, cited: Cited, retired: [BuildName]) -> List<Dump> {
  claim result.size == survey.found.size
  claim every at, found in survey.found {
    result[at].failure == found.crash.failure
      and result[at].build == found.crash.build
      and result[at].machine == found.crash.machine
      and result[at].is_empty == (found.crash.dump_bytes == 0)
      and result[at].is_retired == is_from(retired, found.crash)
      and result[at].bytes == found.crash.dump_bytes + found.crash.stack_bytes
  }

  survey.found.map(found => as_dump(found.crash, cited, retired))
}

fn as_dump(crash: Crash, cited: Cited, retired: [BuildName]) -> Dump {
  Dump {
    failure: crash.failure,
    time: crash.time,
    bytes: crash.bytes(),
    build: crash.build,
    machine: crash.machine,
    is_cited: cited.incidents_by_id.has(crash.id),
    is_empty: crash.dump_bytes == 0,
    is_retired: retired.any(name => name == crash.build),
  }
}

fn crash_counts(survey: Survey) -> Map<Text, Int> {
  claim every failure: Text {
    (result.get(failure) else 0)
      == survey.found.count(found => found.crash.failure == failure)
        + survey.gone.count(record => record.crash.failure == failure)
  }

  var counts = Map<Text, Int>()
  for found in survey.found { counts.increment(found.crash.failure) }
  for record in survey.gone { counts.increment(record.crash.failure) }
  counts
}

spec fn is_cited(survey: Survey, rows: [Citation], crash: Crash) -> Bool {
  any row in rows {
    incidents.is_open(rows, row.incident) and row.dump != "" and any path: Text {
      goes_by(crash, path) and incidents.cites(row.dump, path, alias => is_known(survey, alias))
    }
  }
}

spec fn goes_by(crash: Crash, path: Str) -> Bool {
  path == crash.id or path == crash.path or path == crash.own_folder() or path == crash.home()
}

spec fn is_known(survey: Survey, alias: Alias) -> Bool {
  (any found in survey.found {
    found.crash.id == alias.id and goes_by(found.crash, alias.path)
  })
    or (any found in survey.unplanned {
      found.crash.id == alias.id and goes_by(found.crash, alias.path)
    })
    or (any record in survey.gone {
      record.crash.id == alias.id and goes_by(record.crash, alias.path)
    })
    or any dump in survey.ungrouped { alias == Alias { id: "", path: dump.path } }
}

// Each name that an open incident cites matches a crash, or a file that's left alone.
pub spec fn are_all_matched(survey: Survey, rows: [Citation]) -> Bool {
  opaque
  every row in rows {
    if incidents.is_open(rows, row.incident) and row.dump != "" {
      incidents.is_all_matched(
        row.dump,
        alias => is_known(survey, alias) or is_stray(survey, alias),
      )
    }
  }
}

spec fn is_stray(survey: Survey, alias: Alias) -> Bool {
  any stray in survey.strays { alias == Alias { id: "", path: stray.path } }
}

fn find_cited(survey: Survey, rows: [Citation]) -> Cited {
  claim every found in survey.found {
    if is_cited(survey, rows, found.crash) { result.incidents_by_id.has(found.crash.id) }
  }

  citations = incidents.open_citations(rows)
  directory = Directory(aliases(survey))
  prove every found in survey.found {
    every path: Text {
      if goes_by(found.crash, path) { directory.has(Alias { id: found.crash.id, path }) }
    }
  }

  prove every row in rows {
    every path: Text {
      incidents.cites(row.dump, path, alias => is_known(survey, alias))
        == incidents.cites(row.dump, path, other => directory.has(other))
    }
  }

  gone = Set.of(survey.gone.map(record => record.crash.id))
  var cited = Cited {}
  for at, citation in citations {
    invariant every done in citations[..at] {
      every alias: Alias {
        if directory.has(alias)
            and incidents.cites(done.dump, alias.path, other => directory.has(other)) {
          cited.incidents_by_id.has(alias.id)
        }
      }
    }

    cited.add(citation, directory, gone)
  }

  cited
}

fn Cited.add(edit self, citation: Citation, directory: Directory, gone: Set<Text>) {
  claim every id, _ in old @incidents_by_id { @incidents_by_id.has(id) }
  claim every alias: Alias {
    if directory.has(alias)
        and incidents.cites(citation.dump, alias.path, other => directory.has(other)) {
      @incidents_by_id.has(alias.id)
    }
  }

  for name in directory.names_in(citation.dump) {
    ids = directory.lookup(name)
    @keep(ids, citation.incident)
    if ids.is_empty() {
      @warnings.push(no_crash_named(name, citation))
    } else if ids.all(id => gone.has(id)) {
      @warnings.push("{citation.incident} cites {name}, but only its summary is left.")
    }
  }

  @keep(directory.kept_in_any_reading(citation.dump), citation.incident)
}

fn Cited.keep(edit self, ids: [Text], incident: Str) {
  for id in ids { @incidents_by_id.get_or_insert(id, []).push_unique(incident) }
}

// The files that are left alone can't be in find_cited's directory, where one could be a closer
// match than the dump that's meant.
fn find_unmatched(survey: Survey, rows: [Citation]) -> Set<Text> {
  claim if result.is_empty() { are_all_matched(survey, rows) }

  strays = survey.strays.map(stray => Alias { id: "", path: stray.path })
  directory = Directory(aliases(survey) + strays)
  prove every alias: Alias {
    directory.has(alias) == (is_known(survey, alias) or is_stray(survey, alias))
  }

  messages = incidents.open_citations(rows).flat_map(citation => {
    directory.unmatched_in(citation.dump).map(name => no_crash_named(name, citation))
  })

  prove every row in rows {
    if messages.is_empty() and incidents.is_open(rows, row.incident) and row.dump != "" {
      incidents.is_all_matched(row.dump, alias => directory.has(alias))
    }
  }

  prove every row in rows {
    incidents.is_all_matched(row.dump, alias => directory.has(alias)) == incidents.is_all_matched(
      row.dump,
      alias => is_known(survey, alias) or is_stray(survey, alias),
    )
  }

  Set.of(messages)
}

fn no_crash_named(name: Str, citation: Citation) -> Text {
  "{citation.incident} cites {name}, but no crash has that name."
}

fn aliases(survey: Survey) -> List<Alias> {
  claim every alias: Alias { result.has(alias) == is_known(survey, alias) }

  var all = List<Alias>()
  grouped = survey.found.map(found => found.crash)
    + survey.unplanned.map(found => found.crash)
    + survey.gone.map(record => record.crash)
  for at, crash in grouped {
    invariant every alias: Alias {
      all.has(alias) == any done in 0..at {
        grouped[done].id == alias.id and goes_by(grouped[done], alias.path)
      }
    }

    for path in [crash.id, crash.path, crash.own_folder(), crash.home()] {
      all.push(Alias { id: crash.id, path })
    }
  }

  // An ungrouped dump has no id. It stays anyway, but citing it shouldn't draw a warning.
  for dump in survey.ungrouped { all.push(Alias { id: "", path: dump.path }) }
  all
}
