// Turns a saved preview into a plan for the folder as it is now.
part of plans

// `stock` is a survey of the folder that the preview was made for, with the preview's rules.
pub fn follow(take stock: Survey, rows: [Citation], preview: Preview) -> Plan {
  proved require stock.counts_no_file_twice() and stock.unplanned.is_empty()
  claim is_narrowed(result.survey, old stock, preview) and result.survey.counts_no_file_twice()
  claim result.fates.size == result.survey.found.size

  // Whatever the preview says, new crashes from different source files don't share a failure.
  claim survey.keeps_files_apart(result.survey.found, (old stock).ledger)

  // A dump is only removed if the preview showed that.
  claim every at, found in result.survey.found {
    if result.fates[at] == :remove {
      preview.verdicts.get(found.crash.id) is some(verdict) and verdict.is_removed
    }
  }

  // Whatever has changed, the planned dumps get the same promises as those of a fresh plan.
  claim result.keeps_earliest()
  claim result.keeps_earliest_not_empty()
  claim result.keeps_cited(rows)
  claim if result.unmatched.is_empty() { citations.are_all_matched(result.survey, rows) }

  // Only cited and earliest dumps are spared, and the earliest that aren't empty.
  claim every at, found in result.survey.found {
    if preview.removes(found.crash) and result.fates[at] != :remove {
      result.is_cited_or_earliest(found.crash)
    }
  }

  // The plan says that it's over the preview's budget exactly when what it keeps is.
  claim result.kept_bytes
    == bytes_kept(result.survey.found, result.fates)
      + result.survey.unplanned.sum(found => found.crash.dump_bytes + found.crash.stack_bytes)
      + result.survey.ungrouped.sum(dump => dump.bytes)
  claim result.is_over_budget() == (result.kept_bytes > preview.budget)

  survey = narrow(stock, preview)
  cited = citations.find_cited(survey, rows)
  required = retention.keep_required(as_dumps(survey, cited, retired: []))
  var fates = List<Fate>(), kept_bytes = survey.bytes_left_in_place()
  for at, found in survey.found {
    invariant fates.size == at and every done in 0..at {
      (fates[done] != :remove)
        == (required.fates[done] != :remove or not preview.removes(survey.found[done].crash))
    }

    // A dump that was shown as kept stays, even if its incident has closed since. Nothing requires
    // it then, and :sample is the fate of any dump that's kept without being required.
    fate = if required.fates[at] != :remove or preview.removes(found.crash) {
      required.fates[at]
    } else {
      :sample
    }

    fates.push(fate)
    if fate != :remove { kept_bytes += found.crash.bytes() }
  }

  // Nothing more may be removed, so all that's kept is required.
  var plan = Plan {
    survey,
    fates,
    cited,
    unmatched: citations.find_unmatched(survey, rows),
    budget: preview.budget,
    required_bytes: kept_bytes,
    kept_bytes,
    receipt: survey.ledger.receipt,
  }

  // A run that changes no record leaves the receipt alone, since another plan may need it.
  digest = ledgers.digest(plan.ledger())
  if digest != ledgers.digest(plan.survey.ledger) {
    plan.receipt = Receipt { plan: preview.id, digest }
  }

  plan
}

// Every dump is still counted once. It's planned if the preview has it and didn't misgroup it, and
// then has that failure.
spec fn is_narrowed(narrowed: Survey, stock: Survey, preview: Preview) -> Bool {
  find_misgrouped(stock, preview) returns _
    and narrowed.gone == stock.gone
    and narrowed.ungrouped == stock.ungrouped
    and narrowed.unplanned == stock.found.filter(
      found => not preview.verdicts.has(found.crash.id)
        or find_misgrouped(stock, preview).has(found.crash.id)
    )
    and narrowed.found.size + narrowed.unplanned.size == stock.found.size
    and (every id: Text {
      narrowed.found.count(found => found.crash.id == id)
          + narrowed.unplanned.count(found => found.crash.id == id)
        == stock.found.count(found => found.crash.id == id)
    })
    and every planned in narrowed.found {
      preview.verdicts.get(planned.crash.id) is some(verdict) and any found in stock.found {
        planned == Found { ..found, crash: Crash { ..found.crash, failure: verdict.failure } }
      }
    }
}

// Gives each planned dump the failure that the preview showed, and sets the others aside.
fn narrow(take stock: Survey, preview: Preview) -> Survey {
  proved require stock.counts_no_file_twice() and stock.unplanned.is_empty()
  claim is_narrowed(result, old stock, preview) and result.counts_no_file_twice()
  claim result.ledger == (old stock).ledger
  claim survey.keeps_files_apart(result.found, (old stock).ledger)

  misgrouped = find_misgrouped(stock, preview)
  var planned = List<Found>(), unplanned = List<Found>()
  for at, found in stock.found {
    invariant every path: Text {
      planned.count(dump => dump.at == path) + unplanned.count(dump => dump.at == path)
        == stock.found[..at].count(dump => dump.at == path)
    }

    invariant every dump in planned {
      dump.is_recorded or any source in stock.found {
        new_failure(source, preview, misgrouped) == dump.crash.failure
          and source.crash.site_file == dump.crash.site_file
      }
    }

    if preview.verdicts.get(found.crash.id) is some(verdict)
        and not misgrouped.has(found.crash.id) {
      planned.push(Found { ..found, crash: Crash { ..found.crash, failure: verdict.failure } })
    } else {
      unplanned.push(found)
    }
  }

  // A new failure whose dumps have all gone or changed has no crash to record.
  var folders = Set.of(stock.ledger.failures.map(failure => failure.folder))
  for found in planned { folders.add(found.crash.failure) }
  failures = preview.failures.filter(failure => folders.has(failure.folder))
  Survey { ..stock, failures, found: planned, unplanned }
}

// Returns none unless the crash is new and planned.
spec fn new_failure(found: Found, preview: Preview, misgrouped: Set<Text>) -> Text? {
  if found.is_recorded or misgrouped.has(found.crash.id) { return none }
  preview.verdicts.get(found.crash.id)?.failure
}

// An older version's preview ignored source files. Returns the ids of the new crashes that it put
// with a recorded or earlier crash from another file.
fn find_misgrouped(stock: Survey, preview: Preview) -> Set<Text> {
  claim every found in stock.found {
    if new_failure(found, preview, result) is some(failure)
        and found.crash.site_file is some(file) {
      (every record in stock.ledger.records {
        record.crash.failure != failure
          or record.crash.site_file is none
          or record.crash.site_file == file
      })
        and every other in stock.found {
          new_failure(other, preview, result) != failure
            or other.crash.site_file is none
            or other.crash.site_file == file
        }
    }
  }

  var files = SiteFiles(), ids = Set<Text>()
  for record in stock.ledger.records { files.add(record.crash.failure, record.crash.site_file) }
  for at, found in stock.found {
    invariant every record in stock.ledger.records { files.knows(record.crash) }
    invariant every done in stock.found[..at] {
      if new_failure(done, preview, ids) is some(failure) and done.crash.site_file is some(file) {
        files.has(failure, file) and files.agrees(failure, file)
      }
    }

    verdict = preview.verdicts.get(found.crash.id) else continue
    if found.is_recorded { continue }
    if files.admits(verdict.failure, found.crash.site_file) {
      files.add(verdict.failure, found.crash.site_file)
    } else {
      ids.add(found.crash.id)
    }
  }

  ids
}
