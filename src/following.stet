// Turns a saved plan into one for the folder as it is now.
part of plans

// `stock` is a survey of the folder that the plan was saved for, with the saved rules.
pub fn follow(take stock: Survey, rows: [Citation], saved: SavedPlan) -> Plan {
  proved require stock.counts_no_file_twice() and stock.unplanned.is_empty()
  claim is_narrowed(result.survey, old stock, saved) and result.survey.counts_no_file_twice()
  claim result.fates.size == result.survey.found.size

  // Whatever the saved plan says, new crashes from different source files don't share a failure.
  claim survey.keeps_files_apart(result.survey.found, (old stock).ledger)

  // A dump is only removed if the preview showed that.
  claim every at, found in result.survey.found {
    if result.fates[at] == :remove {
      saved.verdicts.get(found.crash.id) is some(verdict) and verdict.is_removed
    }
  }

  // Whatever has changed, the planned dumps get the same promises as those of a fresh plan.
  claim result.keeps_earliest()
  claim result.keeps_earliest_not_empty()
  claim result.keeps_cited(rows)
  claim if result.unmatched.is_empty() { citations.are_all_matched(result.survey, rows) }

  // Only cited and earliest dumps are spared, and the earliest that aren't empty.
  claim every at, found in result.survey.found {
    if saved.removes(found.crash) and result.fates[at] != :remove {
      result.is_cited_or_earliest(found.crash)
    }
  }

  // The plan says that it's over the saved budget exactly when what it keeps is.
  claim result.kept_bytes
    == bytes_kept(result.survey.found, result.fates)
      + result.survey.unplanned.sum(found => found.crash.dump_bytes + found.crash.stack_bytes)
      + result.survey.ungrouped.sum(dump => dump.bytes)
  claim result.is_over_budget() == (result.kept_bytes > saved.budget)

  survey = narrow(stock, saved)
  cited = citations.find_cited(survey, rows)
  required = retention.keep_required(as_dumps(survey, cited, retired: []))

  // The earliest dumps are among those that are required, and the loop only keeps more.
  prove every lost in survey.found {
    any at, found in survey.found {
      required.fates[at] != :remove
        and found.crash.failure == lost.crash.failure
        and found.crash.time <= lost.crash.time
    }
  }

  // So are the earliest that aren't empty.
  prove every lost in survey.found {
    lost.crash.dump_bytes == 0 or any at, found in survey.found {
      required.fates[at] != :remove
        and found.crash.dump_bytes > 0
        and found.crash.failure == lost.crash.failure
        and found.crash.time <= lost.crash.time
    }
  }

  var fates = List<Fate>(), kept_bytes = survey.bytes_left_in_place()
  for at, found in survey.found {
    invariant fates.size == at and every done in 0..at {
      (fates[done] != :remove)
        == (required.fates[done] != :remove or not saved.removes(survey.found[done].crash))
    }

    // A dump that was shown as kept stays, even if its incident has closed since. Nothing requires
    // it then, and :sample is the fate of any dump that's kept without being required.
    fate = if required.fates[at] != :remove or saved.removes(found.crash) {
      required.fates[at]
    } else {
      :sample
    }

    fates.push(fate)
    if fate != :remove { kept_bytes += found.crash.bytes() }
  }

  // Nothing more may be removed, so all that's kept is required.
  var plan = Plan {
    survey,
    fates,
    cited,
    unmatched: citations.find_unmatched(survey, rows),
    budget: saved.budget,
    required_bytes: kept_bytes,
    kept_bytes,
    receipt: survey.ledger.receipt,
  }

  // A run that changes no record leaves the receipt alone, since another plan may need it.
  digest = ledgers.digest(plan.ledger())
  if digest != ledgers.digest(plan.survey.ledger) {
    plan.receipt = Receipt { plan: saved.id, digest }
  }

  plan
}

// Every dump is still counted once. It's planned if the saved plan has it and didn't misgroup it,
// and then has that failure.
spec fn is_narrowed(narrowed: Survey, stock: Survey, saved: SavedPlan) -> Bool {
  find_misgrouped(stock, saved) returns _
    and narrowed.gone == stock.gone
    and narrowed.ungrouped == stock.ungrouped
    and narrowed.unplanned == stock.found.filter(
      found => not saved.verdicts.has(found.crash.id)
        or find_misgrouped(stock, saved).has(found.crash.id)
    )
    and narrowed.found.size + narrowed.unplanned.size == stock.found.size
    and (every id: Text {
      narrowed.found.count(found => found.crash.id == id)
          + narrowed.unplanned.count(found => found.crash.id == id)
        == stock.found.count(found => found.crash.id == id)
    })
    and every planned in narrowed.found {
      saved.verdicts.get(planned.crash.id) is some(verdict) and any found in stock.found {
        planned == Found { ..found, crash: Crash { ..found.crash, failure: verdict.failure } }
      }
    }
}

// Gives each planned dump the failure that the preview showed, and sets the others aside.
fn narrow(take stock: Survey, saved: SavedPlan) -> Survey {
  proved require stock.counts_no_file_twice() and stock.unplanned.is_empty()
  claim is_narrowed(result, old stock, saved) and result.counts_no_file_twice()
  claim result.ledger == (old stock).ledger
  claim survey.keeps_files_apart(result.found, (old stock).ledger)

  misgrouped = find_misgrouped(stock, saved)
  var planned = List<Found>(), unplanned = List<Found>()
  for at, found in stock.found {
    invariant every path: Text {
      planned.count(dump => dump.at == path) + unplanned.count(dump => dump.at == path)
        == stock.found[..at].count(dump => dump.at == path)
    }

    invariant every dump in planned {
      dump.is_recorded or any source in stock.found {
        new_failure(source, saved, misgrouped) == dump.crash.failure
          and source.crash.site_file == dump.crash.site_file
      }
    }

    if saved.verdicts.get(found.crash.id) is some(verdict) and not misgrouped.has(found.crash.id) {
      planned.push(Found { ..found, crash: Crash { ..found.crash, failure: verdict.failure } })
    } else {
      unplanned.push(found)
    }
  }

  // A new failure whose dumps have all gone or changed has no crash to record.
  var folders = Set.of(stock.ledger.failures.map(failure => failure.folder))
  for found in planned { folders.add(found.crash.failure) }
  failures = saved.failures.filter(failure => folders.has(failure.folder))
  Survey { ..stock, failures, found: planned, unplanned }
}

// Returns none unless the crash is new and planned.
spec fn new_failure(found: Found, saved: SavedPlan, misgrouped: Set<Text>) -> Text? {
  if found.is_recorded or misgrouped.has(found.crash.id) { return none }
  saved.verdicts.get(found.crash.id)?.failure
}

// An older version's plan ignored source files. Returns the ids of the new crashes that it put
// with a recorded or earlier crash from another file.
fn find_misgrouped(stock: Survey, saved: SavedPlan) -> Set<Text> {
  claim every found in stock.found {
    if new_failure(found, saved, result) is some(failure) and found.crash.site_file is some(file) {
      (every record in stock.ledger.records {
        record.crash.failure != failure
          or record.crash.site_file is none
          or record.crash.site_file == file
      })
        and every other in stock.found {
          new_failure(other, saved, result) != failure
            or other.crash.site_file is none
            or other.crash.site_file == file
        }
    }
  }

  var files = SiteFiles(), ids = Set<Text>()
  for record in stock.ledger.records { files.add(record.crash.failure, record.crash.site_file) }
  for at, found in stock.found {
    invariant every record in stock.ledger.records { files.knows(record.crash) }
    invariant every done in stock.found[..at] {
      if new_failure(done, saved, ids) is some(failure) and done.crash.site_file is some(file) {
        files.has(failure, file) and files.agrees(failure, file)
      }
    }

    verdict = saved.verdicts.get(found.crash.id) else continue
    if found.is_recorded { continue }
    if files.admits(verdict.failure, found.crash.site_file) {
      files.add(verdict.failure, found.crash.site_file)
    } else {
      ids.add(found.crash.id)
    }
  }

  ids
}
