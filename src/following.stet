// Turns a saved preview into a plan for the folder as it is now.
part of plans

// `stock` is a survey of the folder that the preview was made for, with the preview's rules.
pub fn follow(take stock: Survey, rows: [Citation], preview: Preview) -> Plan {
  survey = narrow(stock, preview)
  cited = find_cited(survey, rows)
  required = retention.keep_required(as_dumps(survey, cited))
  var fates = List<Fate>(), kept_bytes = survey.bytes_left_in_place()
  for at, found in survey.found {
    fate = if required.fates[at] != :remove or preview.removes(found.crash) {
      required.fates[at]
    } else {
      :sample
    }

    fates.push(fate)
    if fate != :remove { kept_bytes += found.crash.bytes() }
  }

  // Nothing more may be removed, so all that's kept is required.
  var plan = Plan {
    survey,
    fates,
    cited,
    unmatched: find_unmatched(survey, rows),
    budget: preview.budget,
    required_bytes: kept_bytes,
    kept_bytes,
    receipt: survey.ledger.receipt,
  }

  // A run that changes no record leaves the receipt alone, since another plan may need it.
  digest = ledgers.digest(plan.ledger())
  if digest != ledgers.digest(plan.survey.ledger) {
    plan.receipt = Receipt { plan: preview.id, digest }
  }

  plan
}

// Gives each planned dump the failure that the preview showed, and sets the others aside.
fn narrow(take stock: Survey, preview: Preview) -> Survey {
  var planned = List<Found>(), unplanned = List<Found>()
  for found in stock.found {
    if preview.verdicts.get(found.crash.id) is some(verdict) {
      planned.push(Found { ..found, crash: Crash { ..found.crash, failure: verdict.failure } })
    } else {
      unplanned.push(found)
    }
  }

  // A new failure whose dumps have all gone or changed has no crash to record.
  var folders = Set.of(stock.ledger.failures.map(failure => failure.folder))
  for found in planned { folders.add(found.crash.failure) }
  failures = preview.failures.filter(failure => folders.has(failure.folder))
  Survey { ..stock, failures, found: planned, unplanned }
}
