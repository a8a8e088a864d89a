// Turns a survey into a plan, which gives every crash a fate.
import ./crashes { Crash }
import ./retention { Dump, Fate }
import ./sampling
import ./survey { Found, Survey }

// `fates` has an item for each of `survey.found`. The byte counts include the ungrouped dumps.
pub data Plan {
  survey: Survey,
  fates: List<Fate>,
  budget: Size,
  required_bytes: Int,
  kept_bytes: Int,
}

pub fn make(take survey: Survey, budget: Size) -> Plan {
  dumps = survey.found.map(found => as_dump(found.crash))
  ungrouped_bytes = survey.ungrouped.sum(dump => dump.bytes)
  room = budget - ungrouped_bytes
  counts = crash_counts(survey)
  decision = retention.decide(dumps, room, kept => sampling.picks(dumps, kept, room, counts))
  Plan {
    survey,
    fates: decision.fates,
    budget,
    required_bytes: decision.required_bytes + ungrouped_bytes,
    kept_bytes: decision.kept_bytes + ungrouped_bytes,
  }
}

pub fn Plan.is_over_budget(self) -> Bool { @required_bytes > @budget }

fn as_dump(crash: Crash) -> Dump {
  Dump {
    failure: crash.failure,
    time: crash.time,
    bytes: crash.bytes(),
    build: crash.build,
    machine: crash.machine,
  }
}

fn crash_counts(survey: Survey) -> Map<Text, Int> {
  var counts = Map<Text, Int>()
  for found in survey.found { counts.increment(found.crash.failure) }
  counts
}
