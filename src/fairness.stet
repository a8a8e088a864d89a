// Says what it means for the failures to take fair turns. Only claims use this.
import ./retention { Dump, Fate, fits, with_samples }

pub spec fn kept_count(dumps: [Dump], fates: [Fate], failure: Str) -> Int {
  range_list(0, dumps.size).count(at => is_kept_by(dumps, fates, failure, at))
}

spec fn is_kept_by(dumps: [Dump], fates: [Fate], failure: Str, at: Int) -> Bool {
  0 <= at < dumps.size and at < fates.size and dumps[at].failure == failure and fates[at] != :remove
}

// The failure with fewer kept dumps goes first, and then the one with fewer crashes.
pub spec fn is_ahead(
  dumps: [Dump],
  fates: [Fate],
  crash_counts: Map<Text, Int>,
  a: Str,
  b: Str,
) -> Bool {
  kept_count(dumps, fates, a) < kept_count(dumps, fates, b)
    or kept_count(dumps, fates, a) == kept_count(dumps, fates, b) and is_rarer(crash_counts, a, b)
}

spec fn is_rarer(crash_counts: Map<Text, Int>, a: Str, b: Str) -> Bool {
  (crash_counts.get(a) else 0) < (crash_counts.get(b) else 0)
}

// No failure that's ahead of the chosen dump's has a dump that would fit.
pub spec fn is_fair_turn(
  dumps: [Dump],
  fates: [Fate],
  budget: Int,
  crash_counts: Map<Text, Int>,
  chosen: Int,
) -> Bool {
  fits(dumps, fates, budget, chosen) and every at, waiting in dumps {
    if fits(dumps, fates, budget, at) {
      not is_ahead(dumps, fates, crash_counts, waiting.failure, dumps[chosen].failure)
    }
  }
}

pub spec fn are_fair_turns(
  dumps: [Dump],
  budget: Int,
  crash_counts: Map<Text, Int>,
  samples: [Size],
) -> Bool {
  every turn, chosen in samples {
    is_fair_turn(dumps, with_samples(dumps, samples[..turn]), budget, crash_counts, chosen)
  }
}

pub proof fn one_more_sample(dumps: [Dump], fates: [Fate], chosen: Int) {
  require fates.size == dumps.size, 0 <= chosen < dumps.size, fates[chosen] == :remove
  claim retention.bytes_kept(dumps, fates.with_item_at(chosen, :sample))
    == retention.bytes_kept(dumps, fates) + dumps[chosen].bytes
  claim every failure: Text {
    kept_count(dumps, fates.with_item_at(chosen, :sample), failure)
      == kept_count(dumps, fates, failure) + Int(failure == dumps[chosen].failure)
  }
}

pub proof fn one_more_dump(dumps: [Dump], fates: [Fate], at: Int) {
  require fates.size == dumps.size, 0 <= at < dumps.size
  claim every failure: Text {
    kept_count(dumps[..at + 1], fates, failure)
      == kept_count(dumps[..at], fates, failure)
        + Int(dumps[at].failure == failure and fates[at] != :remove)
  }
}
