// Says what it means for the failures to take fair turns. Only claims use this.
import ./retention { Dump, Fate, fits, with_samples }

pub spec fn kept_count(dumps: [Dump], fates: [Fate], failure: Str) -> Int {
  range_list(0, dumps.size).count(at => is_kept_by(dumps, fates, failure, at))
}

spec fn is_kept_by(dumps: [Dump], fates: [Fate], failure: Str, at: Int) -> Bool {
  0 <= at < dumps.size and at < fates.size and dumps[at].failure == failure and fates[at] != :remove
}

// The failure with fewer kept dumps goes first, and then the one with fewer crashes.
pub spec fn is_ahead(
  dumps: [Dump],
  fates: [Fate],
  crash_counts: Map<Text, Int>,
  a: Str,
  b: Str,
) -> Bool {
  kept_count(dumps, fates, a) < kept_count(dumps, fates, b)
    or kept_count(dumps, fates, a) == kept_count(dumps, fates, b) and is_rarer(crash_counts, a, b)
}

spec fn is_rarer(crash_counts: Map<Text, Int>, a: Str, b: Str) -> Bool {
  (crash_counts.get(a) else 0) < (crash_counts.get(b) else 0)
}

// No failure that's ahead of the chosen dump's has a dump that would fit.
pub spec fn is_fair_turn(
  dumps: [Dump],
  fates: [Fate],
  budget: Int,
  crash_counts: Map<Text, Int>,
  chosen: Int,
) -> Bool {
  fits(dumps, fates, budget, chosen) and every at, waiting in dumps {
    if fits(dumps, fates, budget, at) {
      not is_ahead(dumps, fates, crash_counts, waiting.failure, dumps[chosen].failure)
    }
  }
}

pub spec fn are_fair_turns(
  dumps: [Dump],
  budget: Int,
  crash_counts: Map<Text, Int>,
  samples: [Size],
) -> Bool {
  every turn, chosen in samples {
    is_fair_turn(dumps, with_samples(dumps, samples[..turn]), budget, crash_counts, chosen)
  }
}

// The samples are those that some run of fair turns would keep.
pub spec fn is_fair(
  dumps: [Dump],
  fates: [Fate],
  budget: Int,
  crash_counts: Map<Text, Int>,
) -> Bool {
  any samples: List<Size> {
    are_fair_turns(dumps, budget, crash_counts, samples) and fates == with_samples(dumps, samples)
  }
}

// Suppose that a removed dump could take the place of a sample, which a retired one can't. Then the
// sample's failure has at most one more dump that's large enough for that than the removed dump's
// failure keeps in all. If it's the noisier of the two, it has no more.
pub spec fn crowds_nothing_out(
  dumps: [Dump],
  fates: [Fate],
  budget: Int,
  crash_counts: Map<Text, Int>,
) -> Bool {
  every lost_at, lost in dumps {
    every sample_at, sample in dumps {
      shortfall = retention.bytes_kept(dumps, fates) + lost.bytes - budget
      if fates.get(lost_at) == :remove
          and not lost.is_retired
          and fates.get(sample_at) == :sample
          and sample.bytes >= shortfall {
        large_count(dumps, fates, sample.failure, shortfall)
          <= kept_count(dumps, fates, lost.failure)
            + Int(not is_rarer(crash_counts, lost.failure, sample.failure))
      }
    }
  }
}

spec fn large_count(dumps: [Dump], fates: [Fate], failure: Str, min_bytes: Int) -> Int {
  claim result <= kept_count(dumps, fates, failure)

  range_list(0, dumps.size)
    .count(at => is_kept_by(dumps, fates, failure, at) and dumps[at].bytes >= min_bytes)
}

pub proof fn fair_turns_crowd_nothing_out(
  dumps: [Dump],
  budget: Int,
  crash_counts: Map<Text, Int>,
  samples: [Size],
) {
  require are_fair_turns(dumps, budget, crash_counts, samples)
  claim crowds_nothing_out(dumps, with_samples(dumps, samples), budget, crash_counts)

  if samples.last() is some(chosen) {
    earlier = samples[..samples.size - 1]
    fair_turns_crowd_nothing_out(dumps, budget, crash_counts, earlier)
    fair_turn_crowds_nothing_out(dumps, with_samples(dumps, earlier), budget, crash_counts, chosen)
  }
}

proof fn fair_turn_crowds_nothing_out(
  dumps: [Dump],
  fates: [Fate],
  budget: Int,
  crash_counts: Map<Text, Int>,
  chosen: Int,
) {
  require fates.size == dumps.size, is_fair_turn(dumps, fates, budget, crash_counts, chosen)
  require crowds_nothing_out(dumps, fates, budget, crash_counts)
  claim crowds_nothing_out(dumps, fates.with_item_at(chosen, :sample), budget, crash_counts)

  one_more_sample(dumps, fates, chosen)
  after = fates.with_item_at(chosen, :sample)
  prove every lost in dumps {
    every sample in dumps {
      shortfall = retention.bytes_kept(dumps, fates) + lost.bytes - budget
      large_count(dumps, after, sample.failure, shortfall + dumps[chosen].bytes)
        <= large_count(dumps, fates, sample.failure, shortfall)
          + Int(sample.failure == dumps[chosen].failure and shortfall <= 0)
    }
  }
}

pub proof fn one_more_sample(dumps: [Dump], fates: [Fate], chosen: Int) {
  require fates.size == dumps.size, 0 <= chosen < dumps.size, fates[chosen] == :remove
  claim retention.bytes_kept(dumps, fates.with_item_at(chosen, :sample))
    == retention.bytes_kept(dumps, fates) + dumps[chosen].bytes
  claim every failure: Text {
    kept_count(dumps, fates.with_item_at(chosen, :sample), failure)
      == kept_count(dumps, fates, failure) + Int(failure == dumps[chosen].failure)
  }
}

pub proof fn one_more_dump(dumps: [Dump], fates: [Fate], at: Int) {
  require fates.size == dumps.size, 0 <= at < dumps.size
  claim every failure: Text {
    kept_count(dumps[..at + 1], fates, failure)
      == kept_count(dumps[..at], fates, failure)
        + Int(dumps[at].failure == failure and fates[at] != :remove)
  }
}
