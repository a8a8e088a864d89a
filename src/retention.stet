// Decides which dumps stay.

pub data Dump {
  failure: Text,
  time: Moment,
  bytes: Size,
  build: Text = "",
  machine: Text = "",
  is_cited: Bool = false,
  is_empty: Bool = false,    // `bytes` includes the stack, but this is about the dump alone.
  is_retired: Bool = false,  // It can't be a sample, though it may have to stay.
}

pub type Fate = earliest | cited | sample | remove

// `fates` has an item for each dump. `required_bytes` is the size of those that have to stay.
pub data Decision { fates: List<Fate>, required_bytes: Int, kept_bytes: Int }

// Of two dumps from the same moment, the one that's listed first is the earlier.
spec fn is_no_later(dumps: [Dump], a: Int, b: Int) -> Bool {
  0 <= a < dumps.size
    and 0 <= b < dumps.size
    and (dumps[a].time < dumps[b].time or dumps[a].time == dumps[b].time and a <= b)
}

// A failure's earliest dump may be empty, so its earliest one that isn't counts too.
pub spec fn is_earliest(dumps: [Dump], at: Int) -> Bool {
  is_first(dumps, at, with_empty: true) or is_first(dumps, at, with_empty: false)
}

spec fn is_first(dumps: [Dump], at: Int, with_empty: Bool) -> Bool {
  0 <= at < dumps.size and (with_empty or not dumps[at].is_empty) and every other in 0..dumps.size {
    if dumps[other].failure == dumps[at].failure and (with_empty or not dumps[other].is_empty) {
      is_no_later(dumps, at, other)
    }
  }
}

pub spec fn must_stay(dumps: [Dump], at: Int) -> Bool {
  0 <= at < dumps.size and (dumps[at].is_cited or is_earliest(dumps, at))
}

pub spec fn bytes_that_must_stay(dumps: [Dump]) -> Int {
  range_list(0, dumps.size).sum(at => if must_stay(dumps, at) { dumps[at].bytes } else { 0 })
}

pub spec fn bytes_kept(dumps: [Dump], fates: [Fate]) -> Int {
  range_list(0, dumps.size).sum(at => {
    if 0 <= at < dumps.size and at < fates.size and fates[at] != :remove {
      dumps[at].bytes
    } else {
      0
    }
  })
}

pub spec fn required_fates(dumps: [Dump]) -> [Fate] {
  range_list(0, dumps.size).map(at => {
    if is_earliest(dumps, at) {
      Fate.earliest
    } else if must_stay(dumps, at) {
      :cited
    } else {
      :remove
    }
  })
}

// Says that this dump isn't kept yet, that it may be a sample, and that there's room for it.
pub spec fn fits(dumps: [Dump], fates: [Fate], budget: Int, at: Int) -> Bool {
  0 <= at < dumps.size
    and fates.get(at) == :remove
    and not dumps[at].is_retired
    and bytes_kept(dumps, fates) + dumps[at].bytes <= budget
}

// Returns the fates once these samples have been added to the dumps that have to stay.
pub spec fn with_samples(dumps: [Dump], samples: [Size]) -> [Fate] {
  claim result.size == dumps.size

  last = samples.last() else return required_fates(dumps)
  before = with_samples(dumps, samples[..samples.size - 1])
  if last < dumps.size { before.with_item_at(last, :sample) } else { before }
}

// Each sample fits in its turn, and after the last one nothing does.
pub spec fn fills(dumps: [Dump], budget: Int, samples: [Size]) -> Bool {
  (every turn, at in samples {
    fits(dumps, with_samples(dumps, samples[..turn]), budget, at)
  }) and every at in 0..dumps.size { not fits(dumps, with_samples(dumps, samples), budget, at) }
}

// `samples` proposes the positions of the dumps to add, best first.
pub fn decide(dumps: [Dump], budget: Int, samples: [Size]) -> Decision {
  claim result.fates.size == dumps.size
  claim every at in 0..dumps.size {
    if must_stay(dumps, at) { result.fates[at] != :remove }
  }

  claim result.required_bytes == bytes_that_must_stay(dumps)
  claim result.kept_bytes == bytes_kept(dumps, result.fates)

  // The budget is only exceeded by dumps that have to stay, and then no others are kept.
  claim if result.required_bytes <= budget {
    result.kept_bytes <= budget
  } else {
    every at in 0..dumps.size {
      if result.fates[at] != :remove { must_stay(dumps, at) }
    }
  }

  // No failure is wiped out, or loses the evidence of when it began.
  claim every lost in dumps {
    any at in 0..dumps.size {
      result.fates[at] != :remove
        and dumps[at].failure == lost.failure
        and dumps[at].time <= lost.time
    }
  }

  // Nor is it left with only empty dumps.
  claim every lost in dumps {
    lost.is_empty or any at in 0..dumps.size {
      result.fates[at] != :remove
        and not dumps[at].is_empty
        and dumps[at].failure == lost.failure
        and dumps[at].time <= lost.time
    }
  }

  // Whatever is proposed, a retired dump is only kept if it has to stay.
  claim every at, dump in dumps {
    if dump.is_retired { result.fates[at] == required_fates(dumps)[at] }
  }

  // Nothing else is removed that there was room for.
  claim every at in 0..dumps.size {
    if result.fates[at] == :remove and not dumps[at].is_retired {
      result.kept_bytes + dumps[at].bytes > budget
    }
  }

  // A proposal that fills the budget is followed exactly.
  claim if fills(dumps, budget, samples) { result.fates == with_samples(dumps, samples) }

  var decision = keep_required(dumps)
  for turn, at in samples {
    invariant if fills(dumps, budget, samples) {
      decision.fates == with_samples(dumps, samples[..turn])
    }

    decision.keep_if_it_fits(dumps, at, budget)
  }

  for at in 0..dumps.size {
    invariant every done in 0..at {
      if decision.fates[done] == :remove and not dumps[done].is_retired {
        decision.kept_bytes + dumps[done].bytes > budget
      }
    }

    decision.keep_if_it_fits(dumps, at, budget)
  }

  decision
}

// This holds of a decision while samples are being added to it.
spec fn is_sound(decision: Decision, dumps: [Dump], budget: Int) -> Bool {
  decision.fates.size == dumps.size
    and decision.required_bytes == bytes_that_must_stay(dumps)
    and decision.kept_bytes == bytes_kept(dumps, decision.fates)
    and decision.required_bytes <= decision.kept_bytes <= max(budget, decision.required_bytes)
    and (every at, dump in dumps {
      if dump.is_retired { decision.fates[at] == required_fates(dumps)[at] }
    })
    and every at in 0..dumps.size {
      if must_stay(dumps, at) {
        decision.fates[at] != :remove
      } else {
        decision.fates[at] == :remove or decision.required_bytes <= budget
      }
    }
}

pub fn keep_required(dumps: [Dump]) -> Decision {
  claim result.fates.size == dumps.size
  claim result.fates == required_fates(dumps)
  claim every at in 0..dumps.size { (result.fates[at] != :remove) == must_stay(dumps, at) }
  claim result.required_bytes == bytes_that_must_stay(dumps)
  claim result.kept_bytes == result.required_bytes == bytes_kept(dumps, result.fates)
  claim every dump in dumps {
    any at in 0..dumps.size {
      is_first(dumps, at, with_empty: true) and dumps[at].failure == dump.failure
    }
  }

  claim every dump in dumps {
    dump.is_empty or any at in 0..dumps.size {
      is_first(dumps, at, with_empty: false) and dumps[at].failure == dump.failure
    }
  }

  earliest = earliest_by_failure(dumps, with_empty: true)
  earliest_not_empty = earliest_by_failure(dumps, with_empty: false)
  var fates = List<Fate>(), bytes = 0
  for at, dump in dumps {
    invariant fates.size == at
    invariant fates == required_fates(dumps)[..at]
    invariant every done in 0..at { (fates[done] != :remove) == must_stay(dumps, done) }
    invariant bytes
      == range_list(0, at).sum(done => if must_stay(dumps, done) { dumps[done].bytes } else { 0 })

    is_early = earliest.get(dump.failure) == at or earliest_not_empty.get(dump.failure) == at
    prove is_early == is_earliest(dumps, at)
    fates.push(if is_early { :earliest } else if dump.is_cited { :cited } else { :remove })
    if is_early or dump.is_cited { bytes += dump.bytes }
  }

  Decision { fates, required_bytes: bytes, kept_bytes: bytes }
}

fn earliest_by_failure(dumps: [Dump], with_empty: Bool) -> Map<Text, Size> {
  claim every dump in dumps {
    if with_empty or not dump.is_empty { result.has(dump.failure) }
  }

  claim every failure, at in result {
    is_first(dumps, at, with_empty) and dumps[at].failure == failure
  }

  var earliest = Map<Text, Size>()
  for at, dump in dumps {
    invariant every failure, first in earliest {
      first < at and dumps[first].failure == failure and (with_empty or not dumps[first].is_empty)
    }

    invariant every done in 0..at {
      if with_empty or not dumps[done].is_empty {
        earliest.get(dumps[done].failure) is some(first) and is_no_later(dumps, first, done)
      }
    }

    if dump.is_empty and not with_empty { continue }
    if earliest.get(dump.failure) is some(first) and dumps[first].time <= dump.time { continue }
    earliest[dump.failure] = at
  }

  earliest
}

fn Decision.keep_if_it_fits(edit self, dumps: [Dump], at: Size, budget: Int) {
  claim if is_sound(old self, dumps, budget) { is_sound(self, dumps, budget) }
  claim if is_sound(old self, dumps, budget) {
    @fates
      == if fits(dumps, old @fates, budget, at) {
        (old @fates).with_item_at(at, :sample)
      } else {
        old @fates
      }
  }

  if @fates[at] == :remove
      and not dumps[at].is_retired
      and @kept_bytes + dumps[at].bytes <= budget {
    @fates[at] = :sample
    @kept_bytes += dumps[at].bytes
  }
}
