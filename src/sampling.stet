// Chooses the samples that fill the rest of the budget.
//
// The failure with the fewest kept dumps always picks next, so a noisy one gets no more turns than
// a rare one. In its turn, a failure picks the dump that's least like those that it has.
import time
import ./fairness
import ./retention { Dump, Fate }

// `traits` numbers the dump's build, machine and day, among those of its failure.
type Candidate { position: Size, bytes: Size, traits: [Size; 3] }

type Trait = build(Text) | machine(Text) | day(time.Date)

// One failure's dumps. `uses` says how many of those that are kept have each numbered trait.
type Pool {
  candidates: List<Candidate> = [],
  numbers: Map<Trait, Size> = Map(),
  uses: List<Int> = [],
  kept_count: Int = 0,
}

// A failure's place in the queue: its numbers of kept dumps and of crashes, and its name.
type Turn = (Int, Int, Text)

type Queue { heap: Heap<Turn> = Heap() }
  claim is_heap(@heap.items(), (a, b) => a < b)
  claim every turn in @heap.items() { @heap.items().count_of(turn) == 1 }

// Returns the positions of the dumps to add, in the order they were picked. `crash_counts` has the
// number of crashes of each failure, since the rarer of two equally served failures goes first.
pub fn picks(dumps: [Dump], budget: Int, crash_counts: Map<Text, Int>) -> List<Size> {
  claim fairness.are_fair_turns(dumps, budget, crash_counts, result)
  claim retention.fills(dumps, budget, result)

  required = retention.keep_required(dumps)
  var pools = make_pools(dumps, required.fates)
  var turns = first_turns(pools, crash_counts)
  var picked = List<Size>(), room = budget - required.required_bytes
  spec var fates = required.fates
  while turns.pop() is some((_, crash_count, failure)) {
    invariant fates == retention.with_samples(dumps, picked)
    invariant room == budget - retention.bytes_kept(dumps, fates)
    invariant fairness.are_fair_turns(dumps, budget, crash_counts, picked)  // Each turn was fair.
    invariant every name, pool in pools { pool.agrees_with(dumps, fates, name, room) }
    invariant turns.agrees_with(pools, crash_counts)
    invariant every at, dump in dumps {
      if fates[at] == :remove and not dump.is_retired and dump.bytes <= room {
        turns.has_failure(dump.failure)
      }
    }

    prove every at, dump in dumps {
      if retention.fits(dumps, fates, budget, at) {
        not fairness.is_ahead(dumps, fates, crash_counts, dump.failure, failure)
      }
    }

    prove not turns.has_failure(failure)
    edit pool = pools.get(failure) else panic("each turn is a pool's")

    // The room only shrinks, so a failure with nothing that fits needs no more turns.
    candidate = pool.pick(room) else continue

    // The pick fits and isn't retired, and no failure that's ahead has such a dump.
    prove fairness.is_fair_turn(dumps, fates, budget, crash_counts, candidate.position)
    proof fairness.one_more_sample(dumps, fates, candidate.position)
    spec fates = fates.with_item_at(candidate.position, :sample)
    room -= candidate.bytes
    picked.push(candidate.position)
    turns.push((pool.kept_count, crash_count, failure))
  }

  picked
}

// The pool has each of its failure's dumps that isn't kept or retired and still fits, in order.
spec fn Pool.agrees_with(self, dumps: [Dump], fates: [Fate], failure: Str, room: Int) -> Bool {
  @kept_count == fairness.kept_count(dumps, fates, failure)
    and @is_in_order()
    and (every candidate in @candidates {
      dumps.get(candidate.position) is some(dump)
        and dump.failure == failure
        and dump.bytes == candidate.bytes
        and not dump.is_retired
        and fates.get(candidate.position) == :remove
    })
    and every at, dump in dumps {
      if dump.failure == failure
          and fates.get(at) == :remove
          and not dump.is_retired
          and dump.bytes <= room {
        any candidate in @candidates { candidate.position == at }
      }
    }
}

spec fn Pool.is_in_order(self) -> Bool {
  every later in 0..@candidates.size {
    every earlier in 0..later { @candidates[earlier].position < @candidates[later].position }
  }
}

fn make_pools(dumps: [Dump], fates: [Fate]) -> Map<Text, Pool> {
  proved require fates.size == dumps.size
  claim every dump in dumps { result.has(dump.failure) }
  claim every failure, pool in result { pool.agrees_with(dumps, fates, failure, Int.max_value()) }

  var pools = Map<Text, Pool>()
  for position, dump in dumps {
    invariant every done in dumps[..position] { pools.has(done.failure) }
    invariant every failure, pool in pools {
      pool.agrees_with(dumps[..position], fates, failure, Int.max_value())
    }

    proof fairness.one_more_dump(dumps, fates, position)
    prove pools.has(dump.failure)
      or fairness.kept_count(dumps[..position], fates, dump.failure) == 0
    is_kept = fates[position] != :remove
    pools.get_or_insert(dump.failure, Pool {}).add(position, dump, is_kept)
  }

  pools
}

fn first_turns(pools: Map<Text, Pool>, crash_counts: Map<Text, Int>) -> Queue {
  claim result.agrees_with(pools, crash_counts)
  claim every failure, _ in pools { result.has_failure(failure) }

  var turns = Queue {}
  for failure, pool in pools {
    invariant every done, _ in pools { turns.has_failure(done) == not _rest.has(done) }

    crash_count = crash_counts.get(failure) else panic("every failure's crashes are counted")
    turns.push((pool.kept_count, crash_count, failure))
  }

  turns
}

spec fn Queue.has(self, turn: Turn) -> Bool { @heap.items().count_of(turn) > 0 }

spec fn Queue.has_failure(self, failure: Str) -> Bool {
  any turn: Turn { @has(turn) and turn.2 == failure }
}

// Each turn has its failure's current numbers.
spec fn Queue.agrees_with(self, pools: Map<Text, Pool>, crash_counts: Map<Text, Int>) -> Bool {
  every turn: Turn {
    if @has(turn) {
      pools.get(turn.2)?.kept_count == turn.0 and crash_counts.get(turn.2) == turn.1
    }
  }
}

fn Queue.push(edit self, turn: Turn) {
  proved require not @has(turn)
  claim @has(turn) and every other: Turn { other == turn or @has(other) == (old self).has(other) }

  @heap.push(turn, (a, b) => a < b)
}

fn Queue.pop(edit self) -> Turn? {
  claim if result is some(first) { (old self).has(first) }
  claim every turn: Turn { @has(turn) == ((old self).has(turn) and turn != result) }
  claim every turn: Turn {
    if (old self).has(turn) { result is some(first) and not (turn < first) }
  }

  @heap.pop((a, b) => a < b)
}

fn Pool.add(edit self, position: Size, dump: Dump, is_kept: Bool) {
  claim @kept_count == old @kept_count + Int(is_kept)
  claim if is_kept or dump.is_retired {
    @candidates == old @candidates
  } else {
    @candidates.last() is some(added)
      and added.position == position
      and added.bytes == dump.bytes
      and @candidates == old @candidates + [added]
  }

  traits = [
    @number(:build(dump.build)),
    @number(:machine(dump.machine)),
    @number(:day(time.date(dump.time))),
  ]
  candidate = Candidate { position, bytes: dump.bytes, traits }
  if is_kept { @keep(candidate) } else if not dump.is_retired { @candidates.push(candidate) }
}

fn Pool.number(edit self, take key: Trait) -> Size {
  number = @numbers.get_or_insert(key, @uses.size)
  if number == @uses.size { @uses.push(0) }
  number
}

fn Pool.keep(edit self, candidate: Candidate) {
  for number in candidate.traits { @uses[number] += 1 }
  @kept_count += 1
}

fn Pool.pick(edit self, room: Int) -> Candidate? {
  claim @kept_count == old @kept_count + Int(result is not none)
  claim if (old self).is_in_order() { @is_in_order() }
  claim match result {
    some(best) => (old @candidates).has(best) and best.bytes <= room
    none => @candidates.is_empty()
  }

  claim every left in @candidates {
    (old @candidates).has(left)
      and if (old self).is_in_order() { left.position != result?.position }
  }

  claim every other in old @candidates {
    other.bytes > room or other == result or @candidates.has(other)
  }

  @candidates.retain(candidate => candidate.bytes <= room)
  best = @candidates.remove(try @candidates.find_min_by(candidate => @sameness(candidate)))
  @keep(best)
  best
}

// Lower is better. What counts most is how many of its build, machine and day are already among
// the kept dumps, and then how often each of those is.
fn Pool.sameness(self, candidate: Candidate) -> (Int, Int, Int, Int) {
  build = @uses[candidate.traits[0]]
  machine = @uses[candidate.traits[1]]
  day = @uses[candidate.traits[2]]
  (build.sign() + machine.sign() + day.sign(), build, machine, day)
}
