// Chooses the samples that fill the rest of the budget.
//
// The failure with the fewest kept dumps always picks next, so a noisy one gets no more turns than
// a rare one. In its turn, a failure picks the dump that's least like those that it has.
import time
import ./retention { Decision, Dump }

// `traits` numbers the dump's build, machine and day, among those of its failure.
type Candidate { position: Size, bytes: Size, traits: [Size; 3] }

type Trait = build(Text) | machine(Text) | day(time.Date)

// One failure's dumps. `uses` says how many of those that are kept have each numbered trait.
type Pool {
  candidates: List<Candidate> = [],
  numbers: Map<Trait, Size> = Map(),
  uses: List<Int> = [],
  kept_count: Int = 0,
}

// Returns the positions of the dumps to add, in the order they were picked. `crash_counts` has the
// number of crashes of each failure, since the rarer of two equally served failures goes first.
pub fn picks(
  dumps: [Dump],
  required: Decision,
  budget: Int,
  crash_counts: Map<Text, Int>,
) -> List<Size> {
  var pools = Map<Text, Pool>()
  for position, dump in dumps {
    is_kept = required.fates[position] != :remove
    pools.get_or_insert(dump.failure, Pool {}).add(position, dump, is_kept)
  }

  var turns = Heap<(Int, Int, Text)>()
  for failure, pool in pools {
    crash_count = crash_counts.get(failure) else panic("every failure's crashes are counted")
    turns.push((pool.kept_count, crash_count, failure), (a, b) => a < b)
  }

  var picked = List<Size>(), room = budget - required.required_bytes
  while turns.pop((a, b) => a < b) is some((_, crash_count, failure)) {
    edit pool = pools.get(failure) else panic("each turn is a pool's")

    // The room only shrinks, so a failure with nothing that fits needs no more turns.
    candidate = pool.pick(room) else continue
    room -= candidate.bytes
    picked.push(candidate.position)
    turns.push((pool.kept_count, crash_count, failure), (a, b) => a < b)
  }

  picked
}

fn Pool.add(edit self, position: Size, dump: Dump, is_kept: Bool) {
  traits = [
    @number(:build(dump.build)),
    @number(:machine(dump.machine)),
    @number(:day(time.date(dump.time))),
  ]
  candidate = Candidate { position, bytes: dump.bytes, traits }
  if is_kept { @keep(candidate) } else { @candidates.push(candidate) }
}

fn Pool.number(edit self, take key: Trait) -> Size {
  number = @numbers.get_or_insert(key, @uses.size)
  if number == @uses.size { @uses.push(0) }
  number
}

fn Pool.keep(edit self, candidate: Candidate) {
  for number in candidate.traits { @uses[number] += 1 }
  @kept_count += 1
}

fn Pool.pick(edit self, room: Int) -> Candidate? {
  @candidates.retain(candidate => candidate.bytes <= room)
  best = @candidates.remove(try @candidates.find_min_by(candidate => @sameness(candidate)))
  @keep(best)
  best
}

// Lower is better. What counts most is how many of its build, machine and day are already among
// the kept dumps, and then how often each of those is.
fn Pool.sameness(self, candidate: Candidate) -> (Int, Int, Int, Int) {
  build = @uses[candidate.traits[0]]
  machine = @uses[candidate.traits[1]]
  day = @uses[candidate.traits[2]]
  (build.sign() + machine.sign() + day.sign(), build, machine, day)
}
