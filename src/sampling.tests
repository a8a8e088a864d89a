import random
import time
import ./retention { Dump, Fate }

fn dump(failure: Str, build: Str = "", machine: Str = "", day: Int = 0, bytes: Size = 1) -> Dump {
  Dump { failure, build, machine, time: Moment.epoch() + 24h * day, bytes }
}

fn fates(dumps: [Dump], budget: Int) -> List<Fate> {
  var counts = Map<Text, Int>()
  for dump in dumps { counts.increment(dump.failure) }
  retention.decide(dumps, budget, picks(dumps, budget, counts)).fates
}

fn kept(dumps: [Dump], budget: Int) -> List<Int> {
  var positions = List<Int>()
  for position, fate in fates(dumps, budget) {
    if fate != :remove { positions.push(position) }
  }

  positions
}

test "a new build, machine or day beats a repeat" {
  different = each(dump("a", build: "2"), dump("a", machine: "m"), dump("a", day: 1))
  expect kept([dump("a"), dump("a"), different], 2) == [0, 2]
}

test "more that's new is better, and then a build before a machine before a day" {
  dumps = [
    dump("a"),
    dump("a", day: 1),
    dump("a", machine: "m"),
    dump("a", build: "2"),
    dump("a", machine: "n", day: 2),
  ]
  expect kept(dumps, 2) == [0, 4]
  expect kept(dumps, 3) == [0, 3, 4]
  expect kept(dumps, 4) == [0, 2, 3, 4]
}

test "a cited dump counts toward its failure's share and variety" {
  cited = Dump { ..dump("a", build: "2"), is_cited: true }
  expect kept([dump("a"), cited, dump("a", build: "2"), dump("a", build: "3")], 3) == [0, 1, 3]
  expect kept([dump("a"), cited, dump("a"), dump("b"), dump("b"), dump("b"), dump("b")], 4)
    == [0, 1, 3, 4]
}

test "the earliest dump that isn't empty counts toward its failure's share" {
  empty = Dump { ..dump("a"), is_empty: true }
  expect kept([empty, dump("a"), dump("a"), dump("b"), dump("b"), dump("b"), dump("b")], 4)
    == [0, 1, 3, 4]
}

test "a noisy failure doesn't crowd out a rare one" {
  noisy = List.filled_by(1000, i => dump("noisy", build: "{i}"))
  dumps = noisy + [dump("rare"), dump("rare"), dump("rare")]
  expect kept(dumps, 3) == [0, 1000, 1001]
  expect kept(dumps, 8) == [0, 1, 2, 3, 4, 1000, 1001, 1002]
}

test "a dump that's too large gives way to one that fits" {
  expect kept([dump("a"), dump("a", build: "2", bytes: 9), dump("a")], 5) == [0, 2]
}

test "a retired dump's room goes to the failure whose turn it is" {
  retired = Dump { ..dump("a", build: "2"), is_retired: true }
  dumps = [dump("a"), retired, dump("a")] + List.filled(4, dump("b"))
  expect kept(dumps, 3) == [0, 2, 3]
  expect kept(dumps, 5) == [0, 2, 3, 4, 5]
}

type Few = Int where 0 <= it <= 2
type Small = Int where 0 <= it <= 9
data Drawn { failure: Few, build: Few, machine: Few, day: Few, bytes: Small, citations: Small }

fn Drawn.dump(self) -> Dump {
  plain = dump("{@failure}", "{@build}", "{@machine}", @day, @bytes)
  Dump { ..plain, is_cited: @citations == 9 }
}

fn kept_dumps(dumps: [Dump], budget: Int) -> List<Dump> { kept(dumps, budget).map(at => dumps[at]) }

// A failure may be one dump ahead of another by its fair turns. Any more are extras, and even if
// all of those were given up, the failure that's behind couldn't keep another dump.
test "extra samples never take room that another failure could use" (drawn: List<Drawn>, room: u8) {
  dumps = drawn.map(each => each.dump())
  budget = room % 60
  decided = fates(dumps, budget)
  staying = kept_dumps(dumps, budget)
  for at, lost in dumps {
    if decided[at] != :remove { continue }
    fair_share = staying.count(dump => dump.failure == lost.failure) + 1
    var available = budget - staying.sum(dump => dump.bytes)
    for failure in ["0", "1", "2"] {
      extras = staying.count(dump => dump.failure == failure) - fair_share
      if extras > 0 {
        available += sample_sizes(dumps, decided, failure).first_items(extras).sum()
      }
    }

    expect lost.bytes > available
  }
}

fn sample_sizes(dumps: [Dump], decided: [Fate], failure: Str) -> List<Int> {
  var sizes = List<Int>()
  for at, dump in dumps {
    if decided[at] == :sample and dump.failure == failure { sizes.push(dump.bytes) }
  }

  sizes.sorted()
}

fn has_something_new(dump: Dump, others: [Dump]) -> Bool {
  related = others.filter(other => other.failure == dump.failure)
  related.all(other => other.build != dump.build)
    or related.all(other => other.machine != dump.machine)
    or related.all(other => time.date(other.time) != time.date(dump.time))
}

test "no exact repeat is kept while something new is lost" (drawn: List<Drawn>, room: Small) {
  dumps = drawn.map(each => Dump { ..each.dump(), bytes: 1, is_cited: false })
  staying = kept_dumps(dumps, room)
  for dump in dumps {
    if not has_something_new(dump, staying) { continue }
    expect staying.all(
      sample => sample.failure != dump.failure or staying.count(s => s == sample) == 1
    )
  }
}

// This follows the words of README.md and NOTES.md, and counts everything again for each pick.
fn model_picks(dumps: [Dump], budget: Int, crash_counts: Map<Text, Int>) -> List<Size> {
  positions: List<Size> = List.filled_by(dumps.size, at => at)
  var staying = positions.filter(at => {
    related = positions.filter(other => dumps[other].failure == dumps[at].failure)
    not_empty = related.filter(other => not dumps[other].is_empty)
    dumps[at].is_cited
      or related.min_by(other => dumps[other].time) == at
      or not_empty.min_by(other => dumps[other].time) == at
  })

  required_count = staying.size
  loop {
    room = budget - staying.sum(at => dumps[at].bytes)
    waiting = positions.filter(
      at => not staying.has(at) and not dumps[at].is_retired and dumps[at].bytes <= room
    )
    kept_so_far = staying.map(at => dumps[at])
    best = waiting.min_by(at => model_rank(dumps[at], kept_so_far, crash_counts)) else break
    staying.push(best)
  }

  staying[required_count..]
}

fn model_rank(
  dump: Dump,
  staying: [Dump],
  crash_counts: Map<Text, Int>,
) -> (Int, Int, Text, List<Int>) {
  related = staying.filter(other => other.failure == dump.failure)
  repeats: List<Int> = [
    related.count(other => other.build == dump.build),
    related.count(other => other.machine == dump.machine),
    related.count(other => other.time.seconds() / 86_400 == dump.time.seconds() / 86_400),
  ]
  new_traits = repeats.count(times => times == 0)
  (related.size, crash_counts[dump.failure], dump.failure, [-new_traits] + repeats)
}

fn random_dump(edit rng: random.Rng) -> Dump {
  Dump {
    failure: "{rng.below(3)}",
    time: Moment.epoch() + 6h * rng.below(16),
    bytes: rng.below(10),
    build: "{rng.below(4)}",
    machine: "{rng.below(4)}",
    is_cited: rng.below(10) == 0,
    is_empty: rng.below(3) == 0,
  }
}

test "samples are picked as by a plain model" (seed: u64) {
  var rng = random.new(seed)
  dumps = List.filled_by(40, _ => random_dump(edit rng)).sorted_by(dump => dump.time)
  crash_counts = Map.of(["0", "1", "2"], failure => ("{failure}", 40 + Int(rng.below(3))))
  budget = rng.below(200)
  expect picks(dumps, budget, crash_counts) == model_picks(dumps, budget, crash_counts)

  retiring = dumps.map(dump => Dump { ..dump, is_retired: dump.build is "0" | "1" })
  expect picks(retiring, budget, crash_counts) == model_picks(retiring, budget, crash_counts)
}
