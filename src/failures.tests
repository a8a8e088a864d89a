import random
import system { FileTime }

fn calls(names: Str) -> Signature { names.split(' ').map(name => "{name}") }

fn folders(stacks: [Str], min_similarity: Percent = 80) -> Text {
  var failures = Failures()
  stacks.map(stack => failures.place(Fingerprint { calls: calls(stack) }, min_similarity)).join(" ")
}

test "similar stacks share a failure, and others don't" {
  expect folders(["a b c d", "a x b c d", "a x y z", "e b c d"]) == "001-a 001-a 002-a 003-e"
  expect folders(["a b c d", "a x b c d"], 87) == "001-a 001-a"
  expect folders(["a b c d", "a x b c d"], 88) == "001-a 002-a"
}

test "a different crash site is always a different failure" {
  expect folders(["a c d", "b c d"], 0) == "001-a 002-b"
}

test "small differences don't add up" {
  expect folders(["a b c d", "a b c x", "a b y x"], 75) == "001-a 001-a 002-a"
}

test "a stack joins the closest failure, but equal stacks stay together" {
  expect folders(["a b c d", "a b y x", "a b y x c"], 70) == "001-a 002-a 002-a"
  expect folders(["a b c d", "a b y x c", "a b y x", "a b y x c"], 70) == "001-a 001-a 002-a 001-a"
}

test "a folder's name is short and plain" {
  expect folder_name(7, "http::Parser::operator()") == "007-http-Parser-operator"
  expect folder_name(1234, "../é") == "1234"
  expect folder_name(1, "x".repeat(500)).size == 64
}

fn member(calls: Signature, failure: Str, site_file: Text? = none) -> Crash {
  Crash {
    id: "",
    path: "core",
    time: Moment.epoch(),
    build: "",
    machine: "",
    failure,
    calls,
    site_file,
    dump_bytes: 0,
    stack_bytes: 0,
    modified: FileTime.from_seconds(0),
  }
}

test "a new failure gets a folder of its own after one was cut from the ledger" {
  var failures = Failures([Failure { folder: "002-Key-operator", calls: ["Key::operator+"] }])
  expect failures.place(Fingerprint { calls: ["Key::operator-"] }, 80) == "003-Key-operator"
  expect failures.place(Fingerprint { calls: ["Key::operator*"] }, 80) == "004-Key-operator"
}

test "a new crash doesn't follow one that the ledger has under another crash site" {
  var failures = Failures([Failure { folder: "001-a", calls: ["a"] }], [member(["b"], "001-a")])
  expect failures.place(Fingerprint { calls: ["b"] }, 80) == "002-b"
}

test "a stack follows a twin with its file, or else one that gave none, or else the earliest" {
  known = [Failure { folder: "001-a", calls: ["a"] }, Failure { folder: "002-a", calls: ["a"] }]
  var failures = Failures(known, [member(["a"], "002-a", "two.c"), member(["a"], "001-a", "one.c")])
  expect failures.place(Fingerprint { calls: ["a"] }, 80) == "002-a"
  expect failures.place(Fingerprint { calls: ["a"], site_file: "one.c" }, 80) == "001-a"

  failures = Failures(known, [member(["a", "b"], "001-a", "one.c"), member(["a", "b"], "002-a")])
  for site_file in [none, some("two.c")] {
    expect failures.place(Fingerprint { calls: ["a", "b"], site_file }, 100) == "002-a"
  }
}

// This follows NOTES.md's words, and shares no code with the real grouping.
type Model { founders: List<Signature> = [], placed: List<Placed> = [] }
data Placed { stack: Signature, file: Text?, at: Size }

fn model_similarity(a: Signature, b: Signature) -> Int {
  var in_both = 0, in_all = 0
  for (stack, other) in [(a, b), (b, a)] {
    for depth, call in stack {
      in_all += 8 - depth
      if other.has(call) { in_both += 8 - depth }
    }
  }

  100 * in_both / in_all
}

fn Model.is_open_to(self, at: Size, file: Text?) -> Bool {
  file is none or @placed.all(other => other.at != at or other.file is none or other.file == file)
}

// Returns the failure's position.
fn Model.place(edit self, stack: Signature, file: Text?, min_similarity: Int) -> Size {
  var chosen = @founders.size, to_beat = min_similarity - 1
  for at, founder in @founders {
    if not @is_open_to(at, file) { continue }
    if founder[0] == stack[0] and model_similarity(stack, founder) > to_beat {
      chosen = at
      to_beat = model_similarity(stack, founder)
    }
  }

  twins = @placed.filter(earlier => earlier.stack == stack and @is_open_to(earlier.at, file))
  if (twins.first_where(twin => twin.file == file) else twins.first()) is some(twin) {
    chosen = twin.at
  }

  if chosen == @founders.size { @founders.push(stack) }
  @placed.push(Placed { stack, file, at: chosen })
  chosen
}

// With so few names, a stack often has several failures to choose from, and some of those tie.
fn random_stack(edit rng: random.Rng) -> Signature {
  var callers: List<Text> = ["c", "d", "e", "f", "g", "h", "i", "j", "k", "l"]
  rng.shuffle(edit callers)
  calls(if rng.below(4) == 0 { "a" } else { "b" }) + callers[..rng.below(8)]
}

test "crashes are grouped as by a plain model, over runs with different similarities" (seed: u64) {
  var rng = random.new(seed), model = Model {}, known = List<Failure>(), members = List<Crash>()
  for _ in 0..4 {
    var failures = Failures(known, members)
    min_similarity: Percent = rng.below(101)
    for _ in 0..15 {
      stack = random_stack(edit rng)
      file: Text? = if rng.below(2) == 0 { none } else { "{rng.below(3)}.c" }
      folder = failures.place(Fingerprint { calls: stack, site_file: file }, min_similarity)
      expect folder == "{(model.place(stack, file, min_similarity) + 1).zero_pad(3)}-{stack[0]}"
      members.push(member(stack, folder, file))
    }

    known = failures.all
  }
}
