// Reduces a stack to the few calls that identify its failure, and compares two of those.
import ./frames { Call }
import ./wrappers { Wrappers }

// The innermost calls that aren't wrappers, each named once. The first is the crash site.
pub type Signature = List<Text> where it.size > 0

// What a crash is grouped by. `site_file` is the name of the crash site's source file, which tells
// apart two functions with one name.
pub data Fingerprint { calls: Signature, site_file: Text? = none }

pub type Percent = Int where 0 <= it <= 100

const max_calls = 8
const slashes = ascii_set(`/\`)

// A cycle at the top of a stack is taken for runaway recursion if it repeats this often, and goes
// on for this many calls. A stack that ends inside the cycle was cut off, so it may be shorter.
const runaway_repeats = 3
const runaway_calls = 100

// These are the reasons why a stack can't tell its bug from others.
pub table Problem | reason: Str {
  no_function     | "its stack names no function apart from wrappers"
  nameless_site   | "its crash site has no name"
}

pub fn of(calls: [Call], extra_wrappers: [Text]) -> Fingerprint {
  spec wrapping = Wrappers(calls, extra_wrappers)

  // A nameless frame is only passed over if it's a wrapper, or the crash site is further in.
  claim if succeeds {
    every at, call in below_signal_handler(calls) {
      if call.frame is :unknown and not wrapping.has(call) {
        any inner in 0..at { can_be_site(below_signal_handler(calls)[inner], wrapping) }
      }
    }
  }

  // A stack is accepted exactly when it has a function of its own, and its crash site is known.
  claim succeeds
    == (has_own_function(below_signal_handler(calls), wrapping)
      and crash_site(below_signal_handler(calls), wrapping)?.frame is not some(:unknown))

  // Runaway recursion aside, the signature begins with the crash site, and the file is that call's.
  claim if succeeds and not is_runaway(own_names(below_signal_handler(calls), wrapping)) {
    crash_site(below_signal_handler(calls), wrapping) is some(site)
      and site.frame is :function(name, _) | :library(name)
      and result.calls[0] == name
      and result.site_file == file_of(site)
  }

  ignored = Wrappers(calls, extra_wrappers)
  var names = List<Str>(), has_function = false, is_site_nameless = false
  var site_file: Text? = none
  crashed = below_signal_handler(calls)
  for depth, call in crashed {
    invariant names == own_names(crashed[..depth], ignored)
    invariant has_function == has_own_function(crashed[..depth], ignored)
    invariant match crash_site(crashed[..depth], ignored)?.frame {
      some(:function(name, _) | :library(name)) => not is_site_nameless and names.first() == name
      some(_) => is_site_nameless
      none => not is_site_nameless and names.is_empty()
    }

    invariant if crash_site(crashed[..depth], ignored) is some(site) {
      is_site_nameless or site_file == file_of(site)
    }

    if ignored.has(call) { continue }
    if names.is_empty() { site_file = file_of(call) }
    match call.frame {
      :function(name, _) | :library(name) => names.push(name)
      :unknown => if names.is_empty() { is_site_nameless = true }
      :null_call => {}
    }

    if call.frame is :function(_, _) { has_function = true }
  }

  if not has_function { fail Problem.no_function }
  if is_site_nameless { fail Problem.nameless_site }

  // Where a runaway recursion overflows is chance, so its file says nothing.
  cycle = runaway_cycle(names)
  if not cycle.is_empty() { site_file = none }
  Fingerprint { calls: fold_recursion(names, cycle), site_file }
}

// The folders are left out, since they vary from build to build.
fn file_of(call: Call) -> Text? {
  path = try call.source
  last_slash = path.bytes.find_last_where(byte => slashes.has(byte)) else return path
  path[last_slash + 1..]
}

spec fn can_be_site(call: Call, ignored: Wrappers) -> Bool {
  call.frame is :function(_, _) | :library(_) and not ignored.has(call)
}

// The innermost call that's neither a wrapper nor a call through a null pointer.
spec fn crash_site(calls: [Call], ignored: Wrappers) -> Call? {
  calls.first_where(call => call.frame is not :null_call and not ignored.has(call))
}

spec fn has_own_function(calls: [Call], ignored: Wrappers) -> Bool {
  any call in calls { call.frame is :function(_, _) and can_be_site(call, ignored) }
}

spec fn own_names(calls: [Call], ignored: Wrappers) -> [Str] {
  calls.filter_map(call => match call.frame {
    :function(name, _) | :library(name) if can_be_site(call, ignored) => name[..]
    else => none
  })
}

// A cycle repeats at least three times, through 100 calls or to the end of the stack.
spec fn is_runaway(names: [Str]) -> Bool {
  any length in 1..=names.size / 3 {
    depth = max(3 * length, min(100, names.size))
    names[..depth - length] == names[length..depth]
  }
}

// The calls above a signal are the crash reporter's, which are the same for every crash.
fn below_signal_handler(calls: [Call]) -> [Call] {
  signal = calls.find_where(call => {
    call.frame is :function(name, _)
      and name is "<signal handler called>" | "__restore_rt" | "_sigtramp"
  })

  if signal is some(at) { calls[at + 1..] } else { calls }
}

// Keeps the innermost call of each function, so that the depth of a recursion doesn't matter.
fn fold_recursion(names: [Str], cycle: [Str]) -> List<Text> {
  claim if cycle.is_empty() { result.first() == names.first() }

  // A stack can overflow at any call of a cycle, so always start from the same one.
  start = cycle.find_min_by(name => name) else 0
  var folded = List<Text>()
  for name in names[start..] {
    if folded.size == max_calls { break }
    folded.push_unique(name)
  }

  folded
}

fn runaway_cycle(names: [Str]) -> [Str] {
  claim result.is_empty() or is_runaway(names)

  for length in 1..=names.size / runaway_repeats {
    repeated = names[..max(length * runaway_repeats, min(runaway_calls, names.size))]
    if repeated[length..] == repeated[..repeated.size - length] { return names[..length] }
  }

  names[..0]
}

// Says how much of the two stacks is shared. A call weighs more the nearer it is to the crash.
// Stacks that crashed in different functions share nothing.
pub fn similarity(a: Signature, b: Signature) -> Percent {
  claim never panics
  claim if a[0] != b[0] { result == 0 }

  if a[0] != b[0] { return 0 }
  shared = weight(a, name => b.has(name)) + weight(b, name => a.has(name))
  100 * shared / (weight(a, _ => true) + weight(b, _ => true))
}

fn weight(signature: Signature, counts: fn(Text) -> Bool) -> Int {
  var total = 0
  for depth, name in signature.first_items(max_calls) {
    if counts(name) { total += max_calls - depth }
  }

  total
}
