// Groups crashes into failures.
//
// A crash is compared with the stack that each failure began with, and not with every member, so
// that a chain of small differences can't join two unrelated bugs.
import ./crashes { Crash }
import ./signatures { Percent, Signature }

pub data Failure { folder: Text, calls: Signature }

pub type Failures {
  pub readonly all: List<Failure> = [],
  positions_by_site: Map<Text, List<Size>> = Map(),
  positions_by_folder: Map<Text, Size> = Map(),
  positions_by_calls: Map<List<Text>, Size> = Map(),
}
  claim have_own_folders(@all)
  // The indexes agree with the list.
  claim every at, failure in @all { @positions_by_folder.get(failure.folder) == at }
  claim every folder, at in @positions_by_folder { at < @all.size and @all[at].folder == folder }
  claim every at, failure in @all {
    @positions_by_site.get(failure.calls[0]) is some(positions) and positions.has(at)
  }
  claim every site, positions in @positions_by_site {
    every at in positions { at < @all.size and @all[at].calls[0] == site }
  }
  claim every calls, at in @positions_by_calls {
    at < @all.size and calls.size > 0 and @all[at].calls[0] == calls[0]
  }

pub spec fn have_own_folders(failures: [Failure]) -> Bool {
  every later in 0..failures.size {
    every earlier in 0..later { failures[earlier].folder != failures[later].folder }
  }
}

// Says that the folder is that of a failure with the same crash site as these calls.
pub spec fn is_for_site(failures: [Failure], folder: Str, calls: Signature) -> Bool {
  any failure in failures { failure.folder == folder and failure.calls[0] == calls[0] }
}

// This is the folder of an earlier crash with the same calls.
pub spec fn Failures.folder_of(self, calls: List<Text>) -> Text? {
  @all[try @positions_by_calls.get(calls)].folder
}

const max_site_bytes = 60

// Starts from what earlier runs decided, so that no crash ever changes its failure.
pub fn Failures.new(known: [Failure] = [], members: [Crash] = []) -> Failures {
  proved require have_own_folders(known)
  claim result.all == known
  claim every crash in members {
    if is_for_site(known, crash.failure, crash.calls) { result.folder_of(crash.calls) is not none }
  }

  claim every calls: List<Text> {
    result.folder_of(calls) is none or any crash in members {
      crash.calls == calls and result.folder_of(calls) == crash.failure
    }
  }

  var failures = Failures {}
  for at, failure in known {
    invariant failures.all == known[..at]

    _ = failures.add(failure)
  }

  for crash in members {
    // Someone may have edited the ledger, and new crashes mustn't follow one to another site.
    at = failures.positions_by_folder.get(crash.failure) else continue
    if failures.all[at].calls[0] == crash.calls[0] { failures.positions_by_calls[crash.calls] = at }
  }

  failures
}

// Returns the folder of the most similar failure, or of a new one if none is similar enough.
pub fn Failures.place(edit self, calls: Signature, min_similarity: Percent) -> Text {
  // A crash only joins a failure with its own crash site, and no failure is changed.
  claim is_for_site(@all, result, calls)
  claim @all == old @all or @all == old @all + [Failure { folder: result, calls }]

  // Equal stacks stay together, even if a closer failure has turned up in between.
  claim @folder_of(calls) == result
  claim every other: List<Text> {
    if other != calls or (old self).folder_of(other) is not none {
      @folder_of(other) == (old self).folder_of(other)
    }
  }

  // A failure is begun exactly when the stack is new, and none at its site is similar enough.
  claim (@all.size > old @all.size)
    == ((old self).folder_of(calls) is none and every other in old @all {
      other.calls[0] != calls[0] or signatures.similarity(calls, other.calls) < min_similarity
    })

  // Any other new stack joins the most similar failure.
  claim if (old self).folder_of(calls) is none and @all.size == old @all.size {
    any joined in @all {
      joined.folder == result and every other in @all {
        signatures.similarity(calls, other.calls) <= signatures.similarity(calls, joined.calls)
      }
    }
  }

  if @positions_by_calls.get(calls) is some(known) { return @all[known].folder }

  at = @closest(calls, min_similarity) else @add(Failure { folder: @free_folder(calls[0]), calls })
  @positions_by_calls[calls] = at
  @all[at].folder
}

fn Failures.closest(self, calls: Signature, min_similarity: Percent) -> Size? {
  claim (result is none) == every other in @all {
    other.calls[0] != calls[0] or signatures.similarity(calls, other.calls) < min_similarity
  }

  claim if result is some(at) {
    at < @all.size and @all[at].calls[0] == calls[0] and every other in @all {
      signatures.similarity(calls, other.calls) <= signatures.similarity(calls, @all[at].calls)
    }
  }

  positions = try @positions_by_site.get(calls[0])
  best = try positions.min_by(at => -signatures.similarity(calls, @all[at].calls))
  if signatures.similarity(calls, @all[best].calls) >= min_similarity { best } else { none }
}

// The next number may be in use, if someone has cut a failure from the ledger.
fn Failures.free_folder(self, site: Str) -> Text {
  claim not @positions_by_folder.has(result)

  var number = @all.size + 1
  while @positions_by_folder.has(folder_name(number, site)) { number += 1 }
  folder_name(number, site)
}

// Returns the failure's position.
fn Failures.add(edit self, take failure: Failure) -> Size {
  proved require not @positions_by_folder.has(failure.folder)
  claim @all == old @all + [old failure] and result == old @all.size

  at = @all.size
  @positions_by_site.get_or_insert(failure.calls[0], []).push(at)
  @positions_by_folder[failure.folder] = at
  @all.push(failure)
  at
}

// The number makes the name unique. The rest is safe to use in a path and in a shell.
fn folder_name(number: Int, site: Str) -> Text {
  var name = "{number.zero_pad(3)}-"
  for byte in site.bytes.first_items(max_site_bytes) {
    if byte.is_letter() or byte.is_digit() or byte == '_' {
      name.push_char(Char(byte))
    } else if not name.ends_with("-") {
      name.add("-")
    }
  }

  name.trim_suffix("-")
}
