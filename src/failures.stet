// Groups crashes into failures.
//
// A crash is compared with the stack that each failure began with, and not with every member, so
// that a chain of small differences can't join two unrelated bugs.
import ./crashes { Crash }
import ./signatures { Percent, Signature }

pub data Failure { folder: Text, calls: Signature }

pub type Failures {
  pub readonly all: List<Failure> = [],
  positions_by_site: Map<Text, List<Size>> = Map(),
  positions_by_folder: Map<Text, Size> = Map(),
  positions_by_calls: Map<List<Text>, Size> = Map(),
}

const max_site_bytes = 60

// Starts from what earlier runs decided, so that no crash ever changes its failure.
pub fn Failures.new(known: [Failure] = [], members: [Crash] = []) -> Failures {
  var failures = Failures {}
  for failure in known { _ = failures.add(failure) }
  for crash in members {
    // Someone may have edited the ledger, and new crashes mustn't follow one to another site.
    at = failures.positions_by_folder.get(crash.failure) else continue
    if failures.all[at].calls[0] == crash.calls[0] { failures.positions_by_calls[crash.calls] = at }
  }

  failures
}

// Returns the folder of the most similar failure, or of a new one if none is similar enough.
pub fn Failures.place(edit self, calls: Signature, min_similarity: Percent) -> Text {
  // Equal stacks stay together, even if a closer failure has turned up in between.
  if @positions_by_calls.get(calls) is some(known) { return @all[known].folder }

  at = @closest(calls, min_similarity) else @add(Failure { folder: @free_folder(calls[0]), calls })
  @positions_by_calls[calls] = at
  @all[at].folder
}

fn Failures.closest(self, calls: Signature, min_similarity: Percent) -> Size? {
  positions = try @positions_by_site.get(calls[0])
  best = try positions.min_by(at => -signatures.similarity(calls, @all[at].calls))
  if signatures.similarity(calls, @all[best].calls) >= min_similarity { best } else { none }
}

// The next number may be in use, if someone has cut a failure from the ledger.
fn Failures.free_folder(self, site: Str) -> Text {
  var number = @all.size + 1
  while @positions_by_folder.has(folder_name(number, site)) { number += 1 }
  folder_name(number, site)
}

// Returns the failure's position.
fn Failures.add(edit self, take failure: Failure) -> Size {
  at = @all.size
  @positions_by_site.get_or_insert(failure.calls[0], []).push(at)
  @positions_by_folder[failure.folder] = at
  @all.push(failure)
  at
}

// The number makes the name unique. The rest is safe to use in a path and in a shell.
fn folder_name(number: Int, site: Str) -> Text {
  var name = "{number.zero_pad(3)}-"
  for byte in site.bytes.first_items(max_site_bytes) {
    if byte.is_letter() or byte.is_digit() or byte == '_' {
      name.push_char(Char(byte))
    } else if not name.ends_with("-") {
      name.add("-")
    }
  }

  name.trim_suffix("-")
}
