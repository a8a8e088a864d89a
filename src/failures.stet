// Groups crashes into failures.
//
// A crash is compared with the stack that each failure began with, and not with every member, so
// that a chain of small differences can't join two unrelated bugs.
import ./crashes { Crash }
import ./signatures { Percent, Signature }

pub data Failure { folder: Text, calls: Signature }

pub type Failures {
  pub readonly all: List<Failure> = [],
  positions_by_site: Map<Text, List<Size>> = Map(),
  folders_by_calls: Map<List<Text>, Text> = Map(),
}

const max_site_bytes = 60

// Starts from what earlier runs decided, so that no crash ever changes its failure.
pub fn Failures.new(known: [Failure] = [], members: [Crash] = []) -> Failures {
  var failures = Failures {}
  for failure in known { failures.add(failure) }
  for crash in members { failures.folders_by_calls[crash.calls] = crash.failure }
  failures
}

// Returns the folder of the most similar failure, or of a new one if none is similar enough.
pub fn Failures.place(edit self, calls: Signature, min_similarity: Percent) -> Text {
  // Equal stacks stay together, even if a closer failure has turned up in between.
  if @folders_by_calls.get(calls) is some(known) { return known }

  folder = @closest(calls, min_similarity) else @start_failure(calls)
  @folders_by_calls[calls] = folder
  folder
}

fn Failures.closest(self, calls: Signature, min_similarity: Percent) -> Text? {
  positions = try @positions_by_site.get(calls[0])
  best = @all[try positions.min_by(at => -signatures.similarity(calls, @all[at].calls))]
  if signatures.similarity(calls, best.calls) >= min_similarity { best.folder } else { none }
}

fn Failures.start_failure(edit self, calls: Signature) -> Text {
  folder = folder_name(@all.size + 1, calls[0])
  @add(Failure { folder, calls })
  folder
}

fn Failures.add(edit self, take failure: Failure) {
  @positions_by_site.get_or_insert(failure.calls[0], []).push(@all.size)
  @all.push(failure)
}

// The number makes the name unique. The rest is safe to use in a path and in a shell.
fn folder_name(number: Int, site: Str) -> Text {
  var name = "{number.zero_pad(3)}-"
  for byte in site.bytes.first_items(max_site_bytes) {
    if byte.is_letter() or byte.is_digit() or byte == '_' {
      name.push_char(Char(byte))
    } else if not name.ends_with("-") {
      name.add("-")
    }
  }

  name.trim_suffix("-")
}
