// Groups crashes into failures.
//
// A crash is compared with the stack that each failure began with, and not with every member, so
// that a chain of small differences can't join two unrelated bugs. But its site's source file has
// to agree with every member's, since the first may have given none.
import ./crashes { Crash }
import ./signatures { Fingerprint, Percent, Signature }
import ./site_files { SiteFiles }

pub data Failure { folder: Text, calls: Signature }

pub type Failures {
  pub readonly all: List<Failure> = [],
  pub readonly files: SiteFiles = SiteFiles(),
  positions_by_site: Map<Text, List<Size>> = Map(),
  positions_by_folder: Map<Text, Size> = Map(),
  positions_by_fingerprint: Map<Fingerprint, Size> = Map(),
}
  claim have_own_folders(@all)
  // The indexes agree with the list.
  claim every at, failure in @all { @positions_by_folder.get(failure.folder) == at }
  claim every folder, at in @positions_by_folder { at < @all.size and @all[at].folder == folder }
  claim every at, failure in @all {
    @positions_by_site.get(failure.calls[0]) is some(positions) and positions.has(at)
  }
  claim every site, positions in @positions_by_site {
    every at in positions { at < @all.size and @all[at].calls[0] == site }
  }
  claim every stack, at in @positions_by_fingerprint {
    at < @all.size and @all[at].calls[0] == stack.calls[0]
  }
  claim every folder: Text {
    every file: Text {
      if @files.has(folder, file) { @positions_by_folder.has(folder) }
    }
  }

pub spec fn have_own_folders(failures: [Failure]) -> Bool {
  every later in 0..failures.size {
    every earlier in 0..later { failures[earlier].folder != failures[later].folder }
  }
}

pub spec fn is_listed(failures: [Failure], folder: Str) -> Bool {
  any failure in failures { failure.folder == folder }
}

// Says that the folder is that of a failure with the same crash site as these calls.
pub spec fn is_for_site(failures: [Failure], folder: Str, calls: Signature) -> Bool {
  any failure in failures { failure.folder == folder and failure.calls[0] == calls[0] }
}

// This is the folder of an earlier crash with the same calls, and the same file if one is given.
pub spec fn Failures.folder_of(self, stack: Fingerprint) -> Text? {
  @all[try @positions_by_fingerprint.get(stack)].folder
}

// This is the folder of an earlier crash with the same calls, if the stack may join it.
spec fn Failures.twin_of(self, stack: Fingerprint) -> Text? {
  if @folder_of(stack) is some(folder) and @files.agrees(folder, stack.site_file) { return folder }
  fileless = try @folder_of(Fingerprint { calls: stack.calls })
  if @files.agrees(fileless, stack.site_file) { fileless } else { none }
}

spec fn Failures.may_join(
  self,
  failure: Failure,
  stack: Fingerprint,
  min_similarity: Percent,
) -> Bool {
  failure.calls[0] == stack.calls[0]
    and signatures.similarity(stack.calls, failure.calls) >= min_similarity
    and @files.agrees(failure.folder, stack.site_file)
}

spec fn Failures.is_closest(self, failure: Failure, stack: Fingerprint) -> Bool {
  every other in @all {
    if @files.agrees(other.folder, stack.site_file) {
      signatures.similarity(stack.calls, other.calls)
        <= signatures.similarity(stack.calls, failure.calls)
    }
  }
}

const max_site_bytes = 60

// Starts from what earlier runs decided, so that no crash ever changes its failure. `members` has
// the earliest crash first.
pub fn Failures.new(known: [Failure] = [], members: [Crash] = []) -> Failures {
  proved require have_own_folders(known)
  claim result.all == known
  claim every crash in members {
    if is_for_site(known, crash.failure, crash.calls) {
      result.folder_of(crash.fingerprint()) is not none
        and result.folder_of(Fingerprint { calls: crash.calls }) is not none
    }
  }

  claim every stack: Fingerprint {
    result.folder_of(stack) is none or any crash in members {
      crash.calls == stack.calls and result.folder_of(stack) == crash.failure
    }
  }

  claim every folder: Text {
    every file: Text {
      result.files.has(folder, file)
        == (is_listed(known, folder)
          and any crash in members { crash.failure == folder and crash.site_file == file })
    }
  }

  var failures = Failures {}
  for at, failure in known {
    invariant failures.all == known[..at]

    _ = failures.add(failure)
  }

  for crash in members {
    invariant failures.all == known

    invariant every stack, position in failures.positions_by_fingerprint {
      any member in members {
        member.calls == stack.calls and member.failure == failures.all[position].folder
      }
    }

    at = failures.positions_by_folder.get(crash.failure) else continue
    failures.files.add(crash.failure, crash.site_file)

    // Someone may have edited the ledger, and new crashes mustn't follow one to another site.
    if failures.all[at].calls[0] == crash.calls[0] { failures.remember(crash.fingerprint(), at) }
  }

  failures
}

// Returns the folder of the most similar failure whose crashes gave no other file, or of a new one
// if none of those is similar enough.
pub fn Failures.place(edit self, stack: Fingerprint, min_similarity: Percent) -> Text {
  // A crash only joins a failure with its own crash site, and no failure is changed.
  claim is_for_site(@all, result, stack.calls)
  claim @all == old @all or @all == old @all + [Failure { folder: result, calls: stack.calls }]

  // No crash in that failure gave another file, and from now on it has this one.
  claim (old self).files.agrees(result, stack.site_file)
  claim every folder: Text {
    every file: Text {
      @files.has(folder, file)
        == ((old self).files.has(folder, file) or folder == result and stack.site_file == file)
    }
  }

  // Equal stacks stay together, even if a closer failure has turned up in between.
  claim if (old self).twin_of(stack) is some(folder) { result == folder }
  claim @twin_of(stack) == result and @folder_of(Fingerprint { calls: stack.calls }) is not none
  claim every other: Fingerprint {
    if other.calls != stack.calls or other != stack and (old self).folder_of(other) is not none {
      @folder_of(other) == (old self).folder_of(other)
    }
  }

  // A failure is begun exactly when the stack is new, and there's none that it may join.
  claim (@all.size > old @all.size)
    == ((old self).twin_of(stack) is none
      and every other in old @all { not (old self).may_join(other, stack, min_similarity) })

  // Any other new stack joins the most similar failure that it agrees with.
  claim if (old self).twin_of(stack) is none and @all.size == old @all.size {
    any joined in @all {
      joined.folder == result and (old self).is_closest(joined, stack)
    }
  }

  at = @recall(stack, stack.site_file)
    else @recall(Fingerprint { calls: stack.calls }, stack.site_file)
    else @closest(stack, min_similarity)
    else @add(Failure { folder: @free_folder(stack.calls[0]), calls: stack.calls })
  @remember(stack, at)
  @files.add(@all[at].folder, stack.site_file)
  @all[at].folder
}

fn Failures.recall(self, earlier: Fingerprint, site_file: Text?) -> Size? {
  at = try @positions_by_fingerprint.get(earlier)
  if @files.admits(@all[at].folder, site_file) { at } else { none }
}

// A stack that gives no file follows the first crash with its calls, until there's one just like
// it.
fn Failures.remember(edit self, stack: Fingerprint, at: Size) {
  proved require at < @all.size and @all[at].calls[0] == stack.calls[0]

  _ = @positions_by_fingerprint.get_or_insert(Fingerprint { calls: stack.calls }, at)
  @positions_by_fingerprint[stack] = at
}

fn Failures.closest(self, stack: Fingerprint, min_similarity: Percent) -> Size? {
  claim (result is none) == every other in @all { not @may_join(other, stack, min_similarity) }
  claim if result is some(at) {
    at < @all.size and @may_join(@all[at], stack, min_similarity) and @is_closest(@all[at], stack)
  }

  positions = try @positions_by_site.get(stack.calls[0])
  candidates = positions.filter(at => {
    signatures.similarity(stack.calls, @all[at].calls) >= min_similarity
      and @files.admits(@all[at].folder, stack.site_file)
  })

  candidates.min_by(at => -signatures.similarity(stack.calls, @all[at].calls))
}

// The next number may be in use, if someone has cut a failure from the ledger.
fn Failures.free_folder(self, site: Str) -> Text {
  claim not @positions_by_folder.has(result)

  var number = @all.size + 1
  while @positions_by_folder.has(folder_name(number, site)) { number += 1 }
  folder_name(number, site)
}

// Returns the failure's position.
fn Failures.add(edit self, take failure: Failure) -> Size {
  proved require not @positions_by_folder.has(failure.folder)
  claim @all == old @all + [old failure] and result == old @all.size

  at = @all.size
  @positions_by_site.get_or_insert(failure.calls[0], []).push(at)
  @positions_by_folder[failure.folder] = at
  @all.push(failure)
  at
}

// The number makes the name unique. The rest is safe to use in a path and in a shell.
fn folder_name(number: Int, site: Str) -> Text {
  var name = "{number.zero_pad(3)}-"
  for byte in site.bytes.first_items(max_site_bytes) {
    if byte.is_letter() or byte.is_digit() or byte == '_' {
      name.push_char(Char(byte))
    } else if not name.ends_with("-") {
      name.add("-")
    }
  }

  name.trim_suffix("-")
}
