// Groups crashes into failures.
//
// A crash is compared with the stack that each failure began with, and not with every member, so
// that a chain of small differences can't join two unrelated bugs. But its site's source file has
// to agree with every member's, since the first may have given none.
//
// Crashes with the same calls are twins. They stay together, unless their files disagree.
import ./crashes { Crash }
import ./signatures { Fingerprint, Percent, Signature }
import ./site_files { SiteFiles }

pub data Failure { folder: Text, calls: Signature }

pub type Failures {
  pub readonly all: List<Failure> = [],
  pub readonly files: SiteFiles = SiteFiles(),
  positions_by_site: Map<Text, List<Size>> = Map(),
  positions_by_folder: Map<Text, Size> = Map(),

  // These give the position of a crash's failure. A fingerprint without a file only ever stands for
  // a crash that gave none.
  first_by_calls: Map<Signature, Size> = Map(),
  latest_by_fingerprint: Map<Fingerprint, Size> = Map(),
}
  claim have_own_folders(@all)
  // The indexes agree with the list.
  claim every at, failure in @all { @positions_by_folder.get(failure.folder) == at }
  claim every folder, at in @positions_by_folder { at < @all.size and @all[at].folder == folder }
  claim every at, failure in @all {
    @positions_by_site.get(failure.calls[0]) is some(positions) and positions.has(at)
  }
  claim every site, positions in @positions_by_site {
    every at in positions { at < @all.size and @all[at].calls[0] == site }
  }
  claim every calls, at in @first_by_calls { at < @all.size and @all[at].calls[0] == calls[0] }
  claim every fingerprint, at in @latest_by_fingerprint {
    at < @all.size and @all[at].calls[0] == fingerprint.calls[0]
  }
  claim every folder: Text {
    every file: Text {
      if @files.has(folder, file) { @positions_by_folder.has(folder) }
    }
  }

pub spec fn have_own_folders(failures: [Failure]) -> Bool {
  every later in 0..failures.size {
    every earlier in 0..later { failures[earlier].folder != failures[later].folder }
  }
}

pub spec fn is_listed(failures: [Failure], folder: Str) -> Bool {
  any failure in failures { failure.folder == folder }
}

// Says that the folder is that of a failure with the same crash site as these calls.
pub spec fn is_for_site(failures: [Failure], folder: Str, calls: Signature) -> Bool {
  any failure in failures { failure.folder == folder and failure.calls[0] == calls[0] }
}

// This is the folder of the latest crash with exactly this fingerprint.
pub spec fn Failures.folder_of(self, fingerprint: Fingerprint) -> Text? {
  @all[try @latest_by_fingerprint.get(fingerprint)].folder
}

// This is the folder of the first crash with these calls, whatever its file.
pub spec fn Failures.first_folder_of(self, calls: Signature) -> Text? {
  @all[try @first_by_calls.get(calls)].folder
}

// This is the folder of the twin that a crash follows, if it may join it.
spec fn Failures.twin_of(self, fingerprint: Fingerprint) -> Text? {
  Fingerprint { calls, site_file } = fingerprint
  if @folder_of(fingerprint) is some(folder) and @files.agrees(folder, site_file) { return folder }
  other = try (@folder_of(Fingerprint { calls, site_file: none }) else @first_folder_of(calls))
  if @files.agrees(other, site_file) { other } else { none }
}

spec fn Failures.may_join(
  self,
  failure: Failure,
  fingerprint: Fingerprint,
  min_similarity: Percent,
) -> Bool {
  failure.calls[0] == fingerprint.calls[0]
    and signatures.similarity(fingerprint.calls, failure.calls) >= min_similarity
    and @files.agrees(failure.folder, fingerprint.site_file)
}

spec fn Failures.is_closest(self, failure: Failure, fingerprint: Fingerprint) -> Bool {
  every other in @all {
    if @files.agrees(other.folder, fingerprint.site_file) {
      signatures.similarity(fingerprint.calls, other.calls)
        <= signatures.similarity(fingerprint.calls, failure.calls)
    }
  }
}

const max_site_bytes = 60

// Starts from what earlier runs decided, so that no crash ever changes its failure. `members` has
// the earliest crash first.
pub fn Failures.new(known: [Failure] = [], members: [Crash] = []) -> Failures {
  proved require have_own_folders(known)
  claim result.all == known
  claim every crash in members {
    if is_for_site(known, crash.failure, crash.calls) {
      result.folder_of(crash.fingerprint()) is not none
        and result.first_folder_of(crash.calls) is not none
    }
  }

  claim every fingerprint: Fingerprint {
    result.folder_of(fingerprint) is none or any crash in members {
      crash.calls == fingerprint.calls and result.folder_of(fingerprint) == crash.failure
    }
  }

  claim every calls: Signature {
    result.first_folder_of(calls) is none or any crash in members {
      crash.calls == calls and result.first_folder_of(calls) == crash.failure
    }
  }

  claim every folder: Text {
    every file: Text {
      result.files.has(folder, file)
        == (is_listed(known, folder)
          and any crash in members { crash.failure == folder and crash.site_file == file })
    }
  }

  var failures = Failures {}
  for at, failure in known {
    invariant failures.all == known[..at]

    _ = failures.add(failure)
  }

  for crash in members {
    invariant failures.all == known

    invariant every fingerprint, position in failures.latest_by_fingerprint {
      any member in members {
        member.calls == fingerprint.calls and member.failure == failures.all[position].folder
      }
    }

    invariant every calls, position in failures.first_by_calls {
      any member in members {
        member.calls == calls and member.failure == failures.all[position].folder
      }
    }

    at = failures.positions_by_folder.get(crash.failure) else continue
    failures.files.add(crash.failure, crash.site_file)

    // Someone may have edited the ledger, and new crashes mustn't follow one to another site.
    if failures.all[at].calls[0] == crash.calls[0] { failures.remember(crash.fingerprint(), at) }
  }

  failures
}

// Returns the folder of the most similar failure whose crashes gave no other file, or of a new one
// if none of those is similar enough.
pub fn Failures.place(edit self, fingerprint: Fingerprint, min_similarity: Percent) -> Text {
  // A crash only joins a failure with its own crash site, and no failure is changed.
  claim is_for_site(@all, result, fingerprint.calls)
  claim @all == old @all
    or @all == old @all + [Failure { folder: result, calls: fingerprint.calls }]

  // No crash in that failure gave another file, and from now on it has this one.
  claim (old self).files.agrees(result, fingerprint.site_file)
  claim every folder: Text {
    every file: Text {
      @files.has(folder, file)
        == ((old self).files.has(folder, file)
          or folder == result and fingerprint.site_file == file)
    }
  }

  // Equal stacks stay together, even if a closer failure has turned up in between.
  claim if (old self).twin_of(fingerprint) is some(folder) { result == folder }
  claim @twin_of(fingerprint) == result and @first_folder_of(fingerprint.calls) is not none
  claim every other: Fingerprint {
    if other != fingerprint { @folder_of(other) == (old self).folder_of(other) }
  }

  claim every calls: Signature {
    if calls != fingerprint.calls or (old self).first_folder_of(calls) is not none {
      @first_folder_of(calls) == (old self).first_folder_of(calls)
    }
  }

  // A failure is begun exactly when the stack is new, and there's none that it may join.
  claim (@all.size > old @all.size)
    == ((old self).twin_of(fingerprint) is none
      and every other in old @all { not (old self).may_join(other, fingerprint, min_similarity) })

  // Any other new stack joins the most similar failure that it agrees with.
  claim if (old self).twin_of(fingerprint) is none and @all.size == old @all.size {
    any joined in @all {
      joined.folder == result and (old self).is_closest(joined, fingerprint)
    }
  }

  at = @find_twin(fingerprint)
    else @closest(fingerprint, min_similarity)
    else @add(Failure { folder: @free_folder(fingerprint.calls[0]), calls: fingerprint.calls })
  @remember(fingerprint, at)
  @files.add(@all[at].folder, fingerprint.site_file)
  @all[at].folder
}

// A crash follows a twin that gave the same file. Failing that, it tries one that gave no file, or
// the first if they all gave one.
fn Failures.find_twin(self, fingerprint: Fingerprint) -> Size? {
  if @latest_by_fingerprint.get(fingerprint) is some(at) and @admits(at, fingerprint) { return at }

  without_file = Fingerprint { calls: fingerprint.calls, site_file: none }
  at = try (@latest_by_fingerprint.get(without_file) else @first_by_calls.get(fingerprint.calls))
  if @admits(at, fingerprint) { at } else { none }
}

// Says that no crash of this failure gave another file.
fn Failures.admits(self, at: Size, fingerprint: Fingerprint) -> Bool {
  @files.admits(@all[at].folder, fingerprint.site_file)
}

// Notes which failure a crash is in, so that its twins can follow it.
fn Failures.remember(edit self, fingerprint: Fingerprint, at: Size) {
  proved require at < @all.size and @all[at].calls[0] == fingerprint.calls[0]

  _ = @first_by_calls.get_or_insert(fingerprint.calls, at)
  @latest_by_fingerprint[fingerprint] = at
}

fn Failures.closest(self, fingerprint: Fingerprint, min_similarity: Percent) -> Size? {
  claim (result is none)
    == every other in @all { not @may_join(other, fingerprint, min_similarity) }
  claim if result is some(at) {
    at < @all.size
      and @may_join(@all[at], fingerprint, min_similarity)
      and @is_closest(@all[at], fingerprint)
  }

  positions = try @positions_by_site.get(fingerprint.calls[0])
  candidates = positions.filter(at => {
    signatures.similarity(fingerprint.calls, @all[at].calls) >= min_similarity
      and @admits(at, fingerprint)
  })

  candidates.min_by(at => -signatures.similarity(fingerprint.calls, @all[at].calls))
}

// The next number may be in use, if someone has cut a failure from the ledger.
fn Failures.free_folder(self, site: Str) -> Text {
  claim not @positions_by_folder.has(result)

  var number = @all.size + 1
  while @positions_by_folder.has(folder_name(number, site)) { number += 1 }
  folder_name(number, site)
}

// Returns the failure's position.
fn Failures.add(edit self, take failure: Failure) -> Size {
  proved require not @positions_by_folder.has(failure.folder)
  claim @all == old @all + [old failure] and result == old @all.size

  at = @all.size
  @positions_by_site.get_or_insert(failure.calls[0], []).push(at)
  @positions_by_folder[failure.folder] = at
  @all.push(failure)
  at
}

// The number makes the name unique. The rest is safe to use in a path and in a shell.
fn folder_name(number: Int, site: Str) -> Text {
  var name = "{number.zero_pad(3)}-"
  for byte in site.bytes.first_items(max_site_bytes) {
    if byte.is_letter() or byte.is_digit() or byte == '_' {
      name.push_char(Char(byte))
    } else if not name.ends_with("-") {
      name.add("-")
    }
  }

  name.trim_suffix("-")
}
