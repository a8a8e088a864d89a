// What's known about a crash, apart from its files.
import codec
import sha256
import system { FileTime }
import time
import ./signatures { Fingerprint, Signature }

// A dump's calls are listed in a file that has this added to the dump's name.
pub const stack_suffix = ".stack"

pub const failures_folder = "failures"

pub data Crash {
  id: Text,
  path: Text,  // This is where the dump was first seen, below the top folder.
  time: Moment,
  build: Text,
  machine: Text,
  failure: Text,
  calls: Signature,
  site_file: Text? = none,  // A none isn't written, so an older ledger keeps its digest.
  dump_bytes: Size,
  stack_bytes: Size,
  modified: FileTime,
}

// A dump as a folder's listing shows it.
pub data Sighting { path: Text, dump_bytes: Size, modified: FileTime }

// A name isn't enough to identify a crash, since names such as core.1234 are used again. The dump
// itself is too large to hash, so its size and time stand for it.
pub fn Sighting.id(self, stack: [u8]) -> Text {
  digest = sha256.sha256(concat(["{@path}\0{@dump_bytes}\0{@modified}\0", stack]))
  codec.hex(digest[..8])
}

pub fn Crash.bytes(self) -> Size { @dump_bytes + @stack_bytes }

pub fn Crash.fingerprint(self) -> Fingerprint {
  Fingerprint { calls: @calls, site_file: @site_file }
}

// Crashes are listed by time, and then by path.
pub fn Crash.order(self) -> (Moment, Str, Str) { (@time, @path, @id) }

// Each kept dump has a folder to itself, so that it keeps its name even if another has the same.
pub fn Crash.own_folder(self) -> Text { "{failures_folder}/{@failure}/{time.date(@time)}-{@id}" }

// Returns the dump's path once it has been filed.
pub fn Crash.home(self) -> Text { "{@own_folder()}/{file_name(@path)}" }

pub spec fn Crash.has_home(self, path: Str) -> Bool { @home() returns _ and @home() == path }

pub fn file_name(path: Str) -> Str {
  (before, after) = path.cut_last('/')
  after else before
}

pub fn stack_of(dump: Str) -> Text { "{dump}{stack_suffix}" }
