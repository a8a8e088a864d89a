// What's known about a crash, apart from its files.
import codec
import sha256
import system { FileTime }
import ./signatures { Signature }

// A dump's calls are listed in a file that has this added to the dump's name.
pub const stack_suffix = ".stack"

pub const failures_folder = "failures"

pub data Crash {
  id: Text,
  path: Text,  // This is where the dump was first seen, below the top folder.
  time: Moment,
  build: Text,
  machine: Text,
  failure: Text,
  calls: Signature,
  dump_bytes: Size,
  stack_bytes: Size,
  modified: FileTime,
}

// A name isn't enough to identify a crash, since names such as core.1234 are used again. The dump
// itself is too large to hash, so its size and time stand for it.
pub fn id_of(path: Str, dump_bytes: Size, modified: FileTime, stack: [u8]) -> Text {
  digest = sha256.sha256(concat(["{path}\0{dump_bytes}\0{modified}\0", stack]))
  codec.hex(digest[..8])
}

pub fn Crash.bytes(self) -> Size { @dump_bytes + @stack_bytes }

pub fn file_name(path: Str) -> Str {
  (before, after) = path.cut_last('/')
  after else before
}

pub fn stack_of(dump: Str) -> Text { "{dump}{stack_suffix}" }
