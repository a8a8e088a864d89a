// A folder d on a fake disk, for the tests that survey it without running a command.
import io
import system { FakeDisk }
import ./signatures { Percent }
import ./survey { Rules, Survey }

with Fs, Disk, FileInfo, FileControl = FakeDisk.new()

pub const rules = Rules { min_similarity: 81, extra_wrappers: [] }

// Adds a dump of 4 bytes, and its stack file if one is given.
pub fn add(path: Str, stack: Str? = none) {
  Fs.files["d/{path}"] = copy "dump".bytes
  if stack is some(text) { Fs.files["d/{path}.stack"] = copy text.bytes }
}

pub fn look(min_similarity: Percent = rules.min_similarity) -> Survey {
  survey.take_stock(io.Folder.open_to_read("d"), Rules { ..rules, min_similarity })
}
