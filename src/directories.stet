// Looks crashes up by a cited name. People cite a dump by its path on any machine, so paths are
// compared from their ends, and only the file names have to agree.
part cells

import ./crashes

// One of the paths by which a crash is known.
pub data Alias { id: Text, path: Text }

pub type Directory { by_name: Map<Text, List<Alias>> }
  claim every name, namesakes in @by_name {
    not namesakes.is_empty() and every alias in namesakes { bare_name(alias.path) == name }
  }

pub spec fn Directory.has(self, alias: Alias) -> Bool {
  @by_name.get(bare_name(alias.path)) is some(namesakes) and namesakes.has(alias)
}

// Says that `ending` is the whole path, or its last few names.
pub spec fn is_ending(ending: Str, path: Str) -> Bool {
  path == ending or path.bytes.ends_with(['/'] + ending.bytes)
}

// A name means a path if either is an ending of the other. It may be the stack file's name.
pub spec fn means(name: Str, path: Str) -> Bool {
  is_ending(dump_named(name), path) or is_ending(path, dump_named(name))
}

pub fn Directory.new(aliases: [Alias]) -> Directory {
  claim every alias: Alias { result.has(alias) == aliases.has(alias) }

  var by_name = Map<Text, List<Alias>>()
  for alias in aliases { by_name.get_or_insert(bare_name(alias.path), []).push(alias) }

  Directory { by_name }
}

// Returns the ids of the crashes that the name means, and of those whose paths end most like it. So
// "/elsewhere/core" gets every dump named core, if none is closer than the others.
pub fn Directory.ids_closest_to(self, name: Str) -> List<Text> {
  claim every alias: Alias {
    if @has(alias) and means(name, alias.path) { result.has(alias.id) }
  }

  cited = dump_named(name)
  aliases = @namesakes(name)
  shared = aliases.map(alias => shared_ending(cited, alias.path))
  longest = shared.map(ending => ending.names).max()
  var ids = List<Text>()
  for at, alias in aliases {
    if shared[at].names == longest or shared[at].is_whole_path { ids.push(alias.id) }
  }

  ids
}

// Returns just the ids of the crashes that the name means. So "2/core" gets "a/2/core" and "core",
// but never "5/core".
fn Directory.ids_meant_by(self, name: Str) -> List<Text> {
  claim every alias: Alias {
    if @has(alias) and means(name, alias.path) { result.has(alias.id) }
  }

  cited = dump_named(name)
  @namesakes(name)
    .filter(alias => shared_ending(cited, alias.path).is_whole_path)
    .map(alias => alias.id)
}

fn Directory.namesakes(self, name: Str) -> [Alias] {
  claim every alias: Alias {
    if @has(alias) and means(name, alias.path) { result.has(alias) }
  }

  cited = dump_named(name)
  prove every path: Text {
    if means(name, path) { crashes.file_name(path) == crashes.file_name(cited) }
  }

  aliases = @by_name.get(bare_name(cited)) else return []
  aliases
}

fn dump_named(name: Str) -> Str {
  claim if not name.ends_with(".stack") and not name.ends_with("/") { result == name }

  name.trim_suffix(crashes.stack_suffix).trim_suffix("/")
}

// A citation loses its outer blanks and its ".stack", so file names are compared without either.
fn bare_name(path: Str) -> Str {
  var name = crashes.file_name(path).trim()
  while name.strip_suffix(crashes.stack_suffix) is some(shorter) { name = shorter.trim() }
  name
}

proof fn endings_share_a_name(ending: Str, path: Str) {
  claim if is_ending(ending, path) { crashes.file_name(ending) == crashes.file_name(path) }
  claim if is_ending(ending, path) { bare_name(ending) == bare_name(path) }
}

// `names` counts those that two paths have in common at their ends, which may be all of either.
data SharedEnding { names: Int, is_whole_path: Bool }

fn shared_ending(a: Str, b: Str) -> SharedEnding {
  claim if is_ending(a, b) or is_ending(b, a) { result.is_whole_path }

  var left = a, right = b, names = 0
  while bare_name(left) == bare_name(right) {
    invariant if is_ending(a, b) { is_ending(left, right) }
    invariant if is_ending(b, a) { is_ending(right, left) }

    names += 1
    (some(left_slash), some(right_slash)) = (left.find_last('/'), right.find_last('/'))
      else return SharedEnding { names, is_whole_path: true }

    left = left[..left_slash]
    right = right[..right_slash]
  }

  proof endings_share_a_name(left, right)
  proof endings_share_a_name(right, left)
  SharedEnding { names, is_whole_path: false }
}
