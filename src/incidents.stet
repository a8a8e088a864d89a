// Reads the list of incidents, and finds the dumps that the open ones cite.
//
// Where a row could be read in two ways, this takes the way that keeps more dumps.
import csv
import ./crashes

pub data Citation { incident: Text, status: Text, dump: Text }

Citation is csv.Csv

// One of the paths by which a crash is known.
pub data Alias { id: Text, path: Text }

const list_separators = ascii_set("\t\r\n,;")
const separators = ascii_set(" \t\r\n,;")

// Returns the citations of open incidents. An incident is open unless all its rows say it's closed.
pub fn open_citations(text: Str) -> List<Citation> {
  rows = csv.decode<Citation>(text, ',', csv.RecordOptions { trim_cells: true })
  open = Set.of(rows.filter(row => not is_closed(row.status)).map(row => row.incident))
  rows.filter(row => open.has(row.incident) and not row.dump.is_empty())
}

fn is_closed(status: Str) -> Bool { status.lower_ascii() is "closed" | "resolved" }

pub type Directory { by_name: Map<Text, List<Alias>> }

pub fn Directory.new(aliases: [Alias]) -> Directory {
  var by_name = Map<Text, List<Alias>>()
  for alias in aliases {
    by_name.get_or_insert(crashes.file_name(alias.path), []).push(alias)
  }

  Directory { by_name }
}

// Returns the names in a citation, which may be a list of dumps. A path may have spaces in it.
pub fn Directory.names_in(self, cited: Str) -> List<Text> {
  namesakes = @by_name.get(crashes.file_name(cited)) else []
  if namesakes.any(alias => "/{alias.path}".ends_with("/{cited}")) { return [cited] }
  var names = List<Text>()
  for name in cited.split_in(separators) {
    if not name.is_empty() { names.push_unique(name) }
  }

  for name in cited.split_in(list_separators).map(entry => entry.trim()) + [cited] {
    if not @lookup(name).is_empty() { names.push_unique(name) }
  }

  names
}

// Returns the ids of the crashes that a name may mean. People cite a dump by its path on any
// machine, so among the dumps of that file name, these are the ones whose paths end most like it.
pub fn Directory.lookup(self, name: Str) -> List<Text> {
  cited = name.trim_suffix(crashes.stack_suffix).trim_suffix("/")
  aliases = @by_name.get(crashes.file_name(cited)) else return []
  longest = aliases.map(alias => shared_ending(cited, alias.path)).max()
  aliases
    .filter(alias => {
      shared_ending(cited, alias.path) == longest or cited.ends_with("/{alias.path}")
    })
    .map(alias => alias.id)
}

// Counts the names that two paths have in common at their ends.
fn shared_ending(a: Str, b: Str) -> Int {
  left = a.split('/').list()
  right = b.split('/').list()
  var count = 0
  while count < min(left.size, right.size)
      and left[left.size - 1 - count] == right[right.size - 1 - count] {
    count += 1
  }

  count
}
