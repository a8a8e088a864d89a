// These tests check which dumps a plan takes a cell to cite, and what it warns of.
import system { FakeDisk }
import ./fake_folder { add, look }
import ./incidents { citing }
import ./ledgers { Record }
import ./plans { Plan }

with Fs, Disk, FileInfo, FileControl = FakeDisk.new()

fn look_after_removing(paths: [Str]) -> Survey {
  var stock = look()
  for path in paths {
    at = stock.found.find_where(found => found.at == path) else panic("no such dump")
    stock.gone.push(Record { status: :removed, crash: stock.found.remove(at).crash })
  }

  stock
}

// The crash "old core" has been removed, "bare core" can't be grouped, and the files that have no
// stack are left alone.
fn plan_citing(cell: Str) -> Plan {
  for path in ["core.2", "my core", "old core", "web 1/big core", "Web Pool "] {
    add(path, "parse")
  }

  add("bare core", "??")
  for path in ["notes", "read me", "logs/core.2"] { add(path) }
  plans.make(look_after_removing(["old core"]), citing(cell), 0, retired: [])
}

// `cites` lists the dumps that an entry keeps, and `warned` the names that the plan warns of.
table Entry    | text: Str              | cites: Str       | warned: Str      | is_matched: Bool {
  plain        | "core.2"               | "core.2"         | ""               | true
  spaced       | "my core"              | "my core"        | ""               | true
  path         | "web 1/big core"       | "web 1/big core" | ""               | true
  full_path    | "/crash/my core"       | "my core"        | ""               | true
  stack        | "my core.stack"        | "my core"        | ""               | true
  ending       | "big core"             | "web 1/big core" | ""               | true
  blank        | "Web Pool"             | "Web Pool "      | ""               | true
  ungrouped    | "bare core"            | ""               | ""               | true
  summary      | "old core"             | ""               | "old core"       | true
  left_alone   | "notes"                | ""               | "notes"          | true
  spaced_alone | "read me"              | ""               | "read,me"        | true
  closer_alone | "logs/core.2"          | "core.2"         | ""               | true
  word         | "core"                 | ""               | "core"           | false
  typo         | "Core.2"               | ""               | "Core.2"         | false
  sentence     | "see core.2"           | "core.2"         | "see"            | false
  before_path  | "Core.9 /crash/core.2" | "core.2"         | "Core.9"         | false
  after_folder | "logs/ core.2"         | "core.2"         | "logs/"          | false
  wrong_folder | "web 2/big core"       | "web 1/big core" | "web,2/big,core" | false
}

table Separator | text: Str {
  comma         | ","
  semicolon     | " ; "
  tab           | "\t"
  line          | "\r\n"
}

fn names(entries: [Entry], column: fn(Entry) -> Text) -> Set<Text> {
  listed = entries.map(column).join(",")
  Set.of(listed.split(',').filter(name => name != "").map(name => "{name}"))
}

fn names_in(messages: [Text]) -> Set<Text> {
  Set.of(messages.map(message => "{message.trim_prefix("INC-1 cites ").cut(',').0}"))
}

test "each entry of a list is kept, warned of and matched as it would be alone" (
  entries: List<Entry>,
  separator: Separator,
) {
  plan = plan_citing(entries.map(entry => entry.text).join(separator.text))
  expect Set.of(cited_paths(plan)) == names(entries, entry => entry.cites)
  expect names_in(plan.cited.warnings) == names(entries, entry => entry.warned)
  expect names_in(plan.unmatched.keys())
    == names(entries.filter(entry => not entry.is_matched), entry => entry.warned)
}

test "a word of a listed path still keeps a dump of that name" {
  add("my", "parse")
  expect cited_paths(plan_citing("my core; core.2")) == ["core.2", "my", "my core"]
}

test "a cell that's one path is matched, whatever separates its words" (separator: Separator) {
  path = "a{separator.text}b "
  add(path, each<Str?>("parse", none))
  expect plan_citing(path.trim()).unmatched.is_empty()
}

// These dumps share their file names, and those in web-3 and "web 3" have been removed.
fn look_at_namesakes() -> Survey {
  for folder in ["web-1", "web-2", "web-3", "web 1", "web 2", "web 3"] {
    add("{folder}/core", "parse")
    add("{folder}/big dump", "flush")
  }

  look_after_removing(["web-3/core", "web-3/big dump", "web 3/core", "web 3/big dump"])
}

fn cited_paths(plan: Plan) -> List<Text> {
  cited = plan.survey.found.filter(found => plan.cited.incidents_by_id.has(found.crash.id))
  cited.map(found => found.at).sorted()
}

table Front | text: Str {
  relative  | ""
  absolute  | "/var/crash/"
}

table Machine | text: Str | is_known: Bool {
  dashed_1    | "web-1/"  | true
  dashed_2    | "web-2/"  | true
  dashed_3    | "web-3/"  | true
  spaced_1    | "web 1/"  | true
  spaced_2    | "web 2/"  | true
  spaced_3    | "web 3/"  | true
  dashed_9    | "web-9/"  | false
  spaced_9    | "web 9/"  | false
  left_off    | ""        | false
}

table FileName | text: Str    | is_known: Bool {
  plain        | "core"       | true
  stack        | "core.stack" | true
  spaced       | "big dump"   | true
  typo         | "Core"       | false
}

data Name { front: Front, machine: Machine, file: FileName }

fn Name.text(self) -> Text { "{@front.text}{@machine.text}{@file.text}" }

test "a list gives the same plan and warnings as a row for each of its names" (
  listed: List<(Name, Separator?)>,
) {
  var cell = "", rows = List<Citation>()
  for at, (name, separator) in listed {
    // A space can only part two names that have none.
    are_words = listed[at..].first_items(2).all(((each, _)) => not each.text().has(' '))
    cell += name.text() + (separator?.text else if are_words { " " } else { "\n" })
    rows += citing(name.text())
  }

  stock = look_at_namesakes()
  together = plans.make(stock, citing(cell), 50, retired: [])
  apart = plans.make(stock, rows, 50, retired: [])
  expect cited_paths(together) == cited_paths(apart)
  expect together.cited == apart.cited and together.fates == apart.fates
  expect together.unmatched.keys() == apart.unmatched.keys()
}

test "whole paths cite just their own dumps, alone or in a list" (
  drawn: List<Name>,
  separator: Separator,
) {
  known = drawn.filter(name => name.machine.is_known and name.file.is_known)
  meant = known.map(name => name.machine.text + name.file.text.trim_suffix(".stack"))
  cell = known.map(name => name.text()).join(separator.text)
  plan = plans.make(look_at_namesakes(), citing(cell), 0, retired: [])
  expect cited_paths(plan)
    == plan.survey.found.map(found => found.at).filter(at => meant.has(at)).sorted()
  expect plan.cited.warnings == known
    .filter(name => name.machine is :dashed_3 | :spaced_3)
    .map(name => "INC-1 cites {name.text()}, but only its summary is left.")
}

test "a list isn't warned of as if it were its last path" {
  for path in ["core.1", "core.4"] { add(path, "parse") }
  cell = "core.1{each("; ", " ")}/var/crash/core.4"
  expect plans.make(look_after_removing(["core.4"]), citing(cell), 0, retired: []).cited.warnings
    == ["INC-1 cites /var/crash/core.4, but only its summary is left."]
}

test "a path from another machine keeps the closest dump, whatever separates its words" {
  gap = each(" ", ",", "; ")
  (cell, closest) = each(
    ("/mnt/web{gap}2/core", "east/web{gap}2/core"),
    ("web-2/big{gap}dump", "web-1/big{gap}dump"),
  )
  for path in [closest, "2/core"] { add(path, "parse") }
  expect cited_paths(plans.make(look(), citing(cell), 0, retired: [])).has(closest)
}

test "a cell that may be a list, or one path with folders in front, keeps the dumps of both" {
  for path in ["a,b", "b", "c", "web-1/a"] { add(path, "parse") }
  expect cited_paths(plans.make(look(), citing("/crash/a,b"), 0, retired: []))
    == ["a,b", "b", "web-1/a"]
}

test "a cell that's exactly a dump's name isn't a list" {
  for path in ["a,b", "a", "b"] { add(path, "parse") }
  expect cited_paths(plans.make(look(), citing("a,b"), 0, retired: [])) == ["a,b"]
}

test "a word of a listed path keeps a dump just if either is the end of the other" {
  for path in ["web 2/core", "web 5/core", "5/core", "a/2/core", "core", "a/web ", "x"] {
    add(path, "parse")
  }

  expect cited_paths(plans.make(look(), citing("web 2/core; x"), 0, retired: []))
    == ["a/2/core", "a/web ", "core", "web 2/core", "x"]
}
