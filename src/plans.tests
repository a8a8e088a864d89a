import io
import system { FakeDisk }
import ./survey { Rules }

with Fs, Disk, FileInfo, FileControl = FakeDisk.new()

fn add(path: Str, stack: Str? = none) {
  Fs.files["d/{path}"] = copy "dump".bytes
  if stack is some(text) { Fs.files["d/{path}.stack"] = copy text.bytes }
}

// The crash "old core" has been removed, "bare core" can't be grouped, and "notes" is left alone.
fn plan_citing(cell: Str) -> Plan {
  for path in ["core.2", "my core", "old core", "web 1/big core", "Web Pool "] {
    add(path, "parse")
  }

  add("bare core", "??")
  add("notes")
  rules = Rules { min_similarity: 81, extra_wrappers: [] }
  var stock = survey.take_stock(io.Folder.open_to_read("d"), rules)
  at = stock.found.find_where(found => found.at == "old core") else panic("it was just added")
  stock.gone.push(Record { status: :removed, crash: stock.found.remove(at).crash })
  make(stock, [Citation { incident: "INC-1", status: "open", dump: cell }], 0)
}

// The columns after the entry's text list the dumps that it keeps, and the names that it warns of.
table Entry    | text: Str              | cites: Str       | warned: Str {
  plain        | "core.2"               | "core.2"         | ""
  spaced       | "my core"              | "my core"        | ""
  path         | "web 1/big core"       | "web 1/big core" | ""
  ending       | "big core"             | "web 1/big core" | ""
  blank        | "Web Pool"             | "Web Pool "      | ""
  ungrouped    | "bare core"            | ""               | ""
  summary      | "old core"             | ""               | "old core"
  left_alone   | "notes"                | ""               | "notes"
  word         | "core"                 | ""               | "core"
  typo         | "Core.2"               | ""               | "Core.2"
  sentence     | "see core.2"           | "core.2"         | "see"
  before_path  | "Core.9 /crash/core.2" | "core.2"         | "Core.9"
  wrong_folder | "web 2/big core"       | "web 1/big core" | "web,2/big,core"
}

table Separator | text: Str {
  comma         | ","
  semicolon     | " ; "
  tab           | "\t"
  line          | "\r\n"
}

fn names(entries: [Entry], column: fn(Entry) -> Text) -> Set<Text> {
  listed = entries.map(column).join(",")
  Set.of(listed.split(',').filter(name => name != "").map(name => "{name}"))
}

test "each entry of a list is kept and warned of as it would be alone" (
  entries: List<Entry>,
  separator: Separator,
) {
  plan = plan_citing(entries.map(entry => entry.text).join(separator.text))
  cited = plan.survey.found.filter(found => plan.cited.incidents_by_id.has(found.crash.id))
  expect Set.of(cited.map(found => found.at)) == names(entries, entry => entry.cites)
  warned = plan.cited.warnings.map(line => "{line.trim_prefix("INC-1 cites ").cut(',').0}")
  expect Set.of(warned) == names(entries, entry => entry.warned)
}

test "a word of a listed path still keeps a dump of that name" {
  add("my", "parse")
  plan = plan_citing("my core; core.2")
  cited = plan.survey.found.filter(found => plan.cited.incidents_by_id.has(found.crash.id))
  expect cited.map(found => found.at).sorted() == ["core.2", "my", "my core"]
}
