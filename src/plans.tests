import io
import system { FakeDisk }
import ./survey { Rules }

with Fs, Disk, FileInfo, FileControl = FakeDisk.new()

fn add(path: Str, stack: Str? = none) {
  Fs.files["d/{path}"] = copy "dump".bytes
  if stack is some(text) { Fs.files["d/{path}.stack"] = copy text.bytes }
}

// The crash "old core" has been removed, "bare core" can't be grouped, and the files that have no
// stack are left alone.
fn plan_citing(cell: Str) -> Plan {
  for path in ["core.2", "my core", "old core", "web 1/big core", "Web Pool "] {
    add(path, "parse")
  }

  add("bare core", "??")
  for path in ["notes", "read me", "logs/core.2"] { add(path) }
  rules = Rules { min_similarity: 81, extra_wrappers: [] }
  var stock = survey.take_stock(io.Folder.open_to_read("d"), rules)
  at = stock.found.find_where(found => found.at == "old core") else panic("it was just added")
  stock.gone.push(Record { status: :removed, crash: stock.found.remove(at).crash })
  make(stock, [Citation { incident: "INC-1", status: "open", dump: cell }], 0)
}

// `cites` lists the dumps that an entry keeps, and `warned` the names that the plan warns of.
table Entry    | text: Str              | cites: Str       | warned: Str      | is_matched: Bool {
  plain        | "core.2"               | "core.2"         | ""               | true
  spaced       | "my core"              | "my core"        | ""               | true
  path         | "web 1/big core"       | "web 1/big core" | ""               | true
  full_path    | "/crash/my core"       | "my core"        | ""               | true
  stack        | "my core.stack"        | "my core"        | ""               | true
  ending       | "big core"             | "web 1/big core" | ""               | true
  blank        | "Web Pool"             | "Web Pool "      | ""               | true
  ungrouped    | "bare core"            | ""               | ""               | true
  summary      | "old core"             | ""               | "old core"       | true
  left_alone   | "notes"                | ""               | "notes"          | true
  spaced_alone | "read me"              | ""               | "read,me"        | true
  closer_alone | "logs/core.2"          | "core.2"         | ""               | true
  word         | "core"                 | ""               | "core"           | false
  typo         | "Core.2"               | ""               | "Core.2"         | false
  sentence     | "see core.2"           | "core.2"         | "see"            | false
  before_path  | "Core.9 /crash/core.2" | "core.2"         | "Core.9"         | false
  after_folder | "logs/ core.2"         | "core.2"         | "logs/"          | false
  wrong_folder | "web 2/big core"       | "web 1/big core" | "web,2/big,core" | false
}

table Separator | text: Str {
  comma         | ","
  semicolon     | " ; "
  tab           | "\t"
  line          | "\r\n"
}

fn names(entries: [Entry], column: fn(Entry) -> Text) -> Set<Text> {
  listed = entries.map(column).join(",")
  Set.of(listed.split(',').filter(name => name != "").map(name => "{name}"))
}

fn names_in(messages: [Text]) -> Set<Text> {
  Set.of(messages.map(message => "{message.trim_prefix("INC-1 cites ").cut(',').0}"))
}

test "each entry of a list is kept, warned of and matched as it would be alone" (
  entries: List<Entry>,
  separator: Separator,
) {
  plan = plan_citing(entries.map(entry => entry.text).join(separator.text))
  cited = plan.survey.found.filter(found => plan.cited.incidents_by_id.has(found.crash.id))
  expect Set.of(cited.map(found => found.at)) == names(entries, entry => entry.cites)
  expect names_in(plan.cited.warnings) == names(entries, entry => entry.warned)
  expect names_in(plan.unmatched.keys())
    == names(entries.filter(entry => not entry.is_matched), entry => entry.warned)
}

test "a word of a listed path still keeps a dump of that name" {
  add("my", "parse")
  plan = plan_citing("my core; core.2")
  cited = plan.survey.found.filter(found => plan.cited.incidents_by_id.has(found.crash.id))
  expect cited.map(found => found.at).sorted() == ["core.2", "my", "my core"]
}

test "a cell that's one path is matched, whatever separates its words" (separator: Separator) {
  path = "a{separator.text}b "
  add(path, each<Str?>("parse", none))
  expect plan_citing(path.trim()).unmatched.is_empty()
}
