// These tests run the real main on a simulated machine. The dumps are in the folder d.
import codec
import server/scenarios { CommandResult, read_file, run_command, write_file }

fn with_tool(scene: fn()) { scenarios.run(main, autostart: false, scene) }

fn thin(arguments: Str) -> CommandResult { run_command("{arguments} --no-incidents") }

fn cite(rows: Str) { write_file("incidents.csv", "incident,status,dump\n{rows}") }

// Writes a crash whose dump and stack take 1,000 bytes together.
fn add_crash(path: Str, calls: Str, day: Int, build: Str = "1.0", machine: Str = "web-1") {
  headers = "build: {build}\nmachine: {machine}\ntime: 2027-01-{day.zero_pad(2)}T03:00:00Z\n"
  stack = "{headers}{calls.replace(" ", "\n")}\n"
  write_file("d/{path}", "{path} ".pad_end(1000 - stack.size, '.'))
  write_file("d/{path}.stack", stack)
}

// A noisy failure in parse, and a rare one in flush.
fn add_outage() {
  add_crash("core.1", "abort parse serve main", 1)
  add_crash("core.2", "parse+0x10 serve main", 2)
  add_crash("core.3", "parse parse serve main", 3, build: "1.1", machine: "web-2")
  add_crash("core.4", "parse serve main", 4)
  add_crash("db/core.5", "flush main", 5)
}

// Ids depend on the simulated clock, so they're replaced with ID.
fn without_ids(text: Str) -> Text {
  var plain = "{text}"
  for word in text.words() {
    if word.size == 16 and codec.from_hex(word) is not none { plain = plain.replace(word, "ID") }
  }

  plain
}

test "a plan lists each failure's folder, and what becomes of each dump" with scenarios {
  with_tool(() => {
    add_outage()
    write_file("d/blank", "dump")
    write_file("d/blank.stack", "")
    write_file("d/notes", "hello")
    result = thin("plan d --budget 3.5kB")
    expect result.exit_code == 0 and result.stderr == ""
    expect without_ids(result.stdout) == """
      failures/001-parse/  4 crashes: keep 2, remove 2
        in parse < serve < main
        keep (earliest)  1.0 kB  2027-01-01T03:00:00Z  1.0  web-1  ID  core.1
        keep (sample)    1.0 kB  2027-01-03T03:00:00Z  1.1  web-2  ID  core.3
        remove           1.0 kB  2027-01-02T03:00:00Z  1.0  web-1  ID  core.2
        remove           1.0 kB  2027-01-04T03:00:00Z  1.0  web-1  ID  core.4

      failures/002-flush/  1 crash: keep 1, remove 0
        in flush < main
        keep (earliest)  1.0 kB  2027-01-05T03:00:00Z  1.0  web-1  ID  db/core.5

      Kept in place, since they can't be grouped:
        4 B  blank: its stack names no function apart from wrappers

      Left alone, and not counted:
        5 B  notes: it has no stack file

      6 crashes seen = 4 kept dumps + 2 removal summaries
      Keep 3.0 kB of a 3.5 kB budget. Remove 2 dumps, 2.0 kB.
      This is a preview. Nothing was changed.

      """
  })
}

test "the plan says when the dumps that must stay exceed the budget" with scenarios {
  with_tool(() => {
    add_outage()
    exact = thin("plan d --budget 2000B")
    expect exact.exit_code == 0 and not exact.stdout.contains("OVER BUDGET")
    over = thin("plan d --budget 1999B")
    expect over.exit_code == 3
    expect over.stdout.contains("OVER BUDGET by 1 B: the dumps that must stay take 2.0 kB")
    expect over.stdout.contains("5 crashes seen = 2 kept dumps + 3 removal summaries")
  })
}

test "the options change how stacks are grouped" with scenarios {
  with_tool(() => {
    add_crash("a", "die parse serve main", 1)
    add_crash("b", "parse serve loop main", 2)
    expect thin("plan d --budget 1G").stdout.contains("002-parse")
    expect not thin("plan d --budget 1G --wrapper 'di*'").stdout.contains("002-parse")
    expect thin("plan d --budget 1G --wrapper die --similarity 100").stdout.contains("002-parse")
  })
}

test "a stack can't send control characters to the terminal" with scenarios {
  with_tool(() => {
    add_crash("a\u{1b}c", "parse\u{1b}c", 1, build: "\u{1b}c")
    expect not thin("plan d --budget 1G").stdout.contains("\u{1b}")
  })
}

test "a bad budget or folder is refused" with scenarios {
  with_tool(() => {
    refused = thin("plan d --budget={each("500", "", "-1GB", "lots", "999999PB")}")
    expect refused.exit_code == 2 and refused.stderr.contains("a size with a unit")
    expect thin("plan d --budget 1G")
      == CommandResult { exit_code: 1, stderr: "thinner: \"d\": no such file or folder\n" }
  })
}

test "dumps that open incidents cite stay, even over the budget" with scenarios {
  with_tool(() => {
    add_outage()
    cite("INC-1,open,/var/crash/core.4\nINC-2,closed,core.2\nINC-3,open,core.4 core.9\n")
    result = run_command("plan d --budget 2kB --incidents incidents.csv")
    text = without_ids(result.stdout)
    expect result.exit_code == 3 and text.contains("OVER BUDGET by 1.0 kB")
    expect text.contains(
      "keep (cited)     1.0 kB  2027-01-04T03:00:00Z  1.0  web-1  ID  core.4  INC-1, INC-3\n"
    )
    expect text.contains("4 crashes: keep 2, remove 2")
    expect text.contains("Warning: INC-3 cites core.9, but no crash has that name.\n")
  })
}

test "the incidents can't be forgotten or unreadable" with scenarios {
  with_tool(() => {
    add_outage()
    refused = run_command("plan d --budget 1G {each("", "--incidents x --no-incidents")}")
    expect refused.exit_code == 2 and refused.stderr.contains("give either --incidents FILE or")
    expect run_command("plan d --budget 1G --incidents incidents.csv").exit_code == 1
    cite("INC-1,open\n")
    damaged = run_command("plan d --budget 1G --incidents incidents.csv")
    expect damaged.exit_code == 1
      and damaged.stderr
        == "thinner: the incidents file: a row has a different number of cells than the header, on line 2\n"
  })
}
