// The main job: what `plan` shows, and what `apply` leaves on the disk over several runs.
import file_details
import io
import server/scenarios { CommandResult, read_file, remove_file, write_file }
import ../main { with_tool }
import ./commands { failures_in, thin, without_ids }
import ./disk {
  add_crash, add_outage, dump_names, on_machine, path_of, paths, recorded, write_crash,
}

fn hard_link(from: Str, at: Str) {
  on_machine(() => file_details.make_hard_link_in(io.Folder.open_to_edit("d"), from, at))
}

test "a plan lists each failure's folder, and what becomes of each dump" with scenarios {
  with_tool(() => {
    add_outage()
    write_file("d/blank", "dump")
    write_file("d/blank.stack", "")
    write_file("d/notes", "hello")
    result = thin("plan d --budget 3.5kB")
    expect result.exit_code == 0 and result.stderr == ""
    expect without_ids(result.stdout) == """
      failures/001-parse/  4 crashes: keep 2, remove 2
        in parse < serve < main
        keep (earliest)  1.0 kB  2027-01-01T03:00:00Z  1.0  web-1  ID  core.1
        keep (sample)    1.0 kB  2027-01-03T03:00:00Z  1.1  web-2  ID  core.3
        remove           1.0 kB  2027-01-02T03:00:00Z  1.0  web-1  ID  core.2
        remove           1.0 kB  2027-01-04T03:00:00Z  1.0  web-1  ID  core.4

      failures/002-flush/  1 crash: keep 1, remove 0
        in flush < main
        keep (earliest)  1.0 kB  2027-01-05T03:00:00Z  1.0  web-1  ID  db/core.5

      Kept in place, since they can't be grouped:
        4 B  blank: its stack names no function apart from wrappers

      Left alone, and not counted:
        5 B  notes: it has no stack file

      6 crashes seen = 4 kept dumps + 2 removal summaries
      Keep 3.0 kB of a 3.5 kB budget. Remove 2 dumps, 2.0 kB.
      This is a preview. Nothing was changed.

      """
  })
}

test "the plan says when the dumps that must stay exceed the budget" with scenarios {
  with_tool(() => {
    add_outage()
    exact = thin("plan d --budget 2000B")
    expect exact.exit_code == 0 and not exact.stdout.contains("OVER BUDGET")
    over = thin("plan d --budget 1999B")
    expect over.exit_code == 3
    expect over.stdout.contains("OVER BUDGET by 1 B: the dumps that must stay take 2.0 kB")
    expect over.stdout.contains("5 crashes seen = 2 kept dumps + 3 removal summaries")
  })
}

test "a failure whose earliest dump is empty keeps its earliest whole one too" with scenarios {
  with_tool(() => {
    for index, dump in ["", "", "a whole dump\n", "dump\n"] {
      write_file("d/core.{index + 1}", dump)
      write_file("d/core.{index + 1}.stack", "time: 2027-01-05T0{index + 1}:00:00Z\nparse\nmain\n")
    }

    result = thin("apply d --budget 88B")
    expect result.exit_code == 3 and result.stdout.contains("OVER BUDGET by 1 B")
    expect result.stdout.count("keep (earliest)") == 2 and dump_names() == "core.1 core.3"
  })
}

test "a dump that's emptied after it was filed counts as empty" with scenarios {
  with_tool(() => {
    add_outage()
    expect thin("apply d --budget 3kB").exit_code == 0
    write_file("d/{path_of("core.1")}", "")
    expect thin("apply d --budget 0B").exit_code == 3 and dump_names() == "core.1 core.3 core.5"
  })
}

test "a stack can't send control characters to the terminal" with scenarios {
  with_tool(() => {
    add_crash("a\u{1b}c", "parse\u{1b}c", 1, build: "\u{1b}c")
    expect not thin("plan d --budget 1G").stdout.contains("\u{1b}")
  })
}

test "apply does what the plan said" with scenarios {
  with_tool(() => {
    add_outage()
    write_file("d/notes", "hello")
    before = paths()
    contents = read_file("d/core.3")
    preview = thin("plan d --budget 3kB").stdout
    expect paths() == before
    expect thin("apply d --budget 3kB") == CommandResult {
      stdout: preview.replace("This is a preview. Nothing was changed.", "Done."),
    }

    expect paths().map(path => without_ids(path.replace("-", " ").replace("/", " "))) == [
      "failures 001 parse 2027 01 01 ID core.1",
      "failures 001 parse 2027 01 01 ID core.1.stack",
      "failures 001 parse 2027 01 03 ID core.3",
      "failures 001 parse 2027 01 03 ID core.3.stack",
      "failures 002 flush 2027 01 05 ID core.5",
      "failures 002 flush 2027 01 05 ID core.5.stack",
      "failures ledger.jsonl",
      "notes",
    ]
    expect read_file("d/{path_of("core.3")}") == contents
    expect recorded("kept") == "core.1 core.3 db/core.5" and recorded("removed") == "core.2 core.4"
  })
}

test "later runs keep the folders and the count" with scenarios {
  with_tool(() => {
    add_outage()
    expect thin("apply d --budget 3kB").exit_code == 0
    filed = paths()
    expect thin("apply d --budget 3kB").stdout
      .contains("4 crashes: keep 2, remove 0, 2 already gone")
    expect paths() == filed

    add_crash("core.2", "connect main", 1)
    add_crash("core.6", "parse serve loop main", 6)
    result = thin("apply d --budget 3kB")
    expect result.stdout.contains("7 crashes seen = 3 kept dumps + 4 removal summaries")
    expect dump_names() == "core.1 core.2 core.5"
    expect path_of("core.2").starts_with("failures/003-connect/")
    expect recorded("removed") == "core.2 core.3 core.4 core.6"
  })
}

test "removing a filed dump spares a new crash that has its old name" with scenarios {
  with_tool(() => {
    add_outage()
    expect thin("apply d --budget 3kB").exit_code == 0
    add_crash("core.3", each("connect main", "?? main"), 6)
    files = [read_file("d/core.3"), read_file("d/core.3.stack")]
    expect thin("apply d --budget 3kB").exit_code == 0
    expect recorded("removed") == "core.2 core.3 core.4"
    expect [read_file("d/{path_of("core.3")}"), read_file("d/{path_of("core.3.stack")}")] == files
  })
}

test "a stack file that grows after it's filed counts toward the budget" with scenarios {
  with_tool(() => {
    add_outage()
    expect thin("apply d --budget 3kB").exit_code == 0
    write_file("d/{path_of("core.1.stack")}", "parse\n".repeat(500))
    result = thin("plan d --budget 3kB")
    expect result.exit_code == 3 and result.stdout.contains("OVER BUDGET")
  })
}

test "a kept dump that's taken away is still counted, and can come back" with scenarios {
  with_tool(() => {
    add_outage()
    expect thin("apply d --budget 3kB").exit_code == 0
    home = "d/{path_of("core.1")}"
    remove_file(home)
    result = thin("apply d --budget 0B")
    expect result.stdout.contains("core.1 is missing")
    expect result.stdout.contains("5 crashes seen = 2 kept dumps + 3 removal summaries")
    expect recorded("missing") == "core.1" and dump_names() == "core.3 core.5"

    write_file(home, "restored")
    expect thin("apply d --budget 3kB").exit_code == 0
    expect recorded("kept") == "core.1 core.3 db/core.5" and recorded("missing") == ""
  })
}

test "an old ledger's crashes keep their failures, and new ones follow today's rules"
    with scenarios {
  with_tool(() => {
    // These were grouped when nameless sites were skipped, and "__*" wasn't a wrapper.
    stacks = ["?? uv_run", "__vfprintf parse"]
    old_failures = [("001-uv_run", `["uv_run"]`), ("002-__vfprintf", `["__vfprintf","parse"]`)]
    var ledger = ""
    for id, (folder, calls) in old_failures {
      ledger.add("""
        \{"type":"failure","folder":"{folder}","calls":{calls}}
        \{"type":"kept","id":"{id}","path":"old","time":"2027-01-01T03:00:00.000Z","build":"","machine":"","failure":"{folder}","calls":{calls},"dump_bytes":7,"stack_bytes":2,"modified":"5"}

        """)
      add_crash("failures/{folder}/2027-01-01-{id}/old", stacks[id], 1)
      add_crash("core.{id}", stacks[id], 2)
    }

    old_paths = paths().filter(path => path.starts_with("failures/"))
    write_file("d/failures/ledger.jsonl", ledger)
    result = thin("apply d --budget 0B")
    expect failures_in(result) == "001-uv_run 002-__vfprintf 003-parse" and result.exit_code == 3
    expect result.stdout.contains("core.0: its crash site has no name") and paths().has("core.0")
    expect old_paths.all(path => paths().has(path)) and recorded("kept") == "core.1 old old"
  })
}

test "a dump that can't be grouped stays in place until its stack is mended" with scenarios {
  with_tool(() => {
    add_outage()
    stack = each(
      "",
      "??\nparse\nserve\nmain",
      "time: soon\nparse\nserve\nmain",
      "double free",
      "thread 1\n#0 parse\nthread 2\n#0 poll",
    )
    write_file("d/core.6", "dump")
    write_file("d/core.6.stack", stack)
    for _ in 0..2 {
      expect thin("apply d --budget 0B").stdout
        .contains("6 crashes seen = 3 kept dumps + 3 removal")
      expect read_file("d/core.6") == "dump" and read_file("d/core.6.stack") == stack
    }

    write_file("d/core.6.stack", "parse\nserve\nmain")
    expect thin("apply d --budget 0B").stdout.contains("6 crashes seen = 2 kept dumps + 4 removal")
    expect dump_names() == "core.1 core.5"
  })
}

test "a filed dump's old name is only removed if it's the same file" with scenarios {
  with_tool(() => {
    add_outage()
    expect thin("apply d --budget 3kB").exit_code == 0
    filed = paths()
    home = path_of("core.1")
    for suffix in ["", ".stack"] { hard_link("{home}{suffix}", "core.1{suffix}") }
    write_file("d/core.3", read_file("d/{path_of("core.3")}") else panic("it was kept"))

    expect thin("apply d --budget 3kB").stdout.contains("5 crashes seen = 3 kept dumps + 2 removal")
    expect paths() == ["core.3"] + filed
  })
}

test "a damaged ledger stops everything" with scenarios {
  with_tool(() => {
    add_outage()
    write_file("d/failures/ledger.jsonl", "oops\n")
    before = paths()
    result = thin("apply d --budget 0B")
    expect result.exit_code == 1 and result.stderr.contains("line 1 of failures/ledger.jsonl")
    expect paths() == before and read_file("d/failures/ledger.jsonl") == "oops\n"
  })
}

test "a plan says why each crash can't be grouped" with scenarios {
  with_tool(() => {
    write_crash("core.1", "time: soon\nparse\nmain\n", 50)
    write_crash("core.2", "build: 4.2\ndouble free\nparse\n", 50)
    write_crash("core.3", "raise\nabort\n", 50)
    write_crash("core.4", "C  [libapp.so+0x1145]  parse+0xc\nmain\n", 50)
    write_file("d/core.5.stack", "parse\n")
    expect thin("plan d --budget 200B") == CommandResult {
      stdout: """
        Kept in place, since they can't be grouped:
          50 B  core.1: its time isn't written like 2027-01-05T03:12:00Z
          50 B  core.2: line 2 of its stack isn't a call or a header
          50 B  core.3: its stack names no function apart from wrappers
          50 B  core.4: its crash site has no name

        Left alone, and not counted:
          6 B  core.5.stack: it has no dump

        4 crashes seen = 4 kept dumps + 0 removal summaries
        Keep 200 B of a 200 B budget. Remove 0 dumps, 0 B.
        This is a preview. Nothing was changed.

        """,
    }
  })
}
