// Saving a plan with `plan --save`, and carrying it out with `apply --plan`.
import file_details
import printf
import server/scenarios { CommandResult, read_file, remove_file, run_command, write_file }
import ../main { with_tool }
import ../saved_plans
import ./commands { apply_with_incidents, expect_refusal, failures_in, remarks_in, save_plan, thin }
import ./disk {
  add_crash, add_outage, all_files, backtrace, cite, dispatched, dump_names, on_machine, path_of,
  paths, recorded, stack_file, write_crash,
}

// Rewrites the plan as a version that ignored source files made it, with room for one dump.
fn join_failures_in_plan() {
  var plan = saved_plans.decode(read_file("p.plan") else panic("it was saved"))
  plan.failures.truncate(1)
  for at, id in plan.verdicts.keys() {
    plan.verdicts[id] = saved_plans.Verdict { failure: plan.failures[0].folder, is_removed: at > 0 }
  }

  write_file("p.plan", saved_plans.encode(plan))
}

fn copy_with_times(from: Path, at: Path) {
  on_machine(() => file_details.copy_with_times(from, at))
}

test "a plan that's saved prints and exits as it otherwise would" with scenarios {
  with_tool(() => {
    add_outage()
    before = all_files()
    command = "plan d --budget {each("1B", "3kB")}"
    expect thin("{command} --save p.plan") == thin(command)
    expect read_file("p.plan") is not none and all_files() == before
  })
}

test "a plan with an unmatched name isn't saved, unless that's allowed" with scenarios {
  with_tool(() => {
    add_outage()
    cite("INC-7,open,Core.2\n")
    command = "plan d --budget 3kB --incidents incidents.csv"
    refused = run_command("{command} --save p.plan")
    expect refused == run_command(command) and refused.exit_code == 4
    expect read_file("p.plan") is none
    expect run_command("{command} --save p.plan --allow-unmatched").exit_code == 0
    expect read_file("p.plan") is not none
  })
}

test "a plan isn't printed if its file exists, is inside the folder or can't be written"
    with scenarios {
  with_tool(() => {
    add_outage()
    cite("INC-7,open,core.1\n")
    on_machine(() => file_details.make_symlink("d/db", "link"))
    before = (all_files(), read_file("incidents.csv"))
    (file, reason) = each(
      ("incidents.csv", "exists"),
      ("d/p.plan", "inside the folder"),
      ("./d/db/../p.plan", "inside the folder"),
      ("link/p.plan", "inside the folder"),
      ("nowhere/p.plan", "no such file or folder"),
    )
    result = run_command("plan d --budget 1kB --incidents incidents.csv --save {file}")
    expect result.exit_code == 1 and result.stdout == "" and result.stderr.contains(reason)
    expect (all_files(), read_file("incidents.csv")) == before
  })
}

test "a saved plan files the dumps as its preview showed, with its budget and grouping"
    with scenarios {
  with_tool(() => {
    add_crash("core.1", "die parse serve main", 1)
    add_crash("core.2", "parse serve loop main", 2)
    add_crash("core.3", "?? die parse serve main", 3)
    add_crash("core.4", "parse serve main", 4)
    expect thin(
      "plan d --budget 3kB --wrapper die --wrapper 'vm_*' --similarity 100 --save p.plan"
    ).exit_code == 0
    add_crash("core.0", "flush main", 1)
    expect thin("apply d --plan p.plan") == CommandResult {
      exit_code: 3,
      stdout: """
        Left in place: 2 dumps, 2.0 kB.
        5 crashes seen = 4 kept dumps + 1 removal summary
        Keep 4.0 kB of a 3.0 kB budget. Remove 1 dump, 1.0 kB.
        OVER BUDGET by 1.0 kB.
        Done.

        """,
    }

    expect path_of("core.1").starts_with("failures/001-parse/")
    expect path_of("core.2").starts_with("failures/002-parse/")
    expect ["core.0", "core.0.stack", "core.3", "core.3.stack"].all(path => paths().has(path))
    expect recorded("kept") == "core.1 core.2" and recorded("removed") == "core.4"
    expect failures_in(thin("plan d --budget 1G")) == "001-parse 002-parse 003-flush"
  })
}

test "an old plan is followed, but puts no new crashes from two files in one failure"
    with scenarios {
  with_tool(() => {
    for (day, file) in [(1, "upload.c"), (2, "search.c"), (3, "upload.c")] {
      write_crash("core.{day}", stack_file(dispatched("handle () at {file}:1"), day))
    }

    save_plan("1kB")
    join_failures_in_plan() catch e { panic("{e}") }
    for _ in 0..2 {
      expect remarks_in(thin("apply d --plan p.plan")) == ["Left in place: 1 dump, 1.0 kB."]
      expect recorded("kept") == "core.1" and recorded("removed") == "core.3"
    }

    expect failures_in(thin("apply d --budget 1kB")) == "001-handle 002-handle"
  })
}

test "a dump is spared if the one before it has changed" with scenarios {
  with_tool(() => {
    for day in 1..=3 { add_crash("core.{day}", "parse main", day) }
    save_plan("1.5kB")
    write_file("d/core.1", "x".repeat(500 - (read_file("d/core.1.stack") else "").size))
    expect thin("apply d --plan p.plan") == CommandResult {
      stdout: """
        Spared core.2 (earliest)
        Left in place: 1 dump, 500 B.
        3 crashes seen = 2 kept dumps + 1 removal summary
        Keep 1.5 kB of a 1.5 kB budget. Remove 1 dump, 1.0 kB.
        Done.

        """,
    }

    expect paths().has("core.1") and recorded("kept") == "core.2"
  })
}

test "spared dumps are listed by their first paths, earliest first, before the warnings"
    with scenarios {
  with_tool(() => {
    add_outage()
    add_crash("a\u{1b}c", "flush main", 6)
    expect thin("apply d --budget 1G").exit_code == 0
    save_plan("2kB")
    write_file("d/{path_of("core.1")}", "")
    home = path_of("core.5")
    remove_file("d/{home}")
    cite("INC-1,open,core.4 core.2 core.9\n")
    expect remarks_in(run_command("{apply_with_incidents} --allow-unmatched")) == [
      "Spared core.2 (earliest)",
      "Spared core.4 (cited)",
      "Spared {printf.replace_control_chars("a\u{1b}c")} (earliest)",
      "Warning: INC-1 cites core.9, but no crash has that name.",
      "Warning: the kept dump {home} is missing. It now counts as a summary.",
    ]
    expect recorded("removed") == "core.3" and recorded("missing") == "db/core.5"
  })
}

test "a previewed dump that has gone isn't counted, and no sample takes its place" with scenarios {
  with_tool(() => {
    add_outage()
    save_plan("3kB")
    for name in ["core.3", "core.3.stack", "core.4.stack"] { remove_file("d/{name}") }
    expect thin("apply d --plan p.plan").stdout.starts_with("3 crashes seen = 2 kept dumps + 1 rem")
    expect dump_names() == "core.1 core.4 core.5" and recorded("removed") == "core.2"
  })
}

test "a removed dump that comes back after the preview is left in place, and counted once"
    with scenarios {
  with_tool(() => {
    add_outage()
    for suffix in ["", ".stack"] { copy_with_times("d/core.4{suffix}", "backup{suffix}") }
    expect thin("apply d --budget 2kB").exit_code == 0
    save_plan("2kB")
    for suffix in ["", ".stack"] { copy_with_times("backup{suffix}", "d/core.4{suffix}") }
    result = thin("apply d --plan p.plan")
    expect remarks_in(result) == ["Left in place: 1 dump, 1.0 kB."]
    for suffix in ["", ".stack"] { expect read_file("d/core.4{suffix}") is not none }
    expect result.stdout.contains("5 crashes seen = 3 kept dumps + 2 removal summaries")
    expect recorded("kept") == "core.1 core.4 db/core.5" and recorded("removed") == "core.2 core.3"
  })
}

test "a saved plan needs the incidents, and takes no budget or grouping" with scenarios {
  with_tool(() => {
    add_outage()
    save_plan("2kB")
    for option in ["--budget 2kB", "--wrapper die", "--similarity 81"] {
      expect_refusal("apply d --plan p.plan --no-incidents {option}", 2, "--plan can't be given")
    }

    expect_refusal("apply d --plan p.plan", 2, "give either --incidents FILE or")
    expect_refusal("apply d --no-incidents", 2, "--budget is needed")
    expect_refusal("apply d --budget 2kB --no-incidents --save q.plan", 2, "unknown option")
    expect_refusal("plan d --budget 2kB --no-incidents --plan p.plan", 2, "unknown option")
    cite("INC-7,open,Core.2\n")
    expect_refusal(apply_with_incidents, 4, "INC-7 cites Core.2, but no crash has that name.")
  })
}

test "a file that's missing, cut short or isn't a plan is refused" with scenarios {
  with_tool(() => {
    add_outage()
    expect_refusal("apply d --plan p.plan --no-incidents", 1, "no such file")
    save_plan("2kB")
    whole = read_file("p.plan") else panic("it was saved")
    for contents in ["", "hello\n", whole.trim_end()] {
      write_file("p.plan", contents)
      expect_refusal("apply d --plan p.plan --no-incidents", 1, "isn't a plan")
    }
  })
}

test "a plan is only for its own folder, however that's spelled" with scenarios {
  with_tool(() => {
    add_outage()
    write_file("e/notes", "")
    expect thin("plan e --budget 2kB --save e.plan").exit_code == 0
    expect_refusal("apply d --plan e.plan --no-incidents", 5, "make a new plan")
    save_plan("2kB")
    on_machine(() => file_details.make_symlink("d", "link"))
    expect thin("apply {each("./e/../d/", "link")} --plan p.plan").exit_code == 0
  })
}

test "a plan is refused once a different apply has changed the ledger" with scenarios {
  with_tool(() => {
    add_outage()
    save_plan("3kB")
    save_plan("3kB", "twin.plan")
    expect thin("apply d {each("--budget 1G", "--budget 3kB", "--plan twin.plan")}").exit_code == 0
    cite("INC-7,open,Core.2\n")
    expect_refusal(apply_with_incidents, 5, "make a new plan")
  })
}

test "a plan can be run again and spares afresh, until a different apply changes the ledger"
    with scenarios {
  with_tool(() => {
    for day in 1..=4 { add_crash("core.{day}", "parse main", day) }
    add_crash("core.5", "flush main", 5)
    save_plan("3kB")
    add_crash("core.6", "parse main", 6, build: "4.3")
    cite("INC-7,open,core.3\n")
    expect run_command(apply_with_incidents) == CommandResult {
      exit_code: 3,
      stdout: """
        Spared core.3 (cited)
        Left in place: 1 dump, 1.0 kB.
        6 crashes seen = 5 kept dumps + 1 removal summary
        Keep 5.0 kB of a 3.0 kB budget. Remove 1 dump, 1.0 kB.
        OVER BUDGET by 2.0 kB.
        Done.

        """,
    }

    expect path_of("core.3").starts_with("failures/001-parse/")
    expect thin("apply d --plan p.plan") == CommandResult {
      exit_code: 3,
      stdout: """
        Left in place: 1 dump, 1.0 kB.
        6 crashes seen = 4 kept dumps + 2 removal summaries
        Keep 4.0 kB of a 3.0 kB budget. Remove 1 dump, 1.0 kB.
        OVER BUDGET by 1.0 kB.
        Done.

        """,
    }

    expect thin("apply d --plan p.plan").stdout.contains("Remove 0 dumps, 0 B.")
    expect thin("apply d --budget 3kB").exit_code == 0
    expect_refusal("apply d --plan p.plan --no-incidents", 5, "make a new plan")
  })
}

test "an apply that has nothing to do spoils no plan" with scenarios {
  with_tool(() => {
    add_outage()
    save_plan("3kB")
    expect thin("apply d --plan p.plan").exit_code == 0
    save_plan("3kB", "idle.plan")
    save_plan("2kB", "tight.plan")
    expect thin("apply d {each("--budget 3kB", "--plan idle.plan")}").exit_code == 0
    expect thin("apply d --plan p.plan").exit_code == 0
    expect thin("apply d --plan tight.plan").exit_code == 0 and dump_names() == "core.1 core.5"
    expect_refusal("apply d --plan p.plan --no-incidents", 5, "make a new plan")
  })
}

test "a crash that gave no file is spared if its failure's earliest dump has changed"
    with scenarios {
  with_tool(() => {
    for (day, calls) in [
      (1, "handle () at upload.c:1"),
      (2, "handle () at search.c:1"),
      (3, "die () at log.c:2\nhandle ()"),
      (4, "handle () at src/search.c:7"),
    ] {
      write_crash("core.{day}", stack_file(backtrace("{calls}\nmain () at main.c:9"), day), 200)
    }

    expect thin("plan d --budget 400B --wrapper 'di*' --save p.plan").exit_code == 0
    write_crash("core.1", read_file("d/core.1.stack") else panic("it was written"), 150)
    first = thin("apply d --plan p.plan")
    expect first == CommandResult {
      exit_code: 3,
      stdout: """
        Spared core.3 (earliest)
        Left in place: 1 dump, 150 B.
        4 crashes seen = 3 kept dumps + 1 removal summary
        Keep 550 B of a 400 B budget. Remove 1 dump, 200 B.
        OVER BUDGET by 150 B.
        Done.

        """,
    }

    cite("INC-1,mitigated,core.1; /var/crash/core.4\nINC-2,Resolved,core.9\n")
    warning = "Warning: INC-1 cites /var/crash/core.4, but only its summary is left."
    stdout = first.stdout
      .replace("4 crashes", "{warning}\n4 crashes")
      .replace("1 dump, 200 B", "0 dumps, 0 B")
    expect run_command(apply_with_incidents) == CommandResult { exit_code: 3, stdout }
  })
}
