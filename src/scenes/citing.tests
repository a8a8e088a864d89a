// The dumps that incidents cite, alone or in lists, and the names that match nothing.
import server/scenarios { CommandResult, run_command, write_file }
import ../main { with_tool }
import ./commands { apply_with_incidents, expect_refusal, without_ids }
import ./disk { add_crash, add_outage, all_files, backtrace, cite, dump_names, path_of, recorded }

// Writes six crashes of one failure, a day apart, that are all named core.
fn add_namesakes(folder_prefix: Str) {
  for day in 1..=6 {
    add_crash("{folder_prefix}{day}/core", "parse main", day, bytes: 100)
  }
}

fn cite_in_one_cell(cell: Str) { cite("I,open,\"{cell}\"\n") }

test "dumps that open incidents cite stay, even over the budget" with scenarios {
  with_tool(() => {
    add_outage()
    cite("INC-1,open,/var/crash/core.4\nINC-2,closed,core.2\nINC-3,open,core.4 core.9\n")
    result = run_command("plan d --budget 2kB --incidents incidents.csv --allow-unmatched")
    text = without_ids(result.stdout)
    expect result.exit_code == 3 and text.contains("OVER BUDGET by 1.0 kB")
    expect text.contains(
      "keep (cited)     1.0 kB  2027-01-04T03:00:00Z  1.0  web-1  ID  core.4  INC-1, INC-3\n"
    )
    expect text.contains("4 crashes: keep 2, remove 2")
    expect text.contains("Warning: INC-3 cites core.9, but no crash has that name.\n")
  })
}

test "a dump whose name ends with a blank can be cited by it" with scenarios {
  with_tool(() => {
    add_outage()
    add_crash("core.Web Pool ", "parse serve main", 6)
    cite("INC-1,open,\"core.Web Pool \"\n")
    expect run_command("apply d --budget 3kB --incidents incidents.csv").exit_code == 0
    expect dump_names() == "core.1 core.5 core.Web Pool "
  })
}

test "a listed dump's name isn't taken apart at its spaces" with scenarios {
  with_tool(() => {
    for name in ["core.2", "my core", "core.7"] { write_file("d/{name}", "dump\n") }
    for name in ["core.2", "my core"] { write_file("d/{name}.stack", backtrace("?? ()\nmain ()")) }
    cite("INC-1,open,my core; core.2\nINC-2,open,core.7\nINC-3,closed,Core.9\n")
    expect run_command("apply d --budget 500B --incidents incidents.csv") == CommandResult {
      stdout: """
        Kept in place, since they can't be grouped:
          71 B  core.2: its crash site has no name
          71 B  my core: its crash site has no name

        Left alone, and not counted:
          5 B  core.7: it has no stack file

        Warning: INC-2 cites core.7, but no crash has that name.
        2 crashes seen = 2 kept dumps + 0 removal summaries
        Keep 142 B of a 500 B budget. Remove 0 dumps, 0 B.
        Done.

        """,
    }
  })
}

test "a mistyped citation stops apply before it changes anything" with scenarios {
  with_tool(() => {
    add_outage()
    add_crash("web-1/core.6", "parse serve main", 6)
    before = all_files()
    name = each("Core.2", "(core.6)", "core.5.", "web-1/")
    cite("INC-7,open,{name}\nINC-8,open,see core.4\nINC-8,open,see\nINC-9,closed,Core.9\n")
    budget = each("1B", "3kB")
    expect run_command("apply d --budget {budget} --incidents incidents.csv") == CommandResult {
      exit_code: 4,
      stderr: """
        thinner: INC-7 cites {name}, but no crash has that name.
        thinner: INC-8 cites see, but no crash has that name.
        thinner: Nothing was changed. Mend the incidents file, or give --allow-unmatched to go ahead.

        """,
    }

    expect all_files() == before
  })
}

test "a plan with an unmatched name exits with 4, unless that's allowed" with scenarios {
  with_tool(() => {
    add_outage()
    cite("INC-7,open,Core.2\n")
    (budget, exit_code) = each(("1B", 3), ("2kB", 0))
    options = "d --budget {budget} --incidents incidents.csv"
    preview = run_command("plan {options}")
    expect preview.exit_code == 4 and preview.stderr == ""
    expect preview.stdout.contains("Warning: INC-7 cites Core.2, but no crash has that name.\n")
    expect run_command("plan {options} --allow-unmatched") == CommandResult { ..preview, exit_code }
    expect run_command("apply {options} --allow-unmatched") == CommandResult {
      exit_code,
      stdout: preview.stdout.replace("This is a preview. Nothing was changed.", "Done."),
    }

    expect dump_names() == "core.1 core.5"
  })
}

test "a list of two paths doesn't cite the other dumps with that file name" with scenarios {
  with_tool(() => {
    (web, separator) =
      each(("web-", "; "), ("web-", " "), ("web-", ","), ("web-", "\n"), ("web ", "; "))
    add_namesakes(web)
    cite_in_one_cell("{web}2/core{separator}{web}3/core")
    expect run_command("plan d --budget 300B --incidents incidents.csv").exit_code == 0
    expect run_command("plan d --budget 299B --incidents incidents.csv").exit_code == 3
    expect run_command("apply d --budget 300B --incidents incidents.csv").exit_code == 0
    expect recorded("kept") == "{web}1/core {web}2/core {web}3/core"
  })
}

test "a saved plan spares just the dumps that a list names" with scenarios {
  with_tool(() => {
    add_namesakes("web-")
    cite_in_one_cell("web-2/core; web-3/core")
    expect run_command("plan d --budget 300B --incidents incidents.csv --save p.plan").exit_code
      == 0
    cite_in_one_cell("web-4/core web-5/core")
    expect run_command(apply_with_incidents) == CommandResult {
      exit_code: 3,
      stdout: """
        Spared web-4/core (cited)
        Spared web-5/core (cited)
        6 crashes seen = 5 kept dumps + 1 removal summary
        Keep 500 B of a 300 B budget. Remove 1 dump, 100 B.
        OVER BUDGET by 200 B.
        Done.

        """,
    }

    cite_in_one_cell("web-4/core; /var/crash/web-6/core")
    expect run_command(apply_with_incidents) == CommandResult {
      exit_code: 3,
      stdout: """
        Spared web-4/core (cited)
        Warning: I cites /var/crash/web-6/core, but only its summary is left.
        6 crashes seen = 4 kept dumps + 2 removal summaries
        Keep 400 B of a 300 B budget. Remove 1 dump, 100 B.
        OVER BUDGET by 100 B.
        Done.

        """,
    }
  })
}

test "a listed name keeps all the dumps that tie, and stops apply if it's unmatched"
    with scenarios {
  with_tool(() => {
    add_namesakes("web-")
    cite_in_one_cell("/elsewhere/core,web-2/core")
    expect run_command("plan d --budget 599B --incidents incidents.csv").exit_code == 3
    cite_in_one_cell("db.core\nweb-3/core")
    command = "apply d --budget 200B --incidents incidents.csv"
    expect_refusal(command, 4, "I cites db.core, but no crash has that name.")
    expect run_command("{command} --allow-unmatched").exit_code == 0
    expect recorded("kept") == "web-1/core web-3/core"
  })
}

test "a cited dump stays until its incident closes" with scenarios {
  with_tool(() => {
    add_outage()
    command = "apply d --budget 0B --incidents incidents.csv"
    cite("INC-1,open,core.4\n")
    expect run_command(command).exit_code == 3 and dump_names() == "core.1 core.4 core.5"

    home = path_of("core.4")
    id = home.cut_last('/').0.last_bytes(16)
    cite("INC-1,open,{each("core.4", id, home[..], home.cut_last('/').0)}\nINC-2,open,core.2\n")
    expect run_command(command).stdout.contains("INC-2 cites core.2, but only its summary is left")
    expect dump_names() == "core.1 core.4 core.5"

    cite("INC-1,closed,core.4\n")
    expect run_command(command).exit_code == 3 and dump_names() == "core.1 core.5"
  })
}
