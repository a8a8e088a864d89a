// Clearing out a build with --retire-build.
import server/scenarios { CommandResult, remove_file, run_command, write_file }
import ../main { with_tool }
import ./commands { apply_with_incidents, expect_refusal, remarks_in, removals_in, thin }
import ./disk { add_crash, add_outage, cite, dump_names, path_of, recorded }

test "a saved plan retires just the builds that it was given, and the next one forgets them"
    with scenarios {
  with_tool(() => {
    add_crash("core.1", "parse main", 1, build: "4.1", bytes: 100)
    add_crash("core.2", "parse main", 2, build: "4.2", bytes: 100)
    add_crash("core.3", "parse main", 3, build: "4.2", bytes: 100)
    add_crash("core.4", "parse main", 4, build: "rc1", bytes: 110)
    add_crash("core.5", "parse main", 5, build: "4.20", bytes: 120)
    add_crash("core.6", "parse main", 6, build: none, bytes: 140)
    expect thin("plan d --budget 900B --retire-build 4.2 --save p.plan").exit_code == 0
    expect_refusal(
      "apply d --plan p.plan --no-incidents --retire-build 4.2",
      2,
      "--plan can't be given with --retire-build",
    )
    expect thin("apply d --plan p.plan") == CommandResult {
      stdout: """
        6 crashes seen = 4 kept dumps + 2 removal summaries
        Keep 470 B of a 900 B budget. Remove 2 dumps, 200 B.
        Done.

        """,
    }

    add_crash("core.7", "parse main", 7, build: "4.2", bytes: 180)
    expect thin(
      "plan d --budget 900B --retire-build 4.20 --retire-build RC1 --save q.plan"
    ).exit_code == 0
    expect thin("apply d --plan q.plan") == CommandResult {
      stdout: """
        7 crashes seen = 4 kept dumps + 3 removal summaries
        Keep 530 B of a 900 B budget. Remove 1 dump, 120 B.
        Done.

        """,
    }

    expect dump_names() == "core.1 core.4 core.6 core.7"
  })
}

test "a retired build's room goes to other dumps" with scenarios {
  with_tool(() => {
    add_crash("core.1", "parse main", 1, build: "4.1", bytes: 100)
    add_crash("core.2", "parse main", 2, build: "4.2", bytes: 100)
    add_crash("core.3", "flush main", 3, build: "4.1", bytes: 100)
    add_crash("core.4", "flush main", 4, build: "4.1", bytes: 130)
    expect removals_in(thin("plan d --budget 350B")) == "core.4"
    expect thin("apply d --budget 350B --retire-build 4.2").exit_code == 0
    expect thin("plan d --budget 350B --save p.plan").exit_code == 0
    expect thin("apply d --plan p.plan") == CommandResult {
      stdout: """
        4 crashes seen = 3 kept dumps + 1 removal summary
        Keep 330 B of a 350 B budget. Remove 0 dumps, 0 B.
        Done.

        """,
    }
  })
}

test "a retired build's dumps go even if they're filed, apart from those that must stay"
    with scenarios {
  with_tool(() => {
    add_outage()
    add_crash("core.6", "?? main", 6)
    if each(false, true) { expect thin("apply d --budget 1G").exit_code == 0 }
    cite("INC-1,open,core.4\n")
    options = "d --budget 1G --incidents incidents.csv --retire-build 1.0 --retire-build 1.1"
    preview = run_command("plan {options}")
    expect removals_in(preview) == "core.2 core.3"
    expect run_command("apply {options}") == CommandResult {
      stdout: preview.stdout.replace("This is a preview. Nothing was changed.", "Done."),
    }

    expect dump_names() == "core.1 core.4 core.5 core.6" and recorded("removed") == "core.2 core.3"
  })
}

test "a saved plan spares a retired dump that now has to stay, and keeps one that it showed as kept"
    with scenarios {
  with_tool(() => {
    for day in 1..=5 { add_crash("core.{day}", "parse main", day) }
    cite("INC-1,open,core.3\n")
    expect run_command(
      "plan d --budget 1G --incidents incidents.csv --retire-build 1.0 --save p.plan"
    ).exit_code == 0
    remove_file("d/core.1")
    cite("INC-1,closed,core.3\nINC-2,open,core.4\n")
    expect remarks_in(run_command(apply_with_incidents))
      == ["Spared core.2 (earliest)", "Spared core.4 (cited)"]
    expect dump_names() == "core.2 core.3 core.4"
  })
}

test "a retired build's crashes still count toward how noisy their failure is" with scenarios {
  with_tool(() => {
    for day in 1..=2 { add_crash("core.{day}", "parse main", day) }
    for day in 3..=4 { add_crash("core.{day}", "parse main", day, build: "4.2") }
    for day in 5..=7 { add_crash("core.{day}", "flush main", day) }
    expect removals_in(thin("plan d --budget 3kB --retire-build 4.2"))
      == "core.2 core.3 core.4 core.7"
  })
}

test "retiring a name that no dump has changes nothing" with scenarios {
  with_tool(() => {
    add_outage()
    add_crash("core.6", "parse serve main", 6, build: "")
    command = "plan d --budget {each("3kB", "1G")}"
    usual = thin(command)
    for name in ["1", "1.10", "1.*", "1.0,1.1", " 1.1", " ", "-"] {
      expect thin("{command} --retire-build '{name}'") == usual
    }
  })
}

test "an empty build name is a bad command line" with scenarios {
  with_tool(() => {
    add_outage()
    command = "{each("plan", "apply")} d --budget 1G --no-incidents"
    for option in ["--retire-build ''", "--retire-build=", "--retire-build 1.0 --retire-build ''"] {
      expect_refusal("{command} {option}", 2, "can't be empty")
    }
  })
}

test "a filed crash is retired by the build that was recorded" with scenarios {
  with_tool(() => {
    add_outage()
    expect thin("apply d --budget 1G").exit_code == 0
    write_file("d/{path_of("core.3.stack")}", "build: 9\nparse\n")
    expect removals_in(thin("plan d --budget 1G --retire-build 9")) == ""
    expect removals_in(thin("plan d --budget 1G --retire-build 1.1")) == "core.3"
  })
}
