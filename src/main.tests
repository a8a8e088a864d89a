// These tests of the command line run the real main on a simulated machine. So do those in scenes/,
// which has a file for each other subject, and the shared helpers in commands.tests and disk.tests.
import server/scenarios { CommandResult, read_file, run_command, write_file }
import ./scenes/commands { expect_refusal, save_plan, thin }
import ./scenes/disk { add_crash, add_outage, cite }

pub fn with_tool(scene: fn()) { scenarios.run(main, autostart: false, scene) }

test "the options change how stacks are grouped" with scenarios {
  with_tool(() => {
    add_crash("a", "die parse serve main", 1)
    add_crash("b", "parse serve loop main", 2)
    expect thin("plan d --budget 1G").stdout.contains("002-parse")
    expect not thin("plan d --budget 1G --wrapper 'di*'").stdout.contains("002-parse")
    expect thin("plan d --budget 1G --wrapper die --similarity 100").stdout.contains("002-parse")
  })
}

test "a bad budget or folder is refused" with scenarios {
  with_tool(() => {
    refused = thin("plan d --budget={each("500", "", "-1GB", "lots", "999999PB")}")
    expect refused.exit_code == 2 and refused.stderr.contains("a size with a unit")
    expect thin("plan d --budget 1G")
      == CommandResult { exit_code: 1, stderr: "thinner: \"d\": no such file or folder\n" }
  })
}

test "the incidents can't be forgotten or unreadable" with scenarios {
  with_tool(() => {
    add_outage()
    refused = run_command("plan d --budget 1G {each("", "--incidents x --no-incidents")}")
    expect refused.exit_code == 2 and refused.stderr.contains("give either --incidents FILE or")
    expect run_command("plan d --budget 1G --incidents incidents.csv").exit_code == 1
    cite("INC-1,open\n")
    damaged = run_command("plan d --budget 1G --incidents incidents.csv")
    expect damaged.exit_code == 1
      and damaged.stderr
        == "thinner: the incidents file: a row has a different number of cells than the header, on line 2\n"
  })
}

test "an option that takes one value can't be given twice" with scenarios {
  with_tool(() => {
    add_outage()
    write_file("a.csv", "incident,status,dump\nI,open,core.2\n")
    write_file("b.csv", "incident,status,dump\nJ,open,core.3\n")
    save_plan("2kB")
    either = each("plan", "apply")
    for (command, option, first, second) in [
      ("{either} d --budget 100B", "--incidents", "a.csv", "b.csv"),
      ("{either} d --no-incidents", "--budget", "1G", "1B"),
      ("{either} d --no-incidents --budget 1B", "--similarity", "81", "81"),
      ("plan d --no-incidents --budget 1B", "--save", "q.plan", "r.plan"),
      ("apply d --no-incidents", "--plan", "p.plan", "p.plan"),
      ("apply d --plan p.plan", "--incidents", "a.csv", "b.csv"),
    ] {
      twice = "{command} {option} {first} {option}"
      expect_refusal("{twice} {second}", 2, "{option} was given twice")
      expect_refusal("{twice}={second}", 2, "{option} was given twice")
    }

    expect read_file("q.plan") is none and read_file("r.plan") is none
  })
}

test "a flag can be given twice" with scenarios {
  with_tool(() => {
    add_outage()
    command = "plan d --budget 3kB --allow-unmatched"
    expect thin("{command} {each("--no-incidents", "--allow-unmatched")}") == thin(command)
  })
}
