// One thinned folder can't be inside another.
import file_details
import io
import system
import server/scenarios { check_concurrent, read_file, run_command, write_file }
import ../main { with_tool }
import ./commands { expect_refusal, thin }
import ./disk { add_crash, add_outage, cite, on_machine }

// One name begins with another, and one ends with the name of the ledger's folder.
table Subfolder | text: Str {
  web           | "/web"
  web_1         | "/web 1"
  failures      | "/failures"
  lookalike     | "/old-failures"
}

type Place = List<Subfolder> where it.size <= 3

fn path_to(place: Place) -> Text { "d{place.map(folder => folder.text).join("")}" }

test "a folder isn't thinned once one inside it or around it has been" with scenarios {
  with_tool(() => {
    for day in 1..=3 {
      add_crash("web-1/cores/core.{day}", "parse main", day)
      add_crash("web-2/cores/core.{day}", "parse main", day + 3)
    }

    cite("I,open,web-1/cores/core.3\n")
    options = "--budget 2kB --incidents incidents.csv"
    (first, second) = each(("d/web-1", "d"), ("d", "d/web-1"), ("d", "d/failures/001-parse"))
    expect run_command("apply {first} {options}").exit_code == 0
    for command in ["apply", "plan"] {
      expect_refusal("{command} {second} {options}", 1, "{first}/failures/ledger.jsonl")
    }
  })
}

test "two folders are both thinned exactly if neither is inside the other" (
  first: Place,
  second: Place,
  is_linked: Bool,
) with scenarios {
  set_time_limit(120s)
  with_tool(() => {
    for place in [first, second] {
      write_file("{path_to(place)}/core", "dump")
      write_file("{path_to(place)}/core.stack", "parse")
    }

    on_machine(() => file_details.make_symlink(system.any_path(path_to(second)), "link"))

    dir = if is_linked { "link" } else { "'{path_to(second)}'" }
    expect thin("plan {dir} --budget 1G --save p.plan").exit_code == 0
    expect thin("plan '{path_to(first)}' --budget 1G --save first.plan").exit_code == 0
    expect thin("apply '{path_to(first)}' --plan first.plan").exit_code == 0
    depth = min(first.size, second.size)
    if first == second or first[..depth] != second[..depth] {
      expect thin("apply {dir} --budget 1G").exit_code == 0
      return
    }

    // A ledger below the folder is named as any file in it is, from DIR as that was given.
    var ledger = "{path_to(first)}/failures/ledger.jsonl"
    if is_linked and first.size > second.size {
      ledger = "link{ledger.trim_prefix(path_to(second))}"
    }

    for command in [
      "plan {dir} --budget 1G --save q.plan",
      "apply {dir} --budget 1G",
      "apply {dir} --plan p.plan",
      "apply {dir} --plan first.plan",
    ] {
      expect_refusal("{command} --no-incidents", 1, ledger)
    }

    expect read_file("q.plan") is none
  })
}

test "moving the inner folder out ends the refusal" with scenarios {
  with_tool(() => {
    add_outage()
    expect thin("apply d/db --budget 1G").exit_code == 0
    expect thin("apply d --budget 1G").exit_code == 1
    on_machine(() => io.rename("d/db", "db"))
    expect thin("apply d --budget 1G").stdout.contains("4 crashes seen = 4 kept dumps")
    expect thin("apply db --budget 1G").stdout.contains("1 crash seen = 1 kept dump")
  })
}

test "a folder is refused if another's failures can't be searched for a ledger" with scenarios {
  with_tool(() => {
    add_outage()
    (thinned, other) = each(("d", "d/db"), ("d/db", "d"))
    expect thin("apply {thinned} --budget 1G").exit_code == 0
    closed: Path = if thinned == "d" { "d/failures" } else { "d/db/failures" }
    on_machine(() => file_details.chmod(closed, 0))
    expect_refusal("apply {other} --budget 1G --no-incidents", 1, "{thinned}/failures")
  })
}

test "of two runs at once, on a folder and one inside it, one is refused" with scenarios {
  with_tool(() => {
    for day in 1..=2 { add_crash("web/1/core.{day}", "parse main", day) }
    (first, second) = each(("d", "d/web/1"), ("d/web/1", "d"))
    options = "--budget 1kB --no-incidents"
    check_concurrent("apply {first} {options}", "apply {second} {options}")
  })
}

test "a folder above needn't be readable, and its ledger is still found" with scenarios {
  with_tool(() => {
    add_outage()
    is_thinned = each(false, true)
    if is_thinned { expect thin("apply d --budget 1G").exit_code == 0 }
    on_machine(() => file_details.chmod("d", 0o111))
    result = thin("apply d/db --budget 1G")
    expect result.exit_code == if is_thinned { 1 } else { 0 }
    expect result.stderr.contains("d/failures/ledger.jsonl") == is_thinned
  })
}
