import system { FileTime }

const failure_line = `{"type":"failure","folder":"001-parse","calls":["parse","main"]}`

fn crash_line(status: Str) -> Text {
  fields = `"id":"9f","path":"a/core","time":"2027-01-05T03:00:00.000Z","build":"1.0",`
    + `"machine":"m","failure":"001-parse","calls":["parse"],"dump_bytes":7,"stack_bytes":2,`
    + `"modified":"5"`
  "\{\"type\":\"{status}\",{fields}}"
}

test "the saved format reads and writes back unchanged" {
  status = each(Status.all)
  text = "{failure_line}\n{crash_line(status.name)}\n"
  expect decode(text).records[0].status == status
  expect encode(decode(text)) == text
}

test "any names read back" (name: Text, build: Text, call: Text, status: Status, nanos: Int) {
  var ledger = decode("{failure_line}\n{crash_line("kept")}")
  crash = Crash {
    ..ledger.records[0].crash,
    path: name,
    build,
    calls: [call],
    modified: FileTime.from_nanos(nanos),
  }

  ledger.records[0] = Record { status, crash }
  expect decode(encode(ledger)) == ledger
}

test "a damaged ledger is refused" {
  kept = crash_line("kept")
  expect decode(kept) fails Damaged { line_number: 1, reason: "its failure isn't listed" }
  expect decode(
    "{failure_line}\n{each(failure_line, kept[..40], crash_line("lost")[..])}"
  ) fails Damaged { line_number: 2, .. }
  expect decode("{failure_line}\n{kept}\n{crash_line("removed")}") fails Damaged {
    line_number: 3,
    reason: "it's a repeat",
  }
}

test "a digest changes with any record, but not with their order" {
  (first, second) = (crash_line("kept"), crash_line("removed").replace("9f", "a0"))
  original = digest(decode("{failure_line}\n{first}\n{second}"))
  expect digest(decode("{failure_line}\n{second}\n{first}")) == original
  changed = each("", second.replace("removed", "kept"), second.replace(":7,", ":0,"))
  expect digest(decode("{failure_line}\n{first}\n{changed}")) != original
}

test "a ledger has at most one receipt, which isn't part of its digest" {
  receipt_line = `{"type":"applied","plan":"7","digest":"9f"}`
  text = "{failure_line}\n{receipt_line}\n"
  expect encode(decode(text)) == text and digest(decode(text)) == digest(decode(failure_line))
  expect decode(text + receipt_line) fails Damaged { line_number: 3, reason: "it's a repeat" }
}

test "a crash site's source file is saved with its crash" {
  with_file = crash_line("removed").replace(`"dump_bytes"`, `"site_file":"a.c","dump_bytes"`)
  text = "{failure_line}\n{with_file}\n"
  expect decode(text).records[0].crash.site_file == "a.c" and encode(decode(text)) == text
}
