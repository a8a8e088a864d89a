// The ledger lists every failure, and every crash that has been filed or removed. It has a line of
// JSON for each, so a removed crash's line is its summary.
import codec
import io
import json { Json }
import sha256
import ./crashes { Crash }
import ./failures { Failure }

pub const path = "failures/ledger.jsonl"

// A crash is `missing` if it was kept, and then something else took its dump away.
pub type Status = kept | removed | missing

pub data Record { status: Status, crash: Crash }

// Says which saved plan last changed the ledger, and what the ledger's digest then was. It's saved
// with the records, so that a run that's cut off leaves both or neither.
pub data Receipt { plan: Text, digest: Text }

pub data Ledger {
  failures: List<Failure> = [],
  records: List<Record> = [],
  receipt: Receipt? = none,
}

type Line = failure(Failure) | kept(Crash) | removed(Crash) | missing(Crash) | applied(Receipt)

Line is Json {
  tag = :member("type")
  is_saved = true
}

pub data Damaged { line_number: Int, reason: Text }

pub spec fn have_own_ids(records: [Record]) -> Bool {
  every later in 0..records.size {
    every earlier in 0..later { records[earlier].crash.id != records[later].crash.id }
  }
}

pub spec fn Ledger.has_no_repeats(self) -> Bool {
  failures.have_own_folders(@failures) and have_own_ids(@records)
}

pub spec fn Ledger.lists_each_failure(self) -> Bool {
  every record in @records { failures.is_listed(@failures, record.crash.failure) }
}

pub fn load(folder: io.Folder) -> Ledger {
  claim if succeeds { result.has_no_repeats() and result.lists_each_failure() }

  contents = folder.read(path) catch io.Error { reason: :missing, .. } { return Ledger {} }
  decode(contents)
}

// When this returns, the whole ledger is on the disk. If it's cut off, the old one still is.
pub fn save(folder: io.Folder, ledger: Ledger) {
  folder.make_folders(crashes.failures_folder)
  folder.save(path, encode(ledger))
}

// A run may put the records in another order without changing any, so their order doesn't count.
// Nor does the receipt.
pub fn digest(ledger: Ledger) -> Text {
  records = ledger.records.sorted_by(record => record.crash.id[..])
  codec.hex(sha256.sha256(encode(Ledger { failures: ledger.failures, records })))
}

fn encode(ledger: Ledger) -> Text {
  var text = ""
  for failure in ledger.failures { text.add("{json.encode(Line.failure(failure))}\n") }
  for record in ledger.records {
    line: Line = match record.status {
      :kept => :kept(record.crash)
      :removed => :removed(record.crash)
      :missing => :missing(record.crash)
    }

    text.add("{json.encode(line)}\n")
  }

  if ledger.receipt is some(receipt) { text.add("{json.encode(Line.applied(receipt))}\n") }
  text
}

fn decode(contents: [u8]) -> Ledger {
  claim if succeeds { result.has_no_repeats() and result.lists_each_failure() }

  var ledger = Ledger {}, folders = Set<Text>(), ids = Set<Text>(), line_number = 0
  for text in contents.split('\n') {
    invariant every failure in ledger.failures { folders.has(failure.folder) }
    invariant every folder in folders { failures.is_listed(ledger.failures, folder) }
    invariant every record in ledger.records { ids.has(record.crash.id) }

    line_number += 1
    if text.is_empty() { continue }
    line = json.decode_saved<Line>(text) catch e { fail Damaged { line_number, reason: "{e}" } }
    record = match line {
      :failure(failure) => {
        if not folders.add(failure.folder) { fail Damaged { line_number, reason: "it's a repeat" } }
        ledger.failures.push(failure)
        continue
      }
      :applied(receipt) => {
        if ledger.receipt is not none { fail Damaged { line_number, reason: "it's a repeat" } }
        ledger.receipt = receipt
        continue
      }
      :kept(crash) => Record { status: :kept, crash }
      :removed(crash) => Record { status: :removed, crash }
      :missing(crash) => Record { status: :missing, crash }
    }

    if not ids.add(record.crash.id) { fail Damaged { line_number, reason: "it's a repeat" } }
    if not folders.has(record.crash.failure) {
      fail Damaged { line_number, reason: "its failure isn't listed" }
    }

    ledger.records.push(record)
  }

  ledger
}
